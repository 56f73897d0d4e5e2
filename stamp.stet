// A short text that stands for what a page showed of one confirmation.

part proofs/stamp

import codec
import json { Json }
import sha256
import ./answer { Address, Snapshot, Value }

data Stamped { confirmation: Address, values: List<(Address, Value)> }

Stamped is Json

pub fn stamp_of(confirmation: Address, covered: Snapshot) -> Text {
  codec.hex(sha256.sha256(stamped_text(confirmation, covered)))
}

pub fn stamped_text(confirmation: Address, covered: Snapshot) -> Text {
  claim json.spells(result, Stamped { confirmation, values: in_order(covered) })

  json.encode(Stamped { confirmation, values: in_order(covered) })
}

// The values are sorted, since a changed definition may ask for the same ones in another order.
fn in_order(covered: Snapshot) -> List<(Address, Value)> {
  claim every entry in result { covered.get(entry.0) == entry.1 }
  claim every address, value in covered { result.has((address, value)) }
  claim result.strictly_sorted((a, b) => a.0 < b.0)

  var values = covered.map((address, value) => (address, value))
  proof can_be_sorted(values)
  values.sort_with((a, b) => a.0 < b.0)
  values
}

// This is what a stamp takes on trust never to happen.
pub spec fn is_collision(a: Text, b: Text) -> Bool {
  a != b and sha256.sha256(a) == sha256.sha256(b)
}
