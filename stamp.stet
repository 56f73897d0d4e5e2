// A short text that stands for what a page showed of one confirmation.

part rules/stamps, proofs/stamp

import codec
import json { Json }
import sha256
import ./answer { Address, Snapshot, Value }

data Stamped { confirmation: Address, values: List<(Address, Value)> }

Stamped is Json

pub fn stamp_of(confirmation: Address, snapshot: Snapshot) -> Text {
  codec.hex(sha256.sha256(stamped_text(confirmation, snapshot)))
}

pub fn stamped_text(confirmation: Address, snapshot: Snapshot) -> Text {
  claim json.spells(result, Stamped { confirmation, values: in_order(snapshot) })

  json.encode(Stamped { confirmation, values: in_order(snapshot) })
}

// The values are sorted, since a changed definition may ask for the same ones in another order.
fn in_order(snapshot: Snapshot) -> List<(Address, Value)> {
  claim every entry in result { snapshot.get(entry.0) == entry.1 }
  claim every address, value in snapshot { result.has((address, value)) }
  claim result.strictly_sorted((a, b) => a.0 < b.0)

  var values = snapshot.map((address, value) => (address, value))
  proof can_be_sorted(values)
  values.sort_with((a, b) => a.0 < b.0)
  values
}
