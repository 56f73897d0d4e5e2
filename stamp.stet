// A short text that stands for what a page showed of one confirmation.

import codec
import json { Json }
import sha256
import ./answer { Address, Snapshot, Value }

data Stamped { confirmation: Address, values: List<(Address, Value)> }

Stamped is Json

pub fn stamp_of(confirmation: Address, covered: Snapshot) -> Text {
  codec.hex(sha256.sha256(stamped_text(confirmation, covered)))
}

// The values are sorted, since a changed definition may ask for the same ones in another order.
fn stamped_text(confirmation: Address, covered: Snapshot) -> Text {
  values = covered.map((address, value) => (address, value))
  json.encode(Stamped { confirmation, values: values.sorted_by(entry => entry.0) })
}
