// Takes a snapshot of the visible values that a confirmation covers.

import ./answer { Address, Snapshot, Value }
import ./covering { parts_covered }
import ./rules/applies { are_nested }
import ./rules/covered { covers, shown_value }
import ./rules/reach { place_of }
import ./scope { Scope }
import ./visible { Visible }

// Returns the values that a confirmation of the named parts covers.
pub fn take_snapshot(visible: Visible, names: [Text], scope: Scope) -> Snapshot {
  spec nodes = scope.form.outline()
  proved require are_nested(scope.form, visible.fields), every name in names { nodes.has(name) }
  claim never panics
  claim every address: Address {
    result.get(address)
      == if covers(nodes, names, scope.place(), address) {
        shown_value(visible.fields, address)
      } else {
        none
      }
  }

  var snapshot = Snapshot()
  parts = parts_covered(scope.form, names)
  for at, part in parts {
    invariant every address: Address {
      is_done =
        parts[..at].has(address.name) and scope.place().agrees_with(place_of(nodes, address))
      snapshot.get(address) == if is_done { shown_value(visible.fields, address) } else { none }
    }

    add_values(visible, part, scope, edit snapshot)
  }

  snapshot
}

fn add_values(visible: Visible, name: Str, scope: Scope, edit snapshot: Snapshot) {
  spec before = old snapshot
  proved require are_nested(scope.form, visible.fields), scope.form.outline().has(name)
  claim never panics
  claim every address: Address {
    snapshot.get(address)
      == if address.name == name {
        value_or(visible, before, address, scope)
      } else {
        before.get(address)
      }
  }

  addresses = visible.addresses_of(name, scope)
  for at, address in addresses {
    invariant every other: Address {
      snapshot.get(other)
        == if addresses[..at].has(other) {
          value_or(visible, before, other, scope)
        } else {
          before.get(other)
        }
    }

    if visible.get(address) is some(field) and field.value is some(value) {
      snapshot[address] = value
    }
  }
}

// Returns the value that's shown at the address, unless it's in another item than the scope's.
// Failing that, it returns the snapshot's.
spec fn value_or(visible: Visible, snapshot: Snapshot, address: Address, scope: Scope) -> Value? {
  is_in_scope = scope.place().agrees_with(place_of(scope.form.outline(), address))
  if is_in_scope and shown_value(visible.fields, address) is some(value) {
    value
  } else {
    snapshot.get(address)
  }
}
