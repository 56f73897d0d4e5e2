// Adds up a total from the visible fields.

import ./proofs/adding { one_more_address, sum_at }
import ./rules/applies { are_nested }
import ./rules/checked { sort_named }
import ./rules/conditions { is_meant }
import ./rules/totals { sum_of, sum_of_part }
import ./scope { Scope }
import ./visible { Visible }

// Returns the sum of the named parts, or none if it doesn't fit in an Int.
pub fn add_up(visible: Visible, names: [Text], scope: Scope) -> Int? {
  proved require visible.fits(scope.form.outline()), are_nested(scope.form, visible.fields)
  proved require every name in names { sort_named(scope.form.outline(), name) == :number }
  claim never panics except [add_up]
  spec nodes = scope.form.outline()
  spec exact = sum_of(nodes, visible.fields, names, scope.place())
  claim if result is some(total) {
    total == exact
  } else {
    not Int.min_value() <= exact <= Int.max_value()
  }

  var sum: i128 = 0
  for names_done, name in names {
    invariant sum == sum_of(nodes, visible.fields, names[..names_done], scope.place())

    spec before = sum
    addresses = visible.addresses_of(name, scope)
    for at, address in addresses {
      invariant sum == before + sum_at(visible.fields, addresses[..at])

      proof one_more_address(visible.fields, addresses[..at], address)
      prove addresses[..at + 1] == addresses[..at] + [address]
      if visible.value_at(address) is some(value) { sum += value.as_number() }
    }

    prove every field in visible.fields {
      addresses.has(field.address) == is_meant(nodes, field.address, name, scope.place())
    }

    prove sum_at(visible.fields, addresses)
      == sum_of_part(nodes, visible.fields, name, scope.place())
  }

  Int.of(sum)
}
