// What a total comes to, in the words that claims use.

import /field { Field }
import /form { Nodes }
import ./conditions { amount_of, is_meant }
import ./reach { Place, counted_value, place_of }

// A total has the exact sum as its value, or if that doesn't fit in an Int, no value and an error.
pub spec fn adds_up(nodes: Nodes, fields: [Field], field: Field) -> Bool {
  opaque

  node = nodes.get(field.address.name) else return false
  :total(names) = node.part.kind else return true
  sum = sum_of(nodes, fields, names, place_of(nodes, field.address))
  if Int.min_value() <= sum <= Int.max_value() {
    field.value is some(:number(shown)) and shown == sum
  } else {
    field.value is none and field.problems.has(:overflow)
  }
}

pub spec fn sum_of(nodes: Nodes, fields: [Field], names: [Text], place: Place) -> Int {
  names.sum(name => sum_of_part(nodes, fields, name, place))
}

// Adds up the named part's visible fields, except those in another item than the place.
pub spec fn sum_of_part(nodes: Nodes, fields: [Field], name: Text, place: Place) -> Int {
  fields.sum(field => if is_meant(nodes, field.address, name, place) {
    amount_in(field)
  } else {
    0
  })
}

pub spec fn amount_in(field: Field) -> Int {
  value = counted_value(field) else return 0
  amount_of(value) else 0
}
