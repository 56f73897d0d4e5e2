// What a fact shows, in the words that claims use.

import /answer { Value }
import /field { Field }
import /form { Nodes }
import ./checked { sort_held }

// A fact has the value that was given for it, unless that's blank or of another sort.
pub spec fn is_as_given(nodes: Nodes, field: Field, given: Value?) -> Bool {
  opaque

  node = nodes.get(field.address.name) else return false
  :fact(sort) = node.part.kind else return true
  value = given else return field.value is none
  if value is :items(_) or sort_held(value) != sort or value.is_blank() {
    field.value is none
  } else {
    field.value == value
  }
}
