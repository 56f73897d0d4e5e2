// Which parts a person should see, and which they have to fill in, in the words that claims use.
// All of it is judged by the whole list of visible fields, and not by how that was worked out.

import /answer { Address }
import /definition { Role }
import /field { Field }
import /form { Form, Nodes }
import ./conditions { is_met }
import ./reach { is_address, place_of }

// Returns true if these are just the fields that apply, each once.
pub spec fn are_those_that_apply(form: Form, fields: [Field]) -> Bool {
  has_each_once(fields) and every address: Address {
    shows(fields, address)
      == (has_a_place(form, fields, address) and is_called_for(form.outline(), fields, address))
  }
}

pub spec fn shows(fields: [Field], address: Address) -> Bool {
  any field in fields { field.address == address }
}

pub spec fn is_shown_as(fields: [Field], address: Address, role: Role) -> Bool {
  any field in fields { field.address == address and field.role == role }
}

pub spec fn has_each_once(fields: [Field]) -> Bool {
  every j in 0..fields.size {
    every i in 0..j { fields[i].address != fields[j].address }
  }
}

// Returns true if the part is at the top of the form, or directly inside a visible group.
pub spec fn has_a_place(form: Form, fields: [Field], address: Address) -> Bool {
  (form.top_names().has(address.name) and address.items.size == 0)
    or any group in fields { is_directly_in(form.outline(), address, group) }
}

// Returns true if each field is there once, and so is the group that it's directly in.
pub spec fn are_nested(form: Form, fields: [Field]) -> Bool {
  has_each_once(fields) and every field in fields {
    is_address(form.outline(), field.address) and has_a_place(form, fields, field.address)
  }
}

// Returns true if the address is that of a part of this section, or of an item of this repeat.
pub spec fn is_directly_in(nodes: Nodes, address: Address, group: Field) -> Bool {
  node = nodes.get(group.address.name) else return false
  if not node.part.kind.inner_parts().any(part => part.name == address.name) { return false }
  if node.part.kind is not :repeat(_) { return address.items == group.address.items }
  any item in group.items() { address.items == group.address.items + [item] }
}

// Returns true if the part's `shown_when` is met.
pub spec fn is_called_for(nodes: Nodes, fields: [Field], address: Address) -> Bool {
  nodes.get(address.name) is some(node)
    and is_met(nodes, fields, node.part.shown_when, place_of(nodes, address))
}

// Returns true if the part is a fact, or its `required_when` is met.
pub spec fn is_demanded(nodes: Nodes, fields: [Field], address: Address) -> Bool {
  nodes.get(address.name) is some(node)
    and (node.part.kind is :fact(_)
      or is_met(nodes, fields, node.part.required_when, place_of(nodes, address)))
}

// Returns true if the field could be asked next.
pub spec fn needs_an_answer(field: Field) -> Bool {
  field.role is :question | :confirmation | :repeat
    and field.is_blank()
    and not (field.is_touched and not field.is_required and field.undone_by.size == 0)
}
