// Shows that a confirmation can find all that it covers, and that all of that comes before it.

import /answer { Address, Answer }
import /field { Field }
import /form { Form, Nodes }
import /rules/applies { has_a_place, has_each_once, is_directly_in }
import /rules/checked { are_checked, is_checked }
import /rules/covered { includes, stands_rightly }
import /rules/reach { is_address, repeats_of }
import ./order { comes_after }

// Returns true if each field is there once, and so is the group that it's directly in.
pub spec fn are_nested(form: Form, fields: [Field]) -> Bool {
  has_each_once(fields) and every field in fields {
    is_address(form.outline(), field.address) and has_a_place(form, fields, field.address)
  }
}

// Returns true if the repeat at this depth around the address is shown, and lists its item.
pub spec fn is_listed(nodes: Nodes, fields: [Field], address: Address, depth: Int) -> Bool {
  0 <= depth < address.items.size and any repeat in fields {
    repeats_of(nodes, address.name).get(depth) == repeat.address.name
      and repeat.address.items == address.items[..depth]
      and repeat.items().has(address.items[depth])
  }
}

pub proof fn items_are_listed(form: Form, fields: [Field], field: Field, depth: Int) {
  require are_nested(form, fields), fields.has(field), 0 <= depth < field.address.items.size
  decreases form.outline()[field.address.name].position
  claim is_listed(form.outline(), fields, field.address, depth)

  nodes = form.outline()
  if fields.first_where(group => is_directly_in(nodes, field.address, group)) is some(group) {
    unfold is_checked(nodes, nodes[group.address.name])
    if depth < group.address.items.size { items_are_listed(form, fields, group, depth) }
  }
}

// What a confirmation covers is neither itself nor anything that comes after it.
pub proof fn standing_ignores(
  nodes: Nodes,
  fields: [Field],
  added: Field,
  field: Field,
  answer: Answer?,
) {
  require are_checked(nodes),
    is_address(nodes, field.address),
    stands_rightly(nodes, fields, field, answer)
  require added.address == field.address or comes_after(nodes, added.address, field.address)
  claim stands_rightly(nodes, fields + [added], field, answer)

  node = nodes[field.address.name]
  if node.part.kind is :confirmation(names) {
    prove every name in names {
      not includes(nodes[name].part, added.address.name)
        or nodes[added.address.name].position < node.position
    } by {
      ends_after_its_parts(nodes, name, added.address.name)
    }
  }
}

proof fn ends_after_its_parts(nodes: Nodes, group: Text, name: Text) {
  require are_checked(nodes), nodes.has(group)
  decreases max(nodes[group].end - nodes[group].position, 0)
  claim if includes(nodes[group].part, name) {
    nodes.get(name) is some(node) and node.position < nodes[group].end
  }

  if nodes[group].part.kind.inner_parts().first_where(inner => includes(inner, name))
      is some(inner) {
    ends_after_its_parts(nodes, inner.name, name)
  }
}
