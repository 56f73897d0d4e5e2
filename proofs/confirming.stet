// Shows that a confirmation can find all that it covers, and that all of that comes before it.

import /answer { Address, Answer }
import /field { Field }
import /form { Form, Nodes }
import /rules/applies { are_nested, is_directly_in }
import /rules/checked { are_checked, is_checked }
import /rules/covered { end_of, leads_back, stands_rightly, steps_from, takes_in }
import /rules/reach { is_address, repeats_of }
import /rules/routes { position_of }
import ./order { comes_after }

// Returns true if the repeat at this depth around the address is shown, and lists its item.
pub spec fn is_listed(nodes: Nodes, fields: [Field], address: Address, depth: Int) -> Bool {
  0 <= depth < address.items.size and any repeat in fields {
    repeats_of(nodes, address.name).get(depth) == repeat.address.name
      and repeat.address.items == address.items[..depth]
      and repeat.items().has(address.items[depth])
  }
}

pub proof fn items_are_listed(form: Form, fields: [Field], field: Field, depth: Int) {
  require are_nested(form, fields), fields.has(field), 0 <= depth < field.address.items.size
  decreases form.outline()[field.address.name].position
  claim is_listed(form.outline(), fields, field.address, depth)

  nodes = form.outline()
  if fields.first_where(group => is_directly_in(nodes, field.address, group)) is some(group) {
    unfold is_checked(nodes, nodes[group.address.name])
    if depth < group.address.items.size { items_are_listed(form, fields, group, depth) }
  }
}

// What a confirmation covers is neither itself nor anything that comes after it.
pub proof fn standing_ignores(
  nodes: Nodes,
  fields: [Field],
  added: Field,
  field: Field,
  answer: Answer?,
) {
  require are_checked(nodes),
    is_address(nodes, field.address),
    stands_rightly(nodes, fields, field, answer)
  require added.address == field.address or comes_after(nodes, added.address, field.address)
  claim stands_rightly(nodes, fields + [added], field, answer)

  node = nodes[field.address.name]
  if node.part.kind is :confirmation(names) {
    prove every name in names {
      not takes_in(nodes, name, added.address.name)
        or nodes[added.address.name].position < node.position
    } by {
      ends_after_all_it_takes_in(nodes, name, added.address.name)
    }
  }
}

proof fn ends_after_all_it_takes_in(nodes: Nodes, start: Text, part: Text) {
  require are_checked(nodes), nodes.has(start)
  decreases (nodes[start].end, max(nodes[start].end - nodes[start].position, 0))
  claim if takes_in(nodes, start, part) {
    nodes.get(part) is some(node) and node.position < nodes[start].end
  }

  if steps_from(nodes, start).first_where(next => takes_in(nodes, next, part)) is some(next) {
    ends_after_all_it_takes_in(nodes, next, part)
  }
}

// So `takes_in` leaves out no step of a checked form.
pub proof fn steps_lead_back(nodes: Nodes, start: Text) {
  require are_checked(nodes), nodes.has(start)
  claim every next in steps_from(nodes, start) {
    nodes.has(next) and leads_back(nodes, start, next)
  }
}

// A set that has every step from its parts has all that they take in.
pub proof fn nothing_is_left_out(nodes: Nodes, found: Set<Text>, start: Text, part: Text) {
  require found.has(start),
    every name in found {
      every next in steps_from(nodes, name) { found.has(next) }
    }

  decreases (end_of(nodes, start), max(end_of(nodes, start) - position_of(nodes, start), 0))
  claim if takes_in(nodes, start, part) { found.has(part) }

  onward = steps_from(nodes, start).filter(next => leads_back(nodes, start, next))
  if onward.first_where(next => takes_in(nodes, next, part)) is some(next) {
    nothing_is_left_out(nodes, found, next, part)
  }
}
