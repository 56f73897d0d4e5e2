// Shows that a formula comes to the same once it and the later fields are there.

import /definition { Expression }
import /field { Field }
import /form { Nodes }
import /rules/checked { are_checked, is_sound_expression }
import /rules/formulas { outcome_of, works_out }
import /rules/reach { Place, is_address, place_of }
import ./order { comes_after, condition_ignores }

pub proof fn formula_ignores(nodes: Nodes, fields: [Field], added: Field, field: Field) {
  require are_checked(nodes), is_address(nodes, field.address), works_out(nodes, fields, field)
  require added.address == field.address or comes_after(nodes, added.address, field.address)
  claim works_out(nodes, fields + [added], field)

  node = nodes[field.address.name]
  if node.part.kind is :formula(expression) {
    expression_ignores(
      nodes,
      fields,
      added,
      expression,
      place_of(nodes, field.address),
      node.position,
    )
  }
}

proof fn expression_ignores(
  nodes: Nodes,
  fields: [Field],
  added: Field,
  expression: Expression,
  place: Place,
  limit: Int,
) {
  require is_sound_expression(nodes, expression, place.repeats, limit)
  require place.items.size == place.repeats.size
  require nodes.get(added.address.name) is some(node)
    and (node.position >= limit or not place.agrees_with(place_of(nodes, added.address)))
  claim outcome_of(nodes, fields + [added], expression, place)
    == outcome_of(nodes, fields, expression, place)

  match expression {
    :number(_) | :part(_) | :days(_, _) | :years(_, _) => {}
    :plus(a, b) | :minus(a, b) | :times(a, b) | :least(a, b) | :greatest(a, b) | :divide(a, b) => {
      expression_ignores(nodes, fields, added, a, place, limit)
      expression_ignores(nodes, fields, added, b, place, limit)
    }
    :if_else(condition, a, b) => {
      condition_ignores(nodes, fields, added, condition, place, limit)
      expression_ignores(nodes, fields, added, a, place, limit)
      expression_ignores(nodes, fields, added, b, place, limit)
    }
  }
}
