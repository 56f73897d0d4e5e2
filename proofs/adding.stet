// Shows that a total adds each of its fields once, and that all of them come before it.

import /answer { Address }
import /field { Field }
import /form { Nodes }
import /rules/applies { has_each_once }
import /rules/checked { are_checked }
import /rules/conditions { is_meant }
import /rules/reach { is_address, place_of }
import /rules/totals { adds_up, amount_in }
import ./order { comes_after }

pub spec fn sum_at(fields: [Field], addresses: [Address]) -> Int {
  fields.sum(field => if addresses.has(field.address) { amount_in(field) } else { 0 })
}

pub spec fn amount_at(fields: [Field], address: Address) -> Int {
  at = fields.find_last_where(field => field.address == address) else return 0
  amount_in(fields[at])
}

pub proof fn one_more_address(fields: [Field], done: [Address], next: Address) {
  require has_each_once(fields), not done.has(next)
  claim sum_at(fields, done + [next]) == sum_at(fields, done) + amount_at(fields, next)

  if fields.size > 0 { one_more_address(fields[..fields.size - 1], done, next) }
}

pub proof fn total_ignores(nodes: Nodes, fields: [Field], added: Field, field: Field) {
  require are_checked(nodes), is_address(nodes, field.address), adds_up(nodes, fields, field)
  require added.address == field.address or comes_after(nodes, added.address, field.address)
  claim adds_up(nodes, fields + [added], field)

  node = nodes[field.address.name]
  place = place_of(nodes, field.address)
  if node.part.kind is :total(names) {
    prove every name in names { not is_meant(nodes, added.address, name, place) }
  }
}
