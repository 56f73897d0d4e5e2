// What a condition means, in the words that claims use. It's judged by a list of visible fields.

import /answer { Address, Value }
import /definition { Condition, Relation }
import /field { Field }
import /form { Nodes }
import ./reach { Place, counted_value, place_of }

pub spec fn is_met(nodes: Nodes, fields: [Field], condition: Condition, place: Place) -> Bool {
  match condition {
    :always => true
    :never => false
    :is_answered(name) =>
      value_named(nodes, fields, name, place) is some(value) and not value.is_blank()
    :compare(name, relation, right) => {
      value_named(nodes, fields, name, place) is some(left) and is_related(left, relation, right)
    }
    :compare_answers(left_name, relation, right_name) => {
      value_named(nodes, fields, left_name, place) is some(left)
        and value_named(nodes, fields, right_name, place) is some(right)
        and is_related(left, relation, right)
    }
    :all_of(conditions) => every inner in conditions { is_met(nodes, fields, inner, place) }
    :any_of(conditions) => any inner in conditions { is_met(nodes, fields, inner, place) }
    :none_of(conditions) => every inner in conditions { not is_met(nodes, fields, inner, place) }
    :any_item(name, inner) => {
      field_named(nodes, fields, name, place) is some(repeat)
        and any item in repeat.items() { is_met(nodes, fields, inner, place.with_item(name, item)) }
    }
  }
}

// Returns true if the address is that of the named part, and isn't in another item than the place.
pub spec fn is_meant(nodes: Nodes, address: Address, name: Text, place: Place) -> Bool {
  address.name == name and place.agrees_with(place_of(nodes, address))
}

pub spec fn field_named(nodes: Nodes, fields: [Field], name: Text, place: Place) -> Field? {
  fields[try fields.find_last_where(field => is_meant(nodes, field.address, name, place))]
}

pub spec fn value_named(nodes: Nodes, fields: [Field], name: Text, place: Place) -> Value? {
  counted_value(try field_named(nodes, fields, name, place))
}

pub spec fn is_related(left: Value, relation: Relation, right: Value) -> Bool {
  if amount_of(left) is some(a) and amount_of(right) is some(b) {
    match relation {
      :equals => a == b
      :differs => a != b
      :below => a < b
      :at_most => a <= b
      :above => a > b
      :at_least => a >= b
    }
  } else {
    (relation is :equals and left == right) or (relation is :differs and left != right)
  }
}

// A repeat counts as its number of items, and a date as its number of days.
pub spec fn amount_of(value: Value) -> Int? {
  match value {
    :number(number) => number
    :items(items) => items.size
    :date(date) => date.day_number()
    :text(_) | :yes_no(_) => none
  }
}
