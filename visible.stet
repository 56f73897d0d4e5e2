// The fields that have been found to apply so far, and the questions that a form asks of them.
// This module never sees the stored answers, so nothing that's hidden can reach it.

import ./answer { Address, Value }
import ./definition { Condition, Relation }
import ./field { Field }
import ./scope { Scope }

pub type Visible { pub readonly fields: List<Field>, positions: Map<Address, Size> }

pub fn Visible.new() -> Visible { Visible { fields: [], positions: Map() } }

pub fn Visible.add(edit self, take field: Field) {
  @positions[field.address] = @fields.size
  @fields.push(field)
}

pub fn Visible.into_fields(take self) -> List<Field> { take @fields }

pub fn Visible.holds(self, condition: Condition, scope: Scope) -> Bool {
  match condition {
    :always => true
    :never => false
    :is_answered(name) => @value(name, scope) is some(value) and not value.is_blank()
    :compare(name, relation, right) => {
      @value(name, scope) is some(left) and relates(left, relation, right)
    }
    :compare_answers(left_name, relation, right_name) => {
      left = @value(left_name, scope) else return false
      right = @value(right_name, scope) else return false
      relates(left, relation, right)
    }
    :all_of(conditions) => conditions.all(inner => @holds(inner, scope))
    :any_of(conditions) => conditions.any(inner => @holds(inner, scope))
    :none_of(conditions) => not conditions.any(inner => @holds(inner, scope))
    :any_item(name, inner) => {
      repeat = @field(name, scope) else return false
      repeat.items().any(item => @holds(inner, scope.with_item(name, item)))
    }
  }
}

fn Visible.field(self, name: Str, scope: Scope) -> read Field? {
  from self

  @fields[try @positions.get(scope.address_of(name))]
}

fn Visible.value(self, name: Str, scope: Scope) -> read Value? {
  from self

  (try @field(name, scope)).usable_value()
}

fn relates(left: Value, relation: Relation, right: Value) -> Bool {
  match relation {
    :equals => is_same(left, right)
    :differs => not is_same(left, right)
    :below => rank(left) < rank(right)
    :at_most => rank(left) <= rank(right)
    :above => rank(left) > rank(right)
    :at_least => rank(left) >= rank(right)
  }
}

fn is_same(left: Value, right: Value) -> Bool {
  if left is :number(_) | :items(_) { rank(left) == rank(right) } else { left == right }
}

fn rank(value: Value) -> Int {
  match value {
    :number(number) => number
    :items(items) => items.size
    :date(date) => date.day_number()
    :text(_) | :yes_no(_) => panic("a checked form only orders numbers and dates")
  }
}
