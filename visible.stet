// The fields that have been found to apply so far, and the questions that a form asks of them.
// This module never sees the stored answers, so nothing that's hidden can reach it.

import ./answer { Address, Value }
import ./definition { Condition, Relation }
import ./field { Field }

pub type Visible { pub readonly fields: List<Field>, positions: Map<Address, Size> }

pub fn Visible.new() -> Visible { Visible { fields: [], positions: Map() } }

pub fn Visible.add(edit self, take field: Field) {
  @positions[field.address] = @fields.size
  @fields.push(field)
}

pub fn Visible.into_fields(take self) -> List<Field> { take @fields }

pub fn Visible.holds(self, condition: Condition) -> Bool {
  match condition {
    :always => true
    :never => false
    :is_answered(name) => @value(name) is not none
    :compare(name, relation, right) => @value(name) is some(left) and relates(left, relation, right)
    :compare_answers(left_name, relation, right_name) => {
      @value(left_name) is some(left)
        and @value(right_name) is some(right)
        and relates(left, relation, right)
    }
    :all_of(conditions) => conditions.all(inner => @holds(inner))
    :any_of(conditions) => conditions.any(inner => @holds(inner))
    :none_of(conditions) => not conditions.any(inner => @holds(inner))
  }
}

fn Visible.value(self, name: Str) -> read Value? {
  @fields[try @positions.get(Address { name })].usable_value()
}

fn relates(left: Value, relation: Relation, right: Value) -> Bool {
  match relation {
    :equals => left == right
    :differs => left != right
    :below => rank(left) < rank(right)
    :at_most => rank(left) <= rank(right)
    :above => rank(left) > rank(right)
    :at_least => rank(left) >= rank(right)
  }
}

fn rank(value: Value) -> Int {
  match value {
    :number(number) => number
    :date(date) => date.day_number()
    :text(_) | :yes_no(_) => panic("a checked form only orders numbers and dates")
  }
}
