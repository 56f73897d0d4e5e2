// Tries a condition on the visible fields.

import ./answer { Value }
import ./definition { Condition, Relation }
import ./rules/checked { are_comparable, sort_held }
import ./rules/conditions { is_met, is_related }
import ./scope { Scope }
import ./visible { Visible }

pub fn holds(visible: Visible, condition: Condition, scope: Scope) -> Bool {
  proved require visible.fits(scope.form.outline()), scope.suits(condition)
  claim result == is_met(scope.form.outline(), visible.fields, condition, scope.place())
  claim never panics except ["deep recursion"]

  match condition {
    :always => true
    :never => false
    :is_answered(name) => visible.value(name, scope) is some(value) and not value.is_blank()
    :compare(name, relation, right) => {
      visible.value(name, scope) is some(left) and relates(left, relation, right)
    }
    :compare_answers(left_name, relation, right_name) => {
      left = visible.value(left_name, scope) else return false
      right = visible.value(right_name, scope) else return false
      relates(left, relation, right)
    }
    :all_of(conditions) => conditions.all(inner => holds(visible, inner, scope))
    :any_of(conditions) => conditions.any(inner => holds(visible, inner, scope))
    :none_of(conditions) => not conditions.any(inner => holds(visible, inner, scope))
    :any_item(name, inner) => {
      repeat = visible.field(name, scope) else return false
      repeat.items().any(item => holds(visible, inner, scope.with_item(name, item)))
    }
  }
}

fn relates(left: Value, relation: Relation, right: Value) -> Bool {
  proved require are_comparable(sort_held(left), relation, sort_held(right))
  claim never panics
  claim result == is_related(left, relation, right)

  match relation {
    :equals => is_same(left, right)
    :differs => not is_same(left, right)
    :below => rank(left) < rank(right)
    :at_most => rank(left) <= rank(right)
    :above => rank(left) > rank(right)
    :at_least => rank(left) >= rank(right)
  }
}

fn is_same(left: Value, right: Value) -> Bool {
  proved require sort_held(left) == sort_held(right)

  if left is :number(_) | :items(_) { left.as_number() == right.as_number() } else { left == right }
}

// Returns a number that puts values of one sort in order.
fn rank(value: Value) -> Int {
  proved require sort_held(value) is :number | :date
  claim never panics

  if value is :date(date) { date.day_number() } else { value.as_number() }
}
