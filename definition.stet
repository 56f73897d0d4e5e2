// How a caller describes a form.

import json { Json }
import ./answer { Value }
import ./rules/errors { has_is_answered }

// A question, a confirmation, a fact, a total, a formula, or a group of other parts. No other part
// of the form may have the same name.
pub data Part {
  name: Text,
  kind: Kind,
  // Hiding a section or a repeat hides all that's in it.
  shown_when: Condition = :always,
  required_when: Condition = :never,
  checks: List<Check> = [],
}

pub Part is Json

// A rule of the caller's own, whose condition may name its own part as well as earlier ones. It's
// tried while that part has a value within its limits. If it asks anywhere whether the part is
// answered, it's also tried on a blank question or confirmation.
pub data Check { fails_when: Condition, message: Text }

pub type Kind =
  | text(TextLimits)
  // A whole number. Count money in its smallest unit, such as cents.
  | number(NumberLimits)
  | yes_no
  | date
  // Text that has to be one of these options.
  | choice(List<Text>)
  // The person's word that these earlier parts are right, with all that's inside them and all that
  // any confirmation among those covers. It reaches into repeats as a total does. Its value is yes
  // while they're as they were when it was given.
  | confirmation(List<Text>)
  // The sum of these earlier numbers, number facts, totals and formulas. It takes in every item of
  // a repeat that it's outside, and only its own item of one that it's inside. A repeat adds its
  // number of items. It may not reach a part by two routes, as it would by naming a subtotal and a
  // number in it. A route ends at a formula.
  | total(List<Text>)
  // Parts that are shown or hidden together.
  | section(List<Part>)
  // Parts that are asked again for each item. It's blank if it has no items, and a condition
  // compares the number that it has.
  | repeat(List<Part>)
  // A value that the service gives, and the person can't edit. It's always shown and required, so
  // it has to be at the top level, with no `shown_when` or `required_when`.
  | fact(Sort)
  // A whole number that's worked out, for each item if it's inside a repeat.
  | formula(Expression)

// The sort of value that a fact takes, or that a condition finds in a part.
pub type Sort = text | number | yes_no | date

pub table sort_of_value(value: Value) -> Sort? {
  :text(_)   => :text
  :number(_) => :number
  :yes_no(_) => :yes_no
  :date(_)   => :date
  :items(_)  => none
}

// The length counts Unicode code points.
pub data TextLimits { max_length: Size? = none }

// Both limits are themselves allowed.
pub data NumberLimits { min: Int? = none, max: Int? = none }

// A test of the parts that it names, which are earlier ones or a check's own. To a condition, a
// part has no value if it's hidden, blank or outside its limits, and a comparison with no value is
// false, even by `differs`. Inside a repeat, the name of another of its parts means the one in the
// same item.
pub type Condition =
  | always
  | never
  | is_answered(Text)
  | compare(Text, Relation, Value)
  | compare_answers(Text, Relation, Text)
  | all_of(List<Condition>)
  | any_of(List<Condition>)
  | none_of(List<Condition>)
  // Holds if the condition does for some item of this repeat, whose parts it may then name.
  | any_item(Text, Condition)

// Returns true if any piece of the condition asks whether the named part is answered.
internal fn Condition.asks_if_answered(self, name: Str) -> Bool {
  claim result == has_is_answered(self, name)
  claim never panics except ["deep recursion"]

  match self {
    :is_answered(asked) => asked == name
    :all_of(conditions) | :any_of(conditions) | :none_of(conditions) => {
      conditions.any(inner => inner.asks_if_answered(name))
    }
    :any_item(_, inner) => inner.asks_if_answered(name)
    :always | :never | :compare(_, _, _) | :compare_answers(_, _, _) => false
  }
}

// The last four are only for numbers and dates.
pub type Relation = equals | differs | below | at_most | above | at_least

// An amount that's worked out from earlier parts, which it names as a condition does. Work goes
// from left to right, innermost first, and stops at the first step that fails.
pub type Expression =
  | number(Int)
  // A number question or fact, a total, a formula, or a repeat's number of items.
  | part(Text)
  | plus(Expression, Expression)
  | minus(Expression, Expression)
  | times(Expression, Expression)
  | least(Expression, Expression)
  | greatest(Expression, Expression)
  // To the nearest whole number, with halves away from zero.
  | divide(Expression, Expression)
  // The first if the condition holds, and else the second. The other isn't worked out.
  | if_else(Condition, Expression, Expression)
  // Days or completed years from the first date to the second, negative if that's earlier.
  | days(Text, Text)
  | years(Text, Text)

pub Expression is Json { if_else as "if" }

// Returns the parts that are directly inside a part of this kind.
pub fn Kind.inner_parts(self) -> [Part] {
  claim if self is :section(inner) | :repeat(inner) { result == inner } else { result.is_empty() }

  match self {
    :section(parts) | :repeat(parts) => parts
    :text(_) | :number(_) | :yes_no | :date | :choice(_) | :confirmation(_) | :total(_) => []
    :fact(_) | :formula(_) => []
  }
}

// What a part is for. Every kind of question has the same role.
pub type Role = question | confirmation | total | section | repeat | fact | formula

pub fn Kind.role(self) -> Role {
  match self {
    :text(_) | :number(_) | :yes_no | :date | :choice(_) => :question
    :confirmation(_) => :confirmation
    :total(_) => :total
    :section(_) => :section
    :repeat(_) => :repeat
    :fact(_) => :fact
    :formula(_) => :formula
  }
}

// Returns true if the person fills it in, so that it can be skipped, be asked next or have a
// `required_when`.
pub table Role.is_asked(self) -> Bool {
  :question or :confirmation or :repeat   => true
  :total or :section or :fact or :formula => false
}
