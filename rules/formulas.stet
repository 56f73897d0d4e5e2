// What a formula comes to, in the words that claims use. It's judged by a list of visible fields,
// and its arithmetic is exact.

import time
import /definition { Expression }
import /field { Field, Problem }
import /form { Nodes }
import ./conditions { amount_of, is_met, value_named }
import ./reach { Place, place_of }

pub spec type Outcome = amount(Int) | failure(Problem)

// A formula has its amount and no errors but its checks', or else no value and just one error.
pub spec fn works_out(nodes: Nodes, fields: [Field], field: Field) -> Bool {
  opaque

  node = nodes.get(field.address.name) else return false
  :formula(expression) = node.part.kind else return true
  match outcome_of(nodes, fields, expression, place_of(nodes, field.address)) {
    :amount(amount) => field.value is some(:number(shown))
      and shown == amount
      and every problem in field.problems { problem is :failed_check(_) }
    :failure(problem) => field.value is none and field.problems == [problem]
  }
}

pub spec fn outcome_of(
  nodes: Nodes,
  fields: [Field],
  expression: Expression,
  place: Place,
) -> Outcome {
  match expression {
    :number(number) => :amount(number)
    :part(name) => {
      value = value_named(nodes, fields, name, place) else return :failure(:needs(name))
      if amount_of(value) is some(amount) { :amount(amount) } else { :failure(:needs(name)) }
    }
    :plus(a, b) | :minus(a, b) | :times(a, b) | :least(a, b) | :greatest(a, b) | :divide(a, b) => {
      match (outcome_of(nodes, fields, a, place), outcome_of(nodes, fields, b, place)) {
        (:failure(problem), _) => :failure(problem)
        (_, :failure(problem)) => :failure(problem)
        (:amount(left), :amount(right)) => step_of(expression, left, right)
      }
    }
    :if_else(condition, a, b) => if is_met(nodes, fields, condition, place) {
      outcome_of(nodes, fields, a, place)
    } else {
      outcome_of(nodes, fields, b, place)
    }
    :days(from, to) | :years(from, to) => {
      some(:date(start)) =
        value_named(nodes, fields, from, place) else return :failure(:needs(from))
      some(:date(end)) = value_named(nodes, fields, to, place) else return :failure(:needs(to))
      :amount(
        if expression is :days(_, _) {
          end.day_number() - start.day_number()
        } else {
          years_from(start, end)
        }
      )
    }
  }
}

spec fn step_of(step: Expression, a: Int, b: Int) -> Outcome {
  match step {
    :plus(_, _) => if_it_fits(a + b)
    :minus(_, _) => if_it_fits(a - b)
    :times(_, _) => if_it_fits(a * b)
    :least(_, _) => :amount(if a <= b { a } else { b })
    :greatest(_, _) => :amount(if a >= b { a } else { b })
    else => quotient_of(a, b)
  }
}

spec fn if_it_fits(exact: Int) -> Outcome {
  if Int.min_value() <= exact <= Int.max_value() { :amount(exact) } else { :failure(:overflow) }
}

pub spec fn quotient_of(a: Int, b: Int) -> Outcome {
  opaque

  if b == 0 { :failure(:divided_by_zero) } else { if_it_fits(nearest(a, b)) }
}

spec fn nearest(a: Int, b: Int) -> Int {
  require b != 0

  // It's at most half from the true quotient, and further from zero than that if it's just half.
  claim 2 * (result * b - a).abs() <= b.abs()
  claim if 2 * (result * b - a).abs() == b.abs() { (result * b).abs() > a.abs() }

  size = (2 * a.abs() + b.abs()) / (2 * b.abs())
  if (a < 0) == (b < 0) { size } else { -size }
}

pub spec fn years_from(start: time.Date, end: time.Date) -> Int {
  opaque

  if end < start { -anniversaries(end, start) } else { anniversaries(start, end) }
}

spec fn anniversaries(first: time.Date, last: time.Date) -> Int {
  is_moved = first.month == 2 and first.day == 29 and time.days_in_month(last.year, 2) == 28
  month = if is_moved { 3 } else { first.month }
  day = if is_moved { 1 } else { first.day }
  has_come = month < last.month or (month == last.month and day <= last.day)
  last.year - first.year - if has_come { 0 } else { 1 }
}
