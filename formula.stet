// Works out a formula from the visible fields.

import time
import ./answer { Value }
import ./arithmetic { divide, years_between }
import ./condition { holds }
import ./definition { Expression }
import ./field { Problem }
import ./rules/checked { sort_named }
import ./rules/formulas { outcome_of }
import ./scope { Scope }
import ./visible { Visible }

// Returns what the expression comes to, or fails with the problem of its first step that fails.
pub fn work_out(visible: Visible, expression: Expression, scope: Scope) -> Int fails Problem {
  proved require visible.fits(scope.form.outline()), scope.suits_expression(expression)
  spec outcome = outcome_of(scope.form.outline(), visible.fields, expression, scope.place())
  claim if succeeds { outcome == :amount(result) }
  claim if fails Problem(problem) { outcome == :failure(problem) }
  claim if fails Problem(problem) { problem is :needs(_) | :overflow | :divided_by_zero }
  claim never panics except ["deep recursion"]

  match expression {
    :number(number) => number
    :part(name) => needed(visible, name, scope).as_number()
    :plus(a, b) =>
      work_out(visible, a, scope).checked_add(work_out(visible, b, scope)) else fail :overflow
    :minus(a, b) =>
      work_out(visible, a, scope).checked_sub(work_out(visible, b, scope)) else fail :overflow
    :times(a, b) =>
      work_out(visible, a, scope).checked_mul(work_out(visible, b, scope)) else fail :overflow
    :least(a, b) => min(work_out(visible, a, scope), work_out(visible, b, scope))
    :greatest(a, b) => max(work_out(visible, a, scope), work_out(visible, b, scope))
    :divide(a, b) => divide(work_out(visible, a, scope), work_out(visible, b, scope))
    :if_else(condition, a, b) => {
      if holds(visible, condition, scope) {
        work_out(visible, a, scope)
      } else {
        work_out(visible, b, scope)
      }
    }
    :days(from, to) =>
      time.days_between(needed_date(visible, from, scope), needed_date(visible, to, scope))
    :years(from, to) =>
      years_between(needed_date(visible, from, scope), needed_date(visible, to, scope))
  }
}

fn needed(visible: Visible, name: Str, scope: Scope) -> read Value fails Problem {
  from visible
  proved require visible.fits(scope.form.outline()), scope.reaches(name)

  visible.value(name, scope) else fail :needs(name)
}

fn needed_date(visible: Visible, name: Str, scope: Scope) -> time.Date fails Problem {
  proved require visible.fits(scope.form.outline()), scope.reaches(name)
  proved require sort_named(scope.form.outline(), name) == :date
  claim never panics

  :date(date) =
    needed(visible, name, scope) else panic("a checked form only counts time between dates")
  date
}
