import /answer { Value }
import /arithmetic { divide, years_between }
import /claimform { FormState }
import /definition { Expression, Part }
import /field { Problem }
import /form { BadDefinition, Flaw, Form }
import /view { Incomplete }
import ./helpers {
  amount, at, checked, date, errors, field_at, is_shown, is_yes, only_if, optional, parse_date,
  required, start, submitted, value_at,
}
import ./model { anniversaries, nearest }

const largest: Expression = :number(Int.max_value())
const smallest: Expression = :number(Int.min_value())
const one: Expression = :number(1)
const one_over_zero: Expression = :divide(one, :number(0))

fn formula(name: Str, expression: Expression) -> Part { optional(name, :formula(expression)) }

// Returns what the expression comes to, in a form whose `x`, `y`, `from` and `to` are blank.
fn outcome(expression: Expression) -> (Value?, List<Problem>) {
  field = field_at(with_blanks(expression), at("f"))
  (field.value, field.problems)
}

fn with_blanks(expression: Expression) -> FormState {
  start([
    optional("x", amount),
    optional("y", amount),
    optional("from", :date),
    optional("to", :date),
    formula("f", expression),
  ])
}

test "a quotient is the nearest whole number, with halves away from zero" {
  (a, b, quotient) = each(
    (5, 2, 3),
    (-5, 2, -3),
    (5, -2, -3),
    (-5, -2, 3),
    (7, 3, 2),
    (Int.max_value(), 2, 4611686018427387904),
    (Int.min_value(), 1, Int.min_value()),
    (Int.max_value(), Int.min_value(), -1),
    (4611686018427387904, Int.min_value(), -1),
    (4611686018427387903, Int.min_value(), 0),
  )

  expect outcome(:divide(:number(a), :number(b))) == (:number(quotient), [])
}

test "a quotient agrees with the model" (dividend: Int, divisor: Int) {
  a = each(dividend, Int.min_value())
  b = each(divisor, -1)
  if b == 0 {
    expect divide(a, b) fails :divided_by_zero
  } else if Int.of(nearest(a, b)) is some(quotient) {
    expect divide(a, b) == quotient
  } else {
    expect divide(a, b) fails :overflow
  }
}

test "the first step that fails is the formula's one error" {
  (expression, problem): (Expression, Problem) = each(
    (one_over_zero, :divided_by_zero),
    (:divide(smallest, :number(-1)), :overflow),
    (:minus(:plus(largest, one), one), :overflow),
    (:minus(smallest, one), :overflow),
    (:times(smallest, :number(-1)), :overflow),
    (:times(:number(0), :part("x")), :needs("x")),
    (:plus(:part("x"), one_over_zero), :needs("x")),
    (:plus(one_over_zero, :part("x")), :divided_by_zero),
    (:divide(:part("x"), :number(0)), :needs("x")),
    (:least(:part("y"), :part("x")), :needs("y")),
    (:years("to", "from"), :needs("to")),
  )

  expect outcome(expression) == (none, [problem])
}

expect outcome(:if_else(:always, one, one_over_zero)) == (:number(1), [])
expect outcome(:if_else(:never, one_over_zero, one)) == (:number(1), [])

test "the anniversary of 29 February is 1 March in other years" {
  (from, to, days, years) = each(
    ("2024-02-29", "2025-02-28", 365, 0),
    ("2024-02-29", "2025-03-01", 366, 1),
    ("2025-03-01", "2024-02-29", -366, -1),
    ("2025-02-28", "2024-02-29", -365, 0),
    ("2024-02-29", "2028-02-29", 1461, 4),
    ("2023-03-01", "2024-02-29", 365, 0),
    ("0000-01-01", "9999-12-31", 3652424, 9999),
  )

  (expression, expected): (Expression, Int) =
    each((:days("from", "to"), days), (:years("from", "to"), years))
  var state = with_blanks(expression)
  state.answer(at("from"), date(from))
  state.answer(at("to"), date(to))
  expect value_at(state, at("f")) == :number(expected)
}

test "completed years agree with the model, for each day around a leap year" {
  days = parse_date("2023-02-27").through(parse_date("2025-03-02"))
  for from in days {
    for to in days { expect years_between(from, to) == anniversaries(from, to) }
  }
}

// Returns a form in which 40 was paid for hire. `f` is twice that.
fn hire_form(f: Part) -> FormState {
  var state = start([
    optional("hired", :yes_no),
    only_if(is_yes("hired"), optional("hire", amount)),
    f,
    formula("g", :if_else(:is_answered("hire"), :part("hire"), :number(0))),
  ])

  state.answer(at("hired"), :yes_no(true))
  state.answer(at("hire"), :number(40))
  state
}

fn twice_the_hire() -> Part { formula("f", :times(:part("hire"), :number(2))) }

test "a formula can't use a hidden answer, and works again when that comes back" {
  var state = hire_form(twice_the_hire())
  expect value_at(state, at("f")) == :number(80) and value_at(state, at("g")) == :number(40)

  state.answer(at("hired"), :yes_no(false))
  expect errors(state) == [(at("f"), :needs("hire"))] and value_at(state, at("g")) == :number(0)
  expect state.view().next is none
  expect state.submission() fails Incomplete { .. }

  state.answer(at("hired"), :yes_no(true))
  expect value_at(state, at("f")) == :number(80) and value_at(state, at("g")) == :number(40)
}

test "a hidden formula stops nothing, and isn't submitted" {
  var state = hire_form(only_if(is_yes("hired"), twice_the_hire()))
  state.answer(at("hired"), :yes_no(false))
  expect submitted(state) == [(at("hired"), :yes_no(false)), (at("g"), :number(0))]
}

test "a repeat with no items is 0, and a hidden one is needed" {
  var state = start([
    optional("damaged", :yes_no),
    only_if(is_yes("damaged"), optional("goods", :repeat([]))),
    formula("count", :part("goods")),
  ])

  expect errors(state) == [(at("count"), :needs("goods"))]
  state.answer(at("damaged"), :yes_no(true))
  expect value_at(state, at("count")) == :number(0)
  _ = state.add_item(at("goods"))
  expect value_at(state, at("count")) == :number(1)
}

test "a formula's checks are tried once it has a value, which later parts can then use" {
  var state = start([
    optional("x", amount),
    checked(formula("f", :part("x")), :always, "no"),
    formula("g", :part("f")),
    only_if(:compare("f", :above, :number(1)), optional("why", :yes_no)),
  ])

  expect errors(state) == [(at("f"), :needs("x")), (at("g"), :needs("f"))]
  state.answer(at("x"), :number(2))
  expect errors(state) == [(at("f"), :failed_check("no"))]
  expect value_at(state, at("g")) == :number(2) and is_shown(state, at("why"))
}

test "a formula's names are checked as a condition's are, in both branches" {
  (expression, flaw): (Expression, Flaw) = each(
    (:part("f"), :not_earlier("f")),
    (:if_else(:always, one, :part("later")), :not_earlier("later")),
    (:if_else(:is_answered("later"), one, one), :not_earlier("later")),
    (:part("price"), :in_repeat("price")),
    (:part("day"), :unsuitable("day")),
    (:days("cost", "cost"), :unsuitable("cost")),
    (:years("day", "cost"), :unsuitable("cost")),
  )

  expect Form([
    optional("day", :date),
    optional("cost", amount),
    optional("goods", :repeat([optional("price", amount)])),
    formula("f", expression),
    optional("later", amount),
  ]) fails BadDefinition { part: "f", flaw }
}

expect Form([required("f", :formula(one))]) fails BadDefinition { flaw: :cannot_be_required, .. }

test "a total's routes end at a formula" {
  parts = [optional("cost", amount), formula("tax", :divide(:part("cost"), :number(5)))]
  expect Form(parts + [optional("t", :total(["tax", "tax"]))]) fails BadDefinition {
    part: "t",
    flaw: :counted_twice("tax"),
  }

  var state = start(parts + [optional("t", :total(["cost", "tax"]))])
  state.answer(at("cost"), :number(1000))
  expect value_at(state, at("t")) == :number(1200)
}

test "an expression can be written in JSON" {
  (text, expression): (Text, Expression) = each(
    (`{"number": 1}`, one),
    (`{"plus": [{"part": "x"}, {"number": 1}]}`, :plus(:part("x"), one)),
    (`{"if": ["always", {"number": 1}, {"part": "x"}]}`, :if_else(:always, one, :part("x"))),
    (`{"years": ["day", "day"]}`, :years("day", "day")),
  )

  earlier = `{"name": "x", "kind": {"number": {"min": 0}}}, {"name": "day", "kind": "date"}`
  expect Form.from_json("[{earlier}, " + `{"name": "f", "kind": {"formula": ` + text + "}}]")
    == Form([optional("x", amount), optional("day", :date), formula("f", expression)])
}
