import /claimform { FormState }
import /definition { Condition, Part, Relation }
import /form { BadDefinition, Form }
import ./helpers {
  amount, any_text, at, date, errors, is_shown, is_yes, only_if, optional, required, start,
  submitted, value_at,
}

// The officer is asked for if the theft was reported, which is asked only of a theft.
fn reported_theft() -> FormState {
  var state = start([
    required("stolen", :yes_no),
    only_if(is_yes("stolen"), optional("theft", :section([required("reported", :yes_no)]))),
    only_if(is_yes("reported"), required("officer", any_text)),
  ])

  state.answer(at("stolen"), :yes_no(true))
  state.answer(at("reported"), :yes_no(true))
  state
}

test "a hidden answer shows no other question, and isn't submitted" {
  var state = reported_theft()
  expect state.view().next == at("officer") and errors(state) == [(at("officer"), :missing)]

  state.answer(at("stolen"), :yes_no(false))
  expect not is_shown(state, at("reported")) and not is_shown(state, at("officer"))
  expect submitted(state) == [(at("stolen"), :yes_no(false))]
}

test "a hidden answer can't be edited, and comes back as it was" {
  var state = reported_theft()
  state.answer(at("officer"), :text(" PC Lee "))
  before = state.view()

  state.answer(at("stolen"), :yes_no(false))
  expect state.answer(at("officer"), :text("PC Day")) fails :hidden
  expect state.skip(at("officer")) fails :hidden

  state.answer(at("stolen"), :yes_no(true))
  expect state.view() == before and value_at(state, at("officer")) == :text(" PC Lee ")
}

test "a section takes no edit" {
  var state = reported_theft()
  expect state.answer(at("theft"), :yes_no(true)) fails :wrong_kind
  expect state.skip(at("theft")) fails :wrong_kind
}

test "an earlier answer can make a question required" {
  var state = start([
    optional("cost", amount),
    Part { name: "receipt", kind: any_text, required_when: :compare("cost", :above, :number(100)) },
  ])

  state.answer(at("cost"), :number(100))
  state.skip(at("receipt"))
  expect state.view().is_complete and state.view().next is none

  state.answer(at("cost"), :number(101))
  expect errors(state) == [(at("receipt"), :missing)] and state.view().next == at("receipt")
}

fn holds_for_cost(condition: Condition, cost: Int?) -> Bool {
  var state = start([optional("cost", amount), only_if(condition, optional("more", any_text))])
  if cost is some(number) { state.answer(at("cost"), :number(number)) }
  is_shown(state, at("more"))
}

fn costs_that_pass(condition: Condition) -> List<Int> {
  [4, 5, 6].filter(cost => holds_for_cost(condition, cost))
}

fn five(relation: Relation) -> Condition { :compare("cost", relation, :number(5)) }

expect costs_that_pass(five(:equals)) == [5]
expect costs_that_pass(five(:differs)) == [4, 6]
expect costs_that_pass(five(:below)) == [4]
expect costs_that_pass(five(:at_most)) == [4, 5]
expect costs_that_pass(five(:above)) == [6]
expect costs_that_pass(five(:at_least)) == [5, 6]
expect costs_that_pass(:all_of([five(:at_most), five(:at_least)])) == [5]
expect costs_that_pass(:any_of([five(:below), five(:above)])) == [4, 6]
expect costs_that_pass(:none_of([five(:below), five(:above)])) == [5]

test "no comparison holds of a blank, or of an answer outside its limits" {
  cost: Int? = each(none, -1)
  expect not holds_for_cost(five(each(Relation.all)), cost)
  expect not holds_for_cost(:is_answered("cost"), cost)
  expect holds_for_cost(:none_of([five(:equals)]), cost)
}

test "two dates can be compared" {
  var state = start([
    optional("bought", :date),
    optional("insured", :date),
    only_if(:compare_answers("bought", :below, "insured"), optional("valued", :yes_no)),
  ])

  state.answer(at("bought"), date("2025-12-31"))
  expect not is_shown(state, at("valued"))
  state.answer(at("insured"), date("2026-01-01"))
  expect is_shown(state, at("valued"))
}

fn form_with(condition: Condition) -> Form {
  Form([
    optional("cause", :choice(["fire", "theft"])),
    optional("money", :section([optional("cost", amount)])),
    only_if(condition, optional("self", :yes_no)),
    optional("later", :yes_no),
  ])
}

test "a `shown_when` can only mention an earlier part" {
  name = each("self", "later", "nowhere")
  expect form_with(:any_of([is_yes(name)])) fails BadDefinition { flaw: :not_earlier(_), .. }
}

test "a condition has to suit the part that it mentions" {
  condition: Condition = each(
    is_yes("cost"),
    :is_answered("money"),
    :compare("cause", :above, :text("fire")),
    :compare_answers("cost", :equals, "cause"),
  )

  expect form_with(condition) fails BadDefinition { part: "self", flaw: :unsuitable(_) }
}

expect form_with(:compare("cause", :equals, :text("thief"))) fails BadDefinition {
  part: "self",
  flaw: :unknown_option("thief"),
}

expect Form([required("s", :section([]))]) fails BadDefinition { flaw: :cannot_be_required, .. }

expect Form([optional("s", :section([optional("s", amount)]))]) fails BadDefinition {
  flaw: :duplicate_name,
  ..,
}
