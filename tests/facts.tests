import /answer { ItemId, Value }
import /claimform { FormState }
import /definition { Sort }
import /form { BadDefinition, Form }
import ./helpers {
  amount, at, checked, confirm, date, errors, field_at, is_shown, only_if, optional, required,
  start, submitted, value_at,
}

const day = date("2027-01-06")

fn excess_as(sort: Sort) -> Form { Form([optional("excess", :fact(sort))]) }

fn excess_as_question() -> Form { Form([optional("excess", amount)]) }

expect Form.from_json(`[{"name": "excess", "kind": {"fact": "number"}}]`) == excess_as(:number)

test "a fact is missing until it's given, and is never next" {
  (sort, value): (Sort, Value) =
    each((:number, :number(0)), (:date, day), (:text, :text("a")), (:yes_no, :yes_no(false)))
  var state = FormState(excess_as(sort))
  field = field_at(state, at("excess"))
  expect field.role is :fact and field.is_required and state.view().next is none
  expect errors(state) == [(at("excess"), :missing)]

  state.give_fact(at("excess"), value)
  expect submitted(state) == [(at("excess"), value)]
  expect FormState.resume(excess_as(sort), state.draft()) == state
}

test "a fact is replaced when it's given again, and is missing while it's blank text" {
  var state = FormState(excess_as(:text))
  state.give_fact(at("excess"), :text("low"))
  state.give_fact(at("excess"), :text("high"))
  expect value_at(state, at("excess")) == :text("high")

  state.give_fact(at("excess"), :text(each("", " ", "\u{200b}")))
  expect value_at(state, at("excess")) is none and errors(state) == [(at("excess"), :missing)]
}

test "a fact takes no other edit, and no value of another sort" {
  var state = FormState(excess_as(:number))
  excess = at("excess")
  state.give_fact(excess, :number(5))
  before = copy state
  expect state.answer(excess, :number(0)) fails :wrong_kind
  expect state.skip(excess) fails :wrong_kind
  expect state.confirm(excess, "") fails :wrong_kind
  expect state.add_item(excess) fails :wrong_kind
  expect state.copy_item(excess, ItemId(1)) fails :wrong_kind
  expect state.remove_item(excess, ItemId(1)) fails :wrong_kind
  expect state.give_fact(excess, each(day, :text(""), :yes_no(true), :items([]))) fails :wrong_kind
  expect state == before
}

test "only a fact can be given, and the other refusals come first" {
  var state = start([
    optional("excess", :fact(:number)),
    optional("cost", amount),
    only_if(:never, optional("hire", amount)),
  ])

  expect state.give_fact(at("cost"), :number(1)) fails :wrong_kind
  expect state.give_fact(at("hire"), :number(1)) fails :hidden
  expect state.give_fact(at("nowhere"), :number(1)) fails :unknown_name
  expect state.give_fact(at("excess", [ItemId(1)]), day) fails :unknown_item
}

test "a fact can have checks, and be named by a condition, a total and a confirmation" {
  var state = start([
    checked(optional("fee", :fact(:number)), :compare("fee", :above, :number(9)), "is high"),
    only_if(:is_answered("fee"), optional("paid", :yes_no)),
    optional("total", :total(["fee"])),
    optional("ok", :confirmation(["fee"])),
  ])

  expect value_at(state, at("total")) == :number(0) and not is_shown(state, at("paid"))
  state.give_fact(at("fee"), :number(9))
  confirm(edit state, at("ok"))
  expect value_at(state, at("total")) == :number(9) and is_shown(state, at("paid"))

  state.give_fact(at("fee"), :number(10))
  expect errors(state) == [(at("fee"), :failed_check("is high")), (at("ok"), :undone)]
  expect field_at(state, at("ok")).undone_by == [at("fee")]
}

test "under a changed definition, an answer isn't a fact, and a fact isn't an answer" {
  var answered = FormState(excess_as_question())
  answered.answer(at("excess"), :number(0))
  as_fact = FormState.resume(excess_as(:number), answered.draft())
  expect value_at(as_fact, at("excess")) is none and errors(as_fact) == [(at("excess"), :missing)]

  var given = FormState(excess_as(:number))
  given.give_fact(at("excess"), :number(25000))
  as_question = FormState.resume(excess_as_question(), given.draft())
  expect value_at(as_question, at("excess")) is none and as_question.view().next == at("excess")

  as_date = FormState.resume(excess_as(:date), given.draft())
  expect value_at(as_date, at("excess")) is none and errors(as_date) == [(at("excess"), :missing)]
}

test "an answer and a fact of the same name never take each other's place" {
  var state = FormState(excess_as(:number))
  state.give_fact(at("excess"), :number(25000))
  state = FormState.resume(excess_as_question(), state.draft())
  state.answer(at("excess"), :number(0))
  state = FormState.resume(excess_as(:number), state.draft())
  expect value_at(state, at("excess")) == :number(25000)

  state.give_fact(at("excess"), :number(30000))
  state = FormState.resume(excess_as_question(), state.draft())
  expect value_at(state, at("excess")) == :number(0)
}

test "a draft's facts are saved by name" {
  // Callers keep drafts, so this text has to go on being read.
  saved = `{"answers":[],"next_item":1,"facts":{"excess":{"number":25000}}}`
  var state = FormState(excess_as(:number))
  state.give_fact(at("excess"), :number(25000))
  expect state.draft() == saved and FormState.resume(excess_as(:number), saved) == state
}

test "a fact has to be at the top level, always shown, and with no `required_when`" {
  fact = optional("excess", :fact(:number))
  part = each(
    optional("policy", :section([fact])),
    optional("policies", :repeat([fact])),
    only_if(:never, fact),
    required("excess", :fact(:number)),
  )

  expect Form([part]) fails BadDefinition { part: "excess", flaw: :unsuitable("excess") }
}
