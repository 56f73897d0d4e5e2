// Fills in the demo's form.

import json
import /answer { ItemId }
import /claimform { FormState }
import /definition { Part }
import /form { Form }
import /view { Incomplete }
import ./helpers { at, confirm, date, errors, field_at, submitted, value_at }

const demo_json: Str = embed "../hosts/rust/home_claim.json"
const tv = ItemId(1)

// Returns a claim that only needs its declaration.
fn fire_claim() -> FormState {
  var state = FormState(Form.from_json(demo_json))
  state.give_fact(at("today"), date("2027-01-06"))
  state.give_fact(at("excess"), :number(25000))
  state.give_fact(at("limit"), :number(5_000_000))
  state.answer(at("happened_on"), date("2027-01-02"))
  state.answer(at("cause"), :text("fire"))
  expect state.add_item(at("goods")) == tv
  state.answer(at("what", [tv]), :text("tv"))
  state.answer(at("cost", [tv]), :number(30000))
  state
}

test "a declaration is refused if its page showed another cost" {
  var state = fire_claim()
  stamp = state.stamp(at("declaration"))
  state.answer(at("cost", [tv]), :number(45000))
  before = state.draft()
  expect state.confirm(at("declaration"), each(stamp, "", "x")) fails :out_of_date
  expect state.draft() == before

  state.answer(at("cost", [tv]), :number(30000))
  var resumed = FormState.resume(Form.from_json(demo_json), state.draft())
  resumed.confirm(at("declaration"), stamp)
  expect resumed.view().is_complete
}

test "a change to the cause or the date undoes the declaration" {
  var state = fire_claim()
  confirm(edit state, at("declaration"))
  state.answer(at("cause"), :text("flood"))
  expect field_at(state, at("declaration")).undone_by == [at("cause")]
  expect not state.view().is_complete

  state.answer(at("cause"), :text("fire"))
  state.answer(at("happened_on"), date("2026-01-02"))
  expect field_at(state, at("declaration")).undone_by == [at("happened_on")]
}

test "the declaration comes last, and covers every part before it but `today`" {
  var parts = json.decode_strict<List<Part>>(demo_json)
  declaration = parts.pop()
  expect declaration?.kind
    == :confirmation(parts.map(part => part.name).filter(name => name != "today"))
}

test "a description that can't be seen is blank" {
  var state = fire_claim()
  what = at("what", [tv])
  state.answer(what, :text(each("\u{200b}", "\u{0}", "\u{3164}", "\u{feff} \u{2060}")))
  expect value_at(state, what) is none and state.view().next == what
  expect errors(state) == [(what, :missing), (at("declaration"), :missing)]

  text: Text = each("t\u{200b}v", "\u{feff} tv\u{0}")
  state.answer(what, :text(text))
  confirm(edit state, at("declaration"))
  expect submitted(state).has((what, :text(text)))
}

test "a claim can be submitted up to the policy's limit, and not above it" {
  var state = fire_claim()
  state.answer(at("receipt", [tv]), :text("r"))
  state.answer(at("cost", [tv]), :number(5_000_000))
  confirm(edit state, at("declaration"))
  expect submitted(state).has((at("claimed"), :number(5_000_000)))

  state.answer(at("cost", [tv]), :number(5_000_001))
  confirm(edit state, at("declaration"))
  expect errors(state) == [(at("claimed"), :failed_check("is more than the policy covers"))]
  expect state.submission() fails Incomplete { .. }
}

test "what's payable is the claim less the excess, and is never below 0" {
  (cost, payable) = each((25001, 1), (25000, 0), (1, 0))
  var state = fire_claim()
  state.answer(at("cost", [tv]), :number(cost))
  expect value_at(state, at("payable")) == :number(payable)
}
