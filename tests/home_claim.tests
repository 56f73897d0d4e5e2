// Fills in the demo's form.

import json
import time
import /answer { ItemId }
import /claimform { FormState }
import /definition { Part }
import /form { Form }
import ./helpers { at, confirm, field_at }

const demo_json: Str = embed "../hosts/rust/home_claim.json"
const tv = ItemId(1)

// Returns a claim that only needs its declaration.
fn fire_claim() -> FormState {
  var state = FormState(Form.from_json(demo_json))
  state.answer(at("happened_on"), :date(time.Date { year: 2027, month: 1, day: 2 }))
  state.answer(at("cause"), :text("fire"))
  expect state.add_item(at("goods")) == tv
  state.answer(at("what", [tv]), :text("tv"))
  state.answer(at("cost", [tv]), :number(30000))
  state
}

test "a declaration is refused if its page showed another cost" {
  var state = fire_claim()
  stamp = state.stamp(at("declaration"))
  state.answer(at("cost", [tv]), :number(45000))
  before = state.draft()
  expect state.confirm(at("declaration"), each(stamp, "", "x")) fails :out_of_date
  expect state.draft() == before

  state.answer(at("cost", [tv]), :number(30000))
  var resumed = FormState.resume(Form.from_json(demo_json), state.draft())
  resumed.confirm(at("declaration"), stamp)
  expect resumed.view().is_complete
}

test "a change to the cause or the date undoes the declaration" {
  var state = fire_claim()
  confirm(edit state, at("declaration"))
  state.answer(at("cause"), :text("flood"))
  expect field_at(state, at("declaration")).undone_by == [at("cause")]
  expect not state.view().is_complete

  state.answer(at("cause"), :text("fire"))
  state.answer(at("happened_on"), :date(time.Date { year: 2026, month: 1, day: 2 }))
  expect field_at(state, at("declaration")).undone_by == [at("happened_on")]
}

test "the declaration comes last, and covers every part before it" {
  var parts = json.decode_strict<List<Part>>(demo_json)
  declaration = parts.pop()
  expect declaration?.kind == :confirmation(parts.map(part => part.name))
}
