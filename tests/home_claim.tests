// Fills in the demo's form.

import time
import /answer { ItemId }
import /claimform { FormState }
import /form { Form }
import ./helpers { at, confirm_from }

const definition: Str = embed "../hosts/rust/home_claim.json"
const tv = ItemId(1)

// Returns a claim that only needs its declaration.
fn fire_claim() -> FormState {
  var state = FormState(Form.from_json(definition))
  state.answer(at("happened_on"), :date(time.Date { year: 2027, month: 1, day: 2 }))
  state.answer(at("cause"), :text("fire"))
  expect state.add_item(at("goods")) == tv
  state.answer(at("what", [tv]), :text("tv"))
  state.answer(at("cost", [tv]), :number(30000))
  state
}

test "a declaration is refused if its page showed another cost" {
  page = fire_claim()
  var state = fire_claim()
  state.answer(at("cost", [tv]), :number(45000))
  before = state.draft()
  expect confirm_from(page, edit state, at("declaration")) fails _
  expect state.draft() == before
}
