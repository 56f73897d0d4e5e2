import /answer { ItemId }
import /claimform { FormState }
import /definition { Part }
import /draft { Unreadable }
import /form { Form }
import ./helpers {
  amount, any_text, at, confirm, date, errors, is_yes, only_if, optional, required, start,
  submitted, value_at,
}

fn parts() -> List<Part> {
  [
    optional("when", :date),
    optional("phone", any_text),
    optional("damaged", :yes_no),
    only_if(is_yes("damaged"), optional("goods", :repeat([optional("what", any_text)]))),
    optional("signed", :confirmation(["goods"])),
  ]
}

fn filled_in() -> FormState {
  var state = start(parts())
  state.answer(at("when"), date("2027-01-02"))
  state.skip(at("phone"))
  state.answer(at("damaged"), :yes_no(true))
  sofa = state.add_item(at("goods"))
  state.answer(at("what", [sofa]), :text("sofa"))
  confirm(edit state, at("signed"))
  state
}

// Callers keep drafts, so this text has to go on being read.
const saved = `{"answers":[[{"name":"when","items":[]},{"given":{"date":"2027-01-02"}}],`
  + `[{"name":"phone","items":[]},"skipped"],`
  + `[{"name":"damaged","items":[]},{"given":{"yes_no":true}}],`
  + `[{"name":"goods","items":[]},{"given":{"items":[1]}}],`
  + `[{"name":"what","items":[1]},{"given":{"text":"sofa"}}],`
  + `[{"name":"signed","items":[]},{"confirmed":[[{"name":"goods","items":[]},{"items":[1]}],`
  + `[{"name":"what","items":[1]},{"text":"sofa"}]]}]],"next_item":2}`

expect filled_in().draft() == saved
expect FormState.resume(Form(parts()), saved).view() == filled_in().view()

// A page that was drawn by an earlier version of the library can still be sent back.
expect FormState.resume(Form(parts()), saved).stamp(at("signed"))
  == "da77e16c1cf836355c5be27f72f2c3e6954fc2207d23dacc338ad8ec67201fc3"

test "a draft keeps hidden answers" {
  var state = filled_in()
  state.answer(at("damaged"), :yes_no(false))
  var resumed = FormState.resume(Form(parts()), state.draft())
  expect resumed.view() == state.view()

  resumed.answer(at("damaged"), :yes_no(true))
  expect resumed.view() == filled_in().view()
}

test "a draft keeps any text" (text: Text) {
  var state = filled_in()
  state.answer(at("phone"), :text(text))
  expect FormState.resume(Form(parts()), state.draft()) == state
}

test "a removed item's id isn't used again after a draft" {
  var state = filled_in()
  state.remove_item(at("goods"), ItemId(1))
  var resumed = FormState.resume(Form(parts()), state.draft())
  expect resumed.add_item(at("goods")) == ItemId(2)
}

test "an answer whose question has gone is kept, but not submitted" {
  state = FormState.resume(Form([optional("damaged", :yes_no)]), saved)
  expect submitted(state) == [(at("damaged"), :yes_no(true))] and state.draft() == saved
}

test "an answer to a question whose kind has changed is an error, or else is blank" {
  form = Form([
    optional("when", amount),
    optional("goods", any_text),
    required("damaged", :confirmation([])),
    required("signed", :yes_no),
    optional("total", :total(["when"])),
  ])

  state = FormState.resume(form, saved)
  expect value_at(state, at("total")) == :number(0)
  expect errors(state) == [
    (at("when"), :wrong_kind),
    (at("goods"), :wrong_kind),
    (at("damaged"), :missing),
    (at("signed"), :missing),
  ]
}

test "a question that becomes a repeat has no items, and has its answer again if it changes back" {
  as_number = Form([optional("goods", amount), optional("all", :total(["goods"]))])
  as_repeat = Form([
    optional("goods", :repeat([required("cost", amount)])),
    optional("all", :total(["cost"])),
  ])

  var state = FormState(as_number)
  state.answer(at("goods"), :number(900))
  state = FormState.resume(as_repeat, state.draft())
  expect value_at(state, at("goods")) == :items([]) and value_at(state, at("all")) == :number(0)
  expect state.view().is_complete and state.view().next is none

  state = FormState.resume(as_number, state.draft())
  expect value_at(state, at("goods")) == :number(900) and value_at(state, at("all")) == :number(900)
}

test "a damaged draft is refused" {
  damaged: Text = each(
    "",
    "\{}",
    saved.first_bytes(saved.size - 1),
    saved.replace("2027-01-02", "2027-02-30"),
    saved.replace(`"next_item":2`, `"next_item":1`),
    saved.replace(`"what","items":[1]},{"given"`, `"what","items":[2]},{"given"`),
    saved.replace(`{"given":{"items":[1]}}`, `{"given":{"items":[1,1]}}`),
    saved.replace(`"skipped"`, `{"given":{"items":[1]}}`),
    saved.replace(`"phone"`, `"when"`),
  )

  expect FormState.resume(Form(parts()), damaged) fails Unreadable { .. }
}

test "item ids don't wrap around" {
  last = saved.replace(`"next_item":2`, "\"next_item\":{Int.max_value()}")
  var state = FormState.resume(Form(parts()), last)
  expect state.add_item(at("goods")) fails :no_ids_left
  expect state.draft() == last
}

test "a saved confirmation that now covers more stands just if that adds no value" {
  (added, stands) = each(("phone", true), ("when", false))
  var wider = parts()
  wider[wider.size - 1].kind = :confirmation([added, "goods"])
  state = FormState.resume(Form(wider), saved)
  if stands {
    expect submitted(state).has((at("signed"), :yes_no(true)))
  } else {
    expect value_at(state, at("signed")) is none and errors(state) == [(at("signed"), :undone)]
  }
}

test "a confirmation is undone if its saved snapshot has text that's now blank" {
  state = FormState.resume(Form(parts()), saved.replace("sofa", "\u{200b}"))
  expect value_at(state, at("what", [ItemId(1)])) is none and state.view().undone == [at("signed")]
}
