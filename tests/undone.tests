// Optional confirmations that a later change has undone.

import /answer { ItemId }
import /claimform { FormState }
import /view { Incomplete }
import ./helpers {
  amount, any_text, at, confirm, errors, is_yes, only_if, optional, required, start, value_at,
}

const chair = ItemId(1)

// The cost was given, and is hidden now that the typo has been corrected.
fn corrected_claim() -> FormState {
  var state = start([
    optional("goods", :repeat([
      required("what", any_text),
      optional("mine", :confirmation(["what"])),
      only_if(is_yes("mine"), required("cost", amount)),
    ])),
    optional("all", :total(["cost"])),
  ])

  _ = state.add_item(at("goods"))
  state.answer(at("what", [chair]), :text("chiar"))
  confirm(edit state, at("mine", [chair]))
  state.answer(at("cost", [chair]), :number(400))
  state.answer(at("what", [chair]), :text("chair"))
  state
}

test "a claim that has lost an amount to a correction waits for the person" {
  state = corrected_claim()
  expect value_at(state, at("all")) == :number(0) and state.view().next == at("mine", [chair])
  expect errors(state) == [(at("mine", [chair]), :undone)]
  expect state.submission() fails Incomplete { .. }
}

test "the amount is back once the confirmation is given again" {
  var state = corrected_claim()
  confirm(edit state, at("mine", [chair]))
  expect state.view().is_complete and value_at(state, at("all")) == :number(400)
}

test "the amount is back once the change is taken back" {
  var state = corrected_claim()
  state.answer(at("what", [chair]), :text("chiar"))
  expect state.view().is_complete and value_at(state, at("all")) == :number(400)
}

test "the person can give up the amount by skipping the confirmation" {
  var state = corrected_claim()
  state.skip(at("mine", [chair]))
  expect state.view().is_complete and value_at(state, at("all")) == :number(0)
}

test "a copy's confirmation has never been given, so it has no error" {
  var state = corrected_claim()
  _ = state.copy_item(at("goods"), chair)
  expect errors(state) == [(at("mine", [chair]), :undone)]
}

test "an undone confirmation has its error just while it's shown" {
  var state = start([
    optional("account", any_text),
    optional("by_bank", :yes_no),
    only_if(is_yes("by_bank"), optional("checked", :confirmation(["account"]))),
  ])

  state.answer(at("by_bank"), :yes_no(true))
  confirm(edit state, at("checked"))
  state.answer(at("account"), :text("1234"))
  for is_shown in [false, true] {
    state.answer(at("by_bank"), :yes_no(is_shown))
    expect errors(state) == if is_shown { [(at("checked"), :undone)] } else { [] }
  }
}
