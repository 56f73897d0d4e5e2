// Confirmations that cover other confirmations.

import /answer { Address }
import /claimform { FormState }
import /definition { Part }
import /draft { Draft }
import /form { Form }
import ./helpers {
  amount, any_text, at, confirm, errors, field_at, only_if, optional, required, start, value_at,
}
import ./random_forms { Recipe }
import ./sessions { run_session }

fn undone_by(state: FormState, name: Str) -> List<Address> { field_at(state, at(name)).undone_by }

fn declared_twice(covered_by_final: List<Text>) -> List<Part> {
  [
    required("cost", amount),
    required("ok", :confirmation(["cost"])),
    required("final", :confirmation(covered_by_final)),
  ]
}

test "a confirmation of a confirmation doesn't come back for another amount" {
  var state = start(declared_twice(["ok"]))
  state.answer(at("cost"), :number(5))
  confirm(edit state, at("ok"))
  kept = state.stamp(at("final"))
  state.confirm(at("final"), kept)

  state.answer(at("cost"), :number(900))
  expect undone_by(state, "ok") == [at("cost")]
  expect undone_by(state, "final") == [at("cost"), at("ok")]
  state.answer(at("cost"), :number(5))
  expect state.view().is_complete and state.view().undone == []

  state.answer(at("cost"), :number(900))
  confirm(edit state, at("ok"))
  expect undone_by(state, "final") == [at("cost")]
  expect errors(state) == [(at("final"), :missing)] and state.view().next == at("final")
  expect state.confirm(at("final"), kept) fails :out_of_date
  confirm(edit state, at("final"))
  expect state.view().is_complete
}

test "a confirmation covers what those inside a repeat cover, at any remove" {
  var state = start([
    required("who", any_text),
    optional("goods", :repeat([
      required("cost", amount),
      required("sure", :confirmation(["who", "cost"])),
    ])),
    required("listed", :confirmation(["goods"])),
    required("final", :confirmation(["listed"])),
  ])

  state.answer(at("who"), :text("A"))
  var in_items = List<Address>()
  for cost in [100, 250] {
    item = state.add_item(at("goods"))
    state.answer(at("cost", [item]), :number(cost))
    in_items.push(at("sure", [item]))
  }

  for address in in_items + [at("listed"), at("final")] { confirm(edit state, address) }
  state.answer(at("who"), :text("B"))
  for address in in_items { confirm(edit state, address) }
  expect undone_by(state, "listed") == [at("who")]
  expect undone_by(state, "final") == [at("who"), at("listed")]

  confirm(edit state, at("listed"))
  expect undone_by(state, "final") == [at("who")]
}

test "a confirmation covers what another does even if that's hidden, or is in no item" {
  inner = optional("ok", :confirmation(["cost"]))
  var state = start([
    optional("cost", amount),
    optional("group", :section([
      each(only_if(:never, inner), optional("goods", :repeat([inner]))),
    ])),
    optional("final", :confirmation(["group"])),
  ])

  confirm(edit state, at("final"))
  state.answer(at("cost"), :number(900))
  expect undone_by(state, "final") == [at("cost")]
}

test "a long chain is followed to its end, however many routes there are" {
  var parts: List<Part> = [optional("c0", amount), optional("c1", :confirmation(["c0"]))]
  for n in 2..=2000 {
    parts.push(optional("c{n}", :confirmation(["c{n - 1}", "c{n - 2}"])))
  }

  var state = start(parts)
  confirm(edit state, at("c2000"))
  state.answer(at("c0"), :number(900))
  expect undone_by(state, "c2000") == [at("c0")]
}

// This doesn't ask what the definition names, but only what each confirmation's snapshot has.
test "a confirmation that stands on another's yes was given for all that's behind it" (seed: u64) {
  run_session(Recipe { seed }, (_, _, _, _, state) => {
    answers = Draft.from_json(state.draft()).answers
    standing = state.view().fields.filter_map(field => {
      some(:confirmed(snapshot)) = answers.get(field.address) else return none
      if field.role is :confirmation and not field.is_blank() {
        (field.address, snapshot)
      } else {
        none
      }
    })

    for (_, outer) in standing {
      for (address, inner) in standing {
        if outer.has(address) { expect inner.all((part, value) => outer.get(part) == value) }
      }
    }
  })
}

// These drafts and stamps are from before a confirmation covered anything through another.
const old_answers = `{"answers":[[{"name":"cost","items":[]},{"given":{"number":5}}],`
  + `[{"name":"ok","items":[]},{"confirmed":[[{"name":"cost","items":[]},{"number":5}]]}],`

const old_draft_of_ok = old_answers
  + `[{"name":"final","items":[]},{"confirmed":[[{"name":"ok","items":[]},{"yes_no":true}]]}]],`
  + `"next_item":1}`

const old_draft_of_both = old_answers
  + `[{"name":"final","items":[]},{"confirmed":[[{"name":"cost","items":[]},{"number":5}],`
  + `[{"name":"ok","items":[]},{"yes_no":true}]]}]],"next_item":1}`

const old_stamp_of_ok = "f88771b445dcdd2cec80eafadc2bb18effd45ab308dcf8646d0b39a9208408f4"
const old_stamp_of_final = "30c87cc3ffdf1b8f51974f82b7ce0ccb9c05354c813127b2d828b300559e9114"

test "an old draft's confirmation is undone if it now covers more values" {
  state = FormState.resume(Form(declared_twice(["ok"])), old_draft_of_ok)
  expect value_at(state, at("ok")) == :yes_no(true) and state.stamp(at("ok")) == old_stamp_of_ok
  expect undone_by(state, "final") == [at("cost")]
}

test "an old draft's confirmation that covers no more values stands, and keeps its stamp" {
  state = FormState.resume(Form(declared_twice(["cost", "ok"])), old_draft_of_both)
  expect state.view().is_complete
  expect state.stamp(at("ok")) == old_stamp_of_ok and state.stamp(at("final")) == old_stamp_of_final
}
