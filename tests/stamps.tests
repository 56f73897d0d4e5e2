// Gives confirmations from pages that were drawn earlier.

import /answer { Address, Value }
import /claimform { FormState }
import /form { Form }
import ./helpers {
  amount, any_text, at, errors, is_yes, only_if, optional, required, start, value_at,
}
import ./model { are_the_same }
import ./random_forms { Recipe }
import ./sessions { run_session }

// `shown` has what the model says that the confirmation covered when the page was drawn.
data Page { stamp: Text, confirmation: Address, shown: List<(Address, Value)> }

test "a tick from any earlier page is accepted just if that page showed the same" (seed: u64) {
  var pages = List<Page>()
  run_session(Recipe { seed }, (_, model, _, _, state) => {
    rows = model.rows()
    for row in rows {
      :confirmation(names) = row.part.kind else continue
      shown = model.covered(rows, names, row.within)
      pages.push_unique(Page { stamp: state.stamp(row.address), confirmation: row.address, shown })
      for page in pages {
        var ticked = copy state
        if page.confirmation == row.address and are_the_same(page.shown, shown) {
          ticked.confirm(row.address, page.stamp)
          expect value_at(ticked, row.address) == :yes_no(true)
        } else {
          expect ticked.confirm(row.address, page.stamp) fails :out_of_date
          expect ticked == state
        }
      }
    }
  })
}

test "a stamp doesn't depend on a hidden answer, or on one that isn't covered" {
  var state = start([
    optional("more", :yes_no),
    only_if(is_yes("more"), optional("extra", amount)),
    optional("note", any_text),
    optional("ok", :confirmation(["more", "extra"])),
  ])

  state.answer(at("more"), :yes_no(false))
  stamp = state.stamp(at("ok"))
  state.answer(at("more"), :yes_no(true))
  state.answer(at("extra"), :number(5))
  state.answer(at("more"), :yes_no(false))
  state.answer(at("note"), :text("hi"))
  expect state.stamp(at("ok")) == stamp
  expect state.confirm(at("ok"), stamp) succeeds
}

test "a withdrawn confirmation is given again by its old stamp" {
  var state = start([required("cost", amount), required("ok", :confirmation(["cost"]))])
  state.answer(at("cost"), :number(5))
  kept = state.stamp(at("ok"))
  state.confirm(at("ok"), kept)
  state.skip(at("ok"))
  expect errors(state) == [(at("ok"), :missing)]
  expect state.view().next == at("ok") and state.view().undone == []

  state.confirm(at("ok"), kept)
  expect state.view().is_complete
}

test "a stamp is for one item, and outlasts the removal of another" {
  var state = start([
    optional("goods", :repeat([
      optional("cost", amount),
      optional("checked", :confirmation(["cost"])),
    ])),
  ])

  sofa = state.add_item(at("goods"))
  lamp = state.add_item(at("goods"))
  of_sofa = state.stamp(at("checked", [sofa]))
  expect state.confirm(at("checked", [lamp]), of_sofa) fails :out_of_date

  of_lamp = state.stamp(at("checked", [lamp]))
  state.remove_item(at("goods"), sofa)
  expect state.confirm(at("checked", [lamp]), of_lamp) succeeds
  expect state.confirm(at("checked", [sofa]), of_sofa) fails :unknown_item
}

test "a stamp outlasts a change to the order of the definition" {
  cost = optional("cost", amount)
  fee = optional("fee", amount)
  var state = start([cost, fee, optional("ok", :confirmation(["cost", "fee"]))])
  state.answer(at("cost"), :number(1))
  state.answer(at("fee"), :number(2))

  reordered = Form([fee, cost, optional("ok", :confirmation(["fee", "cost"]))])
  var resumed = FormState.resume(reordered, state.draft())
  expect resumed.confirm(at("ok"), state.stamp(at("ok"))) succeeds
}
