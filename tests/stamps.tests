// Gives confirmations from pages that were drawn earlier.

import /answer { Address, Value }
import /claimform { FormState }
import ./helpers { confirm_from, value_at }
import ./model { are_the_same, covered }
import ./random_forms { Recipe }
import ./sessions { run_session }

// `shown` has what the model says that the confirmation covered when the page was drawn.
data Page { drawn_from: FormState, confirmation: Address, shown: List<(Address, Value)> }

test "a tick from any earlier page is accepted just if that page showed the same" (seed: u64) {
  var pages = List<Page>()
  run_session(Recipe { seed }, (_, model, _, _, state) => {
    rows = model.rows()
    for row in rows {
      :confirmation(names) = row.part.kind else continue
      shown = covered(rows, names, row.within)
      if not pages.any(page => page.confirmation == row.address and page.shown == shown) {
        pages.push(Page { drawn_from: state, confirmation: row.address, shown })
      }

      for page in pages.filter(page => page.confirmation == row.address) {
        var ticked = copy state
        if are_the_same(page.shown, shown) {
          confirm_from(page.drawn_from, edit ticked, row.address)
          expect value_at(ticked, row.address) == :yes_no(true)
        } else {
          expect confirm_from(page.drawn_from, edit ticked, row.address) fails _
          expect ticked == state
        }
      }
    }
  })
}
