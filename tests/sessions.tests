// Makes random edits to random forms, some of them stale or unsuitable.

import random
import /answer { Address, ItemId }
import /claimform { FormState }
import /definition { Kind }
import /draft { Draft }
import /form { Form }
import /view { Incomplete }
import ./model { Model }
import ./random_forms { Edit, apply, random_action, random_form }

// Shows each edit to `check`, with the states before and after it. By then the model has it too.
fn run_session(seed: u64, check: fn(Form, Model, FormState, Edit, FormState)) {
  var rng = random.new(seed)
  parts = random_form(edit rng)
  form = Form(parts)
  var state = FormState(form), model = Model(parts), ever_shown = Map<Address, Kind>()
  for _ in 0..60 {
    for row in model.rows() { ever_shown[row.address] = row.part.kind }
    addresses = ever_shown.keys()
    address = rng.choice(addresses) else return
    kind = ever_shown.get(address) else panic("it's one of the keys")
    change = Edit { address, action: random_action(edit rng, kind, model.items(address)) }

    before = copy state
    is_accepted = {
      apply(edit state, change)
      true
    } catch _ {
      false
    }

    expect is_accepted == model.apply(change)
    if not is_accepted { expect state.draft() == before.draft() }
    check(form, model, before, change, state)
  }
}

test "the library agrees with the model" (seed: u64) {
  run_session(seed, (_, model, _, _, state) => {
    rows = model.rows()
    view = state.view()
    expect view.fields.map(field => (field.address, field.value, field.is_required))
      == rows.map(row => (row.address, row.value, row.is_required))

    errors = rows.flat_map(row => row.problems.map(problem => (row.address, problem)))
    expect view.errors.map(error => (error.address, error.problem)) == errors
    expect view.is_complete == errors.is_empty()
    expect view.undone == rows.filter(row => row.is_undone).map(row => row.address)
    expect view.next == rows.first_where(row => row.is_waiting)?.address

    if errors.is_empty() {
      expect state.submission().map(entry => (entry.address, entry.value))
        == rows.filter_map(row => (row.address, try row.value))
    } else {
      expect state.submission() fails Incomplete { .. }
    }
  })
}

test "erasing the hidden answers from a draft changes nothing that's shown" (seed: u64) {
  run_session(seed, (form, _, _, _, state) => {
    view = state.view()
    var draft = Draft.from_json(state.draft())
    draft.answers.retain((address, _) => view.fields.any(field => field.address == address))
    expect FormState.resume(form, draft.to_json()).view() == view
  })
}

test "removing an item changes nothing in the repeat's other items" (seed: u64) {
  run_session(seed, (_, model, before, change, after) => {
    if change.action is :remove_item(_) {
      for item in model.items(change.address) {
        expect after.view().fields.filter(field => field.address.items.has(item))
          == before.view().fields.filter(field => field.address.items.has(item))
      }
    }
  })
}

test "a draft brings back the same state" (seed: u64) {
  run_session(seed, (form, _, _, _, state) => {
    expect FormState.resume(form, state.draft()) == state
  })
}
