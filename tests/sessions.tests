// Makes random edits to random forms, some of them stale or unsuitable. Now and then the definition
// changes, and the draft is resumed under the new one.

import random
import /answer { Address, ItemId }
import /claimform { FormState, Refusal }
import /definition { Kind }
import /draft { Draft }
import /field { Field }
import /form { Form }
import /view { Incomplete }
import ./helpers { amount, at, optional, start }
import ./model { Model, role_of }
import ./random_forms { Edit, Recipe, apply, random_action, random_form }

// Shows each edit to `check`, with the states before and after it. By then the model has it too.
pub fn run_session(take recipe: Recipe, check: fn(Form, Model, FormState, Edit, FormState)) {
  var rng = random.new(~recipe.seed)
  var model = Model(random_form(recipe)), ever_seen = Map<Address, Kind>()
  var form = Form(model.parts)
  var state = FormState(form)
  for step in 0..80 {
    if step >= 40 and rng.below(6) == 0 and recipe.careless.is_empty() {
      recipe.revise(edit rng)
      model.parts = random_form(recipe)
      form = Form(model.parts)
      saved = state.draft()
      state = FormState.resume(form, saved)
      expect state.draft() == saved
    }

    for (address, kind) in model.places() { ever_seen[address] = kind }
    change = random_edit(edit rng, model, ever_seen)
    before = copy state
    refusal: Refusal? = {
      apply(edit state, change)
      none
    } catch reason {
      reason
    }

    expect refusal == model.apply(change)
    if refusal is not none { expect state.draft() == before.draft() }
    check(form, model, before, change, state)
  }
}

// Most edits are to a visible part. The others may be to one that's hidden or gone, or to an
// address that never was.
fn random_edit(edit rng: random.Rng, model: Model, ever_seen: Map<Address, Kind>) -> Edit {
  shown = model.rows().map(row => (row.address, row.part.kind))
  seen = ever_seen.map((address, kind) => (address, kind))
  places = if shown.is_empty() or rng.below(4) == 0 { seen } else { shown }
  var (address, kind) = copy places[rng.below(places.size)]
  match rng.below(40) {
    0 => address.name = "nowhere"
    1 => address.items = seen[rng.below(seen.size)].0.items
    2 => address.items.reverse()
    3 => if not address.items.is_empty() { address.items[0] = ItemId(rng.below(5)) }
    else => {}
  }

  Edit { address, action: random_action(edit rng, kind, model.items(address)) }
}

pub fn expect_agreement(state: FormState, model: Model) {
  rows = model.rows()
  view = state.view()
  expect view.fields.map(field => (field.address, field.value, field.is_required))
    == rows.map(row => (row.address, row.value, row.is_required))

  for at, field in view.fields {
    row = rows[at]
    expect field.role == role_of(row.part.kind) and field.is_touched == row.is_touched
    expect field.problems == row.problems

    // Their order isn't promised.
    expect field.undone_by.size == row.undone_by.size
    expect Set.of(field.undone_by) == Set.of(row.undone_by)
  }

  errors = rows.flat_map(row => row.problems.map(problem => (row.address, problem)))
  expect view.errors.map(error => (error.address, error.problem)) == errors
  expect view.is_complete == errors.is_empty()
  expect view.undone == rows.filter(row => row.is_undone).map(row => row.address)
  expect view.next == rows.first_where(row => row.is_waiting)?.address

  if errors.is_empty() {
    expect state.submission().map(entry => (entry.address, entry.value))
      == rows.filter_map(row => (row.address, try row.value))
  } else {
    expect state.submission() fails Incomplete { errors: view.errors }
  }
}

test "the library agrees with the model" (seed: u64) {
  run_session(Recipe { seed }, (_, model, _, _, state) => expect_agreement(state, model))
}

test "erasing the hidden answers from a draft changes nothing that's shown" (seed: u64) {
  run_session(Recipe { seed }, (form, _, _, _, state) => {
    view = state.view()
    var draft = Draft.from_json(state.draft())
    draft.answers.retain((address, _) => view.fields.any(field => field.address == address))
    draft.facts.retain((name, _) => view.fields.any(field => field.address.name == name))
    expect FormState.resume(form, draft.to_json()).view() == view
  })
}

test "no edit but `give_fact` changes a fact, and that changes no answer" (seed: u64) {
  run_session(Recipe { seed }, (_, _, before, change, after) => {
    was = Draft.from_json(before.draft())
    now = Draft.from_json(after.draft())
    if change.action is :give_fact(_) {
      expect now.answers == was.answers
    } else {
      expect now.facts == was.facts
    }
  })
}

test "removing an item changes nothing in the repeat's other items" (seed: u64) {
  run_session(Recipe { seed }, (_, model, before, change, after) => {
    if change.action is :remove_item(_) {
      for item in model.items(change.address) {
        expect fields_in(after, item) == fields_in(before, item)
      }
    }
  })
}

// A session seldom copies a full item by chance, so this copies every item now and then.
test "a copy of any item agrees with the model, and can be taken back" (seed: u64) {
  var step = 0
  run_session(Recipe { seed }, (form, model, _, _, state) => {
    step += 1
    if step % 20 != 0 { return }
    for field in state.view().fields {
      for item in field.items() { try_copying(form, model, state, field.address, item) }
    }
  })
}

// Random forms seldom nest deeply enough for the order of a copy's ids to matter.
test "copies of deeply nested items agree with the model" (seed: u64) {
  bits = optional("bits", :repeat([optional("screws", :repeat([])), optional("cost", amount)]))
  goods = optional("goods", :repeat([bits, optional("labels", :repeat([]))]))
  var model = Model([optional("rooms", :repeat([goods, optional("doors", :repeat([]))]))])
  var state = start(model.parts), rng = random.new(seed)
  for _ in 0..25 {
    places = model.places()
    (address, kind) = places[rng.below(places.size)]
    change = Edit { address, action: if kind is :repeat(_) { :add_item } else { :skip } }
    apply(edit state, change)
    expect model.apply(change) is none
  }

  for room in model.items(at("rooms")) {
    try_copying(Form(model.parts), model, state, at("rooms"), room)
  }
}

fn try_copying(form: Form, take model: Model, before: FormState, repeat: Address, item: ItemId) {
  var state = copy before
  twin = state.copy_item(repeat, item)
  expect model.apply(Edit { address: repeat, action: :copy_item(item) }) is none
  expect_agreement(state, model)
  expect fields_in(state, item) == fields_in(before, item)

  var alone = FormState.resume(form, state.draft())
  alone.remove_item(repeat, item)
  expect fields_in(alone, twin) == fields_in(state, twin)

  state.remove_item(repeat, twin)
  expect Draft.from_json(state.draft()).answers == Draft.from_json(before.draft()).answers
}

fn fields_in(state: FormState, item: ItemId) -> List<Field> {
  state.view().fields.filter(field => field.address.items.has(item))
}

test "a draft brings back the same state" (seed: u64) {
  run_session(Recipe { seed }, (form, _, _, _, state) => {
    expect FormState.resume(form, state.draft()) == state
  })
}
