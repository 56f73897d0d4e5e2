import /answer { ItemId }
import /claimform { FormState }
import /definition { Condition, Part, Relation }
import /form { BadDefinition, Form }
import /view { Incomplete }
import ./helpers {
  amount, any_text, at, checked, confirm, errors, field_at, is_yes, only_if, optional, required,
  start, submitted, value_at,
}

// Returns a complete form and its two items, with everything confirmed.
fn signed_claim() -> (FormState, ItemId, ItemId) {
  var state = start([
    optional("phone", any_text),
    required("damaged", :yes_no),
    only_if(
      is_yes("damaged"),
      optional("goods", :repeat([
        optional("cost", amount),
        optional("checked", :confirmation(["cost"])),
      ])),
    ),
    required("signed", :confirmation(["goods"])),
  ])

  state.skip(at("phone"))
  state.answer(at("damaged"), :yes_no(true))
  sofa = state.add_item(at("goods"))
  lamp = state.add_item(at("goods"))
  for item in [sofa, lamp] {
    state.answer(at("cost", [item]), :number(20))
    confirm(edit state, at("checked", [item]))
  }

  confirm(edit state, at("signed"))
  (state, sofa, lamp)
}

test "a change undoes the confirmations that cover it, and no others" {
  var (state, _, lamp) = signed_claim()
  expect submitted(state).has((at("signed"), :yes_no(true)))

  state.answer(at("cost", [lamp]), :number(25))
  expect state.view().undone == [at("checked", [lamp]), at("signed")]
  expect field_at(state, at("signed")).undone_by == [at("cost", [lamp]), at("checked", [lamp])]
  expect errors(state) == [(at("checked", [lamp]), :undone), (at("signed"), :missing)]
  expect state.view().next == at("checked", [lamp])

  confirm(edit state, at("signed"))
  expect state.view().undone == [at("checked", [lamp])]
  expect errors(state) == [(at("checked", [lamp]), :undone)]

  state.skip(at("checked", [lamp]))
  expect not submitted(state).any(((address, _)) => address == at("checked", [lamp]))
}

test "a confirmation survives a change elsewhere, and the same answer given again" {
  var (state, sofa, _) = signed_claim()
  state.answer(at("phone"), :text("555 0100"))
  state.answer(at("cost", [sofa]), :number(20))
  expect state.view().is_complete and state.view().undone == []
}

test "adding an item undoes a confirmation of the repeat, even if the item is blank" {
  var (state, _, _) = signed_claim()
  _ = state.add_item(at("goods"))
  expect field_at(state, at("signed")).undone_by == [at("goods")]
}

test "removing an item undoes a confirmation of the repeat, but not another item's" {
  var (state, sofa, _) = signed_claim()
  state.remove_item(at("goods"), sofa)
  expect state.view().undone == [at("signed")]
}

test "hiding what was confirmed undoes it, and taking that back restores it" {
  var (state, _, _) = signed_claim()
  before = state.view()
  state.answer(at("damaged"), :yes_no(false))
  expect state.view().undone == [at("signed")] and not state.view().is_complete

  state.answer(at("damaged"), :yes_no(true))
  expect state.view() == before
}

test "a confirmation doesn't reach to answers that were hidden when it was given" {
  var (state, _, _) = signed_claim()
  state.answer(at("damaged"), :yes_no(false))
  confirm(edit state, at("signed"))
  state.answer(at("damaged"), :yes_no(true))
  expect state.view().undone == [at("signed")]
}

test "a confirmation comes back undone if what it covers changed while it was hidden" {
  var state = start([
    optional("account", any_text),
    optional("by_bank", :yes_no),
    only_if(is_yes("by_bank"), required("checked", :confirmation(["account"]))),
  ])

  state.answer(at("by_bank"), :yes_no(true))
  confirm(edit state, at("checked"))
  state.answer(at("by_bank"), :yes_no(false))
  state.answer(at("account"), :text("1234"))
  expect state.view().undone == []

  state.answer(at("by_bank"), :yes_no(true))
  expect state.view().undone == [at("checked")]
}

test "a confirmation that's withdrawn is blank, and not undone" {
  var (state, _, _) = signed_claim()
  state.skip(at("signed"))
  expect errors(state) == [(at("signed"), :missing)] and state.view().undone == []
}

test "a confirmation isn't a question" {
  var (state, _, _) = signed_claim()
  expect state.answer(at("signed"), :yes_no(true)) fails :wrong_kind
  expect state.stamp(at("damaged")) fails :wrong_kind
  expect state.confirm(at("damaged"), state.stamp(at("signed"))) fails :wrong_kind
}

const chair = ItemId(1)

// The cost was given, and is hidden now that the typo has been corrected.
fn corrected_claim() -> FormState {
  var state = start([
    optional("goods", :repeat([
      required("what", any_text),
      optional("mine", :confirmation(["what"])),
      only_if(is_yes("mine"), required("cost", amount)),
    ])),
    optional("all", :total(["cost"])),
  ])

  _ = state.add_item(at("goods"))
  state.answer(at("what", [chair]), :text("chiar"))
  confirm(edit state, at("mine", [chair]))
  state.answer(at("cost", [chair]), :number(400))
  state.answer(at("what", [chair]), :text("chair"))
  state
}

test "a claim that has lost an amount to a correction waits for the person" {
  state = corrected_claim()
  expect value_at(state, at("all")) == :number(0) and state.view().next == at("mine", [chair])
  expect errors(state) == [(at("mine", [chair]), :undone)]
  expect state.submission() fails Incomplete { .. }
}

test "the amount is back once the confirmation is given again" {
  var state = corrected_claim()
  confirm(edit state, at("mine", [chair]))
  expect state.view().is_complete and value_at(state, at("all")) == :number(400)
}

test "the amount is back once the change is taken back" {
  var state = corrected_claim()
  state.answer(at("what", [chair]), :text("chiar"))
  expect state.view().is_complete and value_at(state, at("all")) == :number(400)
}

test "the person can give up the amount by skipping the confirmation" {
  var state = corrected_claim()
  state.skip(at("mine", [chair]))
  expect state.view().is_complete and value_at(state, at("all")) == :number(0)
}

test "a copy's confirmation has never been given, so it has no error" {
  var state = corrected_claim()
  _ = state.copy_item(at("goods"), chair)
  expect errors(state) == [(at("mine", [chair]), :undone)]
}

test "an undone confirmation has its error just while it's shown" {
  var state = start([
    optional("account", any_text),
    optional("by_bank", :yes_no),
    only_if(is_yes("by_bank"), optional("checked", :confirmation(["account"]))),
  ])

  state.answer(at("by_bank"), :yes_no(true))
  confirm(edit state, at("checked"))
  state.answer(at("account"), :text("1234"))
  for is_shown in [false, true] {
    state.answer(at("by_bank"), :yes_no(is_shown))
    expect errors(state) == if is_shown { [(at("checked"), :undone)] } else { [] }
  }
}

expect Form([
  optional("signed", :confirmation(["cost"])),
  optional("cost", amount),
]) fails BadDefinition { part: "signed", flaw: :not_earlier("cost") }

fn after_a_confirmation(why: Part) -> List<Part> {
  [optional("a", :yes_no), optional("c", :confirmation(["a"])), why]
}

test "a condition that a confirmation is no is refused" {
  why = each(
    Part { name: "why", kind: any_text, required_when: :compare("c", :equals, :yes_no(false)) },
    only_if(:any_of([:compare("c", :differs, :yes_no(true))]), optional("why", any_text)),
  )

  expect Form(after_a_confirmation(why)) fails BadDefinition { part: "why", flaw: :unsuitable("c") }
}

test "a comparison with a confirmation is accepted, anywhere, just if it can hold" {
  relation = each(Relation.equals, :differs)
  value = each(true, false)
  comparison = Condition.compare("c", relation, :yes_no(value))
  condition: Condition = each(
    comparison,
    :all_of([:always, comparison]),
    :any_of([:none_of([comparison])]),
    :any_item("goods", comparison),
  )

  why = each(
    Part { name: "why", kind: any_text, shown_when: condition },
    Part { name: "why", kind: any_text, required_when: condition },
    checked(optional("why", any_text), condition, "no"),
  )

  parts = [optional("goods", :repeat([]))] + after_a_confirmation(why)
  holds_of_yes = (relation is :equals) == value
  if holds_of_yes {
    expect Form(parts) succeeds
  } else {
    expect Form(parts) fails BadDefinition { part: "why", flaw: :unsuitable("c") }
  }
}

test "a question can be required just while a confirmation doesn't stand" {
  why = Part { name: "why", kind: any_text, required_when: :none_of([is_yes("c")]) }
  var state = start(after_a_confirmation(why))
  expect field_at(state, at("why")).is_required
  confirm(edit state, at("c"))
  expect not field_at(state, at("why")).is_required
  state.answer(at("a"), :yes_no(true))
  expect field_at(state, at("why")).is_required
}
