// The live answers to a form with conditional and repeating sections.

part rules/edits, proofs/claimform

import ./answer { Address, Answers, Facts, ItemId, Snapshot, Value, items_in }
import ./copying { NewIds, Original, numbered }
import ./definition { sort_of_value }
import ./draft { Draft, Unreadable }
import ./field { Field, misfit }
import ./form { Form }
import ./proofs/confirming { items_are_listed }
import ./proofs/renumbering { copy_has_its_own_items, shares_no_answer_with }
import ./rules/answers { agree_on, agree_on_facts, has_its_role, shows_its_answer }
import ./rules/applies {
  are_nested, are_those_that_apply, has_a_place, is_called_for, is_demanded, is_shown_as, shows,
}
import ./rules/checked { is_checked, sort_held, sort_named }
import ./rules/conditions { is_met }
import ./rules/copied {
  are_new, count_inside, has_the_new_items_to_itself, is_in, is_put_after, share_no_answer,
  starts_as_shown,
}
import ./rules/covered { is_snapshot_of, stands_rightly }
import ./rules/distinct { are_distinct, ids_are_below, lists_each_item_once }
import ./rules/errors {
  counts_if_within_limits, is_tried, is_within_limits, reports_its_blank, reports_its_checks,
}
import ./rules/facts { is_as_given }
import ./rules/fields { is_right }
import ./rules/formulas { outcome_of, works_out }
import ./rules/reach { is_address, place_of, repeats_of }
import ./rules/totals { adds_up }
import ./scope { Scope }
import ./snapshot { take_snapshot }
import ./stamp {
  is_collision, is_readable, same_values_have_one_stamp, stamp_of, stamped_text,
  stamps_tell_pages_apart,
}
import ./total { add_up }
import ./view { Entry, Incomplete, View, entries_of, view_of }
import ./visible { Visible }
import ./walk { find_visible, is_whole_walk, only_visible_answers_matter }

// One person's answers to a form, and the facts that the service has given for it.
pub type FormState { form: Form, answers: Answers, facts: Facts, next_item: Int }
  claim ids_are_below(@answers, @next_item)
  claim lists_each_item_once(@answers)
  // Nothing that the person enters sets or changes a fact.
  claim every method except [give_fact] { identical(@facts, old @facts) }

// Says why an edit was refused. A refused edit changes nothing.
pub type Refusal =
  // The form has no part of that name.
  | unknown_name
  // The part doesn't apply at the moment.
  | hidden
  // The part doesn't take that kind of edit or value.
  | wrong_kind
  // The edit is for an item that doesn't exist, or that isn't where its address says.
  | unknown_item
  // A repeat can only be skipped while it has no items.
  | has_items
  // Too few item ids are left, which takes a draft that was edited by hand.
  | no_ids_left
  // The stamp isn't the one that the confirmation has now, so the page has to be drawn again.
  | out_of_date

Refusal is Shown {
  fn text(self) -> Text {
    match self {
      :unknown_name => "the form has no part of that name"
      :hidden => "that part doesn't apply at the moment"
      :wrong_kind => "that part doesn't take that kind of edit or value"
      :unknown_item => "there's no such item"
      :has_items => "a repeat that has items can't be skipped"
      :no_ids_left => "every item id has been used"
      :out_of_date => "that stamp is out of date"
    }
  }
}

// Starts a form with no answers and no facts.
export fn FormState.new(form: Form) -> FormState {
  claim identical(result.form, form) and result.answers.is_empty() and result.facts.is_empty()

  FormState { form, answers: Map(), facts: Map(), next_item: 1 }
}

// Carries on from a saved draft. The form may have changed since it was saved: an answer that no
// longer has a question is kept as a hidden one, and one that no longer fits is an error or a
// blank.
export fn FormState.resume(form: Form, saved: Str) -> FormState fails Unreadable {
  claim never panics
  claim if succeeds { identical(result.form, form) }

  Draft { answers, next_item, facts } = Draft.from_json(saved)
  FormState { form, answers, facts, next_item }
}

// Returns JSON for `resume`. It has the facts and the hidden answers too, so it's not for
// submitting.
export fn FormState.draft(self) -> Text {
  claim never panics

  // Every draft is accepted, and brings back all that was stored.
  spec resumed = FormState.resume(@form, result)
  claim resumed succeeds
  claim resumed.answers == @answers and resumed.facts == @facts and resumed.next_item == @next_item

  Draft { answers: @answers, next_item: @next_item, facts: @facts }.to_json()
}

// Gives a fact, in place of any value that it had. This edit is the service's own, so never pass on
// a person's request to it.
export fn FormState.give_fact(edit self, address: Address, value: Value) fails Refusal {
  claim never panics except ["deep recursion", add_up]
  claim identical(self, FormState { ..old self, facts: @facts })
  claim if fails { identical(self, old self) } else { @facts.get(address.name) == value }
  claim every other: Text {
    other == address.name or @facts.get(other) == (old @facts).get(other)
  }

  claim if (old self).visible() returns seen {
    succeeds == (is_shown_as(seen.fields, address, :fact) and @is_of_its_sort(address, value))
  }

  _ = @shown_field(address)
  :fact(sort) = @form.part(address.name).kind else fail Refusal.wrong_kind
  if sort_of_value(value) != sort { fail Refusal.wrong_kind }
  @facts[address.name] = value
}

// Answers a question. A value that breaks the question's limits is kept, and shown as an error.
export fn FormState.answer(edit self, address: Address, value: Value) fails Refusal {
  claim never panics except ["deep recursion", add_up]
  claim if fails { identical(self, old self) } else { @differs_only_at(address, old self) }
  claim if succeeds { @answers.get(address) == :given(value) }
  claim if (old self).visible() returns seen {
    succeeds == (is_shown_as(seen.fields, address, :question) and @is_of_its_sort(address, value))
  }

  if @shown_field(address).role is not :question { fail Refusal.wrong_kind }

  // These steps keep the proof quick.
  prove @form.outline()[address.name].part.kind.role() is :question
  if misfit(@form.part(address.name).kind, value) == :wrong_kind { fail Refusal.wrong_kind }
  prove value is not :items(_)
  @answers[address] = :given(value)
}

// Returns a visible confirmation's stamp, to put in the page that shows what it covers.
export fn FormState.stamp(self, address: Address) -> Text fails Refusal {
  claim never panics except ["deep recursion", add_up]
  claim if @visible() returns seen { succeeds == is_shown_as(seen.fields, address, :confirmation) }

  stamp_of(address, @snapshot_for(address))
}

// Gives a confirmation, if the values that it covers are the same as when the stamp was got.
export fn FormState.confirm(edit self, address: Address, stamp: Str) fails Refusal {
  claim never panics except ["deep recursion", add_up]
  claim if fails { identical(self, old self) } else { @differs_only_at(address, old self) }
  claim if (old self).visible() returns seen {
    succeeds
      == (is_shown_as(seen.fields, address, :confirmation) and stamp == (old self).stamp(address))
  }

  // It stores a snapshot of all that it covers, as the person saw it.
  claim if succeeds {
    @answers.get(address) is some(:confirmed(stored))
      and is_snapshot_of(stored, @form.outline(), (old self).visible().fields, address)
  }

  snapshot = @snapshot_for(address)
  if stamp != stamp_of(address, snapshot) { fail Refusal.out_of_date }
  @answers[address] = :confirmed(snapshot)
}

// Leaves a question or an empty repeat blank, and erases any answer that it had. It also withdraws
// a confirmation.
export fn FormState.skip(edit self, address: Address) fails Refusal {
  claim never panics except ["deep recursion", add_up]
  claim if fails { identical(self, old self) } else { @differs_only_at(address, old self) }
  claim if succeeds { @answers.get(address) == :skipped }
  claim if (old self).visible() returns seen {
    succeeds
      == (is_shown_as(seen.fields, address, :question)
        or is_shown_as(seen.fields, address, :confirmation)
        or (is_shown_as(seen.fields, address, :repeat) and (old self).items_of(address).is_empty()))
  }

  field = @shown_field(address)
  if not field.role.is_asked() { fail Refusal.wrong_kind }
  if not field.items().is_empty() { fail Refusal.has_items }
  @answers[address] = :skipped
}

// Adds a blank item to the end of a repeat.
export fn FormState.add_item(edit self, repeat: Address) -> ItemId fails Refusal {
  claim never panics except ["deep recursion", add_up]
  claim if fails { identical(self, old self) } else { @differs_only_at(repeat, old self) }
  claim if succeeds { @items_of(repeat) == (old self).items_of(repeat) + [result] }
  claim if (old self).visible() returns seen {
    succeeds == (is_shown_as(seen.fields, repeat, :repeat) and old @next_item < Int.max_value())
  }

  // The id is a new one, and the item inherits nothing.
  claim if succeeds {
    Int(result) == old @next_item and @next_item > old @next_item
  }

  claim if succeeds {
    every address, _ in @answers { not address.items.has(result) }
  }

  if @shown_field(repeat).role is not :repeat { fail Refusal.wrong_kind }
  item = ItemId(@next_item)
  @next_item = @next_item.checked_add(1) else fail Refusal.no_ids_left
  @answers[repeat] = :given(:items(@items_of(repeat) + [item]))
  item
}

// Puts a copy of an item straight after it, with the answers and items that are visible in it. Its
// confirmations have to be given again.
export fn FormState.copy_item(edit self, repeat: Address, item: ItemId) -> ItemId fails Refusal {
  spec from = repeat.items + [item]
  spec to = repeat.items + [result]
  spec shown = (old self).visible().fields
  spec first = old @next_item
  claim never panics except ["deep recursion", add_up]
  claim if fails { identical(self, old self) } else { @follows_edit_of(repeat, old self) }
  claim if (old self).visible() returns seen {
    succeeds
      == (is_shown_as(seen.fields, repeat, :repeat)
        and (old self).items_of(repeat).has(item)
        and first + 1 + count_inside(seen.fields, from) <= Int.max_value())
  }

  // It comes straight after the original, and takes just the ids that it needs.
  claim if succeeds {
    is_put_after(result, item, (old self).items_of(repeat), @items_of(repeat))
  }

  claim if succeeds {
    Int(result) == first and @next_item == first + 1 + count_inside(shown, from)
  }

  // It has what's shown in the original, and nothing else, with new ids for the items inside it.
  claim if succeeds {
    any ids: NewIds {
      are_new(ids, first + 1, @next_item) and starts_as_shown(@answers, to, shown, from, ids)
    }
  }

  // No answer is changed or lost, and nobody is taken to have confirmed anything.
  claim if succeeds { @only_adds_inside(to, repeat, old self) }
  claim @confirms_nothing_new(old self)

  // The two share no item and no answer, so removing one erases nothing of the other's.
  claim if succeeds { has_the_new_items_to_itself(@answers, to, first) }
  claim if succeeds { share_no_answer(@answers, item, result) }

  if @shown_field(repeat).role is not :repeat { fail Refusal.wrong_kind }
  var items = @items_of(repeat)
  at = items.find(item) else fail Refusal.unknown_item
  original = Original.at(repeat.items + [item], @visible().fields, proof_only(@form))
  added = ItemId(@next_item)
  @next_item = @next_item.checked_add(1 + original.inner_items.size) else fail Refusal.no_ids_left

  path = repeat.items + [added]
  ids = numbered(original.inner_items, Int(added) + 1)
  original.copy_to(path, ids, edit @answers)
  spec filled = @answers
  items.insert(at + 1, added)
  @answers[repeat] = :given(:items(items))

  proof {
    is_not_inside_itself(old self, repeat, item)
    copy_has_its_own_items(old @answers, filled, original, path, ids, first, @next_item)
    shares_no_answer_with(@answers, path, item, first)
    prove starts_as_shown(@answers, path, shown, from, ids)
  }

  added
}

// Removes an item for good, with all the answers and items in it, even hidden ones.
export fn FormState.remove_item(edit self, repeat: Address, item: ItemId) fails Refusal {
  claim never panics except ["deep recursion", add_up]
  claim if fails { identical(self, old self) } else { @follows_edit_of(repeat, old self) }
  claim if succeeds {
    @items_of(repeat) == (old self).items_of(repeat).filter(other => other != item)
  }

  claim if (old self).visible() returns seen {
    succeeds
      == (is_shown_as(seen.fields, repeat, :repeat) and (old self).items_of(repeat).has(item))
  }

  // The item's answers are gone, and every other answer is still at the address that it had.
  claim if succeeds {
    every address: Address {
      if address.items.has(item) {
        address == repeat or not @answers.has(address)
      } else {
        address == repeat or @is_same_at(address, old self)
      }
    }
  }

  if @shown_field(repeat).role is not :repeat { fail Refusal.wrong_kind }
  items = @items_of(repeat)
  if not items.has(item) { fail Refusal.unknown_item }
  @answers.retain((address, _) => not address.items.has(item))
  @answers[repeat] = :given(:items(items.filter(other => other != item)))
}

// Returns what applies, what's wrong and what to ask next.
export fn FormState.view(self) -> View {
  claim never panics except ["deep recursion", add_up]
  claim is_whole_walk(@form, @answers, @facts, result.fields)
  claim result.fields == @visible().fields
  claim result == view_of(result.fields)

  // A field has its part's role, and shows the answer that's stored for it.
  claim every field in result.fields {
    has_its_role(@form.outline(), field) and shows_its_answer(field, @answers.get(field.address))
  }

  // It has an error if it's missing, undone or outside its limits.
  claim every field in result.fields {
    reports_its_blank(field) and counts_if_within_limits(@form.outline(), field)
  }

  // A part is shown just if its group is shown and its `shown_when` is met, and it's required just
  // if it's a fact or its `required_when` is met.
  claim are_those_that_apply(@form, result.fields)
  claim every field in result.fields {
    field.is_required == is_demanded(@form.outline(), result.fields, field.address)
  }

  // A fact is what the service gave, whatever the answers are.
  claim every field in result.fields {
    is_as_given(@form.outline(), field, @facts.get(field.address.name))
  }

  // A total is the sum of the visible amounts that it names.
  claim every field in result.fields { adds_up(@form.outline(), result.fields, field) }

  // A formula is what its expression gives from the visible values, or has its first failure.
  claim every field in result.fields { works_out(@form.outline(), result.fields, field) }

  // A confirmation stands just while what it covers is as it was confirmed.
  claim every field in result.fields {
    stands_rightly(@form.outline(), result.fields, field, @answers.get(field.address))
  }

  // A field has a check's error just if that check is tried and its condition is met.
  claim every field in result.fields { reports_its_checks(@form.outline(), result.fields, field) }

  // A form with a visible required blank is never complete.
  claim every field in result.fields {
    if field.is_required and field.is_blank() { not result.is_complete }
  }

  // Nor is one with a visible confirmation that's undone.
  claim every field in result.fields {
    if field.is_undone() { not result.is_complete }
  }

  view_of(@visible().into_fields())
}

// Returns the values that apply, in the order that they're asked. It leaves out blank questions and
// confirmations, but has a repeat's list of items even if that's empty.
export fn FormState.submission(self) -> List<Entry> fails Incomplete {
  claim never panics except ["deep recursion", add_up]
  claim fails == not @view().is_complete
  claim if succeeds { result == entries_of(@view().fields) }
  claim if fails Incomplete(refusal) { refusal.errors == @view().errors }

  // Nothing is submitted twice.
  claim if succeeds { are_distinct(result.map(entry => entry.address)) }

  // Nothing that's hidden is submitted, and nor is an answer outside its limits.
  spec nodes = @form.outline()
  spec seen = @view().fields
  claim if succeeds {
    every entry in result {
      has_a_place(@form, seen, entry.address)
        and is_called_for(nodes, seen, entry.address)
        and is_within_limits(nodes[entry.address.name].part.kind, entry.value)
    }
  }

  // Nothing that has to be filled in is left blank.
  claim every address: Address {
    if succeeds
        and has_a_place(@form, seen, address)
        and is_called_for(nodes, seen, address)
        and is_demanded(nodes, seen, address) {
      any entry in result { entry.address == address and not entry.value.is_blank() }
    }
  }

  // Nothing is submitted while a visible value fails a check, or a blank fails one that asks about
  // its being answered.
  claim every field in seen {
    every check in nodes[field.address.name].part.checks {
      if succeeds and (field.value is not none or is_tried(check, field)) {
        not is_met(nodes, seen, check.fails_when, place_of(nodes, field.address))
      }
    }
  }

  // A fact that's submitted is the one that the service gave.
  claim if succeeds {
    every entry in result {
      if nodes[entry.address.name].part.kind is :fact(_) {
        @facts.get(entry.address.name) == entry.value
      }
    }
  }

  // Nothing is submitted unless each visible formula can be worked out, and has just that amount.
  claim every field in seen {
    if succeeds and nodes[field.address.name].part.kind is :formula(expression) {
      field.value is some(:number(amount))
        and outcome_of(nodes, seen, expression, place_of(nodes, field.address)) == :amount(amount)
    }
  }

  // Nobody is taken to have confirmed anything but what's being submitted.
  claim if succeeds {
    every entry in result {
      if nodes[entry.address.name].part.kind is :confirmation(_) {
        @answers.get(entry.address) is some(:confirmed(snapshot))
          and is_snapshot_of(snapshot, nodes, seen, entry.address)
      }
    }
  }

  // Nothing is submitted while a visible confirmation was last given for other values.
  claim every field in seen {
    if succeeds
        and nodes[field.address.name].part.kind is :confirmation(_)
        and @answers.get(field.address) is some(:confirmed(snapshot)) {
      is_snapshot_of(snapshot, nodes, seen, field.address)
    }
  }

  current = @view()
  if not current.is_complete { fail Incomplete { errors: current.errors } }
  prove every field in current.fields {
    every check in nodes[field.address.name].part.checks {
      (field.value is none and not is_tried(check, field))
        or not is_met(nodes, current.fields, check.fails_when, place_of(nodes, field.address))
    }
  } by {
    unfold reports_its_checks(nodes, current.fields, field)
    prove not field.problems.has(:failed_check(check.message))
  }

  entries_of(current.fields)
}

// Whatever else two states of a form hold, if they agree on what one of them shows, then they show
// the same. By `submission`'s claims, they also submit the same.
pub proof fn hidden_answers_change_nothing(a: FormState, b: FormState) {
  require identical(a.form, b.form)

  claim if a.view() returns seen and b.view() returns other {
    if a.stores_the_same_for(seen.fields, b) { seen == other }
  }

  if a.view() returns seen and b.view() returns other {
    only_visible_answers_matter(
      a.form, a.answers, a.facts, b.answers, b.facts, seen.fields, other.fields,
    )
  }
}

// Two such states have the same stamps too.
pub proof fn hidden_answers_change_no_stamp(a: FormState, b: FormState, address: Address) {
  require identical(a.form, b.form)

  claim if a.view() returns seen
      and b.view() returns _
      and a.stamp(address) returns stamp
      and b.stamp(address) returns other {
    if a.stores_the_same_for(seen.fields, b) { stamp == other }
  }

  hidden_answers_change_nothing(a, b)
  if a.snapshot_for(address) returns ours and b.snapshot_for(address) returns theirs {
    prove if a.visible().fields == b.visible().fields { ours == theirs }
    same_values_have_one_stamp(address, ours, theirs)
  }
}

// A page's stamp is the one that `confirm` wants now just if it's for the same confirmation and the
// same values, or SHA-256 collides. Anything may have happened in between, even to the definition.
pub proof fn a_stamp_stands_for_its_page(
  page: FormState,
  shown: Address,
  now: FormState,
  ticked: Address,
) {
  claim if page.stamp(shown) returns sent and now.stamp(ticked) returns wanted {
    seen = page.snapshot_for(shown)
    current = now.snapshot_for(ticked)
    is_readable(stamped_text(shown, seen))
      and (sent == wanted)
        == ((shown == ticked and seen == current)
          or is_collision(stamped_text(shown, seen), stamped_text(ticked, current)))
  }

  if page.snapshot_for(shown) returns seen and now.snapshot_for(ticked) returns current {
    stamps_tell_pages_apart(shown, seen, ticked, current)
  }
}

fn FormState.visible(self) -> Visible { find_visible(@form, @answers, @facts) }

fn FormState.items_of(self, repeat: Address) -> List<ItemId> { items_in(@answers.get(repeat)) }

// Returns the values that a visible confirmation covers.
fn FormState.snapshot_for(self, address: Address) -> Snapshot fails Refusal {
  claim if @visible() returns seen { succeeds == is_shown_as(seen.fields, address, :confirmation) }
  claim if succeeds {
    is_snapshot_of(result, @form.outline(), @visible().fields, address)
  }

  _ = @shown_field(address)
  :confirmation(names) = @form.part(address.name).kind else fail Refusal.wrong_kind
  proof unfold is_checked(@form.outline(), @form.outline()[address.name])
  prove every name in names { @form.outline().has(name) }
  take_snapshot(@visible(), names, Scope.at(@form, address))
}

fn FormState.shown_field(self, address: Address) -> Field fails Refusal {
  claim if @visible() returns seen { succeeds == shows(seen.fields, address) }
  claim if succeeds {
    @shows(address)
      and result.address == address
      and is_right(
        @form.outline(),
        @visible().fields,
        result,
        @answers.get(address),
        @facts.get(address.name),
      )
      and every item in address.items { Int(item) < @next_item }
  }

  proof shown_items_exist(self, address)
  if @form.find(address.name) is none { fail :unknown_name }
  if not @has_items_of(address) { fail :unknown_item }
  @visible().fields.first_where(field => field.address == address) else fail :hidden
}

// Returns true if the address has an item of each repeat around its part, hidden or not.
fn FormState.has_items_of(self, address: Address) -> Bool {
  proved require @form.outline().has(address.name)
  claim if @has_every_item_of(address) { result }
  claim if result {
    every item in address.items { Int(item) < @next_item }
  }

  repeats = @form.repeats_around(address.name)
  if repeats.size != address.items.size { return false }
  for depth, item in address.items {
    repeat = Address { name: repeats[depth], items: copy address.items[..depth] }
    if not @items_of(repeat).has(item) { return false }
  }

  true
}
