// Goes through a form from top to bottom, and works out each field that applies.

part rules/walked, proofs/walk

import ./answer { Address, Answer, Answers, Facts, Value, changes, items_in }
import ./check { check_last }
import ./condition { holds }
import ./definition { Part, sort_of_value }
import ./field { Field, misfit }
import ./form { Form }
import ./formula { work_out }
import ./proofs/order {
  adding_stays_on_track, dropping_stays_on_track, ends_with_those_that_apply, is_beyond,
  is_on_track, items_are_apart, starts_on_track,
}
import ./proofs/staying_right { all_stay_right, is_right_once_added }
import ./rules/answers { agree_on, agree_on_facts }
import ./rules/applies { are_nested, are_those_that_apply, is_called_for, is_directly_in }
import ./rules/checked { is_checked }
import ./rules/covered { is_snapshot_of }
import ./rules/distinct { are_distinct, lists_each_item_once }
import ./rules/fields { are_right, is_right, is_right_but_for_checks }
import ./rules/reach { fits_its_part, is_address, place_of }
import ./scope { Scope, suits_own_conditions }
import ./snapshot { take_snapshot }
import ./total { add_up }
import ./visible { Visible }

// Returns the fields that apply, in the order that they're asked.
pub fn find_visible(form: Form, answers: Answers, facts: Facts) -> Visible {
  proved require lists_each_item_once(answers)
  claim never panics except ["deep recursion", add_up]
  claim result.fits(form.outline()) and are_nested(form, result.fields)
  claim are_those_that_apply(form, result.fields)
  claim are_right(form.outline(), result.fields, answers, facts)
  claim is_whole_walk(form, answers, facts, result.fields)

  var walk = Walk.start(form)
  while walk.next is some(address) {
    invariant identical(walk.form, form)
    invariant identical(walked(form, answers, facts, walk.visible.fields.size), some(walk))
    invariant are_right(form.outline(), walk.visible.fields, answers, facts)

    spec before = walk.visible.fields
    spec queue = walk.pending + [address]

    // This is the only place where what's stored is read, and `next` is never a hidden part.
    walk = walk.visit(answers.get(address), facts.get(address.name))
    proof all_stay_right(form, before, queue, walk.visible.fields, answers, facts)
  }

  proof ends_with_those_that_apply(form, walk.visible.fields)
  take walk.visible
}

type Walk {
  form: read Form,
  visible: Visible,
  // The next part that applies.
  next: Address?,
  // The parts after that, last first. It isn't known yet whether they apply.
  pending: List<Address>,
}
  claim @visible.fits(@form.outline())
  claim is_on_track(@form, @visible.fields, queue_of(@pending, @next))
  claim if @next is some(address) {
    is_called_for(@form.outline(), @visible.fields, address)
  } else {
    @pending.is_empty()
  }

spec fn queue_of(pending: [Address], next: Address?) -> [Address] {
  if next is some(address) { pending + [address] } else { pending }
}

fn Walk.start(form: Form) -> Walk {
  claim identical(result.form, form) and result.visible.fields.is_empty()

  pending = form.top_names().reversed().map(name => Address { name })

  // Each top part comes after all that's inside the one before it.
  proof starts_on_track(form, pending)
  var walk = Walk { form, visible: Visible(), next: none, pending }
  walk.next = pop_shown(edit walk.pending, form, walk.visible)
  walk
}

// Adds the field for the next part, given what's stored for it.
fn Walk.visit(take self, answer: Answer?, fact: Value?) -> Walk {
  from self
  proved require are_distinct(items_in(answer))
  spec before = (old self).visible.fields
  spec after = result.visible.fields
  claim identical(result.form, (old self).form)
  claim if (old self).next is some(visited) {
    after.size == before.size + 1
      and after[..before.size] == before
      and after[before.size].address == visited
      and is_right(result.form.outline(), after, after[before.size], answer, fact)
  }

  address = @next else return self
  form = @form
  part = form.part(address.name)
  scope = Scope.at(form, address)
  proof suits_own_conditions(scope, form.outline()[address.name])
  field = field_for(part, address, answer, fact, @visible, scope)
  inside = addresses_inside(part, field, proof_only(form)).reversed()
  spec (made, rest, added_inside) = (field, @pending, inside)
  @pending.append(inside)
  @visible.add(field)
  check_last(edit @visible, part.checks, scope)

  proof {
    added = @visible.fields[before.size]
    prove @visible.fields == before + [added]
    is_right_once_added(form.outline(), before, made, added, answer, fact)
    adding_stays_on_track(form, before, rest, added, added_inside)
  }

  @next = pop_shown(edit @pending, form, @visible)
  self
}

// Returns the parts that are directly inside a group, in each of its items if it's a repeat.
fn addresses_inside(group: Part, field: Field, form: ProofOnly<Form>) -> List<Address> {
  spec nodes = form.outline()
  proved require is_address(nodes, field.address), nodes[field.address.name].part == group
  proved require field.role == group.kind.role(), are_distinct(field.items())
  claim every address: Address { result.has(address) == is_directly_in(nodes, address, field) }
  claim every j in 0..result.size {
    every i in 0..j { is_beyond(nodes, result[j], result[i]) }
  }

  proof unfold is_checked(nodes, nodes[field.address.name])
  parts = group.kind.inner_parts()
  outer = field.address.items
  if field.role is not :repeat {
    return parts.map(part => Address { name: part.name, items: outer })
  }

  items = field.items()
  var addresses = List<Address>()
  for at, item in items {
    invariant every address: Address {
      addresses.has(address)
        == (parts.any(part => part.name == address.name)
          and any done in items[..at] { address.items == outer + [done] })
    }

    in_item = parts.map(part => Address { name: part.name, items: outer + [item] })
    prove every earlier in addresses {
      every later in in_item { is_beyond(nodes, later, earlier) }
    } by {
      items_are_apart(nodes, field, earlier, later)
    }

    addresses.append(in_item)
  }

  addresses
}

// Drops hidden parts until it comes to one that applies, and returns that.
fn pop_shown(edit pending: List<Address>, form: Form, visible: Visible) -> Address? {
  proved require visible.fits(form.outline())
  proved require is_on_track(form, visible.fields, pending)
  claim is_on_track(form, visible.fields, queue_of(pending, result))
  claim if result is some(address) {
    is_called_for(form.outline(), visible.fields, address)
  } else {
    pending.is_empty()
  }

  while pending.pop() is some(address) {
    invariant is_on_track(form, visible.fields, pending)

    prove is_on_track(form, visible.fields, pending + [address])
    scope = Scope.at(form, address)
    proof suits_own_conditions(scope, form.outline()[address.name])
    if holds(visible, form.part(address.name).shown_when, scope) { return address }
    proof dropping_stays_on_track(form, visible.fields, pending, address)
  }

  none
}

// Works out a part's field from what's stored for it, and from the fields before it.
fn field_for(
  part: Part,
  address: Address,
  answer: Answer?,
  fact: Value?,
  visible: Visible,
  scope: Scope,
) -> Field {
  spec nodes = scope.form.outline()
  proved require visible.fits(nodes),
    are_nested(scope.form, visible.fields),
    is_address(nodes, address)
  proved require nodes[address.name].part == part, scope.place() == place_of(nodes, address)
  proved require are_distinct(items_in(answer))
  claim result.address == address and fits_its_part(nodes, result)
  claim is_right_but_for_checks(nodes, visible.fields, result, answer, fact)
  claim every problem in result.problems { problem is not :failed_check(_) }

  proof suits_own_conditions(scope, nodes[address.name])
  var field = Field {
    address,
    role: part.kind.role(),
    is_required: part.kind is :fact(_) or holds(visible, part.required_when, scope),
    value: none,
    is_touched: answer is not none,
    undone_by: [],
    problems: [],
  }

  match part.kind {
    :text(_) | :number(_) | :yes_no | :date | :choice(_) => if answer is some(:given(value))
        and not value.is_blank() {
      field.value = value
      if misfit(part.kind, value) is some(problem) { field.problems.push(problem) }
    }
    :confirmation(names) => if answer is some(:confirmed(confirmed)) {
      current = take_snapshot(visible, names, scope)
      prove is_snapshot_of(current, nodes, visible.fields, address)
      prove (current == confirmed) == is_snapshot_of(confirmed, nodes, visible.fields, address)
      if current == confirmed {
        field.value = :yes_no(true)
      } else {
        field.undone_by = changes(confirmed, current)
        if not field.is_required { field.problems.push(:undone) }
      }
    }
    :total(names) => match add_up(visible, names, scope) {
      some(sum) => field.value = :number(sum)
      none => field.problems.push(:overflow)
    }
    :formula(expression) => {
      field.value = :number(work_out(visible, expression, scope))
    } catch problem {
      field.problems.push(problem)
    }
    :repeat(_) => field.value = :items(items_in(answer))
    :section(_) => {}
    :fact(sort) => if fact is some(value)
        and sort_of_value(value) == sort
        and not value.is_blank() {
      field.value = value
    }
  }

  if field.is_required and field.is_blank() { field.problems.push(:missing) }
  field
}
