// Goes through a form from top to bottom, and works out each field that applies.

import ./answer { Address, Answer, Answers, changes, items_in }
import ./definition { Part }
import ./field { Field, misfit }
import ./form { Form }
import ./scope { Scope }
import ./visible { Visible }

// Returns the fields that apply, in the order that they're asked.
pub fn find_visible(form: Form, answers: Answers) -> Visible {
  var walk = Walk.start(form)

  // This is the only place where a stored answer is read, and `next` is never a hidden part.
  while walk.next is some(address) { walk = walk.visit(form, answers.get(address)) }
  take walk.visible
}

type Walk {
  visible: Visible,
  // The next part that applies.
  next: Address?,
  // The parts after that, last first. It isn't known yet whether they apply.
  pending: List<Address>,
}

fn Walk.start(form: Form) -> Walk {
  pending = form.top_names().reversed().map(name => Address { name })
  var walk = Walk { visible: Visible(), next: none, pending }
  walk.next = pop_shown(edit walk.pending, form, walk.visible)
  walk
}

// Adds the field for the next part, given what's stored for it.
fn Walk.visit(take self, form: Form, answer: Answer?) -> Walk {
  address = @next else return self
  part = form.part(address.name)
  scope = Scope.at(form, address)
  field = field_for(part, address, answer, @visible, scope)
  @pending.append(addresses_inside(part, field).reversed())
  @visible.add(field)
  @visible.check_last(part.checks, scope)
  @next = pop_shown(edit @pending, form, @visible)
  self
}

fn addresses_inside(group: Part, field: Field) -> List<Address> {
  parts = group.kind.inner_parts()
  outer = field.address.items
  if field.role is not :repeat {
    return parts.map(part => Address { name: part.name, items: outer })
  }

  field.items()
    .flat_map(item => parts.map(part => Address { name: part.name, items: outer + [item] }))
}

// Drops hidden parts until it comes to one that applies, and returns that.
fn pop_shown(edit pending: List<Address>, form: Form, visible: Visible) -> Address? {
  while pending.pop() is some(address) {
    if visible.holds(form.part(address.name).shown_when, Scope.at(form, address)) { return address }
  }

  none
}

fn field_for(
  part: Part,
  address: Address,
  answer: Answer?,
  visible: Visible,
  scope: Scope,
) -> Field {
  var field = Field {
    address,
    role: part.kind.role(),
    is_required: visible.holds(part.required_when, scope),
    value: none,
    is_touched: answer is not none,
    undone_by: [],
    problems: [],
  }

  match part.kind {
    :text(_) | :number(_) | :yes_no | :date | :choice(_) => if answer is some(:given(value))
        and not value.is_blank() {
      field.value = value
      if misfit(part.kind, value) is some(problem) { field.problems.push(problem) }
    }
    :confirmation(names) => if answer is some(:confirmed(confirmed)) {
      current = visible.snapshot(names, scope)
      if current == confirmed {
        field.value = :yes_no(true)
      } else {
        field.undone_by = changes(confirmed, current)
      }
    }
    :total(names) => match visible.total(names, scope) {
      some(sum) => field.value = :number(sum)
      none => field.problems.push(:overflow)
    }
    :repeat(_) => field.value = :items(items_in(answer))
    :section(_) => {}
  }

  if field.is_required and field.is_blank() { field.problems.push(:missing) }
  field
}
