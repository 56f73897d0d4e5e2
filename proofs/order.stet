// Shows that a walk finds just the parts that apply. It tries each condition on the fields so far,
// and that's enough, since no part that's still to come is one that the condition could read.

import /answer { Address }
import /definition { Condition }
import /field { Field }
import /form { Form, Nodes }
import /rules/applies {
  are_those_that_apply, has_a_place, has_each_once, is_called_for, is_demanded, is_directly_in,
  shows,
}
import /rules/checked { are_checked, is_sound }
import /rules/conditions { field_named, is_met }
import /rules/reach { Place, is_address, place_of }

// Returns true if no condition of the part at `reader` could read the one at `address`.
pub spec fn comes_after(nodes: Nodes, address: Address, reader: Address) -> Bool {
  nodes.get(address.name) is some(later)
    and nodes.get(reader.name) is some(earlier)
    and (later.position > earlier.position or are_apart(nodes, reader, address))
}

// Returns true if it also comes after all that's inside the one at `reader`.
pub spec fn is_beyond(nodes: Nodes, address: Address, reader: Address) -> Bool {
  nodes.get(address.name) is some(later)
    and nodes.get(reader.name) is some(earlier)
    and (later.position >= earlier.end or are_apart(nodes, reader, address))
}

pub spec fn are_apart(nodes: Nodes, a: Address, b: Address) -> Bool {
  opaque

  not place_of(nodes, a).agrees_with(place_of(nodes, b))
}

// `queue` has the parts that are still to be looked at, last first.
pub spec fn is_on_track(form: Form, fields: [Field], queue: [Address]) -> Bool {
  opaque

  nodes = form.outline()
  has_each_once(fields)
    and is_in_order(nodes, queue)
    and every address in queue {
      is_address(nodes, address) and has_a_place(form, fields, address)
    }
    and every field in fields {
      is_decided(nodes, queue, field.address) and is_rightly_shown(form, fields, field)
    }
    and leaves_nothing_out(form, fields, queue)
}

spec fn is_in_order(nodes: Nodes, queue: [Address]) -> Bool {
  every j in 0..queue.size {
    every i in 0..j { is_beyond(nodes, queue[i], queue[j]) }
  }
}

// Returns true if nothing that's still to come could change what this part's conditions come to.
pub spec fn is_decided(nodes: Nodes, queue: [Address], address: Address) -> Bool {
  is_address(nodes, address) and every later in queue { comes_after(nodes, later, address) }
}

spec fn is_rightly_shown(form: Form, fields: [Field], field: Field) -> Bool {
  has_a_place(form, fields, field.address) and is_called_for(form.outline(), fields, field.address)
}

spec fn leaves_nothing_out(form: Form, fields: [Field], queue: [Address]) -> Bool {
  every address: Address {
    if has_a_place(form, fields, address)
        and not shows(fields, address)
        and not queue.has(address) {
      is_decided(form.outline(), queue, address)
        and not is_called_for(form.outline(), fields, address)
    }
  }
}

// Returns true if these are the addresses directly inside the group, last first.
pub spec fn are_inside(nodes: Nodes, addresses: [Address], group: Field) -> Bool {
  is_in_order(nodes, addresses) and every address: Address {
    addresses.has(address) == is_directly_in(nodes, address, group)
  }
}

pub proof fn starts_on_track(form: Form, queue: [Address]) {
  require queue.size == form.top_names().size
  require every at, address in queue {
    address.name == form.top_names()[queue.size - 1 - at] and address.items.size == 0
  }

  claim is_on_track(form, [], queue)
}

pub proof fn ends_with_those_that_apply(form: Form, fields: [Field]) {
  require is_on_track(form, fields, [])
  claim are_those_that_apply(form, fields)
}

pub proof fn dropping_stays_on_track(
  form: Form,
  fields: [Field],
  rest: [Address],
  hidden: Address,
) {
  require is_on_track(form, fields, rest + [hidden])
  require not is_called_for(form.outline(), fields, hidden)
  claim is_on_track(form, fields, rest)

  unfold is_on_track(form, fields, rest + [hidden])
}

proof fn first_is_decided(form: Form, fields: [Field], rest: [Address], first: Address) {
  require is_on_track(form, fields, rest + [first])
  claim every later in rest { is_beyond(form.outline(), later, first) }
  claim is_decided(form.outline(), rest, first)
}

pub proof fn adding_stays_on_track(
  form: Form,
  fields: [Field],
  rest: [Address],
  added: Field,
  inside: [Address],
) {
  require is_on_track(form, fields, rest + [added.address])
  require is_called_for(form.outline(), fields, added.address)
  require are_inside(form.outline(), inside, added)
  claim is_on_track(form, fields + [added], rest + inside)

  nodes = form.outline()
  at = added.address
  before = rest + [at]
  after = rest + inside
  more = fields + [added]
  first_is_decided(form, fields, rest, at)

  // The parts inside it come after it, and before the rest.
  prove every inner in inside { is_address(nodes, inner) and comes_after(nodes, inner, at) } by {
    takes_after_its_group(nodes, inner, added, at)
  }

  prove every later in rest {
    every inner in inside { is_beyond(nodes, later, inner) }
  } by {
    takes_after_its_group(nodes, inner, added, later)
  }

  // What was decided stays decided, and in the same way.
  prove every address: Address {
    if is_decided(nodes, before, address) {
      is_decided(nodes, after, address)
        and is_called_for(nodes, more, address) == is_called_for(nodes, fields, address)
        and address != at
    }
  } by {
    stays_decided(nodes, fields, rest, added, inside, address)
  }

  conditions_ignore(nodes, fields, added, at)
  prove every address: Address {
    has_a_place(form, more, address) == (has_a_place(form, fields, address) or inside.has(address))
  }

  prove leaves_nothing_out(form, more, after)
}

proof fn stays_decided(
  nodes: Nodes,
  fields: [Field],
  rest: [Address],
  added: Field,
  inside: [Address],
  address: Address,
) {
  require are_checked(nodes), is_address(nodes, added.address), are_inside(nodes, inside, added)
  require is_decided(nodes, rest + [added.address], address)
  claim is_decided(nodes, rest + inside, address) and address != added.address
  claim is_called_for(nodes, fields + [added], address) == is_called_for(nodes, fields, address)

  conditions_ignore(nodes, fields, added, address)

  // The parts that join the queue come after this one, as their group did.
  prove every inner in inside { comes_after(nodes, inner, address) } by {
    // Each is between its group's ends, and in the same items.
    takes_after_its_group(nodes, inner, added, address)
  }
}

// A part is between its group's ends, and is in each item that its group is in.
proof fn takes_after_its_group(nodes: Nodes, inner: Address, group: Field, other: Address) {
  require are_checked(nodes), is_address(nodes, group.address), is_directly_in(nodes, inner, group)
  claim is_address(nodes, inner) and comes_after(nodes, inner, group.address)
  claim if comes_after(nodes, group.address, other) { comes_after(nodes, inner, other) }
  claim if is_beyond(nodes, other, group.address) { is_beyond(nodes, other, inner) }
}

// A part's `shown_when` and `required_when` read neither that part nor one that comes after it.
pub proof fn conditions_ignore(nodes: Nodes, fields: [Field], added: Field, reader: Address) {
  require are_checked(nodes), is_address(nodes, reader)
  require added.address == reader or comes_after(nodes, added.address, reader)
  claim is_called_for(nodes, fields + [added], reader) == is_called_for(nodes, fields, reader)
  claim is_demanded(nodes, fields + [added], reader) == is_demanded(nodes, fields, reader)

  node = nodes[reader.name]
  place = place_of(nodes, reader)
  condition_ignores(nodes, fields, added, node.part.shown_when, place, node.position)
  condition_ignores(nodes, fields, added, node.part.required_when, place, node.position)
}

pub proof fn condition_ignores(
  nodes: Nodes,
  fields: [Field],
  added: Field,
  condition: Condition,
  place: Place,
  limit: Int,
) {
  require is_sound(nodes, condition, place.repeats, limit), place.items.size == place.repeats.size
  require nodes.get(added.address.name) is some(node)
    and (node.position >= limit or not place.agrees_with(place_of(nodes, added.address)))
  claim is_met(nodes, fields + [added], condition, place) == is_met(nodes, fields, condition, place)

  more = fields + [added]
  if condition is :all_of(conditions) | :any_of(conditions) | :none_of(conditions) {
    prove every inner in conditions {
      is_met(nodes, more, inner, place) == is_met(nodes, fields, inner, place)
    } by {
      condition_ignores(nodes, fields, added, inner, place, limit)
    }
  }

  if condition is :any_item(name, inner)
      and field_named(nodes, fields, name, place) is some(repeat) {
    prove every item in repeat.items() {
      is_met(nodes, more, inner, place.with_item(name, item))
        == is_met(nodes, fields, inner, place.with_item(name, item))
    } by {
      condition_ignores(nodes, fields, added, inner, place.with_item(name, item), limit)
    }
  }
}

// Two parts that are in different items of a repeat can't read each other.
pub proof fn items_are_apart(nodes: Nodes, repeat: Field, a: Address, b: Address) {
  require are_checked(nodes), is_address(nodes, repeat.address)
  require is_directly_in(nodes, a, repeat), is_directly_in(nodes, b, repeat), a.items != b.items
  claim is_beyond(nodes, b, a)
}
