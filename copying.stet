// Works out the answers that a copy of an item starts with. This module only sees the visible
// fields, so nothing that's hidden can be copied.

import ./answer { Address, Answer, Answers, ItemId }
import ./field { Field }
import ./form { Form }
import ./proofs/renumbering { copies_stay_apart, has_copies, item_is_whole, list_their_items }
import ./rules/applies { are_nested, has_each_once }
import ./rules/copied {
  are_new, are_one_to_one, are_renumbered, count_inside, is_copied, is_in, shows_as,
}

// An item, and the items that it's in, outermost first.
pub type ItemPath = List<ItemId>

// The id that each item inside the original has in the copy.
pub type NewIds = Map<ItemId, ItemId>

// What's shown in the item that's being copied.
pub type Original {
  pub readonly path: ItemPath,
  // The fields that are in it, at any depth.
  pub readonly fields: List<Field>,
  // The items that those list, from the top of the page down.
  pub readonly inner_items: List<ItemId>,
}
  claim has_each_once(@fields) and every field in @fields { is_in(field.address, @path) }
  claim list_their_items(@fields, @path.size)
  claim every field in @fields {
    every item in field.items() { @inner_items.has(item) }
  }

// Picks out the item at this path from all the visible fields.
pub fn Original.at(take path: ItemPath, shown: [Field], form: ProofOnly<Form>) -> Original {
  proved require are_nested(form, shown)
  claim result.path == old path
  claim result.fields == shown.filter(field => is_in(field.address, result.path))
  claim result.inner_items.size == count_inside(shown, result.path)

  fields = shown.filter(field => field.address.items.first_items(path.size) == path)
  proof item_is_whole(form, shown, path, fields)
  inner_items = items_as_shown(fields, path.size)
  Original { path, fields, inner_items }
}

// Stores the answers that the original shows in its copy, which is at `to`.
pub fn Original.copy_to(self, to: ItemPath, ids: NewIds, edit answers: Answers) {
  proved require to.size == @path.size, every address, _ in answers { not is_in(address, to) }
  proved require are_one_to_one(ids), every item in @inner_items { ids.has(item) }
  claim never panics
  claim has_copies(answers, old answers, @fields, to, ids)

  // No field's answer is stored over another's.
  proof copies_stay_apart(self, to, ids)
  spec before = answers
  for at, field in @fields {
    invariant has_copies(answers, before, @fields[..at], to, ids)

    answer = answer_for(field, ids) else continue
    items = to + renumbered(field.address.items[to.size..], ids)
    answers[Address { name: field.address.name, items }] = answer
  }
}

// Returns the items that the fields list, each followed by those inside it. A repeat lists all its
// items before any field inside them, so that isn't the order in which they're listed.
fn items_as_shown(fields: [Field], depth: Size) -> List<ItemId> {
  proved require list_their_items(fields, depth)
  claim never panics
  claim result.size == fields.sum(field => field.items().size)
  claim every field in fields {
    every inner in field.items() { result.has(inner) }
  }

  positions = positions_of(fields.flat_map(field => copy field.items()))
  var headings = fields.flat_map(field => headings_of(field, depth, positions))
  prove every field in fields {
    every inner in field.items() { headings.any(heading => heading.item == inner) }
  }

  headings.sort_with((a, b) => a.number < b.number)
  headings.map(heading => heading.item)
}

// An item, numbered so that it sorts as a book's headings 1, 1.1, 1.2 and 2 would. The number has
// the position of each item that it's in, within the original, and then its own.
data Heading { number: List<Size>, item: ItemId }

// Where each item comes in the order that they're listed.
type Positions = Map<ItemId, Size>

fn positions_of(items: [ItemId]) -> Positions {
  claim never panics
  claim every item in items { result.has(item) }

  var positions = Positions()
  for at, item in items {
    invariant every done in items[..at] { positions.has(done) }

    positions[item] = at
  }

  positions
}

fn headings_of(field: Field, depth: Size, positions: Positions) -> List<Heading> {
  proved require depth <= field.address.items.size
  proved require every item in field.address.items[depth..] { positions.has(item) }
  proved require every item in field.items() { positions.has(item) }
  claim never panics
  claim result.map(heading => heading.item) == field.items()

  outer = field.address.items[depth..].map(item => positions[item])
  field.items().map(item => Heading { number: outer + [positions[item]], item })
}

// Gives these items the ids from `first` on.
pub fn numbered(items: [ItemId], first: Int) -> NewIds {
  proved require first + items.size <= Int.max_value()
  claim never panics
  claim are_new(result, first, first + items.size) and every item in items { result.has(item) }

  var ids = NewIds()
  for at, item in items {
    invariant are_new(ids, first, first + at) and every done in items[..at] { ids.has(done) }

    ids[item] = ItemId(first + at)
  }

  ids
}

// Returns none for a part that's still to be asked in the copy, or that's never asked.
fn answer_for(field: Field, ids: NewIds) -> Answer? {
  proved require every item in field.items() { ids.has(item) }
  claim never panics
  claim (result is not none) == is_copied(field)
  claim if result is some(answer) { shows_as(field, answer, ids) }

  if field.is_blank() {
    is_skipped = field.role.is_asked() and field.is_touched and not field.is_undone()
    return if is_skipped { :skipped } else { none }
  }

  match (field.role, try field.value) {
    (:repeat, _) => :given(:items(renumbered(field.items(), ids)))
    // This question used to be a repeat, and those items belong to the original.
    (:question, :items(_)) => none
    (:question, value) => :given(value)
    // No page has shown the copy yet, so the person can't have confirmed it.
    (:confirmation, _) => none
    (:total | :section | :fact | :formula, _) => none
  }
}

fn renumbered(items: [ItemId], ids: NewIds) -> List<ItemId> {
  proved require every item in items { ids.has(item) }
  claim never panics
  claim are_renumbered(items, result, ids)

  items.map(item => ids[item])
}
