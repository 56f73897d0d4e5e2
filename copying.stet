// Works out the answers that a copy of an item starts with. This module only sees the visible
// fields, so nothing that's hidden can be copied.

import ./answer { Address, Answer, Answers, ItemId }
import ./field { Field }
import ./rules/applies { has_each_once }
import ./rules/copied {
  are_new, are_renumbered, corresponds, is_copied, is_copy_of, is_in, shows_as,
}

// An item, and the items that it's in, outermost first.
pub type ItemPath = List<ItemId>

// The id that each item inside the original has in the copy.
pub type NewIds = Map<ItemId, ItemId>

// Returns the fields that are in the item, at any depth.
pub fn fields_in(fields: [Field], item: ItemPath) -> List<Field> {
  claim result == fields.filter(field => is_in(field.address, item))
  claim if has_each_once(fields) { has_each_once(result) }

  fields.filter(field => field.address.items.first_items(item.size) == item)
}

// Returns the items that an item's fields list, each followed by those inside it.
pub fn items_as_shown(fields: [Field], item: ItemPath) -> List<ItemId> {
  proved require list_their_items(fields, item.size)
  claim never panics
  claim result.size == fields.sum(field => field.items().size)
  claim every field in fields {
    every inner in field.items() { result.has(inner) }
  }

  ranks = numbered(fields.flat_map(field => copy field.items()), 0)

  // Items are ranked as they're listed, and then sorted as the sections 1, 1.1, 1.2 and 2 would be.
  var outline = fields.flat_map(field => headings_of(field, item.size, ranks))
  prove every field in fields {
    every inner in field.items() { outline.any(heading => heading.item == inner) }
  }

  outline.sort_with((a, b) => a.ranks < b.ranks)
  outline.map(heading => heading.item)
}

// `ranks` has those of the items that it's in, from some depth on, and then its own.
data Heading { ranks: List<ItemId>, item: ItemId }

fn headings_of(field: Field, depth: Size, ranks: NewIds) -> List<Heading> {
  proved require depth <= field.address.items.size
  proved require every item in field.address.items[depth..] { ranks.has(item) }
  proved require every item in field.items() { ranks.has(item) }
  claim never panics
  claim result.map(heading => heading.item) == field.items()

  outer = renumbered(field.address.items[depth..], ranks)
  field.items().map(item => Heading { ranks: outer + [ranks[item]], item })
}

// Gives these items the ids from `first` on.
pub fn numbered(items: [ItemId], first: Int) -> NewIds {
  proved require first + items.size <= Int.max_value()
  claim never panics
  claim are_new(result, first, first + items.size) and every item in items { result.has(item) }

  var ids = NewIds()
  for at, item in items {
    invariant are_new(ids, first, first + at) and every done in items[..at] { ids.has(done) }

    ids[item] = ItemId(first + at)
  }

  ids
}

// Stores the answers that the original's fields show in the copy, which is at `to`.
pub fn copy_answers(edit answers: Answers, fields: [Field], to: ItemPath, ids: NewIds) {
  proved require list_their_items(fields, to.size), stay_apart(fields, to, ids)
  proved require every field in fields {
    every item in field.items() { ids.has(item) }
  }

  proved require every address, _ in answers { not is_in(address, to) }
  claim never panics
  claim has_copies(answers, old answers, fields, to, ids)

  spec before = answers
  for at, field in fields {
    invariant has_copies(answers, before, fields[..at], to, ids)

    answer = answer_for(field, ids) else continue
    items = to + renumbered(field.address.items[to.size..], ids)
    answers[Address { name: field.address.name, items }] = answer
  }
}

// Returns none for a part that's still to be asked in the copy, or that's never asked.
fn answer_for(field: Field, ids: NewIds) -> Answer? {
  proved require every item in field.items() { ids.has(item) }
  claim never panics
  claim (result is not none) == is_copied(field)
  claim if result is some(answer) { shows_as(field, answer, ids) }

  if field.is_blank() {
    is_skipped = field.role.is_asked() and field.is_touched and not field.is_undone()
    return if is_skipped { :skipped } else { none }
  }

  match (field.role, try field.value) {
    (:repeat, _) => :given(:items(renumbered(field.items(), ids)))
    // This question used to be a repeat, and those items belong to the original.
    (:question, :items(_)) => none
    (:question, value) => :given(value)
    // No page has shown the copy yet, so the person can't have confirmed it.
    (:confirmation, _) => none
    (:total | :section | :fact | :formula, _) => none
  }
}

fn renumbered(items: [ItemId], ids: NewIds) -> List<ItemId> {
  proved require every item in items { ids.has(item) }
  claim never panics
  claim are_renumbered(items, result, ids)

  items.map(item => ids[item])
}

// Returns true if, from this depth on, each item that a field is in is listed by one of the fields.
pub spec fn list_their_items(fields: [Field], depth: Int) -> Bool {
  0 <= depth and every field in fields {
    depth <= field.address.items.size and every at in depth..field.address.items.size {
      any repeat in fields { repeat.items().has(field.address.items[at]) }
    }
  }
}

// Returns true if no two of the fields have the same address in the copy.
pub spec fn stay_apart(fields: [Field], to: [ItemId], ids: NewIds) -> Bool {
  every j in 0..fields.size {
    every i in 0..j {
      every address: Address {
        not (corresponds(fields[i].address, address, to, ids)
          and corresponds(fields[j].address, address, to, ids))
      }
    }
  }
}

// Returns true if the item at `to` has just these fields' copies, and all else is as it was.
pub spec fn has_copies(
  answers: Answers,
  before: Answers,
  fields: [Field],
  to: [ItemId],
  ids: NewIds,
) -> Bool {
  every address: Address {
    is_in(address, to) or identical(answers.get(address), before.get(address))
  }
    and every field in fields {
      if is_copied(field) {
        any address, answer in answers { is_copy_of(field, address, answer, to, ids) }
      }
    }
    and every address, answer in answers {
      if is_in(address, to) {
        any field in fields { is_copy_of(field, address, answer, to, ids) }
      }
    }
}
