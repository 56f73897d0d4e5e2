// What a copy of an item starts with, in the words that claims use. An item is given by its path,
// which has the items that it's in and then itself.

import /answer { Address, Answer, Answers, ItemId, items_in }
import /copying { NewIds }
import /field { Field }

pub spec fn is_in(address: Address, item: [ItemId]) -> Bool {
  address.items.size >= item.size and address.items[..item.size] == item
}

// Returns how many items are shown inside the item, at any depth.
pub spec fn count_inside(fields: [Field], item: [ItemId]) -> Int {
  fields.filter(field => is_in(field.address, item)).sum(field => field.items().size)
}

// Returns true if the list has gained just this item, straight after the original.
pub spec fn is_put_after(
  added: ItemId,
  original: ItemId,
  before: [ItemId],
  after: [ItemId],
) -> Bool {
  before.find(original) is some(at) and after == before[..at + 1] + [added] + before[at + 1..]
}

pub spec fn share_no_answer(answers: Answers, a: ItemId, b: ItemId) -> Bool {
  every address, _ in answers { not (address.items.has(a) and address.items.has(b)) }
}

// Returns true if, of the items that hold answers, those with ids from `first` on are just the one
// at `to` and those inside it.
pub spec fn has_the_new_items_to_itself(answers: Answers, to: [ItemId], first: Int) -> Bool {
  every address, _ in answers {
    every depth, id in address.items {
      (Int(id) >= first) == (is_in(address, to) and depth >= to.size - 1)
    }
  }
}

// Returns true if what's stored in the item at `to` is just what's shown in the one at `from`.
pub spec fn starts_as_shown(
  answers: Answers,
  to: [ItemId],
  fields: [Field],
  from: [ItemId],
  ids: NewIds,
) -> Bool {
  every field in fields {
    if is_in(field.address, from) and is_copied(field) {
      any address, answer in answers { is_copy_of(field, address, answer, to, ids) }
    }
  }
    and every address, answer in answers {
      if is_in(address, to) {
        any field in fields {
          is_in(field.address, from) and is_copy_of(field, address, answer, to, ids)
        }
      }
    }
}

// Returns true if a copy starts with something stored for this field.
pub spec fn is_copied(field: Field) -> Bool {
  if field.is_blank() {
    field.role is :question | :confirmation | :repeat
      and field.is_touched
      and field.undone_by.size == 0
  } else {
    field.role is :repeat or (field.role is :question and field.value is not some(:items(_)))
  }
}

// Returns true if the address is the field's own in the item at `to`, and the answer is its value.
pub spec fn is_copy_of(
  field: Field,
  address: Address,
  answer: Answer,
  to: [ItemId],
  ids: NewIds,
) -> Bool {
  is_copied(field) and corresponds(field.address, address, to, ids) and shows_as(field, answer, ids)
}

pub spec fn corresponds(original: Address, copied: Address, to: [ItemId], ids: NewIds) -> Bool {
  copied.name == original.name
    and is_in(copied, to)
    and copied.items.size == original.items.size
    and every at in to.size..copied.items.size { ids.get(original.items[at]) == copied.items[at] }
}

pub spec fn shows_as(field: Field, answer: Answer, ids: NewIds) -> Bool {
  if field.is_blank() { return answer is :skipped }
  if field.role is :repeat {
    answer is :given(:items(_)) and are_renumbered(field.items(), items_in(answer), ids)
  } else {
    answer is :given(value) and field.value == value
  }
}

pub spec fn are_renumbered(originals: [ItemId], copies: [ItemId], ids: NewIds) -> Bool {
  copies.size == originals.size
    and every at in 0..copies.size { ids.get(originals[at]) == copies[at] }
}

// Returns true if each new id is in this range, and no two items have the same.
pub spec fn are_new(ids: NewIds, first: Int, end: Int) -> Bool {
  are_one_to_one(ids) and every _, id in ids { first <= Int(id) < end }
}

pub spec fn are_one_to_one(ids: NewIds) -> Bool {
  every item, id in ids {
    every other, other_id in ids { other == item or other_id != id }
  }
}
