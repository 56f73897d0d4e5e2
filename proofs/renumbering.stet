// Shows that a copy has a place for each of its original's fields, and shares no item with it.

import /answer { Address, Answers, ItemId, items_in }
import /copying { NewIds, Original }
import /field { Field }
import /form { Form }
import /rules/applies { are_nested }
import /rules/copied {
  are_new, are_one_to_one, corresponds, has_the_new_items_to_itself, is_copied, is_copy_of, is_in,
  share_no_answer,
}
import /rules/distinct { ids_are_below, lists_each_item_once }
import ./confirming { items_are_listed }

// Returns true if, from this depth on, each item that a field is in is listed by one of the fields.
pub spec fn list_their_items(fields: [Field], depth: Int) -> Bool {
  0 <= depth and every field in fields {
    depth <= field.address.items.size and every at in depth..field.address.items.size {
      any repeat in fields { repeat.items().has(field.address.items[at]) }
    }
  }
}

// Returns true if no two of the fields have the same address in the copy.
pub spec fn stay_apart(fields: [Field], to: [ItemId], ids: NewIds) -> Bool {
  every j in 0..fields.size {
    every i in 0..j {
      every address: Address {
        not (corresponds(fields[i].address, address, to, ids)
          and corresponds(fields[j].address, address, to, ids))
      }
    }
  }
}

// Returns true if the item at `to` has just these fields' copies, and all else is as it was.
pub spec fn has_copies(
  answers: Answers,
  before: Answers,
  fields: [Field],
  to: [ItemId],
  ids: NewIds,
) -> Bool {
  every address: Address {
    is_in(address, to) or identical(answers.get(address), before.get(address))
  }
    and every field in fields {
      if is_copied(field) {
        any address, answer in answers { is_copy_of(field, address, answer, to, ids) }
      }
    }
    and every address, answer in answers {
      if is_in(address, to) {
        any field in fields { is_copy_of(field, address, answer, to, ids) }
      }
    }
}

pub proof fn item_is_whole(form: Form, fields: [Field], item: [ItemId], inside: [Field]) {
  require are_nested(form, fields), inside == fields.filter(field => is_in(field.address, item))
  claim list_their_items(inside, item.size)

  prove every field in inside {
    every at in item.size..field.address.items.size {
      any repeat in inside { repeat.items().has(field.address.items[at]) }
    }
  } by {
    items_are_listed(form, fields, field, at)
  }
}

pub proof fn copies_stay_apart(original: Original, to: [ItemId], ids: NewIds) {
  require original.path.size == to.size, are_one_to_one(ids)
  claim stay_apart(original.fields, to, ids)
}

pub proof fn copy_has_its_own_items(
  before: Answers,
  after: Answers,
  original: Original,
  to: [ItemId],
  ids: NewIds,
  first: Int,
  end: Int,
) {
  require ids_are_below(before, first), lists_each_item_once(before)
  require has_copies(after, before, original.fields, to, ids), are_new(ids, first + 1, end)
  require first < end, to.size == original.path.size, to.size > 0, Int(to[to.size - 1]) == first
  require every item in to[..to.size - 1] { Int(item) < first }
  require every field in original.fields {
    field.role is not :repeat or field.items() == items_in(before.get(field.address))
  }

  claim ids_are_below(after, end) and lists_each_item_once(after)
  claim has_the_new_items_to_itself(after, to, first)
  claim every address, answer in after {
    every item in items_in(answer) {
      if is_in(address, to) { Int(item) > first } else { Int(item) < first }
    }
  }

  copies_stay_apart(original, to, ids)
}

// An old item that's around an answer in the copy is around the copy too.
pub proof fn shares_no_answer_with(answers: Answers, to: [ItemId], item: ItemId, first: Int) {
  require has_the_new_items_to_itself(answers, to, first), Int(item) < first
  require to.size > 0, Int(to[to.size - 1]) == first, not to.has(item)
  claim share_no_answer(answers, item, to[to.size - 1])
}
