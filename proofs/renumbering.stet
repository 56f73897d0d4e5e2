// Shows that a copy has a place for each of its original's fields, and shares no item with it.

import /answer { Answers, ItemId, items_in }
import /copying { NewIds, has_copies, list_their_items, stay_apart }
import /field { Field }
import /form { Form }
import /rules/applies { are_nested, has_each_once }
import /rules/copied { are_new, is_in }
import /rules/distinct { ids_are_below, lists_each_item_once }
import ./confirming { items_are_listed }

pub proof fn item_is_whole(form: Form, fields: [Field], item: [ItemId], inside: [Field]) {
  require are_nested(form, fields), inside == fields.filter(field => is_in(field.address, item))
  claim list_their_items(inside, item.size)

  prove every field in inside {
    every at in item.size..field.address.items.size {
      any repeat in inside { repeat.items().has(field.address.items[at]) }
    }
  } by {
    items_are_listed(form, fields, field, at)
  }
}

pub proof fn copies_stay_apart(
  fields: [Field],
  from: [ItemId],
  to: [ItemId],
  ids: NewIds,
  first: Int,
  end: Int,
) {
  require has_each_once(fields), every field in fields { is_in(field.address, from) }
  require from.size == to.size, are_new(ids, first, end)
  claim stay_apart(fields, to, ids)
}

pub proof fn copy_has_its_own_items(
  before: Answers,
  after: Answers,
  fields: [Field],
  to: [ItemId],
  ids: NewIds,
  first: Int,
  end: Int,
) {
  require ids_are_below(before, first), lists_each_item_once(before)
  require has_copies(after, before, fields, to, ids), are_new(ids, first + 1, end)
  require first < end, every item in to { Int(item) <= first }
  require has_each_once(fields), stay_apart(fields, to, ids)
  require every field in fields {
    field.role is not :repeat or field.items() == items_in(before.get(field.address))
  }

  claim ids_are_below(after, end) and lists_each_item_once(after)
  claim every address, answer in after {
    every item in items_in(answer) {
      if is_in(address, to) { Int(item) > first } else { Int(item) < first }
    }
  }
}
