// Works out the answers that a copy of an item starts with. This module only sees the visible
// fields, so nothing that's hidden can be copied.

import ./answer { Address, Answer, Answers, ItemId }
import ./field { Field }

// An item, and the items that it's in, outermost first.
pub type ItemPath = List<ItemId>

// The id that each item inside the original has in the copy.
pub type NewIds = Map<ItemId, ItemId>

// Returns the fields that are in the item, at any depth.
pub fn fields_in(fields: [Field], item: ItemPath) -> List<Field> {
  fields.filter(field => field.address.items.first_items(item.size) == item)
}

// Returns the items that an item's fields list, each followed by those inside it.
pub fn items_as_shown(fields: [Field], item: ItemPath) -> List<ItemId> {
  ranks = numbered(fields.flat_map(field => copy field.items()), 0)

  // Items are ranked as they're listed, and then sorted as the sections 1, 1.1, 1.2 and 2 would be.
  var outline = fields.flat_map(field => {
    outer = renumbered(field.address.items[item.size..], ranks)
    field.items().map(inner => (outer + [ranks[inner]], inner))
  })

  outline.sort_with((a, b) => a.0 < b.0)
  outline.map(entry => entry.1)
}

// Gives these items the ids from `first` on.
pub fn numbered(items: [ItemId], first: Int) -> NewIds {
  var ids = NewIds()
  for at, item in items { ids[item] = ItemId(first + at) }
  ids
}

// Stores the answers that the original's fields show in the copy, which is at `to`.
pub fn copy_answers(edit answers: Answers, fields: [Field], to: ItemPath, ids: NewIds) {
  for field in fields {
    answer = answer_for(field, ids) else continue
    items = to + renumbered(field.address.items[to.size..], ids)
    answers[Address { name: field.address.name, items }] = answer
  }
}

// Returns none for a part that's still to be asked in the copy, or that's never asked.
fn answer_for(field: Field, ids: NewIds) -> Answer? {
  if not field.role.is_asked() or not field.is_touched or field.is_undone() { return none }
  if field.is_blank() { return :skipped }
  match (field.role, try field.value) {
    // No page has shown the copy yet, so the person can't have confirmed it.
    (:confirmation, _) => none
    (:repeat, _) => :given(:items(renumbered(field.items(), ids)))
    // This question used to be a repeat, and those items belong to the original.
    (_, :items(_)) => none
    (_, value) => :given(value)
  }
}

fn renumbered(items: [ItemId], ids: NewIds) -> List<ItemId> { items.map(item => ids[item]) }
