// Shows that each item around a visible field is stored, so no edit to it is refused for its items,
// and that no item is inside itself.

part of claimform

spec fn FormState.has_every_item_of(self, address: Address) -> Bool {
  is_address(@form.outline(), address)
    and every depth in 0..address.items.size { @has_item_at(address, depth) }
}

spec fn FormState.has_item_at(self, address: Address, depth: Int) -> Bool {
  0 <= depth < address.items.size and any repeat, answer in @answers {
    repeats_of(@form.outline(), address.name).get(depth) == repeat.name
      and repeat.items == address.items[..depth]
      and items_in(answer).has(address.items[depth])
  }
}

proof fn shown_items_exist(state: FormState, address: Address) {
  claim if state.visible() returns seen and shows(seen.fields, address) {
    state.has_every_item_of(address)
  }

  if state.visible() returns seen
      and seen.fields.first_where(field => field.address == address) is some(field) {
    prove every depth in 0..address.items.size { state.has_item_at(address, depth) } by {
      shown_item_exists(state, seen.fields, field, depth)
    }
  }
}

proof fn shown_item_exists(state: FormState, fields: [Field], field: Field, depth: Int) {
  require are_nested(state.form, fields), fields.has(field), 0 <= depth < field.address.items.size
  require every each in fields { shows_its_answer(each, state.answers.get(each.address)) }
  claim state.has_item_at(field.address, depth)

  items_are_listed(state.form, fields, field, depth)
}

// Each item around a visible repeat is listed by another repeat, and no item is listed twice.
proof fn is_not_inside_itself(state: FormState, repeat: Address, item: ItemId) {
  claim if state.visible() returns seen and shows(seen.fields, repeat) {
    not (items_in(state.answers.get(repeat)).has(item) and repeat.items.has(item))
  }

  shown_items_exist(state, repeat)
}
