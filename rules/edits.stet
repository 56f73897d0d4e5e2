// What an edit takes, and what it leaves alone, in the words that claims use.

part of claimform

spec fn FormState.shows(self, address: Address) -> Bool { shows(@visible().fields, address) }

spec fn FormState.is_of_its_sort(self, address: Address, value: Value) -> Bool {
  value is not :items(_) and sort_named(@form.outline(), address.name) == sort_held(value)
}

spec fn FormState.is_same_at(self, address: Address, before: FormState) -> Bool {
  identical(@answers.get(address), before.answers.get(address))
}

spec fn FormState.stores_the_same_for(self, fields: [Field], other: FormState) -> Bool {
  agree_on(fields, @answers, other.answers) and agree_on_facts(fields, @facts, other.facts)
}

// What each of the person's edits promises: its part was visible, the form is the same, and no id
// is freed.
spec fn FormState.follows_edit_of(self, address: Address, before: FormState) -> Bool {
  before.shows(address) and identical(@form, before.form) and @next_item >= before.next_item
}

// Such an edit leaves every hidden answer as it was.
spec fn FormState.differs_only_at(self, address: Address, before: FormState) -> Bool {
  @follows_edit_of(address, before)
    and every other: Address { other == address or @is_same_at(other, before) }
}

// Returns true if, but for the repeat's own list, all that's changed is new answers in this item.
spec fn FormState.only_adds_inside(
  self,
  item: [ItemId],
  repeat: Address,
  before: FormState,
) -> Bool {
  every address: Address {
    address == repeat
      or @is_same_at(address, before)
      or (is_in(address, item) and not before.answers.has(address))
  }
}

spec fn FormState.confirms_nothing_new(self, before: FormState) -> Bool {
  every address, answer in @answers { answer is not :confirmed(_) or @is_same_at(address, before) }
}
