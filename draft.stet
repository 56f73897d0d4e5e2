// The saved form of a FormState.

import json { Json }
import ./answer { Answers, ItemId, items_in }

pub data Draft { answers: Answers, next_item: Int }

Draft is Json { is_saved = true }

// Says why some text can't be read.
pub data Unreadable { reason: Text }

Unreadable is Shown {
  fn text(self) -> Text { @reason }
}

pub fn Draft.to_json(self) -> Text {
  claim if Draft.from_json(result) returns draft { draft == self }

  json.encode(self)
}

pub fn Draft.from_json(text: Str) -> Draft fails Unreadable {
  claim if succeeds { ids_are_below(result.answers, result.next_item) }

  draft = json.decode_strict<Draft>(text) catch e { fail Unreadable { reason: "{e}" } }

  // Either of these would let two items share their answers.
  if not uses_only_ids_below(draft.answers, draft.next_item) {
    fail Unreadable { reason: "the draft has an item whose id hasn't been given out yet" }
  }

  if lists_an_item_twice(draft.answers) {
    fail Unreadable { reason: "the draft has an item twice" }
  }

  draft
}

// Returns true if no item in these answers could be mistaken for one whose id is `limit` or more.
pub spec fn ids_are_below(answers: Answers, limit: Int) -> Bool {
  every address, answer in answers {
    every item in address.items { Int(item) < limit }
      and every item in items_in(answer) { Int(item) < limit }
  }
}

fn uses_only_ids_below(answers: Answers, limit: Int) -> Bool {
  answers.all((address, answer) => {
    address.items.all(item => Int(item) < limit) and items_in(answer).all(item => Int(item) < limit)
  })
}

fn lists_an_item_twice(answers: Answers) -> Bool {
  var seen = Set<ItemId>()
  for _, answer in answers {
    for item in items_in(answer) {
      if seen.has(item) { return true }
      seen.add(item)
    }
  }

  false
}
