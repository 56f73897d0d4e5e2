// The saved form of a FormState.

import json { Json }
import ./answer { Answers, Facts, ItemId, items_in }
import ./rules/distinct { are_distinct, ids_are_below, lists_each_item_once }

pub data Draft { answers: Answers, next_item: Int, facts: Facts = Map() }

// A draft with no facts is written as it was before there were any.
Draft is Json {
  is_saved = true
  omits_defaults = true
}

// Says why some text can't be read.
pub data Unreadable { reason: Text }

Unreadable is Shown {
  fn text(self) -> Text { @reason }
}

pub fn Draft.to_json(self) -> Text {
  claim if ids_are_below(@answers, @next_item) and lists_each_item_once(@answers) {
    Draft.from_json(result) == self
  }

  json.encode(self)
}

pub fn Draft.from_json(text: Str) -> Draft fails Unreadable {
  claim if succeeds { ids_are_below(result.answers, result.next_item) }
  claim if succeeds { lists_each_item_once(result.answers) }

  draft = json.decode_strict<Draft>(text) catch e { fail Unreadable { reason: "{e}" } }

  // Either of these would let two items share their answers.
  if not uses_only_ids_below(draft.answers, draft.next_item) {
    fail Unreadable { reason: "the draft has an item whose id hasn't been given out yet" }
  }

  if lists_an_item_twice(draft.answers) {
    fail Unreadable { reason: "the draft has an item twice" }
  }

  draft
}

fn uses_only_ids_below(answers: Answers, limit: Int) -> Bool {
  answers.all((address, answer) => {
    address.items.all(item => Int(item) < limit) and items_in(answer).all(item => Int(item) < limit)
  })
}

fn lists_an_item_twice(answers: Answers) -> Bool {
  claim result == not lists_each_item_once(answers)

  var seen = Set<ItemId>()
  for _, answer in answers {
    invariant every item: ItemId {
      seen.has(item)
        == any done, other in answers { not _rest.has(done) and items_in(other).has(item) }
    }

    invariant every done, listed in answers {
      _rest.has(done)
        or (are_distinct(items_in(listed)) and every other_address, other in answers {
          _rest.has(other_address)
            or other_address == done
            or every item in items_in(listed) { not items_in(other).has(item) }
        })
    }

    spec before = seen
    items = items_in(answer)
    for at, item in items {
      invariant every id: ItemId { seen.has(id) == (before.has(id) or items[..at].has(id)) }
      invariant are_distinct(items[..at]) and every id in items[..at] { not before.has(id) }

      if seen.has(item) { return true }
      seen.add(item)
    }
  }

  false
}
