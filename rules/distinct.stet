// What keeps two items from sharing their answers, in the words that claims use.

import /answer { Answers, items_in }

// Returns true if no item in these answers could be mistaken for one whose id is `limit` or more.
pub spec fn ids_are_below(answers: Answers, limit: Int) -> Bool {
  every address, answer in answers {
    every item in address.items { Int(item) < limit }
      and every item in items_in(answer) { Int(item) < limit }
  }
}

// Returns true if no item is in two repeats, or twice in one.
pub spec fn lists_each_item_once(answers: Answers) -> Bool {
  every address, answer in answers {
    are_distinct(items_in(answer)) and every other_address, other in answers {
      other_address == address or every item in items_in(answer) { not items_in(other).has(item) }
    }
  }
}

pub spec fn are_distinct<T: Exact + Equal>(values: [T]) -> Bool {
  every j in 0..values.size {
    every i in 0..j { values[i] != values[j] }
  }
}
