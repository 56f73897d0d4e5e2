// What a person has said, and where in the form they said it.

import json { Json }
import time
import unicode
import ./rules/checked { sort_held }

// Stands for one item of a repeat for as long as the item exists. It isn't a position, and no other
// item of the same FormState is ever given it.
pub type ItemId = distinct Int

// Says which part of a form is meant, and in which item.
pub data Address is Json {
  name: Text,
  // One item for each repeat that the part is inside, outermost first.
  items: List<ItemId> = [],
}

pub Address is Ordered

pub type Value =
  | text(Text)
  | number(Int)
  | yes_no(Bool)
  | date(time.Date)
  // A repeat's items, in the order that they're shown.
  | items(List<ItemId>)

pub Value is Json

// Returns true for text that has nothing to see, and for a repeat with no items.
pub fn Value.is_blank(self) -> Bool {
  match self {
    :text(text) => unicode.trim_where(text, is_invisible).is_empty()
    :items(items) => items.is_empty()
    :number(_) | :yes_no(_) | :date(_) => false
  }
}

// Returns what a total, a formula or a comparison counts it as. For a repeat, that's how many items
// it has.
internal fn Value.as_number(self) -> Int {
  proved require sort_held(self) is :number
  claim never panics

  match self {
    :number(number) => number
    :items(items) => items.size
    :text(_) | :yes_no(_) | :date(_) => panic("a checked form only counts numbers and items")
  }
}

fn is_invisible(letter: Char) -> Bool {
  letter.is_space() or unicode.category(letter) is :control or unicode.is_default_ignorable(letter)
}

// What's remembered for one address.
pub type Answer = given(Value) | skipped | confirmed(Snapshot)

pub Answer is Json

// The visible values that a confirmation covers.
pub type Snapshot = Map<Address, Value>

// Returns the addresses whose values have changed, appeared or gone.
pub fn changes(before: Snapshot, after: Snapshot) -> List<Address> {
  claim every address: Address {
    result.has(address) == (before.get(address) != after.get(address))
  }

  after.keys().filter(address => before.get(address) != after.get(address))
    + before.keys().filter(address => not after.has(address))
}

pub fn items_in(answer: Answer?) -> List<ItemId> {
  if answer is some(:given(:items(items))) { items } else { [] }
}

pub type Answers = Map<Address, Answer>

// What the service has said, by name. It's kept apart from the answers, so that neither can be read
// as the other or take its place, even if a part changes its kind.
pub type Facts = Map<Text, Value>
