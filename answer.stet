// What a person has said, and where in the form they said it.

import time
import unicode

// Says which part of a form is meant.
pub data Address { name: Text }

pub type Value = text(Text) | number(Int) | yes_no(Bool) | date(time.Date)

// Returns true for text that has nothing but whitespace.
pub fn Value.is_blank(self) -> Bool {
  match self {
    :text(text) => unicode.trim(text).is_empty()
    :number(_) | :yes_no(_) | :date(_) => false
  }
}

// What's remembered for one address.
pub type Answer = given(Value) | skipped

pub type Answers = Map<Address, Answer>
