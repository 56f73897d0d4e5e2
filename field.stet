// One part of a form, as the person sees it.

import ./answer { Address, Value }
import ./definition { Kind, Role }

// A part of the form that applies.
pub data Field {
  address: Address,
  role: Role,
  is_required: Bool,
  // This is none if it's blank. An answer that has a problem is kept, so that it can be corrected.
  value: Value?,
  // Whether the person has answered or skipped it.
  is_touched: Bool,
  problems: List<Problem>,
}

// Something that stops the form from being submitted.
pub type Problem =
  // It's required, and blank.
  | missing
  // These three hold the limit that was broken.
  | too_small(Int)
  | too_large(Int)
  | too_long(Size)
  | not_an_option
  // The answer is of another kind than the question takes.
  | wrong_kind

pub fn Field.is_blank(self) -> Bool { @value is none }

// Returns the value that later parts go by. One that's outside its limits counts as none.
pub fn Field.usable_value(self) -> read Value? {
  if not @problems.is_empty() { return none }
  try @value
}

// Returns why a question of this kind can't accept the value, or none if it can.
pub fn misfit(kind: Kind, value: Value) -> Problem? {
  match (kind, value) {
    (:text(limits), :text(text)) => {
      if limits.max_length is some(most) and text.char_count() > most { return :too_long(most) }
      none
    }
    (:number(limits), :number(number)) => {
      if limits.min is some(least) and number < least { return :too_small(least) }
      if limits.max is some(most) and number > most { return :too_large(most) }
      none
    }
    (:choice(options), :text(text)) => if options.has(text) { none } else { :not_an_option }
    (:yes_no, :yes_no(_)) | (:date, :date(_)) => none
    else => :wrong_kind
  }
}
