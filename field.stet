// One part of a form, as the person sees it.

import ./answer { Address, ItemId, Value }
import ./definition { Kind, Role }
import ./rules/checked { sort_held, sort_in }
import ./rules/errors { is_within_limits }
import ./rules/reach { counted_value }

// A part of the form that applies.
pub data Field {
  address: Address,
  role: Role,
  is_required: Bool,
  // A section has none, and nor does a blank, or an amount that can't be worked out. But a repeat
  // always has its list of items. An answer that has a problem is kept, so that it can be
  // corrected.
  value: Value?,
  // Whether anything is stored for it: an answer, a skip, a confirmation or a list of items. That
  // may have come with a copy.
  is_touched: Bool,
  // For a confirmation that was given and no longer stands, what has changed, appeared or gone
  // since. Such a confirmation is blank.
  undone_by: List<Address>,
  problems: List<Problem>,
}

// Something that stops the form from being submitted.
pub type Problem =
  // It's required, and blank.
  | missing
  // These three hold the limit that was broken.
  | too_small(Int)
  | too_large(Int)
  | too_long(Size)
  | not_an_option
  // The answer is of another kind than the question takes.
  | wrong_kind
  // A total, or a step of a formula, doesn't fit in 64 bits. So it has no value.
  | overflow
  // Holds the message of one of the part's checks.
  | failed_check(Text)
  // A formula has no value because this part has none, or has one that's outside its limits.
  | needs(Text)
  // A formula has no value because one of its steps divides by zero.
  | divided_by_zero
  // An optional confirmation was given, and no longer stands. A required one is `missing` instead.
  | undone

table Problem.is_misfit(self) -> Bool {
  :too_small(_) or :too_large(_) or :too_long(_) => true
  :not_an_option or :wrong_kind                  => true
  :missing or :overflow or :failed_check(_)      => false
  :needs(_) or :divided_by_zero or :undone       => false
}

pub fn Field.is_blank(self) -> Bool {
  value = @value else return true
  value.is_blank()
}

pub fn Field.is_undone(self) -> Bool { not @undone_by.is_empty() }

// Returns a repeat's items. Any other field has none.
pub fn Field.items(self) -> [ItemId] {
  claim if @role is :repeat and @value is some(:items(listed)) { result == listed }

  if @role is :repeat and @value is some(:items(items)) { items } else { [] }
}

// Returns the value that later parts go by. One that's outside its limits counts as none.
pub fn Field.usable_value(self) -> read Value? {
  claim result == counted_value(self)

  if @problems.any(problem => problem.is_misfit()) { return none }
  try @value
}

// Returns why a question of this kind can't accept the value, or none if it can.
pub fn misfit(kind: Kind, value: Value) -> Problem? {
  claim if kind.role() is :question { (result is none) == is_within_limits(kind, value) }
  claim if result is some(problem) { problem.is_misfit() }
  claim if kind.role() is :question {
    (result == :wrong_kind) == (value is :items(_) or sort_in(kind) != sort_held(value))
  }

  match (kind, value) {
    (:text(limits), :text(text)) => {
      if limits.max_length is some(most) and text.char_count() > most { return :too_long(most) }
      none
    }
    (:number(limits), :number(number)) => {
      if limits.min is some(least) and number < least { return :too_small(least) }
      if limits.max is some(most) and number > most { return :too_large(most) }
      none
    }
    (:choice(options), :text(text)) => if options.has(text) { none } else { :not_an_option }
    (:yes_no, :yes_no(_)) | (:date, :date(_)) => none
    else => :wrong_kind
  }
}
