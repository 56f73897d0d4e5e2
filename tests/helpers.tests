// Short ways to write a form and to read its state.

import time
import /answer { Address, ItemId, Value }
import /claimform { FormState }
import /definition { Check, Condition, Kind, NumberLimits, Part, TextLimits }
import /field { Field, Problem }
import /form { Form }

pub const any_text: Kind = :text(TextLimits {})
pub const amount: Kind = :number(NumberLimits { min: 0 })

pub fn optional(name: Str, kind: Kind) -> Part { Part { name, kind } }

pub fn required(name: Str, kind: Kind) -> Part { Part { name, kind, required_when: :always } }

pub fn only_if(condition: Condition, part: Part) -> Part { Part { ..part, shown_when: condition } }

pub fn checked(part: Part, fails_when: Condition, message: Str) -> Part {
  Part { ..part, checks: part.checks + [Check { fails_when, message }] }
}

pub fn is_yes(name: Str) -> Condition { :compare(name, :equals, :yes_no(true)) }

pub fn date(text: Str) -> Value { :date(parse_date(text)) }

pub fn parse_date(text: Str) -> time.Date { time.Date.parse(text) else panic("it's no date") }

pub fn start(parts: [Part]) -> FormState { FormState(Form(parts)) }

pub fn at(name: Str, items: List<ItemId> = []) -> Address { Address { name, items } }

pub fn is_shown(state: FormState, address: Address) -> Bool {
  state.view().fields.any(field => field.address == address)
}

pub fn field_at(state: FormState, address: Address) -> Field {
  state.view().fields.first_where(field => field.address == address) else panic("it's hidden")
}

pub fn value_at(state: FormState, address: Address) -> Value? { field_at(state, address).value }

pub fn errors(state: FormState) -> List<(Address, Problem)> {
  state.view().errors.map(error => (error.address, error.problem))
}

pub fn submitted(state: FormState) -> List<(Address, Value)> {
  state.submission().map(entry => (entry.address, entry.value))
}

// Gives a confirmation from a page that's up to date.
pub fn confirm(edit state: FormState, address: Address) {
  state.confirm(address, state.stamp(address))
}
