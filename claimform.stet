// The live answers to a form with conditional and repeating sections.

import ./answer { Address, Answers, Value }
import ./field { Field, misfit }
import ./form { Form }
import ./view { Entry, Incomplete, View, entries_of, view_of }
import ./walk { fields_of }

// One person's answers to a form.
pub type FormState { form: Form, answers: Answers }

// Says why an edit was refused. A refused edit changes nothing.
pub type Refusal =
  // The form has no part of that name.
  | unknown_name
  // The part doesn't apply at the moment.
  | hidden
  // The part doesn't take that kind of edit or value.
  | wrong_kind

Refusal is Shown {
  fn text(self) -> Text {
    match self {
      :unknown_name => "the form has no part of that name"
      :hidden => "that part doesn't apply at the moment"
      :wrong_kind => "that part doesn't take that kind of edit or value"
    }
  }
}

// Starts a form with no answers.
export fn FormState.new(form: Form) -> FormState { FormState { form, answers: Map() } }

// Answers a question. A value that breaks the question's limits is kept, and shown as an error.
export fn FormState.answer(edit self, address: Address, value: Value) fails Refusal {
  if @shown_field(address).role is not :question { fail Refusal.wrong_kind }
  if misfit(@form.part(address.name).kind, value) == :wrong_kind { fail Refusal.wrong_kind }
  @answers[address] = :given(value)
}

// Leaves a question blank, and erases any answer that it had.
export fn FormState.skip(edit self, address: Address) fails Refusal {
  if not @shown_field(address).role.is_asked() { fail Refusal.wrong_kind }
  @answers[address] = :skipped
}

// Returns what applies, what's wrong and what to ask next.
export fn FormState.view(self) -> View { view_of(@fields()) }

// Returns the answers that apply, in the order that they're asked, without the blank ones.
export fn FormState.submission(self) -> List<Entry> fails Incomplete {
  current = @view()
  if not current.is_complete { fail Incomplete { errors: current.errors } }
  entries_of(current.fields)
}

fn FormState.fields(self) -> List<Field> { fields_of(@form, @answers) }

fn FormState.shown_field(self, address: Address) -> Field fails Refusal {
  if not @form.has(address.name) { fail :unknown_name }
  @fields().first_where(field => field.address == address) else fail :hidden
}
