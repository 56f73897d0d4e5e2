// What the caller is told about a form. All of it is worked out from the fields that apply.

import ./answer { Address, Value }
import ./field { Field, Problem }
import ./rules/applies { needs_an_answer }

pub data View {
  // The parts that apply, in the order that they're asked. Any other part is hidden.
  fields: List<Field>,
  errors: List<FieldError>,
  // The confirmations that later changes have undone. Their fields say which changes.
  undone: List<Address>,
  // The first blank question, confirmation or repeat that's required, undone or untouched. It's
  // never a fact, even one that's missing.
  next: Address?,
  // Whether the form can be submitted, which is when there are no errors.
  is_complete: Bool,
}

pub data FieldError { address: Address, problem: Problem }

// One value in a submission.
pub data Entry { address: Address, value: Value }

// Says why a form can't be submitted yet.
pub data Incomplete { errors: List<FieldError> }

Incomplete is Shown {
  fn text(self) -> Text { "the form has {@errors.size.with_noun("error", "errors")}" }
}

pub fn view_of(take fields: List<Field>) -> View {
  claim result.fields == old fields
  claim result.is_complete == every field in result.fields { field.problems.is_empty() }

  // Each error is on the field that has the problem.
  claim every error in result.errors {
    any field in result.fields {
      field.address == error.address and field.problems.has(error.problem)
    }
  }

  // Every problem is reported, and just once.
  claim result.errors.size == result.fields.sum(field => field.problems.size)
  claim every field in result.fields {
    every problem in field.problems {
      result.errors.has(FieldError { address: field.address, problem })
    }
  }

  claim every address: Address {
    result.undone.has(address)
      == any field in result.fields { field.address == address and field.undone_by.size > 0 }
  }

  // The next question is the first that needs an answer, and there's none only if none does.
  claim match result.fields.find_where(field => needs_an_answer(field)) {
    some(at) => result.next == result.fields[at].address
    none => result.next is none
  }

  errors = fields.flat_map(errors_of)
  undone = fields.filter_map(field => if field.is_undone() { field.address } else { none })
  next = fields.first_where(is_waiting)?.address
  View { is_complete: errors.is_empty(), next, undone, errors, fields }
}

fn errors_of(field: Field) -> List<FieldError> {
  field.problems.map(problem => FieldError { address: field.address, problem })
}

fn is_waiting(field: Field) -> Bool {
  field.role.is_asked()
    and field.is_blank()
    and (field.is_required or not field.is_touched or field.is_undone())
}

pub fn entries_of(fields: [Field]) -> List<Entry> {
  claim every entry in result {
    any field in fields {
      field.address == entry.address and field.value == entry.value
    }
  }

  claim every field in fields {
    if field.value is some(value) { result.has(Entry { address: field.address, value }) }
  }

  claim result.map(entry => entry.address)
    == fields.filter(field => field.value is not none).map(field => field.address)

  fields.filter_map(field => field.value.map(value => Entry { address: field.address, value }))
}
