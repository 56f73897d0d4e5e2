// Goes through a form from top to bottom, and works out each field.

import ./answer { Address, Answer, Answers, Value }
import ./definition { Part }
import ./field { Field, Problem, misfit }
import ./form { Form }

// Returns the fields that apply, in the order that they're asked.
pub fn fields_of(form: Form, answers: Answers) -> List<Field> {
  form.names().map(name => {
    address = Address { name }
    field_for(form.part(name), address, answers.get(address))
  })
}

fn field_for(part: Part, address: Address, answer: Answer?) -> Field {
  value: Value? = if answer is some(:given(given)) and not given.is_blank() { given } else { none }
  var field = Field {
    address,
    is_required: part.required_when is :always,
    value,
    is_touched: answer is not none,
    problems: [],
  }

  if value is some(given) and misfit(part.kind, given) is some(problem) {
    field.problems.push(problem)
  }

  if field.is_required and field.is_blank() { field.problems.push(:missing) }
  field
}
