// All the rules about a visible field, under one name. A new rule goes in this list.

import /answer { Answer, Answers, Facts, Value }
import /field { Field }
import /form { Nodes }
import ./answers { has_its_role, shows_its_answer }
import ./applies { is_demanded }
import ./covered { stands_rightly }
import ./errors { counts_if_within_limits, reports_its_blank, reports_its_checks }
import ./facts { is_as_given }
import ./formulas { works_out }
import ./totals { adds_up }

pub spec fn are_right(nodes: Nodes, fields: [Field], answers: Answers, facts: Facts) -> Bool {
  every field in fields {
    is_right(nodes, fields, field, answers.get(field.address), facts.get(field.address.name))
  }
}

// Returns true if the field keeps every rule, given the visible fields and what's stored for it.
pub spec fn is_right(
  nodes: Nodes,
  fields: [Field],
  field: Field,
  answer: Answer?,
  fact: Value?,
) -> Bool {
  is_right_but_for_checks(nodes, fields, field, answer, fact)
    and reports_its_checks(nodes, fields, field)
}

// A field keeps these as soon as it's made. Its checks are tried once it's among the fields.
pub spec fn is_right_but_for_checks(
  nodes: Nodes,
  fields: [Field],
  field: Field,
  answer: Answer?,
  fact: Value?,
) -> Bool {
  has_its_role(nodes, field)
    and field.is_required == is_demanded(nodes, fields, field.address)
    and shows_its_answer(field, answer)
    and is_as_given(nodes, field, fact)
    and adds_up(nodes, fields, field)
    and works_out(nodes, fields, field)
    and stands_rightly(nodes, fields, field, answer)
    and reports_its_blank(field)
    and counts_if_within_limits(nodes, field)
}
