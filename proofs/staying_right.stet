// Shows that a field which was worked out from those before it is right among all the fields.

import /answer { Address, Answer, Answers, Facts, Value }
import /field { Field }
import /form { Form, Nodes }
import /rules/checked { are_checked }
import /rules/errors { only_gains_failed_checks, reports_its_checks }
import /rules/fields { are_right, is_right, is_right_but_for_checks }
import /rules/reach { is_address }
import ./adding { total_ignores }
import ./checking { checks_ignore }
import ./confirming { standing_ignores }
import ./order { comes_after, conditions_ignore, is_on_track }
import ./working_out { formula_ignores }

// Neither its checks' errors nor its being among the fields changes what it was worked out from.
pub proof fn is_right_once_added(
  nodes: Nodes,
  fields: [Field],
  made: Field,
  added: Field,
  answer: Answer?,
  fact: Value?,
) {
  require are_checked(nodes), is_address(nodes, made.address)
  require is_right_but_for_checks(nodes, fields, made, answer, fact)
  require only_gains_failed_checks(made, added), reports_its_checks(nodes, fields + [added], added)
  claim is_right(nodes, fields + [added], added, answer, fact)

  rules_ignore(nodes, fields, added, added, answer, fact)
}

// No field reads one that's found after it, so the earlier fields stay right.
pub proof fn all_stay_right(
  form: Form,
  before: [Field],
  queue: [Address],
  after: [Field],
  answers: Answers,
  facts: Facts,
) {
  require after.size == before.size + 1, after[..before.size] == before

  spec added = after[before.size]
  spec nodes = form.outline()

  require is_on_track(form, before, queue), queue.has(added.address)
  require are_right(nodes, before, answers, facts)
  require is_right(nodes, after, added, answers.get(added.address), facts.get(added.address.name))

  claim are_right(nodes, after, answers, facts)

  // Each part in the queue comes after every field that's been found.
  unfold is_on_track(form, before, queue)
  prove every field in before {
    is_right(nodes, after, field, answers.get(field.address), facts.get(field.address.name))
  } by {
    rules_ignore(
      nodes,
      before,
      added,
      field,
      answers.get(field.address),
      facts.get(field.address.name),
    )
    checks_ignore(nodes, before, added, field)
  }
}

proof fn rules_ignore(
  nodes: Nodes,
  fields: [Field],
  added: Field,
  field: Field,
  answer: Answer?,
  fact: Value?,
) {
  require are_checked(nodes), is_address(nodes, field.address)
  require is_right_but_for_checks(nodes, fields, field, answer, fact)
  require added.address == field.address or comes_after(nodes, added.address, field.address)
  claim is_right_but_for_checks(nodes, fields + [added], field, answer, fact)

  conditions_ignore(nodes, fields, added, field.address)
  total_ignores(nodes, fields, added, field)
  formula_ignores(nodes, fields, added, field)
  standing_ignores(nodes, fields, added, field, answer)
}
