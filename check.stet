// Tries a definition's own checks on the visible fields.

import ./condition { holds }
import ./definition { Check }
import ./field { Field, Problem }
import ./proofs/checking { is_met_alike }
import ./rules/conditions { is_met }
import ./rules/errors { fails_with, is_tried, only_gains_failed_checks }
import ./scope { Scope }
import ./visible { Visible }

// Tries the newest field's checks. They may mention it, so it has to be added first.
pub fn check_last(edit visible: Visible, checks: [Check], scope: Scope) {
  require not visible.fields.is_empty()
  spec nodes = scope.form.outline()
  spec before = old visible.fields
  spec at = before.size - 1
  proved require visible.fits(nodes), every check in checks { scope.suits(check.fails_when) }
  claim visible.fits(nodes)
  claim visible.fields.size == before.size and visible.fields[..at] == before[..at]
  claim only_gains_failed_checks(before[at], visible.fields[at])
  claim every message: Text {
    visible.fields[at].problems.has(:failed_check(message))
      == (before[at].problems.has(:failed_check(message))
        or fails_with(nodes, visible.fields, before[at], checks, scope.place(), message))
  }

  last = visible.fields[visible.fields.size - 1]
  failed =
    checks.filter(check => is_held_to(last, check) and holds(visible, check.fails_when, scope))
  errors = failed.map(check => Problem.failed_check(check.message))
  prove every message: Text {
    errors.has(:failed_check(message))
      == fails_with(nodes, before, before[at], checks, scope.place(), message)
  }

  visible.add_problems_to_last(errors)

  // The new errors change nothing that a condition reads.
  prove every check in checks {
    is_met(nodes, visible.fields, check.fails_when, scope.place())
      == is_met(nodes, before, check.fails_when, scope.place())
  } by {
    is_met_alike(nodes, visible.fields, before, check.fails_when, scope.place())
  }
}

// Returns true if this check of the field's part is to be tried.
fn is_held_to(field: Field, check: Check) -> Bool {
  claim result == is_tried(check, field)

  if field.value is not none { return field.usable_value() is not none }
  field.role is :question | :confirmation and check.fails_when.asks_if_answered(field.address.name)
}
