// Which of a definition's checks a field fails, in the words that claims use.

import /definition { Check, Condition }
import /field { Field }
import /form { Nodes }
import ./conditions { is_met }
import ./reach { Place, counted_value, place_of }

// A field has a check's error exactly when that check is tried and its condition is met.
pub spec fn reports_its_checks(nodes: Nodes, fields: [Field], field: Field) -> Bool {
  opaque

  node = nodes.get(field.address.name) else return false
  place = place_of(nodes, field.address)
  every message: Text {
    field.problems.has(:failed_check(message))
      == fails_with(nodes, fields, field, node.part.checks, place, message)
  }
}

pub spec fn fails_with(
  nodes: Nodes,
  fields: [Field],
  field: Field,
  checks: [Check],
  place: Place,
  message: Text,
) -> Bool {
  any check in checks {
    check.message == message
      and is_tried(check, field)
      and is_met(nodes, fields, check.fails_when, place)
  }
}

// Returns true if the field is as it was before its checks were tried, but for their errors. One
// that has no value gets none, unless it's a question or a confirmation.
pub spec fn only_gains_failed_checks(before: Field, after: Field) -> Bool {
  after == Field { ..before, problems: after.problems }
    and every problem in before.problems { after.problems.has(problem) }
    and every problem in after.problems {
      problem is :failed_check(_) or before.problems.has(problem)
    }
    and counted_value(after) == counted_value(before)
    and (after == before or before.value is not none or before.role is :question | :confirmation)
}

// A check is tried on a value that's within its limits. It's also tried on a blank question or
// confirmation, if it asks whether that's answered.
pub spec fn is_tried(check: Check, field: Field) -> Bool {
  counted_value(field) is not none
    or (field.value is none
      and field.role is :question | :confirmation
      and has_is_answered(check.fails_when, field.address.name))
}

pub spec fn has_is_answered(condition: Condition, name: Text) -> Bool {
  condition == :is_answered(name) or match condition {
    :all_of(conditions) | :any_of(conditions) | :none_of(conditions) => {
      any inner in conditions { has_is_answered(inner, name) }
    }
    :any_item(_, inner) => has_is_answered(inner, name)
    else => false
  }
}
