// Which of a definition's checks a field fails, in the words that claims use.

import /definition { Check }
import /field { Field }
import /form { Nodes }
import ./conditions { is_met }
import ./reach { Place, counted_value, place_of }

// A field has a check's error exactly when that check is tried and its condition is met.
pub spec fn reports_its_checks(nodes: Nodes, fields: [Field], field: Field) -> Bool {
  opaque

  node = nodes.get(field.address.name) else return false
  place = place_of(nodes, field.address)
  are_tried = counted_value(field) is not none
  every message: Text {
    field.problems.has(:failed_check(message))
      == (are_tried and fails_with(nodes, fields, node.part.checks, place, message))
  }
}

pub spec fn fails_with(
  nodes: Nodes,
  fields: [Field],
  checks: [Check],
  place: Place,
  message: Text,
) -> Bool {
  any check in checks {
    check.message == message and is_met(nodes, fields, check.fails_when, place)
  }
}
