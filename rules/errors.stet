// Which errors a field has for being blank, for breaking its limits and for failing the
// definition's checks, in the words that claims use.

import /answer { Value }
import /definition { Check, Condition, Kind }
import /field { Field }
import /form { Nodes }
import ./conditions { is_met }
import ./reach { Place, counted_value, place_of }

// A blank is missing just if it's required. An undone confirmation is blank, and has an error of
// its own just if it's optional.
pub spec fn reports_its_blank(field: Field) -> Bool {
  field.problems.has(:missing) == (field.is_required and field.is_blank())
    and field.problems.has(:undone) == (not field.is_required and field.undone_by.size > 0)
    and (field.undone_by.size == 0 or field.value is none)
}

// An answer that breaks its limits has an error that says so, and no other value has such an error.
pub spec fn counts_if_within_limits(nodes: Nodes, field: Field) -> Bool {
  node = nodes.get(field.address.name) else return false
  value = field.value else return true
  (counted_value(field) is not none) == is_within_limits(node.part.kind, value)
}

// Returns true if a question of this kind allows the value. Other parts have no limits.
pub spec fn is_within_limits(kind: Kind, value: Value) -> Bool {
  match kind {
    :text(limits) =>
      value is :text(text) and text.char_count() <= (limits.max_length else text.char_count())
    :number(limits) =>
      value is :number(number) and (limits.min else number) <= number <= (limits.max else number)
    :choice(options) => value is :text(text) and options.has(text)
    :yes_no => value is :yes_no(_)
    :date => value is :date(_)
    :confirmation(_) | :total(_) | :section(_) | :repeat(_) | :fact(_) | :formula(_) => true
  }
}

// A field has a check's error exactly when that check is tried and its condition is met.
pub spec fn reports_its_checks(nodes: Nodes, fields: [Field], field: Field) -> Bool {
  opaque

  node = nodes.get(field.address.name) else return false
  place = place_of(nodes, field.address)
  every message: Text {
    field.problems.has(:failed_check(message))
      == fails_with(nodes, fields, field, node.part.checks, place, message)
  }
}

pub spec fn fails_with(
  nodes: Nodes,
  fields: [Field],
  field: Field,
  checks: [Check],
  place: Place,
  message: Text,
) -> Bool {
  any check in checks {
    check.message == message
      and is_tried(check, field)
      and is_met(nodes, fields, check.fails_when, place)
  }
}

// Returns true if the field is as it was before its checks were tried, but for their errors. One
// that has no value gets none, unless it's a question or a confirmation.
pub spec fn only_gains_failed_checks(before: Field, after: Field) -> Bool {
  after == Field { ..before, problems: after.problems }
    and every problem in before.problems { after.problems.has(problem) }
    and every problem in after.problems {
      problem is :failed_check(_) or before.problems.has(problem)
    }
    and counted_value(after) == counted_value(before)
    and (after == before or before.value is not none or before.role is :question | :confirmation)
}

// A check is tried on a value that's within its limits. It's also tried on a blank question or
// confirmation, if it asks whether that's answered.
pub spec fn is_tried(check: Check, field: Field) -> Bool {
  counted_value(field) is not none
    or (field.value is none
      and field.role is :question | :confirmation
      and has_is_answered(check.fails_when, field.address.name))
}

pub spec fn has_is_answered(condition: Condition, name: Text) -> Bool {
  condition == :is_answered(name) or match condition {
    :all_of(conditions) | :any_of(conditions) | :none_of(conditions) => {
      any inner in conditions { has_is_answered(inner, name) }
    }
    :any_item(_, inner) => has_is_answered(inner, name)
    else => false
  }
}
