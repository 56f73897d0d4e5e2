// Shows that a field's checks come to the same once its errors and the later fields are there.

import /definition { Condition }
import /field { Field }
import /form { Nodes }
import /rules/checked { are_checked }
import /rules/conditions { field_named, is_met }
import /rules/errors { reports_its_checks }
import /rules/reach { Place, counted_value, is_address, place_of }
import ./order { comes_after, condition_ignores }

pub proof fn checks_ignore(nodes: Nodes, fields: [Field], added: Field, field: Field) {
  require are_checked(nodes), is_address(nodes, field.address)
  require reports_its_checks(nodes, fields, field), comes_after(nodes, added.address, field.address)
  claim reports_its_checks(nodes, fields + [added], field)

  node = nodes[field.address.name]
  place = place_of(nodes, field.address)
  prove every check in node.part.checks {
    is_met(nodes, fields + [added], check.fails_when, place)
      == is_met(nodes, fields, check.fails_when, place)
  } by {
    condition_ignores(nodes, fields, added, check.fails_when, place, node.position + 1)
  }
}

// Returns true if the fields differ only in problems that leave their values counting as they did.
pub spec fn read_alike(a: [Field], b: [Field]) -> Bool {
  a.size == b.size and every at in 0..a.size {
    a[at].address == b[at].address
      and a[at].items() == b[at].items()
      and counted_value(a[at]) == counted_value(b[at])
  }
}

pub proof fn is_met_alike(
  nodes: Nodes,
  a: [Field],
  b: [Field],
  condition: Condition,
  place: Place,
) {
  require read_alike(a, b)
  claim is_met(nodes, a, condition, place) == is_met(nodes, b, condition, place)

  match condition {
    :always | :never => {}
    :is_answered(name) | :compare(name, _, _) => is_named_alike(nodes, a, b, name, place)
    :compare_answers(left, _, right) => {
      is_named_alike(nodes, a, b, left, place)
      is_named_alike(nodes, a, b, right, place)
    }
    :all_of(conditions) | :any_of(conditions) | :none_of(conditions) => {
      prove every inner in conditions {
        is_met(nodes, a, inner, place) == is_met(nodes, b, inner, place)
      } by {
        is_met_alike(nodes, a, b, inner, place)
      }
    }
    :any_item(name, inner) => {
      if field_named(nodes, a, name, place) is some(repeat) {
        prove every item in repeat.items() {
          is_met(nodes, a, inner, place.with_item(name, item))
            == is_met(nodes, b, inner, place.with_item(name, item))
        } by {
          is_met_alike(nodes, a, b, inner, place.with_item(name, item))
        }
      }
    }
  }
}

proof fn is_named_alike(nodes: Nodes, a: [Field], b: [Field], name: Text, place: Place) {
  require read_alike(a, b)
  claim match field_named(nodes, a, name, place) {
    some(ours) => field_named(nodes, b, name, place) is some(theirs)
      and ours.items() == theirs.items()
      and counted_value(ours) == counted_value(theirs)
    none => field_named(nodes, b, name, place) is none
  }
}
