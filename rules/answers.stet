// What a field shows of its part and of the answer that's stored for it, in the words that claims
// use.

import /answer { Answer, Answers, Facts, items_in }
import /field { Field }
import /form { Nodes }

pub spec fn has_its_role(nodes: Nodes, field: Field) -> Bool {
  nodes.get(field.address.name) is some(node) and field.role == node.part.kind.role()
}

// A question shows its answer unless that's blank, and a repeat shows its items. A confirmation is
// blank unless it was given. Any field is touched just if something is stored for it.
pub spec fn shows_its_answer(field: Field, answer: Answer?) -> Bool {
  field.is_touched == (answer is not none) and match field.role {
    :question => match answer {
      some(:given(value)) if not value.is_blank() => field.value == value
      else => field.value is none
    }
    :confirmation => field.value is none or answer is some(:confirmed(_))
    :repeat => field.value is some(:items(items)) and items == items_in(answer)
    :total | :section | :fact | :formula => true
  }
}

// Returns true if the same is stored for each of these fields.
pub spec fn agree_on(fields: [Field], a: Answers, b: Answers) -> Bool {
  every field in fields { identical(a.get(field.address), b.get(field.address)) }
}

pub spec fn agree_on_facts(fields: [Field], a: Facts, b: Facts) -> Bool {
  every field in fields { a.get(field.address.name) == b.get(field.address.name) }
}
