// Works out which parts a confirmation covers. That goes by the definition alone, so it's the same
// whether or not a confirmation on the way is shown, or has been given.

import ./form { Form }
import ./proofs/confirming { nothing_is_left_out, steps_lead_back }
import ./rules/covered { steps_from, takes_in }

// Returns the named parts, all that's inside them, and all that any confirmation among those
// covers. Each is followed just once, since the routes to it can double with every confirmation.
pub fn parts_covered(form: Form, names: [Text]) -> List<Text> {
  spec nodes = form.outline()
  proved require every name in names { nodes.has(name) }
  claim never panics
  claim every part in result { nodes.has(part) }
  claim every part: Text {
    result.has(part) == any name in names { takes_in(nodes, name, part) }
  }

  var found = Set<Text>(), pending = names.reversed()
  while pending.pop() is some(name) {
    invariant every part in pending { nodes.has(part) }
    invariant every part in found { nodes.has(part) }
    invariant every part in names { found.has(part) or pending.has(part) }
    invariant every part in found {
      every next in steps_from(nodes, part) { found.has(next) or pending.has(next) }
    }

    invariant every part: Text {
      if found.has(part) or any waiting in pending { takes_in(nodes, waiting, part) } {
        any named in names { takes_in(nodes, named, part) }
      }
    }

    if not found.add(name) { continue }
    proof steps_lead_back(nodes, name)
    kind = form.part(name).kind
    if kind is :confirmation(others) { pending.append(others.reversed()) }
    pending.append(kind.inner_parts().map(inner => inner.name).reversed())
  }

  prove every name in names {
    every part: Text { not takes_in(nodes, name, part) or found.has(part) }
  } by {
    nothing_is_left_out(nodes, found, name, part)
  }

  found.into_list()
}
