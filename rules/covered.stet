// What a confirmation covers, and when it stands, in the words that claims use.

import /answer { Address, Answer, Snapshot, Value }
import /field { Field }
import /form { Nodes }
import ./reach { Place, place_of }
import ./routes { position_of }

// Returns true if the snapshot has each value that the confirmation covers, and nothing else.
pub spec fn is_snapshot_of(
  snapshot: Snapshot,
  nodes: Nodes,
  fields: [Field],
  confirmation: Address,
) -> Bool {
  every address: Address {
    snapshot.get(address) == covered_value(nodes, fields, confirmation, address)
  }
}

// A confirmation that was given stands if its snapshot is still right. Otherwise it's blank, and
// is undone by just the addresses at which the snapshot is wrong. No other field is ever undone.
pub spec fn stands_rightly(nodes: Nodes, fields: [Field], field: Field, answer: Answer?) -> Bool {
  opaque

  if field.role is :confirmation and answer is some(:confirmed(snapshot)) {
    stands = is_snapshot_of(snapshot, nodes, fields, field.address)
    (if stands { field.value == :yes_no(true) } else { field.value is none })
      and every address: Address {
        field.undone_by.has(address)
          == (snapshot.get(address) != covered_value(nodes, fields, field.address, address))
      }
  } else {
    field.undone_by.size == 0
  }
}

// Returns the value that's shown at the address, if the confirmation covers it.
pub spec fn covered_value(
  nodes: Nodes,
  fields: [Field],
  confirmation: Address,
  address: Address,
) -> Value? {
  :confirmation(names) = (try nodes.get(confirmation.name)).part.kind else return none
  if covers(nodes, names, place_of(nodes, confirmation), address) {
    shown_value(fields, address)
  } else {
    none
  }
}

// Returns true if the address is that of a part which one of the names takes in, and isn't in
// another item than the place.
pub spec fn covers(nodes: Nodes, names: [Text], place: Place, address: Address) -> Bool {
  place.agrees_with(place_of(nodes, address))
    and any name in names { takes_in(nodes, name, address.name) }
}

// Returns true if to cover `start` is to cover `part`, at any remove. In a checked form each step
// leads back, so that test ends the recursion and leaves nothing out.
pub spec fn takes_in(nodes: Nodes, start: Text, part: Text) -> Bool {
  decreases (end_of(nodes, start), max(end_of(nodes, start) - position_of(nodes, start), 0))

  start == part or any next in steps_from(nodes, start) {
    leads_back(nodes, start, next) and takes_in(nodes, next, part)
  }
}

// Returns the parts that are directly inside a group, or that a confirmation names.
pub spec fn steps_from(nodes: Nodes, name: Text) -> [Text] {
  node = nodes.get(name) else return []
  match node.part.kind {
    :section(parts) | :repeat(parts) => parts.map(part => part.name)
    :confirmation(names) => names
    else => []
  }
}

// Returns true if the part `to` ends before `from` does, or is the last thing inside it.
pub spec fn leads_back(nodes: Nodes, from: Text, to: Text) -> Bool {
  end_of(nodes, to) < end_of(nodes, from)
    or (end_of(nodes, to) == end_of(nodes, from)
      and position_of(nodes, from) < position_of(nodes, to) < end_of(nodes, to))
}

pub spec fn end_of(nodes: Nodes, name: Text) -> Size {
  if nodes.get(name) is some(node) { node.end } else { 0 }
}

pub spec fn shown_value(fields: [Field], address: Address) -> Value? {
  fields[try fields.find_last_where(field => field.address == address)].value
}
