// How often a total counts a part, in the words that claims use.

import /form { Nodes }

pub spec fn counts_nothing_twice(nodes: Nodes) -> Bool {
  opaque

  every name, _ in nodes {
    every part: Text { routes(nodes, name, part) <= 1 }
  }
}

// Returns the number of ways to get from `start` to `part`, by going from totals to what they name.
// A checked total only names earlier parts, so the test of positions leaves none out.
pub spec fn routes(nodes: Nodes, start: Text, part: Text) -> Int {
  decreases position_of(nodes, start)
  claim result >= 0

  onward = added_by(nodes, start).sum(name => {
    if position_of(nodes, name) < position_of(nodes, start) { routes(nodes, name, part) } else { 0 }
  })

  if start == part { onward + 1 } else { onward }
}

pub spec fn added_by(nodes: Nodes, name: Text) -> [Text] {
  if nodes.get(name) is some(node) and node.part.kind is :total(names) { names } else { [] }
}

pub spec fn position_of(nodes: Nodes, name: Text) -> Size {
  if nodes.get(name) is some(node) { node.position } else { 0 }
}
