// How often a total counts a part, in the words that claims use.

import /form { Nodes }

pub spec fn counts_nothing_twice(nodes: Nodes) -> Bool {
  opaque

  every name, _ in nodes {
    every part: Text { routes(nodes, name, part) <= 1 }
  }
}

// Returns the number of ways to get from `start` to `part`, by going from totals to what they name.
pub spec fn routes(nodes: Nodes, start: Text, part: Text) -> Int {
  routes_below(nodes, start, part, position_of(nodes, start) + 1)
}

// A checked total only names earlier parts, so the limit ends the recursion and leaves nothing out.
pub spec fn routes_below(nodes: Nodes, start: Text, part: Text, limit: Int) -> Int {
  decreases max(limit, 0)
  claim result >= 0

  position = position_of(nodes, start)
  if position >= limit { return 0 }
  onward = added_by(nodes, start).sum(name => routes_below(nodes, name, part, position))
  if start == part { onward + 1 } else { onward }
}

pub spec fn routes_from(nodes: Nodes, names: [Text], part: Text) -> Int {
  claim result >= 0

  names.sum(name => routes(nodes, name, part))
}

pub spec fn added_by(nodes: Nodes, name: Text) -> [Text] {
  if nodes.get(name) is some(node) and node.part.kind is :total(names) { names } else { [] }
}

pub spec fn position_of(nodes: Nodes, name: Text) -> Size {
  if nodes.get(name) is some(node) { node.position } else { 0 }
}
