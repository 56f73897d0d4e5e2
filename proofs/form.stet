// Shows that what has been checked of a part stays true as later parts are added.

part of form

spec fn Builder.is_valid(self) -> Bool {
  are_checked(@finished)
    and counts_nothing_twice(@finished)
    and every name, node in @finished { @seen.has(name) and node.position < node.end <= @seen.size }
}

spec fn keeps(before: Nodes, after: Nodes) -> Bool {
  every name, node in before { after.get(name) is some(kept) and identical(kept, node) }
}

// Returns true if the nodes have this one, though its end may have moved.
spec fn has_part(nodes: Nodes, node: Node) -> Bool {
  nodes.get(node.part.name) is some(kept)
    and kept.part == node.part
    and kept.repeats == node.repeats
    and kept.position == node.position
}

spec fn keeps_parts(before: Nodes, after: Nodes) -> Bool {
  every name, node in before { node.part.name == name and has_part(after, node) }
}

proof fn stays_sound(
  before: Nodes,
  after: Nodes,
  condition: Condition,
  repeats: [Text],
  limit: Int,
) {
  require keeps_parts(before, after), is_sound(before, condition, repeats, limit)
  claim is_sound(after, condition, repeats, limit)

  if condition is :all_of(conditions) | :any_of(conditions) | :none_of(conditions) {
    prove every inner in conditions { is_sound(after, inner, repeats, limit) } by {
      stays_sound(before, after, inner, repeats, limit)
    }
  }

  if condition is :any_item(name, inner) {
    stays_sound(before, after, inner, repeats + [name], limit)
  }
}

proof fn expression_stays_sound(
  before: Nodes,
  after: Nodes,
  expression: Expression,
  repeats: [Text],
  limit: Int,
) {
  require keeps_parts(before, after), is_sound_expression(before, expression, repeats, limit)
  claim is_sound_expression(after, expression, repeats, limit)

  match expression {
    :number(_) | :part(_) | :days(_, _) | :years(_, _) => {}
    :plus(a, b) | :minus(a, b) | :times(a, b) | :least(a, b) | :greatest(a, b) | :divide(a, b) => {
      expression_stays_sound(before, after, a, repeats, limit)
      expression_stays_sound(before, after, b, repeats, limit)
    }
    :if_else(condition, a, b) => {
      stays_sound(before, after, condition, repeats, limit)
      expression_stays_sound(before, after, a, repeats, limit)
      expression_stays_sound(before, after, b, repeats, limit)
    }
  }
}

proof fn mentions_stay(before: Nodes, after: Nodes, part: Part, repeats: [Text], position: Int) {
  require keeps(before, after),
    are_checked(before),
    mentions_earlier_parts(before, part, repeats, position)
  claim mentions_earlier_parts(after, part, repeats, position)

  stays_sound(before, after, part.shown_when, repeats, position)
  if part.kind is :formula(expression) {
    expression_stays_sound(before, after, expression, repeats, position)
  }
}

proof fn checks_stay(before: Nodes, after: Nodes, part: Part, repeats: [Text], position: Int) {
  require keeps_parts(before, after), has_sound_checks(before, part, repeats, position)
  claim has_sound_checks(after, part, repeats, position)

  prove every check in part.checks { is_sound(after, check.fails_when, repeats, position + 1) } by {
    stays_sound(before, after, check.fails_when, repeats, position + 1)
  }
}

proof fn stays_checked(before: Nodes, after: Nodes, node: Node) {
  require keeps(before, after), are_checked(before), is_checked(before, node)
  claim is_checked(after, node)

  mentions_stay(before, after, node.part, node.repeats, node.position)
}

proof fn all_stay_checked(before: Nodes, after: Nodes) {
  require keeps(before, after), are_checked(before)
  claim every _, node in before { is_checked(after, node) } by {
    stays_checked(before, after, node)
  }
}

spec fn adds_each_once(nodes: Nodes, total: Part) -> Bool {
  opaque

  :total(names) = total.kind else return true
  every name in names { nodes.has(name) }
    and every part: Text { routes_from(nodes, names, part) <= 1 }
}

proof fn routes_go_on(nodes: Nodes, start: Text) {
  require are_checked(nodes)
  claim every part: Text {
    routes(nodes, start, part)
      == routes_from(nodes, added_by(nodes, start), part) + if start == part { 1 } else { 0 }
  }
}

proof fn routes_stay(before: Nodes, after: Nodes, start: Text, part: Text) {
  require keeps(before, after), are_checked(before), are_checked(after), before.has(start)
  decreases position_of(before, start)
  claim routes(after, start, part) == routes(before, start, part)

  names = added_by(before, start)
  prove every name in names {
    before.has(name) and position_of(before, name) < position_of(before, start)
  }

  prove every name in names { routes(after, name, part) == routes(before, name, part) } by {
    routes_stay(before, after, name, part)
  }

  prove routes_from(after, names, part) == routes_from(before, names, part)
  routes_go_on(before, start)
  routes_go_on(after, start)
}

// The node was checked against `start`, and `before` has the parts inside it too.
proof fn still_counts_nothing_twice(start: Nodes, before: Nodes, after: Nodes, node: Node) {
  require are_checked(start), are_checked(before), are_checked(after)
  require keeps(start, after), keeps(before, after), has_part(after, node)
  require every name, _ in after { before.has(name) or name == node.part.name }
  require counts_nothing_twice(before), adds_each_once(start, node.part)
  claim counts_nothing_twice(after)

  // The earlier parts keep the routes that they had.
  prove every name, _ in before {
    every part: Text { routes(after, name, part) <= 1 }
  } by {
    routes_stay(before, after, name, part)
  }

  // The new one has the routes that were checked, and none of those leads back to it.
  names = added_by(after, node.part.name)
  prove every part: Text { routes(after, node.part.name, part) <= 1 } by {
    // What it names has the same routes as when it was checked.
    prove every name in names { routes(after, name, part) == routes(start, name, part) } by {
      // Adding parts changes no route of an earlier one.
      routes_stay(start, after, name, part)
    }

    // So they add up to the same.
    prove routes_from(after, names, part) == routes_from(start, names, part)
    routes_go_on(after, node.part.name)
    prove every name in names { routes(after, name, node.part.name) == 0 } by {
      routes_lead_back(after, name, node.part.name)
    }
  }
}

proof fn routes_lead_back(nodes: Nodes, start: Text, part: Text) {
  decreases position_of(nodes, start)
  claim if position_of(nodes, start) < position_of(nodes, part) { routes(nodes, start, part) == 0 }

  prove every name in added_by(nodes, start) {
    if position_of(nodes, name) < position_of(nodes, start) < position_of(nodes, part) {
      routes(nodes, name, part) == 0
    }
  } by {
    routes_lead_back(nodes, name, part)
  }
}
