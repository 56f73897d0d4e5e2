// Shows that what has been checked of a part stays true as later parts are added.

part of form

spec fn Builder.is_valid(self) -> Bool {
  are_checked(@finished)
    and every name, node in @finished { @seen.has(name) and node.position < node.end <= @seen.size }
}

spec fn keeps(before: Nodes, after: Nodes) -> Bool {
  every name, node in before { after.get(name) is some(kept) and identical(kept, node) }
}

// Returns true if the nodes have this one, though its end may have moved.
spec fn has_part(nodes: Nodes, node: Node) -> Bool {
  nodes.get(node.part.name) is some(kept)
    and kept.part == node.part
    and kept.repeats == node.repeats
    and kept.position == node.position
}

spec fn keeps_parts(before: Nodes, after: Nodes) -> Bool {
  every name, node in before { node.part.name == name and has_part(after, node) }
}

proof fn stays_sound(
  before: Nodes,
  after: Nodes,
  condition: Condition,
  repeats: [Text],
  limit: Int,
) {
  require keeps_parts(before, after), is_sound(before, condition, repeats, limit)
  claim is_sound(after, condition, repeats, limit)

  if condition is :all_of(conditions) | :any_of(conditions) | :none_of(conditions) {
    prove every inner in conditions { is_sound(after, inner, repeats, limit) } by {
      stays_sound(before, after, inner, repeats, limit)
    }
  }

  if condition is :any_item(name, inner) {
    stays_sound(before, after, inner, repeats + [name], limit)
  }
}

proof fn mentions_stay(before: Nodes, after: Nodes, part: Part, repeats: [Text], position: Int) {
  require keeps(before, after),
    are_checked(before),
    mentions_earlier_parts(before, part, repeats, position)
  claim mentions_earlier_parts(after, part, repeats, position)

  stays_sound(before, after, part.shown_when, repeats, position)
}

proof fn checks_stay(before: Nodes, after: Nodes, part: Part, repeats: [Text], position: Int) {
  require keeps_parts(before, after), has_sound_checks(before, part, repeats, position)
  claim has_sound_checks(after, part, repeats, position)

  prove every check in part.checks { is_sound(after, check.fails_when, repeats, position + 1) } by {
    stays_sound(before, after, check.fails_when, repeats, position + 1)
  }
}

proof fn stays_checked(before: Nodes, after: Nodes, node: Node) {
  require keeps(before, after), are_checked(before), is_checked(before, node)
  claim is_checked(after, node)

  mentions_stay(before, after, node.part, node.repeats, node.position)
}

proof fn all_stay_checked(before: Nodes, after: Nodes) {
  require keeps(before, after), are_checked(before)
  claim every _, node in before { is_checked(after, node) } by {
    stays_checked(before, after, node)
  }
}
