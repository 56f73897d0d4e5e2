// What the check of a definition makes sure of, in the words that claims use.

import /answer { Value }
import /definition { Condition, Expression, Kind, Part, Relation, Sort }
import /form { Node, Nodes }
import ./distinct { are_distinct }

pub spec fn are_checked(nodes: Nodes) -> Bool {
  every name, node in nodes { node.part.name == name and is_checked(nodes, node) }
}

pub spec fn is_checked(nodes: Nodes, node: Node) -> Bool {
  opaque

  node.position < node.end
    and are_distinct(node.repeats)
    and not node.repeats.has(node.part.name)
    and has_inner_parts(nodes, node)
    and mentions_earlier_parts(nodes, node.part, node.repeats, node.position)
    and has_sound_checks(nodes, node.part, node.repeats, node.position)
}

// Returns the repeats that are around the parts inside this one.
pub spec fn repeats_inside(node: Node) -> [Text] {
  if node.part.kind is :repeat(_) { node.repeats + [node.part.name] } else { node.repeats }
}

pub spec fn has_inner_parts(nodes: Nodes, node: Node) -> Bool {
  parts = node.part.kind.inner_parts()
  are_in_order(nodes, parts.map(part => part.name)) and every part in parts {
    nodes.get(part.name) is some(inner)
      and inner.part == part
      and part.kind is not :fact(_)
      and inner.repeats == repeats_inside(node)
      and node.position < inner.position
      and inner.end <= node.end
  }
}

// Returns true if each of these parts ends before the next begins.
pub spec fn are_in_order(nodes: Nodes, names: [Text]) -> Bool {
  every j in 0..names.size {
    every i in 0..j {
      nodes.get(names[i]) is some(first)
        and nodes.get(names[j]) is some(second)
        and first.end <= second.position
    }
  }
}

pub spec fn mentions_earlier_parts(
  nodes: Nodes,
  part: Part,
  repeats: [Text],
  position: Int,
) -> Bool {
  is_sound(nodes, part.shown_when, repeats, position)
    and is_sound(nodes, part.required_when, repeats, position)
    and (part.required_when is :never or part.kind is not (:total(_) | :section(_) | :formula(_)))
    and match part.kind {
      :confirmation(names) => every name in names {
        nodes.get(name) is some(node) and node.end <= position
      }
      :total(names) => every name in names {
        nodes.get(name) is some(node)
          and node.position < position
          and sort_in(node.part.kind) == :number
      }
      :formula(expression) => is_sound_expression(nodes, expression, repeats, position)
      :fact(_) => part.shown_when is :always and part.required_when is :never
      else => true
    }
}

// A check may mention its own part too.
pub spec fn has_sound_checks(nodes: Nodes, part: Part, repeats: [Text], position: Int) -> Bool {
  every check in part.checks { is_sound(nodes, check.fails_when, repeats, position + 1) }
}

// Returns true if the condition compares like with like, and only mentions parts that begin before
// `limit` and are in no repeats but these.
pub spec fn is_sound(nodes: Nodes, condition: Condition, repeats: [Text], limit: Int) -> Bool {
  match condition {
    :always | :never => true
    :is_answered(name) => is_in_reach(nodes, name, repeats, limit)
    :compare(name, relation, value) => {
      is_in_reach(nodes, name, repeats, limit)
        and are_comparable(sort_named(nodes, name), relation, sort_held(value))
    }
    :compare_answers(left, relation, right) => {
      is_in_reach(nodes, left, repeats, limit)
        and is_in_reach(nodes, right, repeats, limit)
        and are_comparable(sort_named(nodes, left), relation, sort_named(nodes, right))
    }
    :all_of(conditions) | :any_of(conditions) | :none_of(conditions) => {
      every inner in conditions { is_sound(nodes, inner, repeats, limit) }
    }
    :any_item(name, inner) => {
      is_in_reach(nodes, name, repeats, limit)
        and not repeats.has(name)
        and is_sound(nodes, inner, repeats + [name], limit)
    }
  }
}

// Returns true if the expression counts with numbers and dates, and names parts as a sound
// condition does, in both branches of an `if_else`.
pub spec fn is_sound_expression(
  nodes: Nodes,
  expression: Expression,
  repeats: [Text],
  limit: Int,
) -> Bool {
  match expression {
    :number(_) => true
    :part(name) => is_in_reach(nodes, name, repeats, limit) and sort_named(nodes, name) == :number
    :plus(a, b) | :minus(a, b) | :times(a, b) | :least(a, b) | :greatest(a, b) | :divide(a, b) => {
      is_sound_expression(nodes, a, repeats, limit)
        and is_sound_expression(nodes, b, repeats, limit)
    }
    :if_else(condition, a, b) => {
      is_sound(nodes, condition, repeats, limit)
        and is_sound_expression(nodes, a, repeats, limit)
        and is_sound_expression(nodes, b, repeats, limit)
    }
    :days(from, to) | :years(from, to) => {
      is_in_reach(nodes, from, repeats, limit)
        and is_in_reach(nodes, to, repeats, limit)
        and sort_named(nodes, from) == :date
        and sort_named(nodes, to) == :date
    }
  }
}

pub spec fn is_in_reach(nodes: Nodes, name: Text, repeats: [Text], limit: Int) -> Bool {
  nodes.get(name) is some(node)
    and node.position < limit
    and every repeat in node.repeats { repeats.has(repeat) }
}

pub spec fn are_comparable(left: Sort?, relation: Relation, right: Sort?) -> Bool {
  left is some(sort)
    and right == sort
    and (sort is :number | :date or relation is :equals | :differs)
}

pub spec fn sort_named(nodes: Nodes, name: Text) -> Sort? {
  sort_in((try nodes.get(name)).part.kind)
}

pub spec fn sort_in(kind: Kind) -> Sort? {
  match kind {
    :text(_) | :choice(_) => :text
    :number(_) | :total(_) | :formula(_) | :repeat(_) => :number
    :yes_no | :confirmation(_) => :yes_no
    :date => :date
    :fact(sort) => sort
    :section(_) => none
  }
}

pub spec fn sort_held(value: Value) -> Sort {
  match value {
    :text(_) => :text
    :number(_) | :items(_) => :number
    :yes_no(_) => :yes_no
    :date(_) => :date
  }
}
