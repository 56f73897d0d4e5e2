// Checks a form's definition once, so that nothing that follows has to doubt it.

part proofs/form

import json
import ./answer { Value }
import ./definition { Condition, Expression, Kind, Part, Relation, Sort, sort_of_value }
import ./draft { Unreadable }
import ./rules/checked {
  are_checked, are_in_order, has_inner_parts, has_sound_checks, is_checked, is_sound,
  is_sound_expression, mentions_earlier_parts,
}
import ./rules/distinct { are_distinct }
import ./rules/routes { added_by, counts_nothing_twice, position_of, routes, routes_from }

// A definition that has been checked.
pub type Form { top: List<Text>, nodes: Nodes }
  claim are_checked(@nodes)
  claim are_in_order(@nodes, @top)
  claim counts_nothing_twice(@nodes)
  claim every name in @top { @nodes.get(name) is some(node) and node.repeats == [] }

pub type Nodes = Map<Text, Node>

pub data Node {
  part: Part,
  // The names of the repeats that it's inside, outermost first.
  repeats: List<Text>,
  // How many parts begin before this one does, and how many have begun when it ends. Only
  // claims read these, but as ProofOnly fields they'd leave a Form with no `==`.
  position: Size,
  end: Size,
}

// Says which part of a definition is wrong, and how.
pub data BadDefinition { part: Text, flaw: Flaw }

pub type Flaw =
  | duplicate_name
  // Its limits or options leave no answer that could be right.
  | unanswerable
  // It's a total, a formula or a section, and has a `required_when`.
  | cannot_be_required
  // It mentions this name, and no part of that name ends before it begins. Only a check may name
  // its own part.
  | not_earlier(Text)
  // It mentions this part from outside a repeat that the part is in, so no item is meant.
  | in_repeat(Text)
  // It uses this part in a way that doesn't suit that part's kind. It names itself if it's a
  // section with checks, or a fact that's inside another part or has a `shown_when` or a
  // `required_when`.
  | unsuitable(Text)
  // It compares a choice with this text, which isn't one of the options.
  | unknown_option(Text)
  // It's a total that reaches this part by two routes, directly or through other totals.
  | counted_twice(Text)

BadDefinition is Shown {
  fn text(self) -> Text {
    why = match @flaw {
      :duplicate_name => "has the same name as another part"
      :unanswerable => "allows no answer"
      :cannot_be_required => "can't be required"
      :not_earlier(name) => "mentions {name}, which isn't an earlier part"
      :in_repeat(name) => "mentions {name} from outside its repeat"
      :unsuitable(name) => "uses {name} in a way that doesn't suit its kind"
      :unknown_option(option) => "mentions {option}, which isn't an option"
      :counted_twice(name) => "counts {name} twice"
    }

    "{@part} {why}"
  }
}

// Checks a definition, which lists the form's parts in the order that they're asked.
export fn Form.new(parts: [Part]) -> Form fails BadDefinition {
  claim never panics except ["deep recursion"]

  // The form has just the parts that it was given.
  claim if succeeds {
    result.top_names() == parts.map(part => part.name)
      and every part in parts { result.find(part.name) is some(found) and found == part }
  }

  var builder = Builder { seen: Set(), finished: Map() }
  for at, part in parts {
    invariant every done in parts[..at] {
      builder.finished.get(done.name) is some(node) and node.part == done and node.repeats == []
    }

    invariant are_in_order(builder.finished, parts[..at].map(done => done.name))

    builder.add(part, [])
  }

  Form { top: parts.map(part => part.name), nodes: take builder.finished }
}

// Reads and checks a definition that's written as a JSON list of parts. An unknown field is
// refused, since a misspelled `required_when` would leave a question optional.
export fn Form.from_json(text: Str) -> Form fails Unreadable | BadDefinition {
  claim never panics except ["deep recursion"]

  parts = json.decode_strict<List<Part>>(text) catch e { fail Unreadable { reason: "{e}" } }
  Form(parts)
}

// Lets claims read the form's parts.
internal spec fn Form.outline(self) -> Nodes { @nodes }

// Returns the names of the parts that aren't inside any other.
internal fn Form.top_names(self) -> [Text] { @top }

internal fn Form.find(self, name: Str) -> read Part? { (try @nodes.get(name)).part }

internal fn Form.part(self, name: Str) -> read Part {
  proved require @outline().has(name)

  @node(name).part
}

internal fn Form.repeats_around(self, name: Str) -> [Text] {
  proved require @outline().has(name)

  @node(name).repeats
}

fn Form.node(self, name: Str) -> read Node {
  proved require @nodes.has(name)
  claim never panics

  @nodes.get(name) else panic("a checked form only mentions its own parts")
}

// A part may only mention those that are finished, and itself in its checks. So no two parts can
// depend on each other.
type Builder { seen: Set<Text>, finished: Nodes }

fn Builder.add(edit self, part: Part, repeats: List<Text>) fails BadDefinition {
  proved require @is_valid(), are_distinct(repeats), every repeat in repeats { @seen.has(repeat) }
  claim if succeeds { @is_valid() and keeps(old @finished, @finished) }
  claim if succeeds {
    @seen.size > old @seen.size and every name in old @seen { @seen.has(name) }
  }

  claim if succeeds {
    every name, _ in @finished { (old @finished).has(name) or not (old @seen).has(name) }
  }

  claim if succeeds {
    @finished.get(part.name) is some(added)
      and added.part == part
      and added.repeats == repeats
      and added.position == old @seen.size
  }

  spec start = self
  var node = Node { part, repeats, position: @seen.size, end: @seen.size }
  {
    @check_part(part, repeats)
    @check_checks(node)
  } catch flaw {
    fail BadDefinition { part: part.name, flaw }
  }

  proof all_stay_checked(start.finished, @finished)
  @seen.add(part.name)

  inner_repeats = if part.kind is :repeat(_) { repeats + [part.name] } else { repeats }
  parts = part.kind.inner_parts()
  for at, inner in parts {
    invariant @is_valid() and keeps(start.finished, @finished)
    invariant @seen.size > start.seen.size and @seen.has(part.name) and not @finished.has(part.name)
    invariant every name in start.seen { @seen.has(name) }
    invariant every name, _ in @finished { start.finished.has(name) or not start.seen.has(name) }
    invariant every done in parts[..at] {
      @finished.get(done.name) is some(found)
        and found.part == done
        and found.repeats == inner_repeats
        and found.position > node.position
    }

    invariant are_in_order(@finished, parts[..at].map(done => done.name))

    if inner.kind is :fact(_) {
      fail BadDefinition { part: inner.name, flaw: :unsuitable(inner.name) }
    }

    @add(inner, inner_repeats)
  }

  spec inside = @finished
  node.end = @seen.size
  spec whole = node
  @finished[part.name] = node
  proof {
    all_stay_checked(inside, @finished)
    mentions_stay(start.finished, @finished, part, repeats, whole.position)
    prove has_inner_parts(@finished, whole)
    prove has_sound_checks(@finished, part, repeats, whole.position)
    prove is_checked(@finished, whole)
    still_counts_nothing_twice(start.finished, inside, @finished, whole)
  }
}

fn Builder.check_part(self, part: Part, repeats: List<Text>) fails Flaw {
  proved require @is_valid()
  claim if succeeds {
    not @seen.has(part.name) and mentions_earlier_parts(@finished, part, repeats, @seen.size)
  }

  claim if succeeds { adds_each_once(@finished, part) }

  if @seen.has(part.name) { fail :duplicate_name }
  if not is_answerable(part.kind) { fail :unanswerable }
  if part.kind is :fact(_)
      and (part.shown_when is not :always or part.required_when is not :never) {
    fail :unsuitable(part.name)
  }

  if part.required_when is not :never and not part.kind.role().is_asked() {
    fail :cannot_be_required
  }

  @check_condition(part.shown_when, repeats)
  @check_condition(part.required_when, repeats)
  if part.kind is :confirmation(names) {
    for name in names { _ = @earlier(name) }
  }

  if part.kind is :formula(expression) { @check_expression(expression, repeats) }
  if part.kind is :total(names) {
    for name in names {
      if @sort_of(name, @earlier(name).repeats) is not :number { fail :unsuitable(name) }
    }

    if reached_twice(@finished, names) is some(name) { fail :counted_twice(name) }
  }
}

// Returns a part that a total of these names would reach by two routes, if there's one.
fn reached_twice(nodes: Nodes, names: [Text]) -> Text? {
  proved require are_checked(nodes)
  claim match result {
    some(part) => routes_from(nodes, names, part) > 1
    none => every part: Text { routes_from(nodes, names, part) <= 1 }
  }

  var reached = Set<Text>(), pending = copy names
  while pending.pop() is some(name) {
    invariant every part: Text {
      routes_from(nodes, names, part)
        == routes_from(nodes, pending, part) + if reached.has(part) { 1 } else { 0 }
    }

    proof routes_go_on(nodes, name)
    if reached.has(name) { return name }
    if nodes.get(name) is some(node) and node.part.kind is :total(inner) { pending.extend(inner) }
    reached.add(name)
  }

  none
}

// A part's checks may mention the part itself, so it counts as finished for them alone.
fn Builder.check_checks(edit self, node: Node) fails Flaw {
  proved require @is_valid(), not @seen.has(node.part.name), node.position == @seen.size
  claim identical(@seen, old @seen)
  claim if succeeds {
    keeps(old @finished, @finished) and keeps(@finished, old @finished)
  }

  claim every later: Nodes {
    if succeeds and keeps(old @finished, later) and has_part(later, node) {
      has_sound_checks(later, node.part, node.repeats, node.position)
    }
  }

  name = node.part.name
  if node.part.kind is :section(_) and not node.part.checks.is_empty() { fail :unsuitable(name) }
  @finished[name] = node
  for check in node.part.checks { @check_condition(check.fails_when, node.repeats) }
  prove has_sound_checks(@finished, node.part, node.repeats, node.position)
  prove every later: Nodes {
    if keeps(old @finished, later) and has_part(later, node) {
      has_sound_checks(later, node.part, node.repeats, node.position)
    }
  } by {
    checks_stay(@finished, later, node.part, node.repeats, node.position)
  }

  _ = @finished.swap_remove(name)
}

fn is_answerable(kind: Kind) -> Bool {
  match kind {
    :text(limits) => limits.max_length != 0
    :number(limits) => (limits.min else Int.min_value()) <= (limits.max else Int.max_value())
    :choice(options) => options.any(option => not Value.text(option).is_blank())
    :yes_no | :date | :confirmation(_) | :total(_) | :section(_) | :repeat(_) => true
    :fact(_) | :formula(_) => true
  }
}

// `repeats` has the repeats for which the condition will be given an item.
fn Builder.check_condition(self, condition: Condition, repeats: List<Text>) fails Flaw {
  claim every limit: Int {
    if succeeds and every _, node in @finished { node.position < limit } {
      is_sound(@finished, condition, repeats, limit)
    }
  }

  match condition {
    :always | :never => {}
    :is_answered(name) => _ = @sort_of(name, repeats)
    :compare(name, relation, value) => {
      sort = sort_of_value(value) else fail :unsuitable(name)
      if not can_compare(@sort_of(name, repeats), relation, sort) { fail :unsuitable(name) }
      if @kind_in_reach(name, repeats) is :choice(options) and value is :text(option) {
        if not options.has(option) { fail :unknown_option(option) }
      }

      // A confirmation is yes or blank, so this could never hold.
      if @kind_in_reach(name, repeats) is :confirmation(_) and asks_for_no(relation, value) {
        fail :unsuitable(name)
      }
    }
    :compare_answers(left, relation, right) => {
      if not can_compare(@sort_of(left, repeats), relation, @sort_of(right, repeats)) {
        fail :unsuitable(left)
      }
    }
    :all_of(conditions) | :any_of(conditions) | :none_of(conditions) => {
      for inner in conditions { @check_condition(inner, repeats) }
    }
    :any_item(name, inner) => {
      if @kind_in_reach(name, repeats) is not :repeat(_) or repeats.has(name) {
        fail :unsuitable(name)
      }

      @check_condition(inner, copy repeats + [name])
    }
  }
}

fn Builder.check_expression(self, expression: Expression, repeats: List<Text>) fails Flaw {
  claim every limit: Int {
    if succeeds and every _, node in @finished { node.position < limit } {
      is_sound_expression(@finished, expression, repeats, limit)
    }
  }

  match expression {
    :number(_) => {}
    :part(name) => @check_sort(name, :number, repeats)
    :plus(a, b) | :minus(a, b) | :times(a, b) | :least(a, b) | :greatest(a, b) | :divide(a, b) => {
      @check_expression(a, repeats)
      @check_expression(b, repeats)
    }
    :if_else(condition, a, b) => {
      @check_condition(condition, repeats)
      @check_expression(a, repeats)
      @check_expression(b, repeats)
    }
    :days(from, to) | :years(from, to) => {
      @check_sort(from, :date, repeats)
      @check_sort(to, :date, repeats)
    }
  }
}

fn Builder.check_sort(self, name: Str, sort: Sort, repeats: [Text]) fails Flaw {
  if @sort_of(name, repeats) != sort { fail :unsuitable(name) }
}

fn Builder.earlier(self, name: Str) -> read Node fails Flaw {
  @finished.get(name) else fail :not_earlier(name)
}

fn Builder.kind_in_reach(self, name: Str, repeats: [Text]) -> read Kind fails Flaw {
  node = @earlier(name)
  if not node.repeats.all(repeat => repeats.has(repeat)) { fail :in_repeat(name) }
  node.part.kind
}

fn Builder.sort_of(self, name: Str, repeats: [Text]) -> Sort fails Flaw {
  match @kind_in_reach(name, repeats) {
    :text(_) | :choice(_) => :text
    :number(_) | :total(_) | :formula(_) | :repeat(_) => :number
    :yes_no | :confirmation(_) => :yes_no
    :date => :date
    :fact(sort) => sort
    :section(_) => fail :unsuitable(name)
  }
}

fn can_compare(left: Sort, relation: Relation, right: Sort) -> Bool {
  left == right and (relation is :equals | :differs or left is :number | :date)
}

table asks_for_no(relation: Relation, value: Value) -> Bool {
  :equals  | :yes_no(false) => true
  :differs | :yes_no(true)  => true
  _        | _              => false
}
