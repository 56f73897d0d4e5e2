// Compares the check of a definition with a plain list of its flaws, written from the README.

import random
import /answer { Value }
import /definition { Condition, Expression, Kind, Part, Relation, Sort }
import /form { BadDefinition, Flaw, Form }
import ./helpers { amount, optional }
import ./model { is_unseen }
import ./random_forms { Recipe, random_form, sort_of }
import ./sessions { expect_agreement, run_session }

// A part, the repeats that it's in, and the position of the first part that isn't inside it.
data Line { part: Part, repeats: List<Text>, end: Int }

fn add_lines(parts: [Part], repeats: List<Text>, edit lines: List<Line>) {
  for part in parts {
    at = lines.size
    lines.push(Line { part, repeats, end: 0 })
    if part.kind is :section(inner) { add_lines(inner, repeats, edit lines) }
    if part.kind is :repeat(inner) { add_lines(inner, copy repeats + [part.name], edit lines) }
    lines[at].end = lines.size
  }
}

// Returns all that's wrong with the first part that has a flaw.
fn first_flaws(parts: [Part]) -> List<BadDefinition> {
  var lines = List<Line>()
  add_lines(parts, [], edit lines)
  for at, line in lines {
    flaws = flaws_at(lines, at)
    if not flaws.is_empty() {
      return flaws.map(flaw => BadDefinition { part: line.part.name, flaw })
    }
  }

  []
}

fn flaws_at(lines: [Line], at: Int) -> List<Flaw> {
  part = lines[at].part
  repeats = lines[at].repeats
  earlier = lines.filter(line => line.end <= at)
  var flaws = flaws_in(part.shown_when, earlier, repeats)
  flaws.append(flaws_in(part.required_when, earlier, repeats))
  for check in part.checks {
    flaws.append(flaws_in(check.fails_when, earlier + [lines[at]], repeats))
  }

  if lines[..at].any(line => line.part.name == part.name) { flaws.push(:duplicate_name) }
  if allows_no_answer(part.kind) { flaws.push(:unanswerable) }
  if part.kind is :section(_) | :total(_) | :formula(_) and part.required_when != :never {
    flaws.push(:cannot_be_required)
  }

  is_inside_another = lines[..at].any(line => line.end > at)
  if part.kind is :fact(_)
      and (is_inside_another or part.shown_when != :always or part.required_when != :never) {
    flaws.push(:unsuitable(part.name))
  }

  if part.kind is :section(_) and part.checks != [] { flaws.push(:unsuitable(part.name)) }
  if part.kind is :total(names) | :confirmation(names) {
    for name in names {
      if kind_of(name, earlier) is none { flaws.push(:not_earlier(name)) }
      if part.kind is :total(_) and sort_named(name, earlier) != :number {
        flaws.push(:unsuitable(name))
      }
    }
  }

  if part.kind is :formula(expression) {
    flaws.append(flaws_in_formula(expression, earlier, repeats))
  }

  if part.kind is :total(names) {
    ends = ends_of_routes(names, earlier)
    for name in ends {
      if ends.count(other => other == name) > 1 { flaws.push(:counted_twice(name)) }
    }
  }

  flaws
}

// Lists a part once for each route to it.
fn ends_of_routes(names: [Text], earlier: [Line]) -> List<Text> {
  names.flat_map(name => match kind_of(name, earlier) {
    some(:total(inner)) => [name] + ends_of_routes(inner, earlier)
    else => [name]
  })
}

fn allows_no_answer(kind: Kind) -> Bool {
  match kind {
    :text(limits) => limits.max_length == 0
    :number(limits) => limits.min is some(least) and limits.max is some(most) and least > most
    :choice(options) => options.all(option => is_unseen(option))
    else => false
  }
}

fn flaws_in(condition: Condition, earlier: [Line], repeats: List<Text>) -> List<Flaw> {
  var flaws = List<Flaw>()
  match condition {
    :always | :never => {}
    :is_answered(name) => flaws = flaws_in_mention(name, earlier, repeats)
    :compare(name, relation, value) => {
      flaws = flaws_in_mention(name, earlier, repeats)
      if not compares(sort_named(name, earlier), relation, sort_of_value(value)) {
        flaws.push(:unsuitable(name))
      }

      if kind_of(name, earlier) is some(:confirmation(_))
          and (relation, value) is (:equals, :yes_no(false)) | (:differs, :yes_no(true)) {
        flaws.push(:unsuitable(name))
      }

      if kind_of(name, earlier) is some(:choice(options)) and value is :text(text) {
        if not options.has(text) { flaws.push(:unknown_option(text)) }
      }
    }
    :compare_answers(left, relation, right) => {
      flaws = flaws_in_mention(left, earlier, repeats) + flaws_in_mention(right, earlier, repeats)
      if not compares(sort_named(left, earlier), relation, sort_named(right, earlier)) {
        flaws.push(:unsuitable(left))
      }
    }
    :all_of(list) | :any_of(list) | :none_of(list) => {
      for inner in list { flaws.append(flaws_in(inner, earlier, repeats)) }
    }
    :any_item(name, inner) => {
      flaws = flaws_in_mention(name, earlier, repeats)
      if kind_of(name, earlier) is not some(:repeat(_)) or repeats.has(name) {
        flaws.push(:unsuitable(name))
      }

      flaws.append(flaws_in(inner, earlier, copy repeats + [name]))
    }
  }

  flaws
}

fn flaws_in_formula(expression: Expression, earlier: [Line], repeats: List<Text>) -> List<Flaw> {
  match expression {
    :number(_) => []
    :part(name) => flaws_in_use(name, :number, earlier, repeats)
    :days(from, to) | :years(from, to) =>
      [from, to].flat_map(name => flaws_in_use(name, :date, earlier, repeats))
    :if_else(condition, a, b) =>
      flaws_in(condition, earlier, repeats) + flaws_in_formula(:plus(a, b), earlier, repeats)
    :plus(a, b) | :minus(a, b) | :times(a, b) | :least(a, b) | :greatest(a, b) | :divide(a, b) => {
      flaws_in_formula(a, earlier, repeats) + flaws_in_formula(b, earlier, repeats)
    }
  }
}

fn flaws_in_use(name: Text, sort: Sort, earlier: [Line], repeats: [Text]) -> List<Flaw> {
  flaws = flaws_in_mention(name, earlier, repeats)
  if flaws.is_empty() and sort_named(name, earlier) != sort { [:unsuitable(name)] } else { flaws }
}

fn flaws_in_mention(name: Text, earlier: [Line], repeats: [Text]) -> List<Flaw> {
  line = earlier.first_where(line => line.part.name == name) else return [:not_earlier(name)]
  if line.repeats.any(repeat => not repeats.has(repeat)) { return [:in_repeat(name)] }
  if line.part.kind is :section(_) { [:unsuitable(name)] } else { [] }
}

fn kind_of(name: Str, lines: [Line]) -> Kind? {
  lines.first_where(line => line.part.name == name)?.part.kind
}

fn sort_named(name: Str, lines: [Line]) -> Sort? { sort_of(try kind_of(name, lines)) }

table sort_of_value(value: Value) -> Sort? {
  :text(_)   => :text
  :number(_) => :number
  :yes_no(_) => :yes_no
  :date(_)   => :date
  :items(_)  => none
}

table compares(left: Sort?, relation: Relation, right: Sort?) -> Bool {
  some(:number) | _                   | some(:number) => true
  some(:date)   | _                   | some(:date)   => true
  some(:text)   | :equals or :differs | some(:text)   => true
  some(:yes_no) | :equals or :differs | some(:yes_no) => true
  _             | _                   | _             => false
}

fn careless_recipe(edit rng: random.Rng) -> Recipe {
  Recipe { seed: u64(rng.below(1 << 40)), careless: [rng.below(8), rng.below(30)] }
}

fn expect_right_verdict(parts: [Part]) {
  flaws = first_flaws(parts)
  _ = Form(parts) catch found {
    expect flaws.has(found)
    return
  }

  expect flaws == []
}

test "a definition is refused just if it has a flaw, and the first such part is named" (seed: u64) {
  var rng = random.new(seed)
  for _ in 0..40 { expect_right_verdict(random_form(careless_recipe(edit rng))) }
}

test "totals of totals are refused just if one counts a part twice" (seed: u64) {
  var rng = random.new(seed)
  var parts: List<Part> = [
    optional("p0", amount),
    optional("p1", :repeat([optional("p2", amount)])),
  ]
  for number in 3..10 {
    names = List.filled_by(rng.below(3), _ => "p{rng.below(number)}")
    parts.push(optional("p{number}", :total(names)))
    expect_right_verdict(parts)
  }
}

test "a careless definition that's accepted works as any other does" (seed: u64) {
  var rng = random.new(seed)
  for _ in 0..40 {
    recipe = careless_recipe(edit rng)
    _ = Form(random_form(recipe)) catch _ { continue }
    run_session(recipe, (_, model, _, _, state) => expect_agreement(state, model))
    return
  }
}
