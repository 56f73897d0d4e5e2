// Makes up forms and edits to them. Values are few, so that conditions often hold.

import random
import /answer { Address, ItemId, Value }
import /claimform { FormState }
import /definition {
  Check, Condition, Expression, Kind, NumberLimits, Part, Relation, Sort, TextLimits,
}
import ./helpers { date }

// Each list has its common values first, and then its odd ones.
const texts: List<Text> = [
  "a",
  "b",
  "c",
  "ab",
  "åö",
  " a ",
  "",
  " ",
  "\u{a0}\n",
  "\u{200b}\u{0} ",
  "\u{200b}a",
]

const numbers: List<Int> = [0, 1, 2, 3, 4, -1, -2, Int.max_value(), Int.min_value()]

const dates: List<Value> = [
  date("2026-12-31"),
  date("2027-01-02"),
  date("2027-02-01"),
  date("1969-12-31"),
  date("9999-12-31"),
  date("0000-01-01"),
]

// Returns one of the values, and more often an early one.
fn one_of<T: Copy>(edit rng: random.Rng, values: [T]) -> T {
  values[min(rng.below(values.size), rng.below(values.size))]
}

// Stands for a form. Each part is drawn from the seed, its number and how often it has been
// redrawn, so redrawing a few parts gives a form that's much like the one before.
pub data Recipe {
  seed: u64,
  redrawn: List<Int> = [],
  // These parts are drawn with little regard for the rules. With none, the form is valid.
  careless: List<Int> = [],
}

pub fn random_form(recipe: Recipe) -> List<Part> {
  var maker = Maker { recipe, rng: random.new(recipe.seed), earlier: [], names_used: 0 }
  maker.parts(10, [], 0)
}

// Redraws a part, or takes back the last change.
pub fn Recipe.revise(edit self, edit rng: random.Rng) {
  if rng.below(3) > 0 or @redrawn.pop() is none { @redrawn.push(rng.below(12)) }
}

fn Recipe.rng_for(self, number: Int) -> random.Rng {
  random.new(@seed +% u64(number * 1000 + @redrawn.count(each => each == number)))
}

type Maker { recipe: Recipe, rng: random.Rng, earlier: List<Earlier>, names_used: Int }
type Earlier { name: Text, kind: Kind, repeats: List<Text> }

fn Maker.parts(edit self, count: Int, repeats: List<Text>, depth: Int) -> List<Part> {
  var parts = List<Part>()
  for _ in 0..count { parts.push(@part(repeats, depth)) }
  parts
}

fn Maker.part(edit self, repeats: List<Text>, depth: Int) -> Part {
  number = @names_used
  name = "p{number}"
  @rng = @recipe.rng_for(number)
  @names_used += 1

  // This is drawn first, so that a change to the earlier parts seldom changes this one's kind.
  roll = @rng.below(if depth == 0 { 17 } else if depth < 3 { 15 } else { 12 })
  shown_when: Condition = if @rng.below(2) == 0 { :always } else { @condition(repeats) }
  required_when: Condition = if @rng.below(4) == 0 { @condition(repeats) } else { :never }
  earlier_count = @earlier.size
  kind = @kind(roll, name, repeats, depth)

  // The parts inside it don't come before it, so its checks can't mention them.
  inside = @earlier.split_off(earlier_count)
  @earlier.push(Earlier { name, kind, repeats })

  var part = Part { name, kind }
  if kind is not :fact(_) { part.shown_when = shown_when }
  if kind is not (:total(_) | :section(_) | :fact(_) | :formula(_)) {
    part.required_when = required_when
  }

  while kind is not :section(_) and @rng.below(6) == 0 {
    part.checks.push(Check { fails_when: @check_of(part, repeats), message: "{part.checks.size}" })
  }

  @earlier.append(inside)
  if @recipe.careless.has(number) { @make_a_slip(edit part) }
  part
}

// Changes one thing about a part, in a way that may or may not be allowed.
fn Maker.make_a_slip(edit self, edit part: Part) {
  match @rng.below(16) {
    0 => part.name = @any_name()
    1..=3 => part.shown_when = @any_condition()
    4 | 5 => part.required_when = @any_condition()
    6..=8 => part.checks.push(Check { fails_when: @any_condition(), message: "slip" })
    9 => part.kind = :total([@any_name(), @any_name()])
    10 => part.kind = :confirmation([@any_name()])
    11 => part.kind = :fact(any_sort(edit @rng))
    12..=14 => part.kind = :formula(@any_expression())
    else => part.kind = match @rng.below(3) {
      0 => :text(TextLimits { max_length: @rng.below(2) })
      1 => :number(NumberLimits { min: @rng.below(2), max: @rng.below(2) })
      else => :choice(texts.filter(_ => @rng.below(8) == 0))
    }
  }
}

// It may be the name of this part, of one around or inside it, of a later one or of none.
fn Maker.any_name(edit self) -> Text { "p{@rng.below(@names_used + 1)}" }

fn Maker.any_condition(edit self) -> Condition {
  relation = one_of(edit @rng, Relation.all)
  match @rng.below(12) {
    0 => :all_of([:always, @any_condition()])
    1 => :any_of([@any_condition(), :never])
    2 => :none_of([@any_condition()])
    3 | 4 => :is_answered(@any_name())
    5 | 6 => :compare_answers(@any_name(), relation, @any_name())
    7 | 8 => {
      repeat = @rng.choice(@earlier.filter(part => part.kind is :repeat(_))).map(part => part.name)
      name = if @rng.below(4) > 0 and repeat is some(found) { found } else { @any_name() }
      :any_item(name, @any_condition())
    }
    9 if @rng.below(4) == 0 => :compare(@any_name(), relation, :items([]))
    else => :compare(@any_name(), relation, any_value(edit @rng))
  }
}

fn Maker.any_expression(edit self) -> Expression {
  match @rng.below(8) {
    0 => :number(1)
    1 => :days(@any_name(), @any_name())
    2 => :years(@any_name(), @any_name())
    3 => :if_else(
      if @rng.below(2) == 0 { :always } else { @any_condition() },
      @any_expression(),
      @any_expression(),
    )
    4 => @step(@any_expression(), @any_expression())
    else => :part(@any_name())
  }
}

fn any_sort(edit rng: random.Rng) -> Sort { Sort.all[rng.below(Sort.all.size)] }

fn any_value(edit rng: random.Rng) -> Value { random_value(edit rng, any_sort(edit rng)) }

// A check is usually about its own part, but it can be about any earlier one.
fn Maker.check_of(edit self, part: Part, repeats: List<Text>) -> Condition {
  match @rng.below(3) {
    0 => @comparison(part.name, part.kind)
    1 => @asking_if_answered(part.name, repeats)
    else => @condition(repeats)
  }
}

// Returns a condition that asks, at some depth, whether the part is answered.
fn Maker.asking_if_answered(edit self, name: Text, repeats: List<Text>) -> Condition {
  others = @in_reach(repeats).filter(part => part.kind is :repeat(_) and not repeats.has(part.name))
  match @rng.below(8) {
    0 => :all_of(@conditions(repeats) + [@asking_if_answered(name, repeats)])
    1 => :any_of([@asking_if_answered(name, repeats)] + @conditions(repeats))
    2..=4 => :none_of([@asking_if_answered(name, repeats)])
    5 if not others.is_empty() => {
      repeat = one_of(edit @rng, others).name
      :any_item(repeat, @asking_if_answered(name, copy repeats + [repeat]))
    }
    else => :is_answered(name)
  }
}

fn Maker.kind(edit self, roll: Int, name: Str, repeats: List<Text>, depth: Int) -> Kind {
  match roll {
    0 | 1 => :yes_no
    2 | 3 => :number(@number_limits())
    4 => :choice(if @rng.below(3) == 0 { ["a"] } else { ["b", "a"] })
    5 => :text(TextLimits { max_length: one_of<Size?>(edit @rng, [none, 2, 1]) })
    6 => :date
    7 | 8 => :confirmation(@some_names(copy @earlier))
    9 => :total(@some_amounts())
    10 | 11 => :formula(@expression(repeats, 2))
    12 => :section(@parts(2, repeats, depth + 1))
    13 | 14 => :repeat(@parts(3, copy repeats + ["{name}"], depth + 1))
    else => :fact(one_of<Sort>(edit @rng, [:number, :date, :text, :yes_no]))
  }
}

fn Maker.number_limits(edit self) -> NumberLimits {
  NumberLimits {
    min: one_of<Int?>(edit @rng, [none, 0, -1, 1]),
    max: one_of<Int?>(edit @rng, [none, 3, 1]),
  }
}

fn Maker.some_names(edit self, parts: [Earlier]) -> List<Text> {
  var names = List<Text>()
  for part in parts {
    if @rng.below(2) == 0 { names.push(part.name) }
  }

  names
}

// Returns names for a total that counts nothing twice.
fn Maker.some_amounts(edit self) -> List<Text> {
  var names = List<Text>(), counted = List<Text>()
  for name in @some_names(@earlier.filter(part => sort_of(part.kind) == :number)).reversed() {
    inside = @counted_in(name)
    if inside.any(part => counted.has(part)) { continue }
    counted.append(inside)
    names.push(name)
  }

  names
}

fn Maker.counted_in(self, name: Text) -> List<Text> {
  var counted: List<Text> = [name]
  for part in reverse @earlier {
    if counted.has(part.name) and part.kind is :total(names) { counted.extend(names) }
  }

  counted
}

// Two parts can be compared if they're of the same sort. A section is of none.
pub table sort_of(kind: Kind) -> Sort? {
  :text(_) or :choice(_)      => :text
  :number(_) or :total(_) or :formula(_) or :repeat(_) => :number
  :yes_no or :confirmation(_) => :yes_no
  :date                       => :date
  :fact(sort)                 => sort
  :section(_)                 => none
}

fn Maker.in_reach(self, repeats: [Text]) -> List<Earlier> {
  @earlier.filter(part => part.repeats.all(repeat => repeats.has(repeat)))
}

fn Maker.expression(edit self, repeats: List<Text>, depth: Int) -> Expression {
  amounts = @in_reach(repeats).filter(part => sort_of(part.kind) == :number)
  days = @in_reach(repeats).filter(part => sort_of(part.kind) == :date)
  match @rng.below(if depth > 0 { 12 } else { 6 }) {
    0..=2 if not amounts.is_empty() => :part(one_of(edit @rng, amounts).name)
    3 | 4 if not days.is_empty() => {
      from = one_of(edit @rng, days).name
      to = one_of(edit @rng, days.reversed()).name
      if @rng.below(2) == 0 { :days(from, to) } else { :years(from, to) }
    }
    0..=5 => :number(one_of(edit @rng, numbers))
    6 => :if_else(
      @condition(repeats),
      @expression(repeats, depth - 1),
      @expression(repeats, depth - 1),
    )
    else => @step(@expression(repeats, depth - 1), @expression(repeats, depth - 1))
  }
}

fn Maker.step(edit self, a: Expression, b: Expression) -> Expression {
  match @rng.below(6) {
    0 => :plus(a, b)
    1 => :minus(a, b)
    2 => :times(a, b)
    3 => :least(a, b)
    4 => :greatest(a, b)
    else => :divide(a, b)
  }
}

fn Maker.condition(edit self, repeats: List<Text>) -> Condition {
  in_reach = @in_reach(repeats)
  part = @rng.choice(in_reach) else return :always
  sort = sort_of(part.kind) else return :always
  match @rng.below(12) {
    0 => :all_of(@conditions(repeats))
    1 => :any_of(@conditions(repeats))
    2 => :none_of(@conditions(repeats))
    3 => :is_answered(part.name)
    4 | 5 => {
      alike = in_reach.filter(other => sort_of(other.kind) == sort)
      :compare_answers(part.name, @relation(sort), alike[@rng.below(alike.size)].name)
    }
    6..=9 if part.kind is :repeat(_) and not repeats.has(part.name) => {
      :any_item(part.name, @condition(copy repeats + [part.name]))
    }
    else => @comparison(part.name, part.kind)
  }
}

fn Maker.conditions(edit self, repeats: List<Text>) -> List<Condition> {
  var conditions = List<Condition>()
  for _ in 0..one_of(edit @rng, [2, 1, 3, 0]) { conditions.push(@condition(repeats)) }
  conditions
}

fn Maker.comparison(edit self, name: Str, kind: Kind) -> Condition {
  sort = sort_of(kind) else return :always
  if kind is :confirmation(_) {
    relation = @relation(sort)
    return :compare(name, relation, :yes_no(relation is :equals))
  }

  value = if kind is :choice(options) {
    Value.text(one_of(edit @rng, options))
  } else {
    random_value(edit @rng, sort)
  }

  :compare(name, @relation(sort), value)
}

fn Maker.relation(edit self, sort: Sort) -> Relation {
  if sort is :number | :date { return Relation.all[@rng.below(Relation.all.size)] }
  if @rng.below(3) > 0 { :equals } else { :differs }
}

fn random_value(edit rng: random.Rng, sort: Sort) -> Value {
  match sort {
    :text => :text(one_of(edit rng, texts))
    :number => :number(one_of(edit rng, numbers))
    :yes_no => :yes_no(rng.below(4) > 0)
    :date => one_of(edit rng, dates)
  }
}

pub data Edit { address: Address, action: Action }

pub type Action =
  | answer(Value)
  | skip
  | confirm
  | confirm_without_stamp
  | add_item
  | copy_item(ItemId)
  | remove_item(ItemId)
  | give_fact(Value)

// Returns an edit that usually suits a part of this kind. `items` has the ids worth using.
pub fn random_action(edit rng: random.Rng, kind: Kind, items: [ItemId]) -> Action {
  odd: List<Action> = [
    :skip,
    :skip,
    :confirm,
    :confirm_without_stamp,
    :add_item,
    :copy_item(ItemId(1)),
    :remove_item(ItemId(1)),
    :answer(any_value(edit rng)),
    :answer(:items(copy items)),
    :give_fact(any_value(edit rng)),
    :give_fact(:items(copy items)),
  ]
  if rng.below(5) == 0 { return odd[rng.below(odd.size)] }
  match kind {
    :repeat(_) if not items.is_empty() and rng.below(3) == 0 =>
      :remove_item(items[rng.below(items.size)])
    :repeat(_) if not items.is_empty() and rng.below(3) == 0 =>
      :copy_item(items[rng.below(items.size)])
    :repeat(_) => :add_item
    :confirmation(_) | :total(_) | :section(_) | :formula(_) => :confirm
    :fact(sort) => :give_fact(random_value(edit rng, sort))
    else => :answer(random_value(edit rng, sort_of(kind) else panic("a question has a sort")))
  }
}

pub fn apply(edit state: FormState, change: Edit) {
  match change.action {
    :answer(value) => state.answer(change.address, value)
    :skip => state.skip(change.address)
    :confirm => state.confirm(change.address, state.stamp(change.address))
    :confirm_without_stamp => state.confirm(change.address, "")
    :add_item => _ = state.add_item(change.address)
    :copy_item(item) => _ = state.copy_item(change.address, item)
    :remove_item(item) => state.remove_item(change.address, item)
    :give_fact(value) => state.give_fact(change.address, value)
  }
}
