// Makes up valid forms and edits to them. Values are few, so that conditions often hold.

import random
import /answer { Address, ItemId, Value }
import /claimform { FormState }
import /definition { Check, Condition, Kind, NumberLimits, Part, Relation }

pub fn random_form(edit rng: random.Rng) -> List<Part> {
  var maker = Maker { rng: random.new(u64(rng.below(1 << 40))), earlier: [], names_used: 0 }
  maker.parts(8, [], 0)
}

type Maker { rng: random.Rng, earlier: List<Earlier>, names_used: Int }
type Earlier { name: Text, kind: Kind, repeats: List<Text> }

fn Maker.parts(edit self, count: Int, repeats: List<Text>, depth: Int) -> List<Part> {
  var parts = List<Part>()
  for _ in 0..count { parts.push(@part(repeats, depth)) }
  parts
}

fn Maker.part(edit self, repeats: List<Text>, depth: Int) -> Part {
  name = "p{@names_used}"
  @names_used += 1
  shown_when: Condition = if @rng.below(2) == 0 { :always } else { @condition(repeats) }
  required_when: Condition = if @rng.below(4) == 0 { @condition(repeats) } else { :never }
  kind = @kind(name, repeats, depth)
  @earlier.push(Earlier { name, kind, repeats })

  var part = Part { name, kind, shown_when }
  if kind is not (:total(_) | :section(_)) { part.required_when = required_when }
  if kind is :number(_) | :total(_) | :repeat(_) and @rng.below(5) == 0 {
    part.checks.push(Check { fails_when: :compare(name, :above, :number(2)), message: name })
  }

  part
}

fn Maker.kind(edit self, name: Str, repeats: List<Text>, depth: Int) -> Kind {
  match @rng.below(if depth < 3 { 10 } else { 7 }) {
    0 | 1 => :yes_no
    2 | 3 => :number(NumberLimits { min: 0, max: 3 })
    4 => :choice(["a", "b"])
    5 => :confirmation(@some_names(copy @earlier))
    6 => :total(@some_names(@earlier.filter(part => is_number(part.kind))))
    7 => :section(@parts(2, repeats, depth + 1))
    else => :repeat(@parts(3, copy repeats + ["{name}"], depth + 1))
  }
}

fn Maker.some_names(edit self, parts: [Earlier]) -> List<Text> {
  var names = List<Text>()
  for part in parts {
    if @rng.below(2) == 0 { names.push(part.name) }
  }

  names
}

fn is_number(kind: Kind) -> Bool { kind is :number(_) | :total(_) | :repeat(_) }

fn Maker.condition(edit self, repeats: List<Text>) -> Condition {
  in_reach = @earlier.filter(part => part.repeats.all(repeat => repeats.has(repeat)))
  part = @rng.choice(in_reach) else return :always
  relation = Relation.all[@rng.below(Relation.all.size)]
  match @rng.below(10) {
    0 => return :all_of([@condition(repeats), @condition(repeats)])
    1 => return :any_of([@condition(repeats), @condition(repeats)])
    2 => return :none_of([@condition(repeats)])
    3 if part.kind is not :section(_) => return :is_answered(part.name)
    4 if is_number(part.kind) => {
      other = @rng.choice(in_reach.filter(each => is_number(each.kind))).map(each => each.name)
      return :compare_answers(part.name, relation, other else part.name)
    }
    5..=7 if part.kind is :repeat(_) and not repeats.has(part.name) => {
      return :any_item(part.name, @condition(copy repeats + [part.name]))
    }
    else => {}
  }

  match part.kind {
    :yes_no | :confirmation(_) => :compare(part.name, :equals, :yes_no(true))
    :choice(_) => :compare(part.name, :differs, :text("a"))
    :number(_) | :total(_) | :repeat(_) => :compare(part.name, relation, :number(@rng.below(3)))
    else => :always
  }
}

pub data Edit { address: Address, action: Action }
pub type Action = answer(Value) | skip | confirm | add_item | remove_item(ItemId)

// Returns an edit that usually suits a part of this kind. `items` has the ids worth removing.
pub fn random_action(edit rng: random.Rng, kind: Kind, items: [ItemId]) -> Action {
  odd: List<Action> = [
    :skip,
    :skip,
    :confirm,
    :add_item,
    :remove_item(ItemId(1)),
    :answer(:number(1)),
  ]
  if rng.below(6) == 0 { return odd[rng.below(odd.size)] }
  match kind {
    :yes_no => :answer(:yes_no(rng.below(3) > 0))
    :number(_) => :answer(:number(rng.below(6) - 1))
    :choice(_) => :answer(:text(["a", "b", "b", "c", " "][rng.below(5)]))
    :repeat(_) if not items.is_empty() and rng.below(3) == 0 =>
      :remove_item(items[rng.below(items.size)])
    :repeat(_) => :add_item
    else => :confirm
  }
}

pub fn apply(edit state: FormState, change: Edit) {
  match change.action {
    :answer(value) => state.answer(change.address, value)
    :skip => state.skip(change.address)
    :confirm => state.confirm(change.address)
    :add_item => _ = state.add_item(change.address)
    :remove_item(item) => state.remove_item(change.address, item)
  }
}
