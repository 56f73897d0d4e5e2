// The fields that have been found to apply so far, and the questions that a form asks of them.
// This module never sees the stored answers, so nothing that's hidden can reach it.

import ./answer { Address, ItemId, Snapshot, Value }
import ./definition { Check, Condition, Part, Relation }
import ./field { Field }
import ./form { Nodes }
import ./rules/checked {
  are_comparable, sort_held, has_sound_checks, is_sound, sort_in, sort_named,
}
import ./rules/conditions { field_named, is_met, is_related, value_named }
import ./rules/reach { counted_value, fits_its_part }
import ./scope { Scope }

pub type Visible { pub readonly fields: List<Field>, positions: Map<Address, Size> }
  claim every address, position in @positions {
    @fields.get(position) is some(field) and field.address == address
  }
  claim every at, field in @fields { @positions.get(field.address) is some(last) and at <= last }

// Returns true if each field belongs to a part among these.
pub spec fn Visible.fits(self, nodes: Nodes) -> Bool {
  every field in @fields { fits_its_part(nodes, field) }
}

pub fn Visible.new() -> Visible { Visible { fields: [], positions: Map() } }

pub fn Visible.add(edit self, take field: Field) {
  @positions[field.address] = @fields.size
  @fields.push(field)
}

// Tries the newest field's checks. They may mention it, so it has to be added first.
pub fn Visible.check_last(edit self, checks: [Check], scope: Scope) {
  require not @fields.is_empty()
  proved require @fits(scope.form.outline())
  proved require every check in checks { scope.suits(check.fails_when) }
  claim @fits(scope.form.outline())
  spec before = old @fields
  claim @fields.size == before.size and @fields[..before.size - 1] == before[..before.size - 1]
  claim @fields[before.size - 1]
    == Field { ..before[before.size - 1], problems: @fields[before.size - 1].problems }

  claim every problem in before[before.size - 1].problems {
    @fields[before.size - 1].problems.has(problem)
  }

  last = @fields.size - 1
  if @fields[last].usable_value() is none { return }
  for check in checks {
    invariant @fits(scope.form.outline())

    if @holds(check.fails_when, scope) { @fields[last].problems.push(:failed_check(check.message)) }
  }
}

pub fn Visible.into_fields(take self) -> List<Field> { take @fields }

pub fn Visible.holds(self, condition: Condition, scope: Scope) -> Bool {
  proved require @fits(scope.form.outline()), scope.suits(condition)
  claim result == is_met(scope.form.outline(), @fields, condition, scope.place())
  claim never panics except ["deep recursion"]

  match condition {
    :always => true
    :never => false
    :is_answered(name) => @value(name, scope) is some(value) and not value.is_blank()
    :compare(name, relation, right) => {
      @value(name, scope) is some(left) and relates(left, relation, right)
    }
    :compare_answers(left_name, relation, right_name) => {
      left = @value(left_name, scope) else return false
      right = @value(right_name, scope) else return false
      relates(left, relation, right)
    }
    :all_of(conditions) => conditions.all(inner => @holds(inner, scope))
    :any_of(conditions) => conditions.any(inner => @holds(inner, scope))
    :none_of(conditions) => not conditions.any(inner => @holds(inner, scope))
    :any_item(name, inner) => {
      repeat = @field(name, scope) else return false
      repeat.items().any(item => @holds(inner, scope.with_item(name, item)))
    }
  }
}

// Returns the sum of the named parts, or none if it doesn't fit in an Int.
pub fn Visible.total(self, names: [Text], scope: Scope) -> Int? {
  proved require @fits(scope.form.outline())
  proved require every name in names { sort_named(scope.form.outline(), name) == :number }
  claim never panics except [Visible.total]

  var sum: i128 = 0
  for name in names {
    for address in @addresses_of(name, scope) {
      if @value_at(address) is some(value) { sum += rank(value) }
    }
  }

  Int.of(sum)
}

// Returns the values of the named parts, and of all that's inside them.
pub fn Visible.snapshot(self, names: [Text], scope: Scope) -> Snapshot {
  proved require every name in names { scope.form.outline().has(name) }
  claim never panics except ["deep recursion"]

  var snapshot = Snapshot()
  for name in names { @add_values(scope.form.part(name), scope, edit snapshot) }
  snapshot
}

fn Visible.add_values(self, part: Part, scope: Scope, edit snapshot: Snapshot) {
  proved require scope.form.outline().get(part.name) is some(node) and node.part == part
  claim never panics except ["deep recursion"]

  for address in @addresses_of(part.name, scope) {
    if @get(address) is some(field) and field.value is some(value) { snapshot[address] = value }
  }

  for inner in part.kind.inner_parts() { @add_values(inner, scope, edit snapshot) }
}

// Returns the part's address in each visible item, except that it keeps to the scope's own items.
fn Visible.addresses_of(self, name: Str, scope: Scope) -> List<Address> {
  proved require scope.form.outline().has(name)
  claim every address in result { address.name == name }

  var paths: List<List<ItemId>> = [[]]
  for repeat in scope.form.repeats_around(name) {
    if scope.item_of(repeat) is some(item) {
      for edit path in paths { path.push(item) }
    } else {
      paths = paths.flat_map(path => @paths_inside(Address { name: repeat, items: path }))
    }
  }

  paths.map(items => Address { name, items })
}

fn Visible.paths_inside(self, repeat: Address) -> List<List<ItemId>> {
  field = @get(repeat) else return []
  field.items().map(item => repeat.items + [item])
}

fn Visible.get(self, address: Address) -> read Field? {
  from self

  @fields[try @positions.get(address)]
}

fn Visible.value_at(self, address: Address) -> read Value? {
  from self

  (try @get(address)).usable_value()
}

fn Visible.value(self, name: Str, scope: Scope) -> read Value? {
  from self
  proved require @fits(scope.form.outline()), scope.reaches(name)
  claim result == value_named(scope.form.outline(), @fields, name, scope.place())

  (try @field(name, scope)).usable_value()
}

fn Visible.field(self, name: Str, scope: Scope) -> read Field? {
  from self
  proved require @fits(scope.form.outline()), scope.reaches(name)
  claim result == field_named(scope.form.outline(), @fields, name, scope.place())

  @get(scope.address_of(name))
}

fn relates(left: Value, relation: Relation, right: Value) -> Bool {
  proved require are_comparable(sort_held(left), relation, sort_held(right))
  claim never panics
  claim result == is_related(left, relation, right)

  match relation {
    :equals => is_same(left, right)
    :differs => not is_same(left, right)
    :below => rank(left) < rank(right)
    :at_most => rank(left) <= rank(right)
    :above => rank(left) > rank(right)
    :at_least => rank(left) >= rank(right)
  }
}

fn is_same(left: Value, right: Value) -> Bool {
  proved require sort_held(left) == sort_held(right)

  if left is :number(_) | :items(_) { rank(left) == rank(right) } else { left == right }
}

fn rank(value: Value) -> Int {
  proved require sort_held(value) is :number | :date
  claim never panics

  match value {
    :number(number) => number
    :items(items) => items.size
    :date(date) => date.day_number()
    :text(_) | :yes_no(_) => panic("a checked form only orders numbers and dates")
  }
}
