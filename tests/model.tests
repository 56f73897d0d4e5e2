// A slow, plain form, written from the rules. It shares the library's types and none of its code.

import /answer { Address, ItemId, Value }
import /definition { Condition, Kind, Part, Relation }
import /field { Problem }
import ./random_forms { Edit }

// It keeps every edit that it has accepted, and works everything out from those.
pub type Model { parts: List<Part>, history: List<Accepted> = [], items_added: Int = 0 }

type Accepted { address: Address, what: What }

type What =
  | answered(Value)
  | skipped
  | confirmed(List<(Address, Value)>)
  | added(ItemId)
  | removed(ItemId)

// A visible part. `groups` has the sections and repeats around it, and `within` its items.
pub data Row {
  part: Part,
  address: Address,
  groups: List<Text>,
  within: List<(Text, ItemId)>,
  value: Value? = none,
  counts: Bool = true,
  is_required: Bool = false,
  is_undone: Bool = false,
  is_waiting: Bool = false,
  problems: List<Problem> = [],
}

pub fn Model.new(parts: [Part]) -> Model { Model { parts: copy parts } }

// Returns whether the edit is accepted.
pub fn Model.apply(edit self, change: Edit) -> Bool {
  rows = @rows()
  address = change.address
  row = rows.first_where(row => row.address == address) else return false
  what: What = match (change.action, row.part.kind) {
    (:answer(:yes_no(yes)), :yes_no) => :answered(:yes_no(yes))
    (:answer(:number(number)), :number(_)) => :answered(:number(number))
    (:answer(:text(text)), :choice(_)) => :answered(:text(text))
    (:skip, :yes_no | :number(_) | :choice(_) | :confirmation(_)) => :skipped
    (:skip, :repeat(_)) if @items(address).is_empty() => :skipped
    (:confirm, :confirmation(names)) => :confirmed(covered(rows, names, row.within))
    (:add_item, :repeat(_)) => :added(ItemId(@items_added + 1))
    (:remove_item(item), :repeat(_)) if @items(address).has(item) => :removed(item)
    else => return false
  }

  if what is :added(_) { @items_added += 1 }
  @history.push(Accepted { address, what })
  true
}

pub fn Model.items(self, address: Address) -> List<ItemId> {
  var items = List<ItemId>()
  for accepted in @history.filter(accepted => accepted.address == address) {
    if accepted.what is :added(item) { items.push(item) }
    if accepted.what is :removed(item) { items.retain(other => other != item) }
  }

  items
}

pub fn Model.rows(self) -> List<Row> {
  var rows = List<Row>()
  @add_rows(@parts, [], [], edit rows)
  rows
}

fn Model.add_rows(
  self,
  parts: [Part],
  groups: List<Text>,
  within: List<(Text, ItemId)>,
  edit rows: List<Row>,
) {
  for part in parts {
    if not holds(rows, part.shown_when, within) { continue }
    address = Address { name: part.name, items: within.map(pair => pair.1) }
    rows.push(@filled(Row { part, address, groups, within }, rows))

    for check in part.checks {
      if value_of(rows, part.name, within) is not none and holds(rows, check.fails_when, within) {
        rows[rows.size - 1].problems.push(:failed_check(check.message))
      }
    }

    inside = copy groups + [part.name]
    if part.kind is :section(inner) { @add_rows(inner, inside, within, edit rows) }
    if part.kind is :repeat(inner) {
      for item in @items(address) {
        @add_rows(inner, inside, copy within + [(part.name, item)], edit rows)
      }
    }
  }
}

fn Model.filled(self, take row: Row, rows: [Row]) -> Row {
  last = @history.last_where(accepted => accepted.address == row.address)?.what
  match (row.part.kind, last) {
    (:repeat(_), _) => row.value = :items(@items(row.address))
    (:total(names), _) => {
      amounts = rows.filter(other => names.has(other.part.name) and agrees(other, row.within))
      row.value = :number(amounts.sum(other => if other.counts { number(other.value) } else { 0 }))
    }
    (:confirmation(names), some(:confirmed(then))) => {
      row.is_undone = then != covered(rows, names, row.within)
      if not row.is_undone { row.value = :yes_no(true) }
    }
    (_, some(:answered(value))) if value != :text(" ") => row.value = value
    else => {}
  }

  // These are the limits that every random form has.
  if row.part.kind is :number(_) and number(row.value) < 0 { row.problems.push(:too_small(0)) }
  if row.part.kind is :number(_) and number(row.value) > 3 { row.problems.push(:too_large(3)) }
  if row.value == :text("c") { row.problems.push(:not_an_option) }
  row.counts = row.problems.is_empty()

  is_blank = row.value is none or row.value == :items([])
  row.is_required = holds(rows, row.part.required_when, row.within)
  if is_blank and row.is_required { row.problems.push(:missing) }
  row.is_waiting = is_blank
    and row.part.kind is not :section(_)
    and (row.is_required or row.is_undone or last is none)

  row
}

// Returns false if the row is in another item of one of these repeats.
fn agrees(row: Row, within: [(Text, ItemId)]) -> Bool {
  row.within.all(theirs => within.all(ours => ours.0 != theirs.0 or ours.1 == theirs.1))
}

fn covered(rows: [Row], names: [Text], within: [(Text, ItemId)]) -> List<(Address, Value)> {
  rows.filter_map(row => {
    is_named = names.has(row.part.name) or row.groups.any(group => names.has(group))
    if is_named and agrees(row, within) { (row.address, try row.value) } else { none }
  })
}

fn value_of(rows: [Row], name: Str, within: [(Text, ItemId)]) -> Value? {
  row = try rows.first_where(row => row.part.name == name and agrees(row, within))
  if row.counts { row.value } else { none }
}

fn number(value: Value?) -> Int {
  match value {
    some(:number(number)) => number
    some(:items(items)) => items.size
    else => 0
  }
}

fn holds(rows: [Row], condition: Condition, within: List<(Text, ItemId)>) -> Bool {
  match condition {
    :always => true
    :never => false
    :is_answered(name) => value_of(rows, name, within) is some(value) and value != :items([])
    :compare(name, relation, value) => compares(value_of(rows, name, within), relation, value)
    :compare_answers(left, relation, right) => {
      compares(value_of(rows, left, within), relation, value_of(rows, right, within))
    }
    :all_of(list) => list.count(inner => holds(rows, inner, within)) == list.size
    :any_of(list) => list.count(inner => holds(rows, inner, within)) > 0
    :none_of(list) => list.count(inner => holds(rows, inner, within)) == 0
    :any_item(name, inner) => {
      some(:items(items)) = value_of(rows, name, within) else return false
      items.any(item => holds(rows, inner, copy within + [(name, item)]))
    }
  }
}

fn compares(left: Value?, relation: Relation, right: Value?) -> Bool {
  if left is none or right is none { return false }
  if left is some(:text(_) | :yes_no(_)) { return (left == right) == (relation == :equals) }
  difference = number(left) - number(right)
  match relation {
    :equals => difference == 0
    :differs => difference != 0
    :below => difference < 0
    :at_most => difference <= 0
    :above => difference > 0
    :at_least => difference >= 0
  }
}
