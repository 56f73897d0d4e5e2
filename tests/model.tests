// A slow, plain form, written from the rules. It shares the library's types and none of its code.

import time
import /answer { Address, ItemId, Value }
import /claimform { Refusal }
import /definition { Condition, Expression, Kind, Part, Relation, Role, Sort }
import /field { Problem }
import ./random_forms { Edit }

// It keeps every edit that it has accepted, and works everything out from those.
pub type Model {
  pub parts: List<Part>,
  history: List<Accepted> = [],
  facts_given: List<(Text, Value)> = [],
  items_added: Int = 0,
}

type Accepted { address: Address, what: What }

type What =
  | answered(Value)
  | skipped
  | confirmed(List<(Address, Value)>)
  | added(ItemId)
  | copied(ItemId, ItemId)
  | removed(ItemId)

// A visible part. `groups` has the sections and repeats around it, and `within` its items.
pub data Row {
  part: Part,
  address: Address,
  groups: List<Text>,
  within: List<(Text, ItemId)>,
  value: Value? = none,
  counts: Bool = true,
  is_required: Bool = false,
  is_touched: Bool = false,
  is_undone: Bool = false,
  undone_by: List<Address> = [],
  is_waiting: Bool = false,
  problems: List<Problem> = [],
}

pub fn Model.new(parts: [Part]) -> Model { Model { parts: copy parts } }

// Returns why the edit is refused, or none if it's accepted.
pub fn Model.apply(edit self, change: Edit) -> Refusal? {
  rows = @rows()
  address = change.address
  row = rows.first_where(row => row.address == address) else return @why_not_shown(address)
  what: What = match (change.action, row.part.kind) {
    (:answer(value), kind) if takes(kind, value) => :answered(value)
    (:skip, :repeat(_)) if not @items(address).is_empty() => return :has_items
    (:skip, kind) if is_filled_in(kind) => :skipped
    (:confirm, :confirmation(names)) => :confirmed(@covered(rows, names, row.within))
    (:confirm_without_stamp, :confirmation(_)) => return :out_of_date
    (:add_item, :repeat(_)) => :added(ItemId(@items_added + 1))
    (:remove_item(item), :repeat(_)) if @items(address).has(item) => :removed(item)
    (:copy_item(item), :repeat(inner)) if @items(address).has(item) => {
      :copied(item, @copy_item(rows, inner, copy address.items + [item], address.items))
    }
    (:remove_item(_) | :copy_item(_), :repeat(_)) => return :unknown_item
    (:give_fact(value), :fact(sort)) if is_of(sort, value) => {
      @facts_given.push((address.name, value))
      return none
    }
    else => return :wrong_kind
  }

  if what is :added(_) { @items_added += 1 }
  @history.push(Accepted { address, what })
  none
}

// Fills in a new item inside `outer` as the person would, reading from the item at `from`.
fn Model.copy_item(
  edit self,
  rows: [Row],
  parts: [Part],
  from: List<ItemId>,
  outer: List<ItemId>,
) -> ItemId {
  @items_added += 1
  item = ItemId(@items_added)
  @copy_parts(rows, parts, from, copy outer + [item])
  item
}

fn Model.copy_parts(edit self, rows: [Row], parts: [Part], from: List<ItemId>, to: List<ItemId>) {
  for part in parts {
    original = Address { name: part.name, items: from }
    row = rows.first_where(row => row.address == original) else continue
    address = Address { name: part.name, items: to }
    match (part.kind, row.value) {
      (:section(inner), _) => @copy_parts(rows, inner, from, to)
      (:repeat(inner), some(:items(items))) if not items.is_empty() => for item in items {
        added = @copy_item(rows, inner, copy from + [item], to)
        @history.push(Accepted { address, what: :added(added) })
      }
      (kind, some(value)) if takes(kind, value) or has_changed_kind(row) => {
        @history.push(Accepted { address, what: :answered(value) })
      }
      (kind, none | some(:items([]))) if is_filled_in(kind) => if row.is_touched
          and not row.is_undone {
        @history.push(Accepted { address, what: :skipped })
      }
      else => {}
    }
  }
}

// Returns true if it shows the answer to a question of another kind.
fn has_changed_kind(row: Row) -> Bool {
  row.problems.has(:wrong_kind) and row.value is not some(:items(_))
}

fn Model.why_not_shown(self, address: Address) -> Refusal {
  if @places().any(place => place.0 == address) { return :hidden }
  if names_in(@parts).has(address.name) { :unknown_item } else { :unknown_name }
}

fn names_in(parts: [Part]) -> List<Text> {
  parts.flat_map(part => match part.kind {
    :section(inner) | :repeat(inner) => [part.name] + names_in(inner)
    else => [part.name]
  })
}

// Returns every address that there would be if nothing were hidden, with its part's kind.
pub fn Model.places(self) -> List<(Address, Kind)> { @places_of(@parts, []) }

fn Model.places_of(self, parts: [Part], items: List<ItemId>) -> List<(Address, Kind)> {
  var places = List<(Address, Kind)>()
  for part in parts {
    address = Address { name: part.name, items }
    places.push((address, part.kind))
    if part.kind is :section(inner) { places.append(@places_of(inner, items)) }
    if part.kind is :repeat(inner) {
      for item in @items(address) { places.append(@places_of(inner, copy items + [item])) }
    }
  }

  places
}

pub table role_of(kind: Kind) -> Role {
  :confirmation(_) => :confirmation
  :total(_)        => :total
  :section(_)      => :section
  :repeat(_)       => :repeat
  :fact(_)         => :fact
  :formula(_)      => :formula
  _                => :question
}

fn is_filled_in(kind: Kind) -> Bool {
  kind is not (:total(_) | :section(_) | :fact(_) | :formula(_))
}

table is_of(sort: Sort, value: Value) -> Bool {
  :yes_no | :yes_no(_) => true
  :number | :number(_) => true
  :text   | :text(_)   => true
  :date   | :date(_)   => true
  _       | _          => false
}

table takes(kind: Kind, value: Value) -> Bool {
  :yes_no                | :yes_no(_) => true
  :number(_)             | :number(_) => true
  :text(_) or :choice(_) | :text(_)   => true
  :date                  | :date(_)   => true
  _                      | _          => false
}

pub fn Model.items(self, address: Address) -> List<ItemId> {
  var items = List<ItemId>()
  for accepted in @history.filter(accepted => accepted.address == address) {
    match accepted.what {
      :added(item) => items.push(item)
      :copied(original, item) => {
        items = items.flat_map(other => if other == original { [other, item] } else { [other] })
      }
      :removed(item) => items.retain(other => other != item)
      // The part was of another kind then, and this took the place of its items.
      :answered(_) | :skipped | :confirmed(_) => items.clear()
    }
  }

  items
}

pub fn Model.rows(self) -> List<Row> {
  var rows = List<Row>()
  @add_rows(@parts, [], [], edit rows)
  rows
}

fn Model.add_rows(
  self,
  parts: [Part],
  groups: List<Text>,
  within: List<(Text, ItemId)>,
  edit rows: List<Row>,
) {
  for part in parts {
    if not holds(rows, part.shown_when, within) { continue }
    address = Address { name: part.name, items: within.map(pair => pair.1) }
    rows.push(@filled(Row { part, address, groups, within }, rows))

    is_blank = rows[rows.size - 1].value is none and role_of(part.kind) is :question | :confirmation
    for check in part.checks {
      is_tried = value_of(rows, part.name, within) is not none
        or (is_blank and pieces_of(check.fails_when).has(:is_answered(part.name)))
      if is_tried and holds(rows, check.fails_when, within) {
        rows[rows.size - 1].problems.push(:failed_check(check.message))
      }
    }

    inside = copy groups + [part.name]
    if part.kind is :section(inner) { @add_rows(inner, inside, within, edit rows) }
    if part.kind is :repeat(inner) {
      for item in @items(address) {
        @add_rows(inner, inside, copy within + [(part.name, item)], edit rows)
      }
    }
  }
}

fn Model.filled(self, take row: Row, rows: [Row]) -> Row {
  last = @history.last_where(accepted => accepted.address == row.address)?.what
  match (row.part.kind, last) {
    (:repeat(_), _) => row.value = :items(@items(row.address))
    (:total(names), _) => {
      amounts = names.flat_map(name => {
        rows.filter(other => other.part.name == name and agrees(other, row.within))
      })

      sum = amounts.sum(other => if other.counts { number(other.value) } else { 0 })
      if Int.of(sum) is some(total) {
        row.value = :number(total)
      } else {
        row.problems = [:overflow]
      }
    }
    (:formula(expression), _) => {
      row.value = :number(worked_out(rows, expression, row.within))
    } catch problem {
      row.problems = [problem]
    }
    (:confirmation(names), some(:confirmed(then))) => {
      now = @covered(rows, names, row.within)
      row.is_undone = not are_the_same(then, now)
      for entry in then + now {
        if then.has(entry) != now.has(entry) { row.undone_by.push_unique(entry.0) }
      }

      if not row.is_undone { row.value = :yes_no(true) }
    }
    (:confirmation(_) | :section(_), _) => {}
    (:fact(sort), _) => if @facts_given.last_where(given => given.0 == row.part.name)
        is some((_, value)) {
      if is_of(sort, value) and not (value is :text(text) and is_unseen(text)) { row.value = value }
    }
    (_, some(:answered(value))) if not (value is :text(text) and is_unseen(text)) => {
      row.value = value
      row.problems = broken_limits(row.part.kind, value)
    }
    // This question used to be a repeat.
    _ if not @items(row.address).is_empty() => {
      row.value = :items(@items(row.address))
      row.problems = [:wrong_kind]
    }
    else => {}
  }

  row.counts = row.problems.is_empty()
  row.is_touched = last is not none

  is_blank = row.value is none or row.value == :items([])
  row.is_required = row.part.kind is :fact(_) or holds(rows, row.part.required_when, row.within)
  if is_blank and row.is_required { row.problems.push(:missing) }
  if row.is_undone and not row.is_required { row.problems.push(:undone) }
  row.is_waiting =
    is_blank and is_filled_in(row.part.kind) and (row.is_required or row.is_undone or last is none)

  row
}

pub fn is_unseen(text: Str) -> Bool {
  text.char_list().all(letter => letter.is_space() or is_control_or_ignorable(Int(letter)))
}

// The first row is category Cc, and the others are Unicode's Default_Ignorable_Code_Point.
table is_control_or_ignorable(code: Int) -> Bool {
  0..=0x1f or 0x7f..=0x9f                   => true
  0xad or 0x34f or 0x61c or 0x115f..=0x1160 => true
  0x17b4..=0x17b5 or 0x180b..=0x180f        => true
  0x200b..=0x200f or 0x202a..=0x202e or 0x2060..=0x206f => true
  0x3164 or 0xfe00..=0xfe0f or 0xfeff or 0xffa0 or 0xfff0..=0xfff8 => true
  0x1bca0..=0x1bca3 or 0x1d173..=0x1d17a or 0xe0000..=0xe0fff => true
  else                                      => false
}

fn broken_limits(kind: Kind, value: Value) -> List<Problem> {
  if not takes(kind, value) { return [:wrong_kind] }

  var problems = List<Problem>()
  if kind is :number(limits) and value is :number(given) {
    if limits.min is some(least) and given < least { problems.push(:too_small(least)) }
    if limits.max is some(most) and given > most { problems.push(:too_large(most)) }
  }

  if kind is :text(limits) and limits.max_length is some(most) and value is :text(text) {
    if text.char_list().size > most { problems.push(:too_long(most)) }
  }

  if kind is :choice(options) and value is :text(text) and not options.has(text) {
    problems.push(:not_an_option)
  }

  problems
}

// Returns false if the row is in another item of one of these repeats.
fn agrees(row: Row, within: [(Text, ItemId)]) -> Bool {
  row.within.all(theirs => within.all(ours => ours.0 != theirs.0 or ours.1 == theirs.1))
}

pub fn Model.covered(
  self,
  rows: [Row],
  named: [Text],
  within: [(Text, ItemId)],
) -> List<(Address, Value)> {
  var names = copy named
  name_what_others_cover(@parts, false, edit names)
  rows.filter_map(row => {
    is_named = names.has(row.part.name) or row.groups.any(group => names.has(group))
    if is_named and agrees(row, within) { (row.address, try row.value) } else { none }
  })
}

// A confirmation only names earlier parts, so one pass from the bottom up finds every remove.
fn name_what_others_cover(parts: [Part], are_covered: Bool, edit names: List<Text>) {
  for part in reverse parts {
    is_covered = are_covered or names.has(part.name)
    match part.kind {
      :section(inner) | :repeat(inner) => name_what_others_cover(inner, is_covered, edit names)
      :confirmation(others) if is_covered => names.extend(others)
      else => {}
    }
  }
}

pub fn are_the_same(then: [(Address, Value)], now: [(Address, Value)]) -> Bool {
  then.all(entry => now.has(entry)) and now.all(entry => then.has(entry))
}

fn value_of(rows: [Row], name: Str, within: [(Text, ItemId)]) -> Value? {
  row = try rows.first_where(row => row.part.name == name and agrees(row, within))
  if row.counts { row.value } else { none }
}

// A date comes to a number such as 20270102, which puts dates in order.
fn number(value: Value?) -> i128 {
  match value {
    some(:number(number)) => number
    some(:date(date)) => Int(date.year) * 10_000 + Int(date.month) * 100 + Int(date.day)
    some(:items(items)) => items.size
    else => 0
  }
}

fn holds(rows: [Row], condition: Condition, within: List<(Text, ItemId)>) -> Bool {
  match condition {
    :always => true
    :never => false
    :is_answered(name) => value_of(rows, name, within) is some(value) and value != :items([])
    :compare(name, relation, value) => compares(value_of(rows, name, within), relation, value)
    :compare_answers(left, relation, right) => {
      compares(value_of(rows, left, within), relation, value_of(rows, right, within))
    }
    :all_of(list) => list.count(inner => holds(rows, inner, within)) == list.size
    :any_of(list) => list.count(inner => holds(rows, inner, within)) > 0
    :none_of(list) => list.count(inner => holds(rows, inner, within)) == 0
    :any_item(name, inner) => {
      some(:items(items)) = value_of(rows, name, within) else return false
      items.any(item => holds(rows, inner, copy within + [(name, item)]))
    }
  }
}

fn pieces_of(condition: Condition) -> List<Condition> {
  match condition {
    :all_of(list) | :any_of(list) | :none_of(list) => list.flat_map(pieces_of)
    :any_item(_, inner) => pieces_of(inner)
    else => [condition]
  }
}

fn compares(left: Value?, relation: Relation, right: Value?) -> Bool {
  if left is none or right is none { return false }
  if left is some(:text(_) | :yes_no(_)) { return (left == right) == (relation == :equals) }
  difference = number(left) - number(right)
  match relation {
    :equals => difference == 0
    :differs => difference != 0
    :below => difference < 0
    :at_most => difference <= 0
    :above => difference > 0
    :at_least => difference >= 0
  }
}

fn worked_out(rows: [Row], expression: Expression, within: List<(Text, ItemId)>) -> Int
    fails Problem {
  exact: i128 = match expression {
    :number(given) => given
    :part(name) => number(value_of(rows, name, within) else fail :needs(name))
    :if_else(condition, a, b) =>
      worked_out(rows, if holds(rows, condition, within) { a } else { b }, within)
    :days(from, to) | :years(from, to) => {
      some(:date(start)) = value_of(rows, from, within) else fail :needs(from)
      some(:date(end)) = value_of(rows, to, within) else fail :needs(to)
      if expression is :days(_, _) {
        Int(end.day_number()) - start.day_number()
      } else {
        anniversaries(start, end)
      }
    }
    :plus(a, b) | :minus(a, b) | :times(a, b) | :least(a, b) | :greatest(a, b) | :divide(a, b) => {
      left = i128(worked_out(rows, a, within))
      right = i128(worked_out(rows, b, within))
      match expression {
        :plus(_, _) => left + right
        :minus(_, _) => left - right
        :times(_, _) => left * right
        :least(_, _) => if left < right { left } else { right }
        :greatest(_, _) => if left > right { left } else { right }
        else => if right == 0 { fail :divided_by_zero } else { nearest(left, right) }
      }
    }
  }

  Int.of(exact) else fail :overflow
}

// Tries the whole numbers around the quotient. Of two that are as near, it takes the larger in
// size.
pub fn nearest(a: i128, b: i128) -> i128 {
  around = [a / b - 1, a / b, a / b + 1]
  around.min_by(each => (distance(each * b, a), -distance(each, 0))) else panic("there are three")
}

fn distance(a: i128, b: i128) -> i128 { max(a - b, b - a) }

pub fn anniversaries(from: time.Date, to: time.Date) -> Int {
  if to < from { return -anniversaries(to, from) }
  year = to.year
  latest = time.Date.of(year, from.month, from.day) else time.Date { year, month: 3, day: 1 }
  Int(year) - from.year - if latest <= to { 0 } else { 1 }
}
