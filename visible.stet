// The fields that have been found to apply so far, and the ways to look them up. Conditions,
// checks, totals, formulas and snapshots read these and never the stored answers, so nothing that's
// hidden can reach them.

import ./answer { Address, ItemId, Value }
import ./field { Field, Problem }
import ./form { Nodes }
import ./proofs/confirming { items_are_listed }
import ./rules/applies { are_nested, has_each_once }
import ./rules/conditions { field_named, is_meant, value_named }
import ./rules/distinct { are_distinct }
import ./rules/reach { Place, fits_its_part }
import ./scope { Scope }

pub type Visible { pub readonly fields: List<Field>, positions: Map<Address, Size> }
  claim every address, position in @positions {
    @fields.get(position) is some(field) and field.address == address
  }
  claim every at, field in @fields { @positions.get(field.address) is some(last) and at <= last }

// Returns true if each field belongs to a part among these.
pub spec fn Visible.fits(self, nodes: Nodes) -> Bool {
  every field in @fields { fits_its_part(nodes, field) }
}

pub fn Visible.new() -> Visible { Visible { fields: [], positions: Map() } }

pub fn Visible.add(edit self, take field: Field) {
  @positions[field.address] = @fields.size
  @fields.push(field)
}

pub fn Visible.add_problems_to_last(edit self, take problems: List<Problem>) {
  require not @fields.is_empty()

  @fields[@fields.size - 1].problems.append(problems)
}

pub fn Visible.into_fields(take self) -> List<Field> { take @fields }

pub fn Visible.get(self, address: Address) -> read Field? {
  from self

  @fields[try @positions.get(address)]
}

// Returns the value that later parts go by.
pub fn Visible.value_at(self, address: Address) -> read Value? {
  from self

  (try @get(address)).usable_value()
}

pub fn Visible.value(self, name: Str, scope: Scope) -> read Value? {
  from self
  proved require @fits(scope.form.outline()), scope.reaches(name)
  claim result == value_named(scope.form.outline(), @fields, name, scope.place())

  (try @field(name, scope)).usable_value()
}

// Returns the named part's field in the scope's own items, or none if that's hidden.
pub fn Visible.field(self, name: Str, scope: Scope) -> read Field? {
  from self
  proved require @fits(scope.form.outline()), scope.reaches(name)
  claim result == field_named(scope.form.outline(), @fields, name, scope.place())

  @get(scope.address_of(name))
}

// Returns the part's address in each visible item, except that it keeps to the scope's own items.
pub fn Visible.addresses_of(self, name: Str, scope: Scope) -> List<Address> {
  spec nodes = scope.form.outline()
  proved require nodes.has(name), are_nested(scope.form, @fields)
  claim if @fits(nodes) { are_distinct(result) }
  claim every address in result { is_meant(nodes, address, name, scope.place()) }
  claim every field in @fields {
    if is_meant(nodes, field.address, name, scope.place()) { result.has(field.address) }
  }

  var paths: List<List<ItemId>> = [[]]
  repeats = scope.form.repeats_around(name)
  for depth, repeat in repeats {
    invariant if @fits(nodes) { are_distinct(paths) }
    invariant every path in paths {
      path.size == depth
        and scope.place().agrees_with(Place { repeats: repeats[..depth], items: path })
    }

    invariant every field in @fields {
      if is_meant(nodes, field.address, name, scope.place()) {
        paths.has(field.address.items[..depth])
      }
    }

    spec outer = paths
    if scope.item_of(repeat) is some(item) {
      for edit path in paths { path.push(item) }
      prove paths.size == outer.size
        and every at in 0..outer.size { paths[at] == outer[at] + [item] }
      prove every field in @fields {
        if is_meant(nodes, field.address, name, scope.place()) {
          field.address.items[..depth + 1] == field.address.items[..depth] + [item]
        }
      }
    } else {
      paths = @paths_inside(repeat, paths)
      prove every field in @fields {
        if is_meant(nodes, field.address, name, scope.place()) {
          paths.has(field.address.items[..depth + 1])
        }
      } by {
        items_are_listed(scope.form, @fields, field, depth)
        prove field.address.items[..depth + 1]
          == field.address.items[..depth] + [field.address.items[depth]]
      }
    }
  }

  paths.map(items => Address { name, items })
}

// Returns each path with each item of the repeat that it leads to.
fn Visible.paths_inside(self, repeat: Str, paths: [List<ItemId>]) -> List<List<ItemId>> {
  spec has_no_twins = are_distinct(paths) and every field in @fields { are_distinct(field.items()) }
  proved require has_each_once(@fields)
  claim if has_no_twins { are_distinct(result) }
  claim @are_paths_inside(result, repeat, paths)

  var longer = List<List<ItemId>>()
  for at, path in paths {
    invariant @are_paths_inside(longer, repeat, paths[..at])

    field = @get(Address { name: repeat, items: path }) else continue
    more = field.items().map(item => path + [item])

    longer.append(more)
  }

  longer
}

spec fn Visible.are_paths_inside(
  self,
  longer: [[ItemId]],
  repeat: Text,
  paths: [[ItemId]],
) -> Bool {
  every path in longer { path.size > 0 and paths.has(path[..path.size - 1]) }
    and every field in @fields {
      if field.address.name == repeat and paths.has(field.address.items) {
        every item in field.items() { longer.has(field.address.items + [item]) }
      }
    }
}
