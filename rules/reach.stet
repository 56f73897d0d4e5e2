// Which item's answer a name stands for, in the words that claims use.

import /answer { Address, ItemId, Value }
import /field { Field }
import /form { Nodes }
import ./checked { sort_held, sort_named }
import ./distinct { are_distinct }

// One item for each of some repeats.
pub spec data Place { repeats: [Text], items: [ItemId] }

pub spec fn Place.with_item(self, repeat: Text, item: ItemId) -> Place {
  Place { repeats: @repeats + [repeat], items: @items + [item] }
}

// Returns false if the two are in different items of some repeat.
pub spec fn Place.agrees_with(self, other: Place) -> Bool {
  every i, ours in @repeats {
    every j, theirs in other.repeats { ours != theirs or @items.get(i) == other.items.get(j) }
  }
}

pub spec fn place_of(nodes: Nodes, address: Address) -> Place {
  Place { repeats: repeats_of(nodes, address.name), items: address.items }
}

pub spec fn repeats_of(nodes: Nodes, name: Text) -> [Text] {
  if nodes.get(name) is some(node) { node.repeats } else { [] }
}

// Returns true if the address names a part, and has an item for each repeat around it.
pub spec fn is_address(nodes: Nodes, address: Address) -> Bool {
  nodes.get(address.name) is some(node) and node.repeats.size == address.items.size
}

// Returns the value that conditions, totals and formulas go by. One that's outside its limits
// counts as none.
pub spec fn counted_value(field: Field) -> Value? {
  is_misfit = any problem in field.problems {
    problem is :too_small(_) | :too_large(_) | :too_long(_) | :not_an_option | :wrong_kind
  }

  if is_misfit { none } else { field.value }
}

// Returns true if the field is a part's, has no item twice, and any value that counts is of that
// part's sort.
pub spec fn fits_its_part(nodes: Nodes, field: Field) -> Bool {
  is_address(nodes, field.address)
    and are_distinct(field.items())
    and if counted_value(field) is some(value) {
      sort_named(nodes, field.address.name) == sort_held(value)
    } else {
      true
    }
}
