// Works out which item's answer a name stands for.

import ./answer { Address, ItemId }
import ./form { Form }

// One item for each of some repeats.
pub type Scope { pub readonly form: read Form, chosen: List<Chosen> }

type Chosen { repeat: Str, item: ItemId }

// Returns the scope of the part at this address, which has the items that the part is inside.
pub fn Scope.at(form: Form, address: Address) -> Scope {
  var chosen = List<Chosen>()
  for depth, repeat in form.repeats_around(address.name) {
    chosen.push(Chosen { repeat, item: address.items[depth] })
  }

  Scope { form, chosen }
}

pub fn Scope.with_item(self, repeat: Str, item: ItemId) -> Scope {
  Scope { form: @form, chosen: @chosen + [Chosen { repeat, item }] }
}

pub fn Scope.address_of(self, name: Str) -> Address {
  items = @form.repeats_around(name).map(repeat => {
    @item_of(repeat) else panic("a checked form only mentions parts that are in reach")
  })

  Address { name, items }
}

pub fn Scope.item_of(self, repeat: Str) -> ItemId? {
  @chosen.first_where(chosen => chosen.repeat == repeat)?.item
}
