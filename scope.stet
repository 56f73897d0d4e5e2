// Works out which item's answer a name stands for.

import ./answer { Address, ItemId }
import ./definition { Condition, Expression }
import ./form { Form, Node }
import ./rules/checked { is_checked, is_sound, is_sound_expression }
import ./rules/conditions { is_meant }
import ./rules/distinct { are_distinct }
import ./rules/reach { Place, is_address, place_of, repeats_of }

// One item for each of some repeats.
pub type Scope { pub readonly form: read Form, chosen: List<Chosen> }
  claim are_distinct(@chosen.map(chosen => chosen.repeat))

type Chosen { repeat: Str, item: ItemId }

// Returns the scope of the part at this address, which has the items that the part is inside.
pub fn Scope.at(form: Form, address: Address) -> Scope {
  proved require is_address(form.outline(), address)
  claim identical(result.form, form) and result.place() == place_of(form.outline(), address)

  var chosen = List<Chosen>()
  for depth, repeat in form.repeats_around(address.name) {
    invariant chosen.map(each => each.repeat) == repeats_of(form.outline(), address.name)[..depth]

    chosen.push(Chosen { repeat, item: address.items[depth] })
  }

  Scope { form, chosen }
}

pub fn Scope.with_item(self, repeat: Str, item: ItemId) -> Scope {
  proved require not @place().repeats.has(repeat)
  claim identical(result.form, @form) and result.place() == @place().with_item(repeat, item)

  Scope { form: @form, chosen: @chosen + [Chosen { repeat, item }] }
}

pub fn Scope.address_of(self, name: Str) -> Address {
  proved require @reaches(name)
  claim never panics
  claim result.name == name and is_address(@form.outline(), result)

  // Of all the part's addresses, this is the only one that isn't in some other item.
  claim @place().agrees_with(place_of(@form.outline(), result))
  claim every other: Address {
    if is_address(@form.outline(), other) and is_meant(@form.outline(), other, name, @place()) {
      other == result
    }
  }

  items = @form.repeats_around(name).map(repeat => {
    @item_of(repeat) else panic("a checked form only mentions parts that are in reach")
  })

  Address { name, items }
}

pub fn Scope.item_of(self, repeat: Str) -> ItemId? {
  claim (result is not none) == @place().repeats.has(repeat)
  claim every at, each in @place().repeats { each != repeat or result == @place().items[at] }

  @chosen.first_where(chosen => chosen.repeat == repeat)?.item
}

pub spec fn Scope.place(self) -> Place {
  Place { repeats: @chosen.map(chosen => chosen.repeat), items: @chosen.map(chosen => chosen.item) }
}

// Returns true if the form has this part, and the scope has an item for each repeat around it.
pub spec fn Scope.reaches(self, name: Text) -> Bool {
  @form.outline().get(name) is some(node)
    and every repeat in node.repeats { @place().repeats.has(repeat) }
}

// Returns true if the condition was checked for a scope like this, at whatever point in the form.
pub spec fn Scope.suits(self, condition: Condition) -> Bool {
  any limit: Limit {
    is_sound(@form.outline(), condition, @place().repeats, limit.position)
  }
}

pub spec fn Scope.suits_expression(self, expression: Expression) -> Bool {
  any limit: Limit {
    is_sound_expression(@form.outline(), expression, @place().repeats, limit.position)
  }
}

// Stands for a point in the form, with no bound on its position.
pub spec data Limit { position: Int }

// A part's own conditions suit its scope, and so does its formula.
pub proof fn suits_own_conditions(scope: Scope, node: Node) {
  require is_checked(scope.form.outline(), node), scope.place().repeats == node.repeats
  claim scope.suits(node.part.shown_when) and scope.suits(node.part.required_when)
  claim every check in node.part.checks { scope.suits(check.fails_when) }
  claim if node.part.kind is :formula(expression) { scope.suits_expression(expression) }
}
