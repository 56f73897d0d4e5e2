import /answer { Address, ItemId, Value }
import /claimform { FormState }
import /definition { NumberLimits, Part }
import /draft { Draft }
import /form { Form }
import ./helpers {
  amount, any_text, at, confirm, errors, field_at, is_shown, is_yes, only_if, optional, required,
  start, value_at,
}

fn at_ids(name: Str, ids: [Int]) -> Address { at(name, ids.map(id => ItemId(id))) }

fn listing(ids: [Int]) -> Value { :items(ids.map(id => ItemId(id))) }

fn rooms() -> Form {
  Form([
    optional("rooms", :repeat([
      required("room", any_text),
      optional("goods", :repeat([required("cost", amount)])),
      optional("subtotal", :total(["cost"])),
    ])),
    optional("all", :total(["subtotal"])),
  ])
}

// The hall is item 1, and its goods are 2 and 3.
fn furnished_hall() -> FormState {
  var state = FormState(rooms())
  hall = state.add_item(at("rooms"))
  state.answer(at("room", [hall]), :text("hall"))
  for cost in [100, 250] {
    item = state.add_item(at("goods", [hall]))
    state.answer(at("cost", [hall, item]), :number(cost))
  }

  state
}

test "the items inside an item are copied, and can be copied in turn" {
  var state = furnished_hall()
  expect state.copy_item(at("rooms"), ItemId(1)) == ItemId(4)
  expect value_at(state, at("rooms")) == listing([1, 4])
  expect value_at(state, at_ids("room", [4])) == :text("hall")
  expect value_at(state, at_ids("goods", [4])) == listing([5, 6])
  expect value_at(state, at_ids("cost", [4, 5])) == :number(100)
  expect value_at(state, at_ids("cost", [4, 6])) == :number(250)
  expect value_at(state, at("all")) == :number(700)

  expect state.copy_item(at_ids("goods", [4]), ItemId(5)) == ItemId(7)
  expect value_at(state, at_ids("goods", [4])) == listing([5, 7, 6])
  expect value_at(state, at_ids("goods", [1])) == listing([2, 3])
  expect value_at(state, at_ids("subtotal", [4])) == :number(450)
  expect value_at(state, at("all")) == :number(800)
  expect state.view().is_complete and state.view().next is none
}

test "a copy is refused as removing the item would be" {
  var state = furnished_hall()
  _ = state.copy_item(at("rooms"), ItemId(1))
  _ = state.copy_item(at_ids("goods", [4]), ItemId(5))
  before = state.draft()
  expect state.copy_item(at_ids("goods", [1]), ItemId(5)) fails :unknown_item
  expect state.copy_item(at("all"), ItemId(1)) fails :wrong_kind
  expect state.copy_item(at("nope"), ItemId(1)) fails :unknown_name
  expect state.draft() == before
}

test "a copy needs an id for each of its items" {
  var draft = Draft.from_json(furnished_hall().draft())
  left = each(0..=3)
  draft.next_item = Int.max_value() - left
  var state = FormState.resume(rooms(), draft.to_json())
  expect state.copy_item(at("rooms"), ItemId(2)) fails :unknown_item
  if left < 3 {
    expect state.copy_item(at("rooms"), ItemId(1)) fails :no_ids_left
    expect state.draft() == draft.to_json()
  } else {
    expect state.copy_item(at("rooms"), ItemId(1)) == ItemId(draft.next_item)
    expect value_at(FormState.resume(rooms(), state.draft()), at("all")) == :number(700)
    expect state.add_item(at("rooms")) fails :no_ids_left
  }
}

test "ids go by the order on the page, even for items that show nothing, and skip hidden items" {
  var state = start([
    optional("rooms", :repeat([
      optional("has_safe", :yes_no),
      only_if(is_yes("has_safe"), optional("jewels", :repeat([]))),
      optional("contents", :section([optional("goods", :repeat([optional("bits", :repeat([]))]))])),
      optional("doors", :repeat([])),
    ])),
  ])

  hall = state.add_item(at("rooms"))
  _ = state.add_item(at("doors", [hall]))
  desk = state.add_item(at("goods", [hall]))
  lamp = state.add_item(at("goods", [hall]))
  for item in [lamp, desk, desk] { _ = state.add_item(at("bits", [hall, item])) }
  state.answer(at("has_safe", [hall]), :yes_no(true))
  _ = state.add_item(at("jewels", [hall]))
  state.answer(at("has_safe", [hall]), :yes_no(false))

  expect state.copy_item(at("rooms"), hall) == ItemId(9)
  expect value_at(state, at_ids("goods", [9])) == listing([10, 13])
  expect value_at(state, at_ids("bits", [9, 10])) == listing([11, 12])
  expect value_at(state, at_ids("bits", [9, 13])) == listing([14])
  expect value_at(state, at_ids("doors", [9])) == listing([15])
  expect state.add_item(at("rooms")) == ItemId(16)

  state.answer(at_ids("has_safe", [9]), :yes_no(true))
  expect value_at(state, at_ids("jewels", [9])) == listing([])
  expect state.view().next == at_ids("jewels", [9])
}

test "a copy has what's skipped and what's outside its limits, but not what's hidden" {
  var state = start([
    required("damaged", :yes_no),
    only_if(
      is_yes("damaged"),
      optional("goods", :repeat([
        required("electric", :yes_no),
        only_if(is_yes("electric"), required("serial", any_text)),
        optional("note", any_text),
        optional("cost", :number(NumberLimits { min: 1 })),
      ])),
    ),
  ])

  state.answer(at("damaged"), :yes_no(true))
  lamp = state.add_item(at("goods"))
  state.answer(at("electric", [lamp]), :yes_no(true))
  state.answer(at("serial", [lamp]), :text("X1"))
  state.answer(at("cost", [lamp]), :number(0))
  state.skip(at("note", [lamp]))
  state.answer(at("electric", [lamp]), :yes_no(false))
  twin = state.copy_item(at("goods"), lamp)
  expect value_at(state, at("electric", [twin])) == :yes_no(false)
  expect value_at(state, at("cost", [twin])) == :number(0)
  expect errors(state) == [(at("cost", [lamp]), :too_small(1)), (at("cost", [twin]), :too_small(1))]
  expect state.view().next is none

  for item in [lamp, twin] { state.answer(at("electric", [item]), :yes_no(true)) }
  expect value_at(state, at("serial", [lamp])) == :text("X1")
  serial = field_at(state, at("serial", [twin]))
  expect serial.value is none and serial.problems == [:missing]
  expect state.view().next == serial.address

  state.answer(at("damaged"), :yes_no(false))
  expect state.copy_item(at("goods"), lamp) fails :hidden
}

test "blank text and a repeat that was emptied are skipped in a copy" {
  var state = start([
    optional("rooms", :repeat([
      optional("note", any_text),
      optional("goods", :repeat([])),
      optional("size", amount),
    ])),
  ])

  expect state.add_item(at("rooms")) == ItemId(1)
  state.answer(at_ids("note", [1]), :text(" "))
  expect state.add_item(at_ids("goods", [1])) == ItemId(2)
  state.remove_item(at_ids("goods", [1]), ItemId(2))
  expect state.copy_item(at("rooms"), ItemId(1)) == ItemId(3)
  expect state.view().next == at_ids("size", [1])

  state.skip(at_ids("size", [1]))
  expect state.view().next == at_ids("size", [3])
}

test "a copy's confirmation is still to be asked, unless the original's was skipped" {
  var state = start([
    optional("goods", :repeat([
      optional("cost", amount),
      optional("checked", :confirmation(each<List<Text>>(["cost"], []))),
    ])),
  ])

  sofa = state.add_item(at("goods"))
  state.answer(at("cost", [sofa]), :number(900))
  stamp = state.stamp(at("checked", [sofa]))
  state.confirm(at("checked", [sofa]), stamp)
  state.answer(at("cost", [sofa]), :number(each(900, 950)))
  original = field_at(state, at("checked", [sofa]))

  twin = state.copy_item(at("goods"), sofa)
  checked = field_at(state, at("checked", [twin]))
  expect checked.value is none and not checked.is_touched and not checked.is_undone()
  expect state.confirm(checked.address, stamp) fails :out_of_date
  expect field_at(state, original.address) == original

  state.skip(checked.address)
  third = state.copy_item(at("goods"), twin)
  expect field_at(state, at("checked", [third])).is_touched
}

test "an answer that waits on a confirmation is there once the copy is confirmed" {
  var state = start([
    optional("goods", :repeat([
      required("checked", :confirmation([])),
      only_if(is_yes("checked"), required("payee", any_text)),
    ])),
  ])

  sofa = state.add_item(at("goods"))
  confirm(edit state, at("checked", [sofa]))
  state.answer(at("payee", [sofa]), :text("Ann"))
  twin = state.copy_item(at("goods"), sofa)
  expect not is_shown(state, at("payee", [twin])) and state.view().next == at("checked", [twin])

  confirm(edit state, at("checked", [twin]))
  expect value_at(state, at("payee", [twin])) == :text("Ann") and state.view().is_complete
}

test "what was stored for a part of another kind isn't copied unseen, or shared" {
  inner: List<Part> = [optional("room", each(:repeat([]), :total([]))), optional("goods", amount)]
  changed = Form([optional("rooms", :repeat(inner))])
  var state = FormState.resume(changed, furnished_hall().draft())
  twin = state.copy_item(at("rooms"), ItemId(1))
  expect errors(state) == [(at_ids("goods", [1]), :wrong_kind)]
  expect state.view().next == at("goods", [twin])

  state = FormState.resume(rooms(), state.draft())
  expect value_at(state, at("room", [twin])) is none
  expect value_at(state, at("goods", [twin])) == listing([])
  expect value_at(state, at("all")) == :number(350)
}
