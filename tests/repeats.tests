import /answer { ItemId }
import /claimform { FormState }
import /definition { Condition }
import /form { BadDefinition, Form }
import ./helpers {
  amount, any_text, at, errors, is_shown, is_yes, only_if, optional, required, start, submitted,
  value_at,
}

fn damaged_goods() -> FormState {
  var state = start([
    required("damaged", :yes_no),
    only_if(
      is_yes("damaged"),
      required("goods", :repeat([
        required("cost", amount),
        optional("electric", :yes_no),
        only_if(is_yes("electric"), required("serial", any_text)),
      ])),
    ),
    only_if(:any_item("goods", is_yes("electric")), optional("surge", :yes_no)),
    only_if(:compare("goods", :equals, :number(2)), optional("pair", :yes_no)),
  ])

  state.answer(at("damaged"), :yes_no(true))
  state
}

test "a required repeat needs an item, and each item is asked about in turn" {
  var state = damaged_goods()
  expect errors(state) == [(at("goods"), :missing)] and state.view().next == at("goods")

  sofa = state.add_item(at("goods"))
  lamp = state.add_item(at("goods"))
  expect errors(state) == [(at("cost", [sofa]), :missing), (at("cost", [lamp]), :missing)]
  expect state.view().next == at("cost", [sofa]) and is_shown(state, at("pair"))

  state.answer(at("cost", [lamp]), :number(20))
  state.answer(at("cost", [sofa]), :number(900))
  expect submitted(state) == [
    (at("damaged"), :yes_no(true)),
    (at("goods"), :items([sofa, lamp])),
    (at("cost", [sofa]), :number(900)),
    (at("cost", [lamp]), :number(20)),
  ]
}

test "a condition inside an item goes by that item's answers" {
  var state = damaged_goods()
  sofa = state.add_item(at("goods"))
  lamp = state.add_item(at("goods"))
  expect not is_shown(state, at("surge"))

  state.answer(at("electric", [lamp]), :yes_no(true))
  expect is_shown(state, at("serial", [lamp])) and not is_shown(state, at("serial", [sofa]))
  expect is_shown(state, at("surge"))
}

test "removing an item leaves the others their own answers and errors" {
  var state = damaged_goods()
  sofa = state.add_item(at("goods"))
  lamp = state.add_item(at("goods"))
  rug = state.add_item(at("goods"))
  state.answer(at("cost", [sofa]), :number(-1))
  state.answer(at("cost", [lamp]), :number(20))

  state.remove_item(at("goods"), sofa)
  expect value_at(state, at("goods")) == :items([lamp, rug])
  expect value_at(state, at("cost", [lamp])) == :number(20)
  expect errors(state) == [(at("cost", [rug]), :missing)]
}

test "a late edit to a removed item doesn't land on a new one" {
  var state = damaged_goods()
  sofa = state.add_item(at("goods"))
  state.answer(at("cost", [sofa]), :number(900))
  state.remove_item(at("goods"), sofa)

  lamp = state.add_item(at("goods"))
  expect state.answer(at("cost", [sofa]), :number(950)) fails :unknown_item
  expect state.remove_item(at("goods"), sofa) fails :unknown_item
  expect value_at(state, at("cost", [lamp])) is none
}

test "a hidden repeat's items count for nothing, and come back" {
  var state = damaged_goods()
  lamp = state.add_item(at("goods"))
  state.answer(at("electric", [lamp]), :yes_no(true))
  before = state.view()

  state.answer(at("damaged"), :yes_no(false))
  expect state.view().fields.size == 1 and state.view().is_complete
  expect state.answer(at("cost", [lamp]), :number(1)) fails :hidden
  expect state.add_item(at("goods")) fails :hidden
  expect state.remove_item(at("goods"), lamp) fails :hidden

  state.answer(at("damaged"), :yes_no(true))
  expect state.view() == before
}

test "no answer or skip changes a repeat's items, and only a repeat has items" {
  var state = damaged_goods()
  sofa = state.add_item(at("goods"))
  expect state.answer(at("goods"), :items([ItemId(7)])) fails :wrong_kind
  expect state.answer(at("cost", [sofa]), :items([])) fails :wrong_kind
  expect state.skip(at("goods")) fails :has_items
  expect state.add_item(at("damaged")) fails :wrong_kind
  expect state.answer(at("cost"), :number(1)) fails :unknown_item
}

test "an optional repeat is asked next until it's skipped" {
  var state = start([optional("witnesses", :repeat([required("name", any_text)]))])
  expect state.view().next == at("witnesses")
  state.skip(at("witnesses"))
  expect state.view().next is none and submitted(state) == [(at("witnesses"), :items([]))]
}

test "a repeat can be inside another" {
  var state = start([
    optional("rooms", :repeat([
      optional("flooded", :yes_no),
      optional("goods", :repeat([only_if(is_yes("flooded"), required("dried", :yes_no))])),
    ])),
  ])

  hall = state.add_item(at("rooms"))
  cellar = state.add_item(at("rooms"))
  rug = state.add_item(at("goods", [hall]))
  boiler = state.add_item(at("goods", [cellar]))
  state.answer(at("flooded", [cellar]), :yes_no(true))
  expect errors(state) == [(at("dried", [cellar, boiler]), :missing)]
  expect state.remove_item(at("goods", [cellar]), rug) fails :unknown_item
  expect state.skip(at("dried", [hall, boiler])) fails :unknown_item

  state.remove_item(at("rooms"), cellar)
  expect errors(state) == [] and value_at(state, at("goods", [hall])) == :items([rug])
}

test "an item can be compared with the items of an earlier repeat" {
  is_listed: Condition = :any_item("drivers", :compare_answers("driver", :equals, "user"))
  var state = start([
    optional("drivers", :repeat([optional("driver", any_text)])),
    optional("cars", :repeat([
      optional("user", any_text),
      only_if(is_listed, optional("main_user", :yes_no)),
    ])),
  ])

  driver = state.add_item(at("drivers"))
  van = state.add_item(at("cars"))
  cab = state.add_item(at("cars"))
  state.answer(at("driver", [driver]), :text("Ann"))
  state.answer(at("user", [van]), :text("Bo"))
  state.answer(at("user", [cab]), :text("Ann"))
  expect is_shown(state, at("main_user", [cab])) and not is_shown(state, at("main_user", [van]))
}

fn after_goods(condition: Condition) -> Form {
  Form([
    optional("goods", :repeat([optional("electric", :yes_no)])),
    only_if(condition, optional("surge", :yes_no)),
  ])
}

expect after_goods(is_yes("electric")) fails BadDefinition { flaw: :in_repeat("electric"), .. }

test "any_item takes a repeat for which there's no item yet" {
  inner: Condition = :any_item(each("goods", "electric"), :always)
  expect after_goods(:any_item("goods", inner)) fails BadDefinition { flaw: :unsuitable(_), .. }
}
