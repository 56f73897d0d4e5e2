import /claimform { FormState }
import /definition { NumberLimits, Part }
import /form { BadDefinition, Form }
import ./helpers {
  amount, any_text, at, errors, is_shown, is_yes, only_if, optional, start, submitted, value_at,
}

fn priced_goods() -> FormState {
  start([
    optional("goods", :repeat([
      optional("repair", amount),
      optional("hired", :yes_no),
      only_if(is_yes("hired"), optional("hire", amount)),
      optional("subtotal", :total(["repair", "hire"])),
    ])),
    optional("travel", amount),
    optional("total", :total(["subtotal", "travel"])),
    only_if(:compare("total", :above, :number(100)), optional("assessor", :yes_no)),
  ])
}

test "a total adds up its own item inside a repeat, and every item outside it" {
  var state = priced_goods()
  expect value_at(state, at("total")) == :number(0)

  car = state.add_item(at("goods"))
  bike = state.add_item(at("goods"))
  state.answer(at("repair", [car]), :number(50))
  state.answer(at("repair", [bike]), :number(7))
  state.answer(at("travel"), :number(3))
  expect value_at(state, at("subtotal", [bike])) == :number(7)
  expect submitted(state).has((at("total"), :number(60)))

  state.remove_item(at("goods"), car)
  expect value_at(state, at("total")) == :number(10)
}

test "a hidden amount isn't in a total, or in a condition on one" {
  var state = priced_goods()
  car = state.add_item(at("goods"))
  state.answer(at("hired", [car]), :yes_no(true))
  state.answer(at("hire", [car]), :number(200))
  expect value_at(state, at("total")) == :number(200) and is_shown(state, at("assessor"))

  state.answer(at("hired", [car]), :yes_no(false))
  expect value_at(state, at("total")) == :number(0) and not is_shown(state, at("assessor"))
}

test "an amount outside its limits isn't in a total" {
  var state = priced_goods()
  state.answer(at("travel"), :number(-5))
  expect value_at(state, at("total")) == :number(0) and not state.view().is_complete
}

test "a total can count the items of a repeat, however deep" {
  var state = start([
    optional("rooms", :repeat([optional("goods", :repeat([]))])),
    optional("count", :total(["goods"])),
  ])

  for size in [2, 0, 3] {
    room = state.add_item(at("rooms"))
    for _ in 0..size { _ = state.add_item(at("goods", [room])) }
  }

  expect value_at(state, at("count")) == :number(5)
}

fn with_subtotals(names: List<Text>) -> List<Part> {
  [
    optional("cost", amount),
    optional("a", :total(["cost"])),
    optional("b", :total(["cost"])),
    optional("t", :total(names)),
  ]
}

test "a total can't reach a part by two routes" {
  names: List<Text> = each(["cost", "cost"], ["a", "cost"], ["a", "b"])
  expect Form(with_subtotals(names)) fails BadDefinition { part: "t", flaw: :counted_twice("cost") }
  expect Form(with_subtotals(["a"])) succeeds
}

test "a second route is found however long it is" {
  var parts: List<Part> = [optional("p0", amount)]
  for depth in 1..=100 { parts.push(optional("p{depth}", :total(["p{depth - 1}"]))) }
  parts.push(optional("t", :total(each(["p0", "p100"], ["p100", "p0"]))))
  expect Form(parts) fails BadDefinition { part: "t", flaw: :counted_twice("p0") }
}

test "a total can take one route once for each item" {
  var state = start([
    optional("fee", amount),
    optional("goods", :repeat([
      optional("cost", amount),
      optional("line", :total(["cost", "fee"])),
    ])),
    optional("claimed", :total(["line"])),
  ])

  state.answer(at("fee"), :number(10))
  for cost in [100, 200] {
    item = state.add_item(at("goods"))
    state.answer(at("cost", [item]), :number(cost))
  }

  expect value_at(state, at("claimed")) == :number(320)
}

test "a total that's too large is an error, unless later amounts bring it back" {
  names: List<Text> = ["a", "b", "c"]
  questions = names.map(name => optional(name, :number(NumberLimits {})))
  var state = start(questions + [optional("total", :total(names))])
  state.answer(at("a"), :number(Int.max_value()))
  state.answer(at("b"), :number(1))
  expect errors(state) == [(at("total"), :overflow)] and value_at(state, at("total")) is none

  state.answer(at("c"), :number(-1))
  expect value_at(state, at("total")) == :number(Int.max_value())
}

test "a total that's too large is left out of another total, and is needed by a formula" {
  names: List<Text> = ["a", "b", "c"]
  var state = start(
    names.map(name => optional(name, :number(NumberLimits {}))) + [
      optional("t", :total(["a", "b"])),
      optional("u", :total(["t", "c"])),
      optional("f", :formula(:part("t"))),
    ]
  )

  state.answer(at("a"), :number(9223372036854775807))
  state.answer(at("b"), :number(1))
  state.answer(at("c"), :number(5))
  expect value_at(state, at("t")) is none and value_at(state, at("f")) is none
  expect value_at(state, at("u")) == :number(5)
  expect errors(state) == [(at("t"), :overflow), (at("f"), :needs("t"))]
}

test "a total takes only earlier amounts" {
  note = optional("note", any_text)
  expect Form([note, optional("t", :total(["note"]))]) fails BadDefinition {
    flaw: :unsuitable(_),
    ..,
  }

  expect Form([optional("t", :total(["t"]))]) fails BadDefinition { flaw: :not_earlier(_), .. }
}

test "an item can't depend on the repeat that it's in" {
  goods = optional("goods", :repeat([optional("count", :total(["goods"]))]))
  expect Form([goods]) fails BadDefinition { part: "count", flaw: :not_earlier("goods") }
}
