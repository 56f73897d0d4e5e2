// Works out what's payable, with facts, formulas, a total and a confirmation in one form.

import /answer { ItemId }
import /claimform { FormState }
import /form { Form }
import ./helpers { at, confirm, date, errors, field_at, submitted, value_at }

const settlement_json = `
  [
    {"name": "today", "kind": {"fact": "date"}},
    {"name": "excess", "kind": {"fact": "number"}},
    {"name": "limit", "kind": {"fact": "number"}},
    {"name": "happened_on", "kind": "date", "required_when": "always"},
    {"name": "goods", "kind": {"repeat": [
      {"name": "quantity", "kind": {"number": {"min": 1}}, "required_when": "always"},
      {"name": "price", "kind": {"number": {}}, "required_when": "always"},
      {"name": "bought_on", "kind": "date", "required_when": "always"},
      {"name": "worth", "kind": {"formula": {"least": [
        {"number": 150000},
        {"divide": [
          {"times": [
            {"times": [{"part": "quantity"}, {"part": "price"}]},
            {"greatest": [
              {"number": 20},
              {"minus": [
                {"number": 100},
                {"times": [{"number": 10}, {"years": ["bought_on", "happened_on"]}]}
              ]}
            ]}
          ]},
          {"number": 100}
        ]}
      ]}}}
    ]}},
    {"name": "claimed", "kind": {"total": ["worth"]}},
    {"name": "payable", "kind": {"formula": {"least": [
      {"part": "limit"},
      {"greatest": [{"number": 0}, {"minus": [{"part": "claimed"}, {"part": "excess"}]}]}
    ]}}},
    {"name": "ok", "kind": {"confirmation": ["goods", "payable"]}, "required_when": "always"}
  ]
  `

const first = ItemId(1)
const second = ItemId(2)
const third = ItemId(3)

fn settlement() -> Form { Form.from_json(settlement_json) }

fn add_goods(edit state: FormState, quantity: Int, price: Int, bought_on: Str) {
  item = state.add_item(at("goods"))
  state.answer(at("quantity", [item]), :number(quantity))
  state.answer(at("price", [item]), :number(price))
  state.answer(at("bought_on", [item]), date(bought_on))
}

// Returns a settlement that has been confirmed, saved and resumed.
fn confirmed() -> FormState {
  var state = FormState(settlement())
  state.give_fact(at("today"), date("2027-01-06"))
  state.give_fact(at("excess"), :number(25000))
  state.give_fact(at("limit"), :number(500000))
  state.answer(at("happened_on"), date("2027-01-02"))
  add_goods(edit state, 3, 3335, "2024-01-02")
  add_goods(edit state, 1, 240000, "2026-01-03")
  confirm(edit state, at("ok"))
  FormState.resume(settlement(), state.draft())
}

test "a new settlement waits for its facts, and asks the person for none of them" {
  var state = FormState(settlement())
  expect state.view().next == at("happened_on")
  expect errors(state) == [
    (at("today"), :missing),
    (at("excess"), :missing),
    (at("limit"), :missing),
    (at("happened_on"), :missing),
    (at("payable"), :needs("limit")),
    (at("ok"), :missing),
  ]

  before = state.draft()
  for name in ["excess", "payable"] {
    expect state.answer(at(name), :number(0)) fails :wrong_kind
    expect state.skip(at(name)) fails :wrong_kind
  }

  expect state.give_fact(at("excess"), date("2027-01-02")) fails :wrong_kind
  expect state.give_fact(at("happened_on"), date("2027-01-02")) fails :wrong_kind
  expect state.draft() == before
}

test "the facts and the amounts that are worked out are submitted" {
  entries = submitted(confirmed())
  expect entries.has((at("worth", [first]), :number(7004)))
  expect entries.has((at("worth", [second]), :number(150000)))
  expect entries.has((at("claimed"), :number(157004)))
  expect entries.has((at("payable"), :number(132004)))
  expect entries.has((at("today"), date("2027-01-06")))
  expect entries.has((at("excess"), :number(25000)))
  expect entries.has((at("limit"), :number(500000)))
}

test "a new fact undoes a confirmation just if it changes what that covers" {
  var state = confirmed()
  stamp = state.stamp(at("ok"))
  state.give_fact(at("today"), date("2027-01-07"))
  expect value_at(state, at("ok")) == :yes_no(true)

  state.give_fact(at("excess"), :number(30000))
  expect value_at(state, at("payable")) == :number(127004)
  expect field_at(state, at("ok")).undone_by == [at("payable")]
  expect state.confirm(at("ok"), stamp) fails :out_of_date

  state.give_fact(at("excess"), :number(200000))
  expect value_at(state, at("payable")) == :number(0)

  state.give_fact(at("excess"), :number(25000))
  expect value_at(state, at("ok")) == :yes_no(true)
}

test "an item that can't be worked out has an error, and is left out of the total" {
  var state = confirmed()
  state.answer(at("quantity", [first]), :number(0))
  expect errors(state) == [
    (at("quantity", [first]), :too_small(1)),
    (at("worth", [first]), :needs("quantity")),
    (at("ok"), :missing),
  ]
  expect value_at(state, at("claimed")) == :number(150000)
  expect value_at(state, at("payable")) == :number(125000)

  state.remove_item(at("goods"), first)
  expect value_at(state, at("worth", [second])) == :number(150000)
  expect errors(state) == [(at("ok"), :missing)]
}

test "a copy is worked out and counted like any other item" {
  var state = confirmed()
  expect state.copy_item(at("goods"), first) == third
  expect value_at(state, at("goods")) == :items([first, third, second])
  expect value_at(state, at("quantity", [third])) == :number(3)
  expect value_at(state, at("price", [third])) == :number(3335)
  expect value_at(state, at("bought_on", [third])) == date("2024-01-02")
  expect value_at(state, at("worth", [third])) == :number(7004)
  expect value_at(state, at("claimed")) == :number(164008)
  expect value_at(state, at("payable")) == :number(139008)
  expect state.view().undone == [at("ok")]
}

test "a copy changes by itself, and outlasts its original" {
  var state = confirmed()
  _ = state.copy_item(at("goods"), first)
  state.answer(at("quantity", [third]), :number(1))
  expect value_at(state, at("worth", [third])) == :number(2335)
  expect value_at(state, at("worth", [first])) == :number(7004)
  expect value_at(state, at("claimed")) == :number(159339)

  state.remove_item(at("goods"), first)
  state = FormState.resume(settlement(), state.draft())
  expect value_at(state, at("goods")) == :items([third, second])
  expect value_at(state, at("price", [third])) == :number(3335)
  expect value_at(state, at("claimed")) == :number(152335)
  expect state.copy_item(at("goods"), first) fails :unknown_item
  expect state.add_item(at("goods")) == ItemId(4)
}
