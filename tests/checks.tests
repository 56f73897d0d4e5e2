// A definition's own checks.

import /definition { Condition, TextLimits }
import /form { BadDefinition, Form }
import ./helpers {
  amount, any_text, at, checked, confirm, errors, only_if, optional, required, start,
}

test "a check's error belongs to its own item, and the amount still counts" {
  total = optional("total", :total(["repair"]))
  var state = start([
    optional("goods", :repeat([
      optional("price", amount),
      checked(optional("repair", amount), :compare_answers("repair", :above, "price"), "too much"),
    ])),
    checked(total, :compare("total", :above, :number(100)), "too much"),
  ])

  car = state.add_item(at("goods"))
  bike = state.add_item(at("goods"))
  state.answer(at("repair", [car]), :number(80))
  state.answer(at("repair", [bike]), :number(30))
  state.answer(at("price", [bike]), :number(29))
  expect errors(state)
    == [(at("repair", [bike]), :failed_check("too much")), (at("total"), :failed_check("too much"))]
}

test "a check with no `is_answered` isn't tried on a blank, or on an answer outside its limits" {
  var state = start([checked(optional("cost", amount), :always, "too much")])
  expect errors(state) == []
  state.answer(at("cost"), :number(-1))
  expect errors(state) == [(at("cost"), :too_small(0))]
}

test "a check can limit a repeat's number of items" {
  goods = optional("goods", :repeat([]))
  var state = start([checked(goods, :compare("goods", :above, :number(1)), "too much")])
  _ = state.add_item(at("goods"))
  expect state.view().is_complete
  _ = state.add_item(at("goods"))
  expect errors(state) == [(at("goods"), :failed_check("too much"))]
}

expect Form([checked(optional("s", :section([])), :always, "no")]) fails BadDefinition {
  flaw: :unsuitable("s"),
  ..,
}

test "a check can ask for a phone or an email" {
  neither: Condition = :none_of([:is_answered("phone"), :is_answered("email")])
  email = optional("email", :text(TextLimits { max_length: 5 }))
  var state = start([
    optional("phone", any_text),
    checked(email, neither, "give a phone or an email"),
    checked(optional("fax", any_text), :is_answered("phone"), "isn't needed"),
  ])

  expect errors(state) == [(at("email"), :failed_check("give a phone or an email"))]
  for name in ["phone", "email", "fax"] { state.skip(at(name)) }
  expect errors(state) == [(at("email"), :failed_check("give a phone or an email"))]
  state.answer(at("email"), :text("toolong"))
  expect errors(state) == [(at("email"), :too_long(5))]

  state.skip(at("email"))
  state.answer(at("phone"), :text("555"))
  expect state.view().is_complete
  state.answer(at("fax"), :text("1"))
  expect errors(state) == [(at("fax"), :failed_check("isn't needed"))]
}

fn is_blank(name: Str) -> Condition { :none_of([:is_answered(name)]) }

test "a blank that fails a check is next until it's skipped, and its error stays" {
  var state = start([checked(optional("email", any_text), is_blank("email"), "give an email")])
  expect errors(state) == [(at("email"), :failed_check("give an email"))]
  expect state.view().next == at("email")

  state.skip(at("email"))
  expect errors(state) == [(at("email"), :failed_check("give an email"))]
  expect not state.view().is_complete and state.view().next is none
}

test "a check is tried on a blank wherever its condition asks about it" {
  condition: Condition = each(
    is_blank("note"),
    :all_of([:always, :any_of([:never, is_blank("note")])]),
    :any_item("goods", is_blank("note")),
    :any_of([:always, :is_answered("note")]),
  )

  var state =
    start([optional("goods", :repeat([])), checked(optional("note", any_text), condition, "no")])
  _ = state.add_item(at("goods"))
  state.answer(at("note"), :text(" "))
  expect errors(state) == [(at("note"), :failed_check("no"))]
}

test "only the checks that ask about a blank are tried on it" {
  other: Condition =
    each(:always, is_blank("phone"), :none_of([:compare("cost", :above, :number(0))]))

  cost = checked(checked(optional("cost", amount), other, "other"), is_blank("cost"), "own")
  expect errors(start([optional("phone", any_text), cost])) == [(at("cost"), :failed_check("own"))]
}

test "a check's error comes after any other that the blank has" {
  ok = each(optional("ok", :confirmation(["cost"])), required("ok", :confirmation(["cost"])))
  var state = start([optional("cost", amount), checked(ok, is_blank("ok"), "no")])
  confirm(edit state, at("ok"))
  expect errors(state) == []

  state.answer(at("cost"), :number(1))
  expect errors(state) == [
    (at("ok"), if ok.required_when is :always { :missing } else { :undone }),
    (at("ok"), :failed_check("no")),
  ]
}

test "no check is tried on a hidden question, or on a fact or a formula that has no value" {
  state = start([
    checked(only_if(:never, optional("note", any_text)), is_blank("note"), "no"),
    checked(optional("fee", :fact(:number)), is_blank("fee"), "no"),
    checked(optional("due", :formula(:part("fee"))), is_blank("due"), "no"),
  ])

  expect errors(state) == [(at("fee"), :missing), (at("due"), :needs("fee"))]
}
