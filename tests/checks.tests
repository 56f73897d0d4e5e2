// A definition's own checks, on parts that are blank.

import /definition { Check, Condition, Part, TextLimits }
import ./helpers { any_text, at, errors, optional, start }

fn checked(part: Part, fails_when: Condition, message: Str) -> Part {
  Part { ..part, checks: part.checks + [Check { fails_when, message }] }
}

test "a check can ask for a phone or an email" {
  neither: Condition = :none_of([:is_answered("phone"), :is_answered("email")])
  email = optional("email", :text(TextLimits { max_length: 5 }))
  var state = start([
    optional("phone", any_text),
    checked(email, neither, "give a phone or an email"),
    checked(optional("fax", any_text), :is_answered("phone"), "isn't needed"),
  ])

  expect errors(state) == [(at("email"), :failed_check("give a phone or an email"))]
  for name in ["phone", "email", "fax"] { state.skip(at(name)) }
  expect errors(state) == [(at("email"), :failed_check("give a phone or an email"))]
  state.answer(at("email"), :text("toolong"))
  expect errors(state) == [(at("email"), :too_long(5))]

  state.skip(at("email"))
  state.answer(at("phone"), :text("555"))
  expect state.view().is_complete
  state.answer(at("fax"), :text("1"))
  expect errors(state) == [(at("fax"), :failed_check("isn't needed"))]
}
