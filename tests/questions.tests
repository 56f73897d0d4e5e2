import /answer { Value }
import /definition { NumberLimits, TextLimits }
import /form { BadDefinition, Form }
import /view { Incomplete }
import ./helpers { amount, any_text, at, errors, optional, required, start, submitted, value_at }
import ./model { is_unseen }

test "a form with no other errors is complete once its required questions are answered" {
  var state = start([required("name", any_text), optional("phone", any_text)])
  expect errors(state) == [(at("name"), :missing)] and not state.view().is_complete
  expect state.submission() fails Incomplete { errors: [_] }

  state.answer(at("name"), :text("Ann"))
  expect state.view().is_complete
  expect submitted(state) == [(at("name"), :text("Ann"))]
}

test "no and zero are answers, and whitespace isn't" {
  var state =
    start([required("hurt", :yes_no), required("cost", amount), required("why", any_text)])
  state.answer(at("hurt"), :yes_no(false))
  state.answer(at("cost"), :number(0))
  state.answer(at("why"), :text(each("", " \t\n", "\u{a0}\u{3000}")))
  expect errors(state) == [(at("why"), :missing)]
}

test "a character is blank just if it's whitespace, a control or ignorable" {
  for code in 0..=0x10_ffff {
    letter = Char.of(u32(code)) else continue
    text = "{letter}"
    expect (code, Value.text(text).is_blank()) == (code, is_unseen(text))
  }
}

test "text is blank just if none of it can be seen, and is otherwise kept as given" (text: Text) {
  var state = start([optional("why", any_text)])
  state.answer(at("why"), :text(text))
  expect value_at(state, at("why")) == if is_unseen(text) { none } else { :text(text) }
}

test "the next question passes over an optional one that was skipped, but not a required one" {
  var state = start([optional("phone", any_text), required("name", any_text)])
  expect state.view().next == at("phone")
  state.skip(at("phone"))
  state.skip(at("name"))
  expect state.view().next == at("name")
  state.answer(at("name"), :text("Ann"))
  expect state.view().next is none
}

test "skipping a question erases its answer" {
  var state = start([required("name", any_text)])
  state.answer(at("name"), :text("Ann"))
  state.skip(at("name"))
  expect value_at(state, at("name")) is none and not state.view().is_complete
}

test "an answer outside its limits is kept, and is an error even if the question is optional" {
  var state = start([
    optional("age", :number(NumberLimits { min: 18, max: 120 })),
    optional("initials", :text(TextLimits { max_length: 2 })),
    optional("cause", :choice(["fire", "theft"])),
  ])

  state.answer(at("age"), :number(17))
  state.answer(at("initials"), :text("ABC"))
  state.answer(at("cause"), :text("Fire"))
  expect value_at(state, at("age")) == :number(17)
  expect errors(state)
    == [(at("age"), :too_small(18)), (at("initials"), :too_long(2)), (at("cause"), :not_an_option)]

  state.answer(at("age"), :number(121))
  state.answer(at("initials"), :text("ÅÖ"))
  state.answer(at("cause"), :text("fire"))
  expect errors(state) == [(at("age"), :too_large(120))]

  state.answer(at("age"), :number(each(18, 120)))
  expect state.view().is_complete
}

test "a text's length is its number of code points" {
  var state = start([optional("name", :text(TextLimits { max_length: 3 }))])
  state.answer(at("name"), :text("\u{e9}\u{e9}\u{e9}"))
  expect state.view().is_complete

  state.answer(at("name"), :text("e\u{301}e\u{301}"))
  expect value_at(state, at("name")) == :text("e\u{301}e\u{301}")
  expect errors(state) == [(at("name"), :too_long(3))]
}

test "an edit that fits no question is refused" {
  var state = start([optional("cost", amount)])
  before = state.view()
  expect state.answer(at("price"), :number(1)) fails :unknown_name
  expect state.answer(at("cost"), :text("1")) fails :wrong_kind
  expect state.view() == before
}

test "names have to differ" {
  parts = [optional("cost", amount), optional("cost", any_text)]
  expect Form(parts) fails BadDefinition { part: "cost", flaw: :duplicate_name }
}

test "a question has to allow some answer" {
  part = each(
    optional("q", :choice([])),
    optional("q", :choice(["", " "])),
    optional("q", :choice(["\u{200b}"])),
    optional("q", :number(NumberLimits { min: 2, max: 1 })),
    optional("q", :text(TextLimits { max_length: 0 })),
  )

  expect Form([part]) fails BadDefinition { part: "q", flaw: :unanswerable }
}
