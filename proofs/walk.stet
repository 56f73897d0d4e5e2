// Shows that a walk depends only on the answers to the fields that it finds. Two walks that have
// read the same so far are in the same state, and so they go on to the same address.

part of walk

// Returns the walk after so many visits, or none if it doesn't get that far.
spec fn walked(form: Form, answers: Answers, visits: Int) -> Walk? {
  require lists_each_item_once(answers)

  if visits <= 0 { return started(form) }
  walk = try walked(form, answers, visits - 1)
  visited(walk, answers.get(try walk.next))
}

// To a proof, these are none if the call doesn't return.
fn started(form: Form) -> Walk? { Walk.start(form) }

fn visited(walk: Walk, answer: Answer?) -> Walk? {
  from walk
  proved require are_distinct(items_in(answer))

  walk.visit(answer)
}

pub proof fn only_visible_answers_matter(
  form: Form,
  a: Answers,
  b: Answers,
  of_a: [Field],
  of_b: [Field],
) {
  require is_outcome(form, a, of_a), is_outcome(form, b, of_b)
  claim if agree_on(of_a, a, b) { of_a == of_b }

  walks_agree(form, a, b, of_a.size)
  stays_ended(form, b, of_a.size, of_b.size)
  stays_ended(form, b, of_b.size, of_a.size)
}

proof fn walks_agree(form: Form, a: Answers, b: Answers, visits: Int) {
  require lists_each_item_once(a), lists_each_item_once(b)
  claim if walked(form, a, visits) is some(walk) and agree_on(walk.visible.fields, a, b) {
    identical(walked(form, b, visits), some(walk))
  }

  if visits > 0 { walks_agree(form, a, b, visits - 1) }
}

proof fn stays_ended(form: Form, answers: Answers, end: Int, later: Int) {
  require lists_each_item_once(answers)
  claim if 0 <= end < later and walked(form, answers, end) is some(walk) and walk.next is none {
    walked(form, answers, later) is none
  }

  if later > 0 { stays_ended(form, answers, end, later - 1) }
}
