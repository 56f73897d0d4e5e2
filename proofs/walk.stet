// Shows that a walk depends only on what's stored for the fields that it finds. Two walks that have
// read the same so far are in the same state, and so they go on to the same address.

part of walk

pub proof fn only_visible_answers_matter(
  form: Form,
  a: Answers,
  a_facts: Facts,
  b: Answers,
  b_facts: Facts,
  of_a: [Field],
  of_b: [Field],
) {
  require is_whole_walk(form, a, a_facts, of_a), is_whole_walk(form, b, b_facts, of_b)
  claim if agree_on(of_a, a, b) and agree_on_facts(of_a, a_facts, b_facts) { of_a == of_b }

  walks_agree(form, a, a_facts, b, b_facts, of_a.size)
  stays_ended(form, b, b_facts, of_a.size, of_b.size)
  stays_ended(form, b, b_facts, of_b.size, of_a.size)
}

proof fn walks_agree(
  form: Form,
  a: Answers,
  a_facts: Facts,
  b: Answers,
  b_facts: Facts,
  visits: Int,
) {
  require lists_each_item_once(a), lists_each_item_once(b)
  claim if walked(form, a, a_facts, visits) is some(walk)
      and agree_on(walk.visible.fields, a, b)
      and agree_on_facts(walk.visible.fields, a_facts, b_facts) {
    identical(walked(form, b, b_facts, visits), some(walk))
  }

  if visits > 0 { walks_agree(form, a, a_facts, b, b_facts, visits - 1) }
}

proof fn stays_ended(form: Form, answers: Answers, facts: Facts, end: Int, later: Int) {
  require lists_each_item_once(answers)
  claim if 0 <= end < later
      and walked(form, answers, facts, end) is some(walk)
      and walk.next is none {
    walked(form, answers, facts, later) is none
  }

  if later > 0 { stays_ended(form, answers, facts, end, later - 1) }
}
