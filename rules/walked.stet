// What it is to walk through a whole form, in the words that claims use.

part of walk

// Returns true if this is what a whole walk finds.
pub spec fn is_whole_walk(form: Form, answers: Answers, facts: Facts, fields: [Field]) -> Bool {
  opaque

  lists_each_item_once(answers)
    and walked(form, answers, facts, fields.size) is some(walk)
    and walk.next is none
    and walk.visible.fields == fields
}

// Returns the walk after so many visits, or none if it doesn't get that far.
spec fn walked(form: Form, answers: Answers, facts: Facts, visits: Int) -> Walk? {
  require lists_each_item_once(answers)

  if visits <= 0 { return started(form) }
  walk = try walked(form, answers, facts, visits - 1)
  address = try walk.next
  visited(walk, answers.get(address), facts.get(address.name))
}

// To a proof, these are none if the call doesn't return.
fn started(form: Form) -> Walk? { Walk.start(form) }

fn visited(walk: Walk, answer: Answer?, fact: Value?) -> Walk? {
  from walk
  proved require are_distinct(items_in(answer))

  walk.visit(answer, fact)
}
