# claimform

The live answers to a form with conditional and repeating sections, as a library for Rust. Your
service keeps the pages and the drafts, and passes on the form's definition, its own facts and each
edit. The library says which questions apply, which are required, what the amounts come to, which
confirmations have been undone, what to ask next and what to submit. It remembers hidden answers,
and keeps them out of all that.

## Using it
Build the crate, and add `stet_claimform = { path = "dist/rust" }` to your dependencies:

    stet release --lib rust claimform.stet -o dist/rust

```rust
use stet_claimform::{Address, Form, FormState, Value};

fn main() -> Result<(), Box<dyn std::error::Error>> {
    let form = Form::from_json(
        r#"[
          {"name": "damaged", "kind": "yes_no", "required_when": "always"},
          {
            "name": "goods",
            "shown_when": {"compare": ["damaged", "equals", {"yes_no": true}]},
            "kind": {"repeat": [
              {"name": "cost", "kind": {"number": {"min": 0}}, "required_when": "always"}
            ]}
          },
          {"name": "total", "kind": {"total": ["cost"]}}
        ]"#,
    )?;
    let damaged = Address { name: "damaged".into(), items: vec![] };
    let goods = Address { name: "goods".into(), items: vec![] };

    let mut state = FormState::new(&form)?;
    state.answer(&damaged, &Value::YesNo(true))?;
    let cost = Address { name: "cost".into(), items: vec![state.add_item(&goods)?] };
    assert_eq!(state.view()?.next, Some(cost.clone()));
    state.answer(&cost, &Value::Number(900))?;

    // Hidden, the cost is out of the total. It's still in the draft, and it comes back.
    state.answer(&damaged, &Value::YesNo(false))?;
    assert_eq!(state.submission()?.last().unwrap().value, Value::Number(0));
    let mut state = FormState::resume(&form, &state.draft()?)?;
    state.answer(&damaged, &Value::YesNo(true))?;
    assert_eq!(state.submission()?.last().unwrap().value, Value::Number(900));
    Ok(())
}
```

| Call | What it does |
|-|-|
| `Form::from_json`, `Form::new` | Checks a definition, given as JSON or as `Part` values |
| `FormState::new`, `resume`, `draft` | Starts, restores and saves one person's answers |
| `answer`, `skip`, `confirm`, `add_item`, `remove_item` | Makes an edit, or returns a `Refusal` |
| `copy_item` | Puts a copy of an item straight after it and returns its id, or returns a `Refusal` |
| `give_fact` | Gives or replaces a fact, or returns a `Refusal` |
| `stamp` | Returns the text that `confirm` needs for a visible confirmation, or a `Refusal` |
| `view` | Returns the visible `fields`, the `errors`, the `undone` confirmations, the `next` question and `is_complete` |
| `submission` | Returns the visible values in order, or the errors if the form isn't complete |

An `Address` is a part's name and the ids of the items that it's in. Put those ids in your pages,
and not positions. Lock a draft from when you load it until you've saved it, as the demo does.
Otherwise two requests can give out the same item id, and one's edit is saved over the other's.

A copy starts with the answers, skips and items that are visible in its original, and nothing that's
hidden. Its confirmations have to be given again, since no page has shown it yet. It takes the next
id, and the items inside it take theirs from the top of the page down. It's refused as removing the
item would be, or as `NoIdsLeft` if there are too few ids for them all.

Call `give_fact` only with your service's own values, and never with one from a person's request. A
draft holds the facts, so keep it where the person can't change it. The library has no clock, so
give a fact such as today's date again whenever you resume a draft.

When you draw a confirmation, get its `stamp` from the same state as the view, and put it in the
page. Give `confirm` the stamp that the page sends back, and never a fresh one. If the values that
the confirmation covers are no longer the same, it's refused as `OutOfDate`, so draw the page again.

A stamp is 64 hex digits: the SHA-256 digest of the confirmation's address and of the visible values
that it covers. That takes on trust that no two texts with the same digest will ever be found, by
chance or on purpose. It has no key, so it doesn't show who ticked or in which draft, and someone
who has it can test guesses at the values. Keep it as private as the page.

Each call goes over the whole form. An edit and a view of the demo's claim took 0.5 ms with 100
items, 4 ms with 1,000 and 0.8 s with 100,000. It's slower if each item of one repeat has an
`any_item`, a total or a confirmation over another, since that's worked out again for each item.
With an `any_item`, a view took 2 ms with 100 items in each, 0.1 s with 1,000 and 2 s with 4,000.
With a formula in each item, giving a fact and a view took 8 ms with 1,000 and 0.7 s with 100,000.
Copying an item that had 100,000 inside it took 0.2 s.

A stamp and a confirmation take about half as long again as an edit and a view. Each stamp is a call
of its own, so getting one for every item took 20 ms with 100 items and 2 s with 1,000. Checking a
definition follows all of each total's routes, so a chain of totals that each add the one before
took 0.1 s with 1,000 totals and 15 s with 10,000. In a chain of confirmations, each covers all
those before it, so a view with all of them given took 1 ms with 100 and 80 ms with 1,000.

## Defining a form
A definition is a list of parts, in the order that they're asked. Each has a `name` that no other
part has, and a `kind`. It may have a `shown_when`, a `required_when`, and `checks`, each of which
is `{"fails_when": CONDITION, "message": "…"}`.

| Kind | What it is |
|-|-|
| `"yes_no"`, `"date"`, `{"choice": ["a", "b"]}` | A question |
| `{"text": {"max_length": 20}}`, `{"number": {"min": 0, "max": 9}}` | A question, whose limits can be left out. Numbers are whole, so count money in cents |
| `{"section": [PARTS]}` | Parts that are shown or hidden together |
| `{"repeat": [PARTS]}` | Parts that are asked for each item. Repeats can be nested |
| `{"total": [NAMES]}` | A sum over every item, or over its own if it's inside the repeat |
| `{"confirmation": [NAMES]}` | The person's word that those parts, and all inside them, are right |
| `{"fact": SORT}` | A `"number"`, `"date"`, `"text"` or `"yes_no"` that your service gives |
| `{"formula": EXPRESSION}` | A whole number that's worked out, for each item if it's in a repeat |

| Condition | When it holds |
|-|-|
| `"always"`, `"never"` | The defaults for `shown_when` and `required_when` |
| `{"is_answered": NAME}` | That part isn't blank |
| `{"compare": [NAME, RELATION, {"number": 5}]}` | It has that relation to a `number`, `text`, `yes_no` or `date` |
| `{"compare_answers": [NAME, RELATION, NAME]}` | It has that relation to another part |
| `{"all_of": […]}`, `{"any_of": […]}`, `{"none_of": […]}` | All, any or none of these hold |
| `{"any_item": [REPEAT, CONDITION]}` | The condition holds for some item |

The relations are `equals`, `differs`, `below`, `at_most`, `above` and `at_least`. A part can only
mention earlier parts, and a check can also mention its own. A repeat counts as its number of items.

A confirmation that covers another, by name or inside a section or repeat, also covers all that the
other covers, at any remove, as if it had named those parts itself. That goes by the definition, so
it holds even while the other is hidden or hasn't been given.

A visible confirmation that's undone stops submission. Its error is `Missing` if it's required. If
it's optional, the error is `Undone`, until it's given again, skipped or hidden, or the change is
taken back. An optional one that's never been given has no such error, and that goes for one in a
copy. So **require any confirmation that an amount depends on**, or the form can be submitted
without that amount.

A confirmation is yes or blank, and never no. So a `compare` of one with `equals` no or `differs`
yes is refused as `Unsuitable`. To say that `declaration` isn't confirmed, write this, which also
holds while it's hidden or undone:

    {"none_of": [{"compare": ["declaration", "equals", {"yes_no": true}]}]}

A total can name numbers, number facts, totals, formulas and repeats, and leaves out any that has no
value. It may not reach a part by two routes, directly or through other totals, as it would by
naming both a subtotal and a cost inside it. That's refused as `CountedTwice`, which names such a
part. One route may still be taken once for each item, as when each item's subtotal adds the same
fee. A route ends at a formula, which is an amount of its own. So a total may name a cost and the
tax on it, and isn't refused even if the formula only repeats that cost.

Text is blank when each of its characters is whitespace, a control character (Unicode category Cc)
or a Default_Ignorable_Code_Point, such as a zero-width space. That goes for a choice's options too.
Other text is kept exactly as given. Other characters count as answers even if they look empty, as
the blank Braille pattern (U+2800) does.

### Checks and blanks
A check is tried while its part has a value within its limits. One whose condition has an
`is_answered` of its own part, anywhere, is also tried while that part is a blank question or
confirmation, and its error comes after any other that the blank has. So this works on `email`:

    {"fails_when": {"none_of": [{"is_answered": "phone"}, {"is_answered": "email"}]},
     "message": "give a phone or an email"}

Take care that leaving a question blank doesn't get round a check:
- **Any other check is skipped while its part is blank.**
- **A comparison with a blank is false.** A check that fails when `cost` is above an optional
  `valued` passes if `valued` is skipped.
- **A check on facts alone belongs on a fact.** On a question, a deadline would be lost whenever
  that question was blank or hidden.

### Facts and formulas
A fact has to be at the top level, always shown and with no `required_when`, or it's refused as
`Unsuitable`. It's always required, so it's `Missing` while it's not given, is blank text or was
saved as another sort. Any edit of it but `give_fact` is refused as `WrongKind`.

A formula can't be edited or required. Neither kind is ever `next`. Both can have checks and be
named by conditions and confirmations, and both are submitted.

| Expression | Value |
|-|-|
| `{"number": 5}` | That number |
| `{"part": NAME}` | A number question or fact, a total, a formula, or a repeat's number of items |
| `{"plus": [A, B]}`, and `minus`, `times`, `least`, `greatest` | Of two expressions |
| `{"divide": [A, B]}` | A over B, to the nearest whole number, with halves away from zero |
| `{"if": [CONDITION, A, B]}` | A if the condition holds, else B. The other isn't worked out |
| `{"days": [FROM, TO]}`, and `years` | Days or completed years between two named dates |

The anniversary of 29 February is 1 March in other years. If TO is earlier, the dates are swapped
and the result is negated. Names are checked as a condition's are, in both branches of an `if`.

Work goes from left to right, innermost first. At the first step that fails, the formula has no
value and one error, which stops submission:
- `Needs`, which names a part that's hidden, blank, outside its limits or otherwise without a value
- `Overflow`, if the step's result doesn't fit in 64 bits
- `DividedByZero`

So if a part may be hidden or left blank, say what to use in its place:

    {"if": [{"is_answered": "hire"}, {"part": "hire"}, {"number": 0}]}

## The demo
hosts/rust is a small caller that fills in the home insurance claim in home_claim.json. Each run
makes one edit, and keeps the draft in a file. Run it with no arguments to list its commands. It
needs Unix and Rust 1.89, since it locks the draft's folder so that runs take turns.

    cargo build --manifest-path hosts/rust/Cargo.toml
    hosts/rust/target/debug/claim draft.json give date today 2027-01-06
    hosts/rust/target/debug/claim draft.json give number excess 25000
    hosts/rust/target/debug/claim draft.json give number limit 500000
    hosts/rust/target/debug/claim draft.json text cause theft
    hosts/rust/target/debug/claim draft.json add goods
    hosts/rust/target/debug/claim draft.json number cost/1 60000
    hosts/rust/target/debug/claim draft.json copy goods 1
    hosts/rust/target/debug/claim draft.json show
    hosts/rust/target/debug/claim draft.json confirm declaration STAMP

The page that it prints has a line `Stamp: ADDRESS STAMP` for each confirmation. `give` stands in
for the service, and gives the facts. `payable` is `claimed` less `excess`, and at least 0. A claim
can't be submitted if its loss is after `today`, or if `claimed` is above `limit`.

Text is printed as it was given, in quotes. So that it can't fake a line, these alone are escaped:
double quotes, backslashes, control characters, U+2028 to U+202E, and U+2066 to U+2069.

## What's proved
For every form and every state, in each call that returns. The words that the claims use are
defined in rules/, and `stet prove --list-claims` lists the claims.
- **What applies.** A part is in the view, once, exactly when its `shown_when` holds and it's at the
  top of the form, in a visible section or in an item of a visible repeat. It's required exactly
  when it's a fact or its `required_when` holds. Conditions go by the visible values that are within
  their limits.
- **Hidden answers affect nothing.** If two states of a form store the same for their visible
  fields, they have the same view, totals, formulas, errors, stamps and submission.
- **Edits.** An edit is accepted exactly when it suits a visible part, any new items can be given
  ids, and, for `confirm`, the stamp is the current one. A refused edit changes nothing. An accepted
  one stores what it was given. Apart from copying or removing an item, it changes nothing that's
  stored for another part. A visible question shows just what's stored for it, or a blank if that's
  blank. So a hidden answer comes back intact.
- **Items.** Removing an item erases its answers, and leaves every other answer at its own address.
  It doesn't erase them from the snapshot of a confirmation outside the item. A new item has an id
  that this state and the drafts that led to it have never given out. One that's added has no
  answers.
- **Copies.** A copy comes straight after its original, and takes just one new id for itself and one
  for each visible item inside it. It stores just the original's visible answers, skips and items,
  with the items in their order. It leaves out confirmations that were given, and the old items of a
  question that used to be a repeat. Making it changes no other stored answer, and nor does changing
  or removing either item change the other's. All this is about what's stored, and not what's shown:
  an answer that's only shown after a confirmation is hidden in the copy, and out of its totals,
  until the copy is confirmed.
- **Facts.** No edit but `give_fact` sets or changes a fact, and that changes no answer. A fact
  shows just the value that was last given for it, or a blank if that's missing, blank or of another
  sort. No answer affects that value, and it's the one that's submitted.
- **Formulas.** A formula is just what its expression gives in exact arithmetic, from the visible
  values that are within their limits. If a step fails, it has no value, and its one error is that
  of the first such step. Nothing is submitted while a visible formula can't be worked out. The
  claims count days by the day numbers of Stet's own calendar.
- **Totals.** A total is the exact sum of the visible amounts that it names and that are within
  their limits. If that doesn't fit in 64 bits, it has an error and no value, and a total that
  names it leaves it out. No total reaches a part by two routes, directly or through other totals.
  An amount can still be added twice through a formula, or once for each item that adds it.
- **Confirmations.** `confirm` stores a snapshot of every visible value that the confirmation covers,
  directly or through other confirmations, and of nothing else. The confirmation then stands exactly
  while those values match the snapshot. Otherwise it's blank and undone, and `undone_by` has just the
  addresses that differ. Just the optional confirmations that are undone have the error `Undone`.
- **Stamps.** Just the visible confirmations have stamps. Two stamps, from any two states of any two
  forms, are the same exactly when they're for the same address and cover the same values, or
  SHA-256 collides.
- **Checks.** A field has a check's error exactly when that check is tried and its condition holds.
  Checks are tried on each visible value that's within its limits, and those that ask whether their
  own part is answered are also tried on a visible blank question or confirmation. They're told
  apart by their messages. Nothing is submitted while a check that's tried fails.
- **The view.** `errors` has just the fields' problems, each at its field's address, and `undone`
  has just the undone confirmations. `next` is the first blank question, confirmation or repeat in
  `fields` that's required, undone or has nothing stored for it.
- **Submitting.** A form is complete exactly when it has no errors, and never while a visible
  required field is blank, a visible confirmation is undone or a visible answer is outside its
  limits. It can be submitted exactly when it's complete. The submission has each visible value
  once, in the order of `fields`, and nothing else. One that's refused has the view's errors.
- **Drafts.** Every draft that the library writes can be resumed under the same definition, and
  brings back the answers and facts that were stored.
- **Definitions.** A form that `Form::new` accepts has the parts that it was given. Conditions and
  formulas only name earlier parts, or a check's own part, and only where it's clear which item is
  meant. Conditions compare like with like, and formulas only count with numbers and dates. A fact
  is inside no other part, and is always shown.
- **Panics.** No edit, stamp, view or submission panics, and nor does reading a definition or
  reading or writing a draft. There are two exceptions: running out of stack on a deeply nested
  definition, and the function that adds up a total. That adds in 128 bits, which it would take 2^64
  amounts to overflow, but it's only tested. A panic would come back to Rust as an error.

The proofs don't show that a call ends, or that it has enough memory.

## What's only tested
Random edits to random forms are compared with a plain model, field by field. The forms have every
kind of part, and their definitions change between drafts. That, and examples, are all that covers:
- Which text counts as blank, and which kinds of part count as questions. The claims use the code's
  own `is_blank` and `role` for those.
- The order of the fields, which `next` goes by.
- Which error a broken limit gets, and that a good form has no other errors. So it's only tested
  that a form which is filled in properly can be submitted.
- That a field has one error for each check that it fails, in the order of its `checks` and after
  its other errors.
- The reason that's given for a refusal.
- That a confirmation stands as soon as it's given.
- That a confirmation's snapshot has all that's in the snapshot of a standing one that it covers. The
  claims say which parts each covers and in which items, but don't compare the two.
- That removing an item leaves the errors of the repeat's other items as they were.
- The order in which the items inside a copy take their ids, and which of a copy's answers are then
  shown.
- That a resumed draft has the same view. Under a changed definition, that it can be resumed, that
  it keeps its answers, and what it shows.
- That a draft from before there were facts is still read and written as it was. That an old draft's
  confirmation still stands and has the same stamp, unless it now covers more values.

Random definitions with slips in them are compared with a plain list of flaws. That tests that a
good definition is accepted, that each kind of flaw is refused, and which one is reported. Reading
a definition from JSON, refusing a damaged draft and the Rust caller have example tests alone.
