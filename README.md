# claimform

This is a library for Rust that keeps a person's answers to a form with conditional and repeating
sections, such as an insurance claim. Your service keeps the pages and the drafts, and passes on the
form's definition, its own facts and each edit. The library says which questions apply, which are
required, what the amounts come to, which confirmations have been undone, what to ask next and what
to submit. It remembers hidden answers, and keeps them out of all that.

The library is written in Stet, and its main rules are proved. The last two sections say what's
proved and what's only tested.

## Trying the demo
hosts/rust is a small caller that fills in the home insurance claim in home_claim.json. It needs
Unix and Rust 1.89, since it locks the draft's folder so that runs take turns. Build the library
and the demo from the top of this repository:

    stet build --lib rust claimform.stet -o dist/rust
    cargo build --manifest-path hosts/rust/Cargo.toml

Each run makes one edit, saves the draft in a file and prints the page. These commands start from an
empty draft, and claim for two chairs. `give` stands in for the service, and gives the facts.

```sh
draft=$(mktemp -d)/draft.json
claim() { hosts/rust/target/debug/claim "$draft" "$@"; }
claim give date today 2027-01-06
claim give number excess 25000
claim give number limit 500000
claim date happened_on 2027-01-02
claim text cause flood
claim add goods
claim text what/1 chair
claim number cost/1 40000
claim skip receipt/1
claim copy goods 1
```

The last of them prints this page:

```text
today = 2027-01-06
excess = 25000
limit = 500000
happened_on = 2027-01-02
cause = "flood"
goods = [1, 2]
what/1 = "chair"
cost/1 = 40000
receipt/1 = _
what/2 = "chair"
cost/2 = 40000
receipt/2 = _
claimed = 80000
payable = 55000
declaration = _  (is required)
Stamp: declaration 27270507f2968589d1d554c96120e569b5fe7571e90c94a98c19ee827ec49f56
Next: declaration
```

Only the declaration is left. Give it with the stamp from that page, which stands for the values
that the page showed, and then submit:

```sh
claim confirm declaration 27270507f2968589d1d554c96120e569b5fe7571e90c94a98c19ee827ec49f56
claim submit
```

`submit` prints the submission:

```text
today = 2027-01-06
excess = 25000
limit = 500000
happened_on = 2027-01-02
cause = "flood"
goods = [1, 2]
what/1 = "chair"
cost/1 = 40000
what/2 = "chair"
cost/2 = 40000
claimed = 80000
payable = 55000
declaration = yes
```

Run the demo with no arguments to list its commands. In its form, `payable` is `claimed` less
`excess`, and is at least 0. A claim can't be submitted if its loss is after `today`, or if
`claimed` is above `limit`.

Text is printed as it was given, in quotes. So that it can't fake a line, these alone are escaped:
double quotes, backslashes, control characters, U+2028 to U+202E, and U+2066 to U+2069.

## Calling it from Rust
This command proves the claims, runs the tests and builds the crate, which takes some minutes the
first time:

    stet release --lib rust claimform.stet -o dist/rust

Then add `stet_claimform = { path = "dist/rust" }` to your dependencies, with the path from your own
crate. This example, which is hosts/rust/examples/basic.rs, defines a form, fills it in and submits
it:

```rust
use stet_claimform::{Address, Form, FormState, Value};

fn main() -> Result<(), Box<dyn std::error::Error>> {
    let form = Form::from_json(
        r#"[
          {"name": "damaged", "kind": "yes_no", "required_when": "always"},
          {
            "name": "goods",
            "shown_when": {"compare": ["damaged", "equals", {"yes_no": true}]},
            "kind": {"repeat": [
              {"name": "cost", "kind": {"number": {"min": 0}}, "required_when": "always"}
            ]}
          },
          {"name": "total", "kind": {"total": ["cost"]}}
        ]"#,
    )?;
    let damaged = Address { name: "damaged".into(), items: vec![] };
    let goods = Address { name: "goods".into(), items: vec![] };

    let mut state = FormState::new(&form)?;
    state.answer(&damaged, &Value::YesNo(true))?;
    let cost = Address { name: "cost".into(), items: vec![state.add_item(&goods)?] };
    assert_eq!(state.view()?.next, Some(cost.clone()));
    state.answer(&cost, &Value::Number(900))?;

    // Hidden, the cost is out of the total. It's still in the draft, and it comes back.
    state.answer(&damaged, &Value::YesNo(false))?;
    assert_eq!(state.submission()?.last().unwrap().value, Value::Number(0));
    let mut state = FormState::resume(&form, &state.draft()?)?;
    state.answer(&damaged, &Value::YesNo(true))?;
    assert_eq!(state.submission()?.last().unwrap().value, Value::Number(900));
    Ok(())
}
```

| Call | What it does |
|-|-|
| `Form::from_json`, `Form::new` | Checks a definition, given as JSON or as `Part` values |
| `FormState::new`, `resume`, `draft` | Starts, restores and saves one person's answers |
| `answer`, `skip`, `confirm`, `add_item`, `remove_item` | Makes an edit, or returns a `Refusal` |
| `copy_item` | Puts a copy of an item straight after it and returns its id, or returns a `Refusal` |
| `give_fact` | Gives or replaces a fact, or returns a `Refusal` |
| `stamp` | Returns the text that `confirm` needs for a visible confirmation, or a `Refusal` |
| `view` | Returns the visible `fields`, the `errors`, the `undone` confirmations, the `next` question and `is_complete` |
| `submission` | Returns the visible values in order, or the errors if the form isn't complete |

An `Address` is a part's name and the ids of the items that it's in. Put those ids in your pages,
and not positions. Lock a draft from when you load it until you've saved it, as the demo does.
Otherwise two requests can give out the same item id, and one's edit is saved over the other's.

A copy starts with the answers, skips and items that are visible in its original, and nothing that's
hidden. Its confirmations have to be given again, since no page has shown it yet. It takes the next
id, and the items inside it take theirs from the top of the page down, each followed by all that's
inside it. It's refused as removing the item would be, or as `NoIdsLeft` if there are too few ids
for them all.

Call `give_fact` only with your service's own values, and never with one from a person's request. A
draft holds the facts, so keep it where the person can't change it. The library has no clock, so
give a fact such as today's date again whenever you resume a draft.

When you draw a confirmation, get its `stamp` from the same state as the view, and put it in the
page. Give `confirm` the stamp that the page sends back, and never a fresh one. If the values that
the confirmation covers are no longer the same, it's refused as `OutOfDate`, so draw the page again.

A stamp is 64 hex digits: the SHA-256 digest of the confirmation's address and of the visible values
that it covers. That takes on trust that no two texts with the same digest will ever be found, by
chance or on purpose. It has no key, so it doesn't show who ticked or in which draft, and someone
who has it can test guesses at the values. Keep it as private as the page.

## Defining a form
A definition is a list of parts, in the order that they're asked. Each has a `name` that no other
part has, and a `kind`. It may have a `shown_when`, a `required_when`, and `checks`, each of which
is `{"fails_when": CONDITION, "message": "…"}`.

| Kind | What it is |
|-|-|
| `"yes_no"`, `"date"`, `{"choice": ["a", "b"]}` | A question |
| `{"text": {"max_length": 20}}`, `{"number": {"min": 0, "max": 9}}` | A question, whose limits can be left out. Numbers are whole, so count money in cents |
| `{"section": [PARTS]}` | Parts that are shown or hidden together |
| `{"repeat": [PARTS]}` | Parts that are asked for each item. Repeats can be nested |
| `{"total": [NAMES]}` | A sum over every item, or over its own if it's inside the repeat |
| `{"confirmation": [NAMES]}` | The person's word that those parts, and all inside them, are right |
| `{"fact": SORT}` | A `"number"`, `"date"`, `"text"` or `"yes_no"` that your service gives |
| `{"formula": EXPRESSION}` | A whole number that's worked out, for each item if it's in a repeat |

| Condition | When it holds |
|-|-|
| `"always"`, `"never"` | The defaults for `shown_when` and `required_when` |
| `{"is_answered": NAME}` | That part isn't blank |
| `{"compare": [NAME, RELATION, {"number": 5}]}` | It has that relation to a `number`, `text`, `yes_no` or `date` |
| `{"compare_answers": [NAME, RELATION, NAME]}` | It has that relation to another part |
| `{"all_of": […]}`, `{"any_of": […]}`, `{"none_of": […]}` | All, any or none of these hold |
| `{"any_item": [REPEAT, CONDITION]}` | The condition holds for some item |

The relations are `equals`, `differs`, `below`, `at_most`, `above` and `at_least`. A part can only
mention earlier parts, and a check can also mention its own. A repeat counts as its number of items.

A confirmation that covers another, by name or inside a section or repeat, also covers all that the
other covers, at any remove, as if it had named those parts itself. That goes by the definition, so
it holds even while the other is hidden or hasn't been given.

A visible confirmation that's undone stops submission. Its error is `Missing` if it's required. If
it's optional, the error is `Undone`, until it's given again, skipped or hidden, or the change is
taken back. An optional one that's never been given has no such error, and that goes for one in a
copy. So **require any confirmation that an amount depends on**, or the form can be submitted
without that amount.

A confirmation is yes or blank, and never no. So a `compare` of one with `equals` no or `differs`
yes is refused as `Unsuitable`. To say that `declaration` isn't confirmed, write this, which also
holds while it's hidden or undone:

    {"none_of": [{"compare": ["declaration", "equals", {"yes_no": true}]}]}

A total can name numbers, number facts, totals, formulas and repeats, and leaves out any that has no
value. It may not reach a part by two routes, directly or through other totals, as it would by
naming both a subtotal and a cost inside it. That's refused as `CountedTwice`, which names such a
part. One route may still be taken once for each item, as when each item's subtotal adds the same
fee. A route ends at a formula, which is an amount of its own. So a total may name a cost and the
tax on it, and isn't refused even if the formula only repeats that cost.

Text is blank when each of its characters is whitespace, a control character (Unicode category Cc)
or a Default_Ignorable_Code_Point, such as a zero-width space. That goes for a choice's options too.
Other text is kept exactly as given. Other characters count as answers even if they look empty, as
the blank Braille pattern (U+2800) does.

### Checks and blanks
A check is tried while its part has a value within its limits. One whose condition has an
`is_answered` of its own part, anywhere, is also tried while that part is a blank question or
confirmation, and its error comes after any other that the blank has. So this works on `email`:

    {"fails_when": {"none_of": [{"is_answered": "phone"}, {"is_answered": "email"}]},
     "message": "give a phone or an email"}

Take care that leaving a question blank doesn't get round a check:
- **Any other check is skipped while its part is blank.**
- **A comparison with a blank is false.** A check that fails when `cost` is above an optional
  `valued` passes if `valued` is skipped.
- **A check on facts alone belongs on a fact.** On a question, a deadline would be lost whenever
  that question was blank or hidden.

### Facts and formulas
A fact has to be at the top level, always shown and with no `required_when`, or it's refused as
`Unsuitable`. It's always required, so it's `Missing` while it's not given, is blank text or was
saved as another sort. Any edit of it but `give_fact` is refused as `WrongKind`.

A formula can't be edited or required. Neither kind is ever `next`. Both can have checks and be
named by conditions and confirmations, and both are submitted.

| Expression | Value |
|-|-|
| `{"number": 5}` | That number |
| `{"part": NAME}` | A number question or fact, a total, a formula, or a repeat's number of items |
| `{"plus": [A, B]}`, and `minus`, `times`, `least`, `greatest` | Of two expressions |
| `{"divide": [A, B]}` | A over B, to the nearest whole number, with halves away from zero |
| `{"if": [CONDITION, A, B]}` | A if the condition holds, else B. The other isn't worked out |
| `{"days": [FROM, TO]}`, and `years` | Days or completed years between two named dates |

The anniversary of 29 February is 1 March in other years. If TO is earlier, the dates are swapped
and the result is negated. Names are checked as a condition's are, in both branches of an `if`.

Work goes from left to right, innermost first. At the first step that fails, the formula has no
value and one error, which stops submission:
- `Needs`, which names a part that's hidden, blank, outside its limits or otherwise without a value
- `Overflow`, if the step's result doesn't fit in 64 bits
- `DividedByZero`

So if a part may be hidden or left blank, say what to use in its place:

    {"if": [{"is_answered": "hire"}, {"part": "hire"}, {"number": 0}]}

## Limits
- Copying an item multiplies the items that are nested in it, and a check only stops submission. So
  a public service needs its own limit on their number.
- `max_length` counts code points. A letter with a combining accent counts as two.
- A confirmation that was withdrawn is given again by a repeat of the old request, as long as the
  values that it covers are the same. If that matters, your service has to refuse such repeats.
- The demo's draft has to be an ordinary file, since one that's piped in shows as blank.
- A run of the demo that's killed can leave its unfinished save behind, beside the draft.

Each call goes over the whole form, so it takes longer as the form grows. These times were measured:

| What was timed | How long it took |
|-|-|
| An edit and a view of the demo's claim | 0.5 ms with 100 items, 4 ms with 1,000 and 0.8 s with 100,000 |
| A stamp and a confirmation | About half as long again as an edit and a view |
| A stamp for every item, which takes a call for each | 20 ms with 100 items and 2 s with 1,000 |
| Giving a fact and a view, with a formula in each item | 8 ms with 1,000 items and 0.7 s with 100,000 |
| Copying an item | 0.2 s with 100,000 inside it |
| A view in which each item of one repeat has an `any_item` over another | 2 ms with 100 items in each, 0.1 s with 1,000 and 2 s with 4,000 |
| A view of a chain of confirmations that are all given | 1 ms with 100 and 80 ms with 1,000 |
| Checking a chain of totals that each add the one before | 0.1 s with 1,000 and 15 s with 10,000 |

Some of these grow faster than the form does. An `any_item`, a total or a confirmation over another
repeat is worked out again for each item that has it. In a chain of confirmations, each covers all
those before it. Checking a definition follows all of each total's routes.

## What's proved
These rules hold for every form and every state, in each call that returns. To list the claims that
state them, run `stet prove --list-claims`. The claims on the library's calls use words of their
own, which are defined in rules/, and they read a form's parts through `Form.outline`. A word that
only a helper's claims use may be defined beside that helper or its lemmas.
- **What applies.** A part is in the view, once, exactly when its `shown_when` holds and it's at the
  top of the form, in a visible section or in an item of a visible repeat. It's required exactly
  when it's a fact or its `required_when` holds. Conditions go by the visible values that are within
  their limits.
- **Hidden answers affect nothing.** If two states of a form store the same for their visible
  fields, they have the same view, totals, formulas, errors, stamps and submission.
- **Edits.** An edit is accepted exactly when it suits a visible part, any new items can be given
  ids, and, for `confirm`, the stamp is the current one. A refused edit changes nothing. An accepted
  one stores what it was given. Apart from copying or removing an item, it changes nothing that's
  stored for another part. A visible question shows just what's stored for it, or a blank if that's
  blank. So a hidden answer comes back intact.
- **Items.** Removing an item erases its answers, and leaves every other answer at its own address.
  It doesn't erase them from the snapshot of a confirmation outside the item. A new item has an id
  that this state and the drafts that led to it have never given out. One that's added has no
  answers.
- **Copies.** A copy comes straight after its original, and takes just one new id for itself and one
  for each visible item inside it. It stores just the original's visible answers, skips and items,
  with the items in their order. It leaves out confirmations that were given, and the old items of a
  question that used to be a repeat. Making it changes no other stored answer, and nor does changing
  or removing either item change the other's. All this is about what's stored, and not what's shown:
  an answer that's only shown after a confirmation is hidden in the copy, and out of its totals,
  until the copy is confirmed.
- **Facts.** No edit but `give_fact` sets or changes a fact, and that changes no answer. A fact
  shows just the value that was last given for it, or a blank if that's missing, blank or of another
  sort. No answer affects that value, and it's the one that's submitted.
- **Formulas.** A formula is just what its expression gives in exact arithmetic, from the visible
  values that are within their limits. If a step fails, it has no value, and its one error is that
  of the first such step. Nothing is submitted while a visible formula can't be worked out. The
  claims count days by the day numbers of Stet's own calendar.
- **Totals.** A total is the exact sum of the visible amounts that it names and that are within
  their limits. If that doesn't fit in 64 bits, it has an error and no value, and a total that
  names it leaves it out. No total reaches a part by two routes, directly or through other totals.
  An amount can still be added twice through a formula, or once for each item that adds it.
- **Confirmations.** `confirm` stores a snapshot of every visible value that the confirmation
  covers, directly or through other confirmations, and of nothing else. The confirmation then stands
  exactly while those values match the snapshot. Otherwise it's blank and undone, and `undone_by`
  has just the addresses that differ. Just the optional confirmations that are undone have the error
  `Undone`.
- **Stamps.** Just the visible confirmations have stamps. Two stamps, from any two states of any two
  forms, are the same exactly when they're for the same address and cover the same values, or
  SHA-256 collides.
- **Checks.** A field has a check's error exactly when that check is tried and its condition holds.
  Checks are tried on each visible value that's within its limits, and those that ask whether their
  own part is answered are also tried on a visible blank question or confirmation. They're told
  apart by their messages. Nothing is submitted while a check that's tried fails.
- **The view.** `errors` has just the fields' problems, each at its field's address, and `undone`
  has just the undone confirmations. `next` is the first blank question, confirmation or repeat in
  `fields` that's required, undone or has nothing stored for it.
- **Submitting.** A form is complete exactly when it has no errors, and never while a visible
  required field is blank, a visible confirmation is undone or a visible answer is outside its
  limits. It can be submitted exactly when it's complete. The submission has each visible value
  once, in the order of `fields`, and nothing else. One that's refused has the view's errors.
- **Drafts.** Every draft that the library writes can be resumed under the same definition, and
  brings back the answers and facts that were stored.
- **Definitions.** A form that `Form::new` accepts has the parts that it was given. Conditions and
  formulas only name earlier parts, or a check's own part, and only where it's clear which item is
  meant. Conditions compare like with like, and formulas only count with numbers and dates. A fact
  is inside no other part, and is always shown.
- **Panics.** No edit, stamp, view or submission panics, and nor does reading a definition or
  reading or writing a draft. There are two exceptions: running out of stack on a deeply nested
  definition, and the function that adds up a total. That adds in 128 bits, which it would take 2^64
  amounts to overflow, but it's only tested. A panic would come back to Rust as an error.

The proofs don't show that a call ends, or that it has enough memory.

## What's only tested
Random edits to random forms are compared with a plain model, field by field. The forms have every
kind of part, and their definitions change between drafts. That, and examples, are all that covers:
- Which text counts as blank, and which kinds of part count as questions. The claims use the code's
  own `is_blank` and `role` for those.
- The order of the fields, which `next` goes by.
- Which error a broken limit gets, and that a good form has no other errors. So it's only tested
  that a form which is filled in properly can be submitted.
- That a field has one error for each check that it fails, in the order of its `checks` and after
  its other errors.
- The reason that's given for a refusal.
- That a confirmation stands as soon as it's given.
- That a confirmation's snapshot has all that's in the snapshot of a standing one that it covers.
  The claims say which parts each covers and in which items, but don't compare the two.
- That removing an item leaves the errors of the repeat's other items as they were.
- The order in which the items inside a copy take their ids, and which of a copy's answers are then
  shown.
- That a resumed draft has the same view. Under a changed definition, that it can be resumed, that
  it keeps its answers, and what it shows.
- That a draft from before there were facts is still read and written as it was. That an old draft's
  confirmation still stands and has the same stamp, unless it now covers more values.

Random definitions with slips in them are compared with a plain list of flaws. That tests that a
good definition is accepted, that each kind of flaw is refused, and which one is reported. Reading
a definition from JSON, refusing a damaged draft and the Rust caller have example tests alone.

`stet test --scripts` runs all the tests, including the Rust caller's and this page's examples.
