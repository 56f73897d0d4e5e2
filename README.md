# claimform

The live answers to a form with conditional and repeating sections, as a library for Rust. Your
service keeps the pages and the drafts, and passes on the form's definition and each edit. The
library says which questions apply, which are required, which confirmations have been undone, what
to ask next and what to submit. It remembers hidden answers, and keeps them out of all that.

## Using it
Build the crate, and add `stet_claimform = { path = "dist/rust" }` to your dependencies:

    stet release --lib rust claimform.stet -o dist/rust

```rust
use stet_claimform::{Address, Form, FormState, Value};

fn main() -> Result<(), Box<dyn std::error::Error>> {
    let form = Form::from_json(
        r#"[
          {"name": "damaged", "kind": "yes_no", "required_when": "always"},
          {
            "name": "goods",
            "shown_when": {"compare": ["damaged", "equals", {"yes_no": true}]},
            "kind": {"repeat": [
              {"name": "cost", "kind": {"number": {"min": 0}}, "required_when": "always"}
            ]}
          },
          {"name": "total", "kind": {"total": ["cost"]}}
        ]"#,
    )?;
    let damaged = Address { name: "damaged".into(), items: vec![] };
    let goods = Address { name: "goods".into(), items: vec![] };

    let mut state = FormState::new(&form)?;
    state.answer(&damaged, &Value::YesNo(true))?;
    let cost = Address { name: "cost".into(), items: vec![state.add_item(&goods)?] };
    assert_eq!(state.view()?.next, Some(cost.clone()));
    state.answer(&cost, &Value::Number(900))?;

    // Hidden, the cost is out of the total. It's still in the draft, and it comes back.
    state.answer(&damaged, &Value::YesNo(false))?;
    assert_eq!(state.submission()?.last().unwrap().value, Value::Number(0));
    let mut state = FormState::resume(&form, &state.draft()?)?;
    state.answer(&damaged, &Value::YesNo(true))?;
    assert_eq!(state.submission()?.last().unwrap().value, Value::Number(900));
    Ok(())
}
```

| Call | What it does |
|-|-|
| `Form::from_json`, `Form::new` | Checks a definition, given as JSON or as `Part` values |
| `FormState::new`, `resume`, `draft` | Starts, restores and saves one person's answers |
| `answer`, `skip`, `confirm`, `add_item`, `remove_item` | Makes an edit, or returns a `Refusal` |
| `view` | Returns the visible `fields`, the `errors`, the `undone` confirmations, the `next` question and `is_complete` |
| `submission` | Returns the visible values in order, or the errors if the form isn't complete |

An `Address` is a part's name and the ids of the items that it's in. Put those ids in your pages,
and not positions. `confirm` is about the answers as they are when it's called, so if a draft can
be open in two places, check first that the person's page was drawn from the current one.

Each call goes over the whole form. An edit and a view of the demo's claim took 0.5 ms with 100
items, 4 ms with 1,000 and 0.8 s with 100,000.

## Defining a form
A definition is a list of parts, in the order that they're asked. Each has a `name` that no other
part has, and a `kind`. It may have a `shown_when`, a `required_when`, and `checks`, each of which
is `{"fails_when": CONDITION, "message": "…"}`.

| Kind | What it is |
|-|-|
| `"yes_no"`, `"date"`, `{"choice": ["a", "b"]}` | A question |
| `{"text": {"max_length": 20}}`, `{"number": {"min": 0, "max": 9}}` | A question, whose limits can be left out. Numbers are whole, so count money in cents |
| `{"section": [PARTS]}` | Parts that are shown or hidden together |
| `{"repeat": [PARTS]}` | Parts that are asked for each item. Repeats can be nested |
| `{"total": [NAMES]}` | A sum over every item, or over its own if it's inside the repeat |
| `{"confirmation": [NAMES]}` | The person's word that those parts, and all inside them, are right |

| Condition | When it holds |
|-|-|
| `"always"`, `"never"` | The defaults for `shown_when` and `required_when` |
| `{"is_answered": NAME}` | That part isn't blank |
| `{"compare": [NAME, RELATION, {"number": 5}]}` | It has that relation to a `number`, `text`, `yes_no` or `date` |
| `{"compare_answers": [NAME, RELATION, NAME]}` | It has that relation to another part |
| `{"all_of": […]}`, `{"any_of": […]}`, `{"none_of": […]}` | All, any or none of these hold |
| `{"any_item": [REPEAT, CONDITION]}` | The condition holds for some item |

The relations are `equals`, `differs`, `below`, `at_most`, `above` and `at_least`. A part can only
mention earlier parts, and a check can also mention its own. A repeat counts as its number of items.

## The demo
hosts/rust is a small caller that fills in the home insurance claim in home_claim.json. Each run
makes one edit, and keeps the draft in a file. Run it with no arguments to list its commands.

    cargo build --manifest-path hosts/rust/Cargo.toml
    hosts/rust/target/debug/claim draft.json text cause theft
    hosts/rust/target/debug/claim draft.json add goods
    hosts/rust/target/debug/claim draft.json number cost/1 60000
    hosts/rust/target/debug/claim draft.json show

## What's proved
For every form and every state, in each call that returns:
- Hidden answers affect nothing. Two states that store the same for the visible fields have the
  same view, totals and errors included, and the same submission.
- An edit changes only what's stored for the visible part that it names, and a refused edit changes
  nothing. Removing an item also erases what's in that item. A visible question shows just what's
  stored for it, or a blank if that's only whitespace. So a hidden answer comes back intact.
- Removing an item leaves every other answer at its own address, and each error is reported at the
  address of the field that has it. A new item has a new id and no answers.
- A form is never complete while a visible field is marked as required and is blank. It can be
  submitted exactly when it's complete, and the submission has exactly the visible values.
- If a draft is accepted when it's read back, it has the answers that were written.

## What's only tested
Random edits to random forms are compared with a plain model, and there are examples of each of
these:
- Which parts a condition shows or requires, which values count as blank, what a total comes to,
  which errors a field has, which question is next, and that a good edit is accepted.
- That removing an item leaves the errors of the repeat's other items as they were.
- Confirmations. A field is proved to stand if the values that were gathered for it are the ones
  that were stored with it, and else to be undone. Gathering them is only tested.
- That a draft which the library wrote is accepted.

Dates, text limits, overflow, bad definitions, damaged drafts and the Rust caller have example
tests alone. It isn't proved that no call panics. A panic would come back to Rust as an error.
