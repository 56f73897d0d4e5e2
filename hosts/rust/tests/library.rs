//! Calls the library as a service would: from several threads, and on a large claim.

use std::{sync::Mutex, thread, time::Instant};
use stet_claimform::{Address, Condition, Form, FormState, ItemId, Kind, NumberLimits, Part, Value};

fn at(name: &str, items: &[ItemId]) -> Address {
    Address { name: name.into(), items: items.to_vec() }
}

fn priced_goods() -> Form {
    let cost = Part {
        required_when: Condition::Always,
        ..Part::with_defaults("cost".into(), Kind::Number(NumberLimits::default()))
    };
    let goods = Part::with_defaults("goods".into(), Kind::Repeat(vec![cost]));
    let total = Part::with_defaults("total".into(), Kind::Total(vec!["cost".into()]));
    Form::new(&[goods, total]).unwrap()
}

fn add_priced_item(state: &mut FormState, cost: i64) {
    let item = state.add_item(&at("goods", &[])).unwrap();
    state.answer(&at("cost", &[item]), &Value::Number(cost)).unwrap();
}

fn total(state: &FormState) -> Value {
    state.submission().unwrap().pop().unwrap().value
}

#[test]
fn threads_can_share_a_form_and_a_state() {
    let form = priced_goods();
    let shared = Mutex::new(FormState::new(&form).unwrap());
    thread::scope(|scope| {
        for cost in 1..=4 {
            let (form, shared) = (&form, &shared);
            scope.spawn(move || {
                let mut own = FormState::new(form).unwrap();
                for _ in 0..25 {
                    add_priced_item(&mut own, cost);
                    add_priced_item(&mut shared.lock().unwrap(), cost);
                }
                assert_eq!(total(&own), Value::Number(25 * cost));
            });
        }
    });
    assert_eq!(total(&shared.lock().unwrap()), Value::Number(250));
}

/// Writes the draft directly, since every edit goes over the whole form.
fn draft_with_items(count: i64) -> String {
    let ids: Vec<i64> = (1..=count).collect();
    let mut answers = format!(r#"[{{"name":"goods"}},{{"given":{{"items":{ids:?}}}}}]"#);
    for id in ids {
        answers += &format!(r#",[{{"name":"what","items":[{id}]}},{{"given":{{"text":"book"}}}}]"#);
        answers += &format!(r#",[{{"name":"cost","items":[{id}]}},{{"given":{{"number":5}}}}]"#);
    }
    format!(r#"{{"answers":[{answers}],"next_item":{}}}"#, count + 1)
}

#[test]
fn a_claim_can_have_a_hundred_thousand_items() {
    let form = Form::from_json(include_str!("../home_claim.json")).unwrap();
    for count in [100, 1_000, 100_000] {
        let mut state = FormState::resume(&form, &draft_with_items(count)).unwrap();
        state.give_fact(&at("excess", &[]), &Value::Number(100)).unwrap();
        let start = Instant::now();
        let stamp = state.stamp(&at("declaration", &[])).unwrap();
        state.confirm(&at("declaration", &[]), &stamp).unwrap();
        println!("{count} items: a stamp and a confirmation take {:?}", start.elapsed());

        let start = Instant::now();
        state.remove_item(&at("goods", &[]), ItemId(1)).unwrap();
        let view = state.view().unwrap();
        println!("{count} items: an edit and a view take {:?}", start.elapsed());

        let claimed = view.fields.iter().find(|field| field.address.name == "claimed").unwrap();
        assert_eq!(claimed.value, Some(Value::Number(5 * (count - 1))));
        let payable = view.fields.iter().find(|field| field.address.name == "payable").unwrap();
        assert_eq!(payable.value, Some(Value::Number(5 * (count - 1) - 100)));
        assert_eq!(view.undone, [at("declaration", &[])]);
        let resumed = FormState::resume(&form, &state.draft().unwrap()).unwrap();
        assert!(resumed.view().unwrap() == view);
    }
}

#[test]
fn a_formula_is_worked_out_for_each_of_a_hundred_thousand_items() {
    let form = Form::from_json(
        r#"[
          {"name": "percent", "kind": {"fact": "number"}},
          {"name": "goods", "kind": {"repeat": [
            {"name": "cost", "kind": {"number": {}}},
            {"name": "worth", "kind": {"formula": {"divide": [
              {"times": [{"part": "cost"}, {"part": "percent"}]},
              {"number": 100}
            ]}}}
          ]}},
          {"name": "total", "kind": {"total": ["worth"]}}
        ]"#,
    )
    .unwrap();
    let mut state = FormState::resume(&form, &draft_with_items(100_000)).unwrap();
    state.give_fact(&at("percent", &[]), &Value::Number(50)).unwrap();

    // Each item's 2.5 is rounded before it's added.
    assert_eq!(total(&state), Value::Number(300_000));
}

#[test]
fn an_item_with_a_hundred_thousand_inside_it_can_be_copied() {
    let form = Form::from_json(
        r#"[
          {"name": "rooms", "kind": {"repeat": [
            {"name": "goods", "kind": {"repeat": [{"name": "cost", "kind": {"number": {}}}]}}
          ]}},
          {"name": "total", "kind": {"total": ["cost"]}}
        ]"#,
    )
    .unwrap();

    // This puts the goods in a room, whose id is 0.
    let draft = draft_with_items(100_000).replace(r#"","items":["#, r#"","items":[0,"#).replace(
        r#"{"name":"goods"}"#,
        r#"{"name":"rooms"},{"given":{"items":[0]}}],[{"name":"goods","items":[0]}"#,
    );
    let mut state = FormState::resume(&form, &draft).unwrap();
    let start = Instant::now();
    assert_eq!(state.copy_item(&at("rooms", &[]), ItemId(0)).unwrap(), ItemId(100_001));
    println!("100000 items: a copy of their room takes {:?}", start.elapsed());

    let mut resumed = FormState::resume(&form, &state.draft().unwrap()).unwrap();
    assert_eq!(total(&resumed), Value::Number(1_000_000));
    assert_eq!(resumed.add_item(&at("rooms", &[])).unwrap(), ItemId(200_002));
}
