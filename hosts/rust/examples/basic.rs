use stet_claimform::{Address, Form, FormState, Value};

fn main() -> Result<(), Box<dyn std::error::Error>> {
    let form = Form::from_json(
        r#"[
          {"name": "damaged", "kind": "yes_no", "required_when": "always"},
          {
            "name": "goods",
            "shown_when": {"compare": ["damaged", "equals", {"yes_no": true}]},
            "kind": {"repeat": [
              {"name": "cost", "kind": {"number": {"min": 0}}, "required_when": "always"}
            ]}
          },
          {"name": "total", "kind": {"total": ["cost"]}}
        ]"#,
    )?;
    let damaged = Address { name: "damaged".into(), items: vec![] };
    let goods = Address { name: "goods".into(), items: vec![] };

    let mut state = FormState::new(&form)?;
    state.answer(&damaged, &Value::YesNo(true))?;
    let cost = Address { name: "cost".into(), items: vec![state.add_item(&goods)?] };
    assert_eq!(state.view()?.next, Some(cost.clone()));
    state.answer(&cost, &Value::Number(900))?;

    // Hidden, the cost is out of the total. It's still in the draft, and it comes back.
    state.answer(&damaged, &Value::YesNo(false))?;
    assert_eq!(state.submission()?.last().unwrap().value, Value::Number(0));
    let mut state = FormState::resume(&form, &state.draft()?)?;
    state.answer(&damaged, &Value::YesNo(true))?;
    assert_eq!(state.submission()?.last().unwrap().value, Value::Number(900));
    Ok(())
}
