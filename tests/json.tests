import /definition { Check, Part }
import /draft { Unreadable }
import /form { BadDefinition, Form }
import ./helpers { amount, is_yes, only_if, optional, required }

test "a definition can be written in JSON" {
  text = `
    [
      {"name": "damaged", "kind": "yes_no", "required_when": "always"},
      {
        "name": "goods",
        "kind": {"repeat": [{"name": "cost", "kind": {"number": {"min": 0}}}]},
        "shown_when": {"compare": ["damaged", "equals", {"yes_no": true}]}
      },
      {
        "name": "total",
        "kind": {"total": ["cost"]},
        "checks": [
          {"fails_when": {"compare": ["total", "above", {"number": 9}]}, "message": "no"}
        ]
      }
    ]
    `

  limit = Check { fails_when: :compare("total", :above, :number(9)), message: "no" }
  expect Form.from_json(text) == Form([
    required("damaged", :yes_no),
    only_if(is_yes("damaged"), optional("goods", :repeat([optional("cost", amount)]))),
    Part { name: "total", kind: :total(["cost"]), checks: [limit] },
  ])
}

test "a misspelled field is refused" {
  text = each(
    `[{"name": "cost", "kind": "yes_no", "required": "always"}]`,
    `[{"name": "cost", "kind": {"number": {"minimum": 0}}}]`,
  )

  expect Form.from_json(text) fails Unreadable { .. }
}

expect Form.from_json(`[{"name": "q", "kind": {"choice": []}}]`) fails BadDefinition { .. }

test "a definition that's nested without end is refused" {
  text = `[{"name": "q", "kind": "date", "shown_when": ` + `{"all_of": [`.repeat(100_000)
  expect Form.from_json(text) fails Unreadable { .. }
}

test "a formula that's nested without end is refused" {
  text = `[{"name": "f", "kind": {"formula": ` + `{"plus": [`.repeat(100_000)
  expect Form.from_json(text) fails Unreadable { .. }
}
