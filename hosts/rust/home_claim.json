[
  {"name": "today", "kind": {"fact": "date"}},
  {"name": "excess", "kind": {"fact": "number"}},
  {"name": "limit", "kind": {"fact": "number"}},
  {
    "name": "happened_on",
    "kind": "date",
    "required_when": "always",
    "checks": [{
      "fails_when": {"compare_answers": ["happened_on", "above", "today"]},
      "message": "is in the future"
    }]
  },
  {"name": "cause", "kind": {"choice": ["fire", "flood", "theft"]}, "required_when": "always"},
  {
    "name": "theft",
    "shown_when": {"compare": ["cause", "equals", {"text": "theft"}]},
    "kind": {"section": [
      {"name": "police_reference", "kind": {"text": {"max_length": 20}}, "required_when": "always"},
      {"name": "new_locks", "kind": {"number": {"min": 0}}}
    ]}
  },
  {
    "name": "goods",
    "required_when": "always",
    "kind": {"repeat": [
      {"name": "what", "kind": {"text": {}}, "required_when": "always"},
      {"name": "cost", "kind": {"number": {"min": 1}}, "required_when": "always"},
      {
        "name": "receipt",
        "kind": {"text": {}},
        "required_when": {"compare": ["cost", "above", {"number": 50000}]}
      }
    ]}
  },
  {
    "name": "claimed",
    "kind": {"total": ["new_locks", "cost"]},
    "checks": [{
      "fails_when": {"compare_answers": ["claimed", "above", "limit"]},
      "message": "is more than the policy covers"
    }]
  },
  {
    "name": "payable",
    "kind": {"formula": {"greatest": [
      {"minus": [{"part": "claimed"}, {"part": "excess"}]},
      {"number": 0}
    ]}}
  },
  {
    "name": "declaration",
    "kind": {"confirmation": [
      "excess", "limit", "happened_on", "cause", "theft", "goods", "claimed", "payable"
    ]},
    "required_when": "always"
  }
]
