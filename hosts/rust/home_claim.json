[
  {"name": "happened_on", "kind": "date", "required_when": "always"},
  {"name": "cause", "kind": {"choice": ["fire", "flood", "theft"]}, "required_when": "always"},
  {
    "name": "theft",
    "shown_when": {"compare": ["cause", "equals", {"text": "theft"}]},
    "kind": {"section": [
      {"name": "police_reference", "kind": {"text": {"max_length": 20}}, "required_when": "always"},
      {"name": "new_locks", "kind": {"number": {"min": 0}}}
    ]}
  },
  {
    "name": "goods",
    "required_when": "always",
    "kind": {"repeat": [
      {"name": "what", "kind": {"text": {}}, "required_when": "always"},
      {"name": "cost", "kind": {"number": {"min": 1}}, "required_when": "always"},
      {
        "name": "receipt",
        "kind": {"text": {}},
        "required_when": {"compare": ["cost", "above", {"number": 50000}]}
      }
    ]}
  },
  {
    "name": "claimed",
    "kind": {"total": ["new_locks", "cost"]},
    "checks": [{
      "fails_when": {"compare": ["claimed", "above", {"number": 5000000}]},
      "message": "is more than the policy covers"
    }]
  },
  {
    "name": "declaration",
    "kind": {"confirmation": ["happened_on", "cause", "theft", "goods", "claimed"]},
    "required_when": "always"
  }
]
