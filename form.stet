// Checks a form's definition once, so that nothing that follows has to doubt it.

import ./definition { Kind, Part }

// A definition that has been checked.
pub type Form { parts: Map<Text, Part> }

// Says which part of a definition is wrong, and how.
pub data BadDefinition { part: Text, flaw: Flaw }

pub type Flaw =
  | duplicate_name
  // Its limits or options leave no answer that could be right.
  | unanswerable

BadDefinition is Shown {
  fn text(self) -> Text {
    why = match @flaw {
      :duplicate_name => "has the same name as another part"
      :unanswerable => "allows no answer"
    }

    "{@part} {why}"
  }
}

// Checks a definition, which lists the form's parts in the order that they're asked.
export fn Form.new(parts: [Part]) -> Form fails BadDefinition {
  var form = Form { parts: Map() }
  for part in parts {
    if form.parts.has(part.name) {
      fail BadDefinition { part: part.name, flaw: :duplicate_name }
    }

    if not is_answerable(part.kind) { fail BadDefinition { part: part.name, flaw: :unanswerable } }
    form.parts[part.name] = part
  }

  form
}

fn is_answerable(kind: Kind) -> Bool {
  match kind {
    :text(limits) => limits.max_length != 0
    :number(limits) => (limits.min else Int.min_value()) <= (limits.max else Int.max_value())
    :choice(options) => not options.is_empty()
    :yes_no | :date => true
  }
}

internal fn Form.names(self) -> List<Text> { @parts.keys() }

internal fn Form.part(self, name: Str) -> read Part {
  @parts.get(name) else panic("a checked form only mentions its own parts")
}
