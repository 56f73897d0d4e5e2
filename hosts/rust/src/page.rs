//! Puts what the library returns into words.

use stet_claimform::{Address, Entry, Field, Incomplete, Problem, Role, Value, View};

pub fn of_view(view: &View, stamps: &[(&Address, String)]) -> String {
    let fields = view.fields.iter().filter(|field| field.role != Role::Section);
    let mut page: String = fields.map(line).collect();
    for (confirmation, stamp) in stamps {
        page += &format!("Stamp: {} {stamp}\n", address(confirmation));
    }
    if let Some(next) = &view.next {
        page += &format!("Next: {}\n", address(next));
    }
    if view.is_complete {
        page += "Ready to submit\n";
    }
    page
}

pub fn of_submission(entries: &[Entry]) -> String {
    let line = |entry: &Entry| format!("{} = {}\n", address(&entry.address), value(&entry.value));
    entries.iter().map(line).collect()
}

pub fn of_incomplete(incomplete: &Incomplete) -> String {
    let mut text = incomplete.to_string();
    for error in &incomplete.errors {
        text += &format!("\n{} {}", address(&error.address), problem(&error.problem));
    }
    text
}

fn line(field: &Field) -> String {
    let shown = field.value.as_ref().map_or("_".to_string(), value);
    let mut line = format!("{} = {shown}", address(&field.address));
    for each in &field.problems {
        line += &format!("  ({})", problem(each));
    }
    if !field.undone_by.is_empty() {
        let changes: Vec<String> = field.undone_by.iter().map(address).collect();
        line += &format!("  (undone by {})", changes.join(", "));
    }
    line + "\n"
}

fn address(address: &Address) -> String {
    let items: String = address.items.iter().map(|item| format!("/{}", item.0)).collect();
    format!("{}{items}", address.name)
}

fn value(value: &Value) -> String {
    match value {
        Value::Text(text) => quoted(text),
        Value::Number(number) => number.to_string(),
        Value::YesNo(yes) => if *yes { "yes" } else { "no" }.to_string(),
        Value::Date(date) => date.to_string(),
        Value::Items(items) => format!("{:?}", items.iter().map(|item| item.0).collect::<Vec<_>>()),
    }
}

fn quoted(text: &str) -> String {
    let mut quoted = String::from('"');
    for letter in text.chars() {
        if could_fake_a_line(letter) {
            quoted.extend(letter.escape_debug());
        } else {
            quoted.push(letter);
        }
    }
    quoted + "\""
}

/// The two ranges have the line and paragraph separators, and the controls that reorder text.
fn could_fake_a_line(letter: char) -> bool {
    letter.is_control()
        || matches!(letter, '"' | '\\' | '\u{2028}'..='\u{202e}' | '\u{2066}'..='\u{2069}')
}

fn problem(problem: &Problem) -> String {
    match problem {
        Problem::Missing => "is required".to_string(),
        Problem::TooSmall(least) => format!("must be at least {least}"),
        Problem::TooLarge(most) => format!("must be at most {most}"),
        Problem::TooLong(most) => format!("must have at most {most} characters"),
        Problem::NotAnOption => "isn't one of the options".to_string(),
        Problem::WrongKind => "has to be answered again".to_string(),
        Problem::Overflow => "is too large to add up".to_string(),
        Problem::FailedCheck(message) => message.clone(),
        Problem::Needs(name) => format!("needs {name}"),
        Problem::DividedByZero => "divides by zero".to_string(),
        Problem::Undone => "has to be confirmed again, or skipped".to_string(),
    }
}
