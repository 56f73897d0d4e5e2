//! Fills in a home insurance claim, one edit for each run. Like a service that handles a request,
//! it locks and loads the draft, passes on the edit, saves the draft and draws the page.

mod draft_file;
mod page;

use draft_file::DraftFile;
use std::{error::Error, io, io::Write, path::Path, process::ExitCode};
use stet_claimform::{stet, Address, Form, FormState, ItemId, Role, TimeDate, Value};

type Result<T> = std::result::Result<T, Box<dyn Error>>;

const DEFINITION: &str = include_str!("../home_claim.json");

const USAGE: &str = "usage: claim DRAFT COMMAND
  show | submit
  text ADDRESS TEXT | number ADDRESS N | date ADDRESS YYYY-MM-DD | yes ADDRESS | no ADDRESS
  skip ADDRESS | confirm ADDRESS STAMP | add ADDRESS | copy ADDRESS ITEM | remove ADDRESS ITEM
  give number FACT N | give date FACT YYYY-MM-DD
An address is a name and the ids of the items that it's in, such as cause or cost/2.
The page gives each confirmation's stamp. Only the service may give a fact.";

fn main() -> ExitCode {
    let Err(error) = run_and_print() else {
        return ExitCode::SUCCESS;
    };
    // If this fails too, the exit code is all that's left.
    _ = writeln!(io::stderr(), "{error}");
    ExitCode::FAILURE
}

fn run_and_print() -> Result<()> {
    let args: Vec<_> = std::env::args_os().skip(1).collect();
    let words: Option<Vec<&str>> = args.iter().map(|arg| arg.to_str()).collect();
    let output = run(&words.ok_or("an argument isn't UTF-8")?)?;
    io::stdout()
        .write_all(output.as_bytes())
        .map_err(|error| format!("the command was done, but its output was lost: {error}").into())
}

fn run(words: &[&str]) -> Result<String> {
    let [path, command @ ..] = words else {
        return Err(USAGE.into());
    };
    let form = Form::from_json(DEFINITION)?;
    let file = DraftFile::lock(Path::new(path))?;
    let mut state = match file.read()? {
        Some(draft) => FormState::resume(&form, &draft)?,
        None => FormState::new(&form)?,
    };
    match command {
        ["show"] => {}
        ["submit"] => return submit(&state),
        edit => {
            apply(&mut state, edit)?;
            file.save(&state.draft()?)?;
        }
    }
    show(&state)
}

fn show(state: &FormState) -> Result<String> {
    let view = state.view()?;
    let mut stamps = Vec::new();
    for field in view.fields.iter().filter(|field| field.role == Role::Confirmation) {
        stamps.push((&field.address, state.stamp(&field.address)?));
    }
    Ok(page::of_view(&view, &stamps))
}

fn apply(state: &mut FormState, edit: &[&str]) -> Result<()> {
    if let ["give", sort, fact, rest @ ..] = edit {
        return Ok(state.give_fact(&parse_address(fact)?, &parse_value(sort, rest)?)?);
    }
    let [verb, address, rest @ ..] = edit else {
        return Err(USAGE.into());
    };
    let at = parse_address(address)?;
    match (*verb, rest) {
        ("skip", []) => state.skip(&at)?,
        ("confirm", [stamp]) => state.confirm(&at, stamp)?,
        ("add", []) => _ = state.add_item(&at)?,
        ("copy", [item]) => _ = state.copy_item(&at, ItemId(item.parse()?))?,
        ("remove", [item]) => state.remove_item(&at, ItemId(item.parse()?))?,
        _ => state.answer(&at, &parse_value(verb, rest)?)?,
    }
    Ok(())
}

fn parse_value(sort: &str, words: &[&str]) -> Result<Value> {
    match (sort, words) {
        ("text", [text]) => Ok(Value::Text(text.to_string())),
        ("number", [number]) => Ok(Value::Number(number.parse()?)),
        ("date", [date]) => Ok(Value::Date(parse_date(date)?)),
        ("yes" | "no", []) => Ok(Value::YesNo(sort == "yes")),
        _ => Err(USAGE.into()),
    }
}

fn submit(state: &FormState) -> Result<String> {
    match state.submission() {
        Ok(entries) => Ok(page::of_submission(&entries)),
        Err(stet::Error::Failed(incomplete)) => Err(page::of_incomplete(&incomplete).into()),
        Err(other) => Err(other.into()),
    }
}

fn parse_address(text: &str) -> Result<Address> {
    let mut pieces = text.split('/');
    let name = pieces.next().ok_or(USAGE)?.to_string();
    let items = pieces.map(|id| Ok(ItemId(id.parse()?))).collect::<Result<_>>()?;
    Ok(Address { name, items })
}

/// A year has to have four digits, since 02-01-27 could mean several dates. The library refuses a
/// day that the month doesn't have.
fn parse_date(text: &str) -> Result<TimeDate> {
    match text.split('-').collect::<Vec<_>>()[..] {
        [year, month, day] if year.len() == 4 && year.bytes().all(|byte| byte.is_ascii_digit()) => {
            Ok(TimeDate { year: year.parse()?, month: month.parse()?, day: day.parse()? })
        }
        _ => Err("write a date as YYYY-MM-DD".into()),
    }
}
