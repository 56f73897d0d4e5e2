//! Runs the built caller, so that each edit also goes through a saved draft.

use std::{
    ffi::OsStr,
    fs::{self, File},
    os::unix::ffi::OsStrExt,
    path::PathBuf,
    process::Command,
    thread,
};

struct Claim {
    draft: PathBuf,
}

impl Claim {
    fn blank(name: &str) -> Claim {
        let file = format!("{name}-{}.json", std::process::id());
        Claim { draft: PathBuf::from(env!("CARGO_TARGET_TMPDIR")).join(file) }
    }

    /// Starts a theft claim for a bike (item 1) and a lamp (item 2), which is ready to submit.
    fn complete(name: &str) -> Claim {
        let claim = Claim::blank(name);
        claim.give_policy(5_000_000);
        for command in [
            "date happened_on 2027-01-02",
            "text cause theft",
            "text police_reference CR-17",
            "number new_locks 8000",
            "add goods",
            "add goods",
            "text what/1 bike",
            "number cost/1 30000",
            "text what/2 lamp",
            "number cost/2 2500",
        ] {
            claim.run(command).unwrap();
        }
        claim.declare();
        claim
    }

    /// Gives the facts, as the service would on 6 January 2027.
    fn give_policy(&self, limit: i64) {
        self.run("give date today 2027-01-06").unwrap();
        self.run("give number excess 25000").unwrap();
        self.run(&format!("give number limit {limit}")).unwrap();
    }

    /// Reads the declaration's stamp from the page.
    fn stamp(&self) -> String {
        let page = self.run("show").unwrap();
        page.lines().find_map(|line| line.strip_prefix("Stamp: declaration ")).unwrap().into()
    }

    fn declare(&self) {
        self.run(&format!("confirm declaration {}", self.stamp())).unwrap();
    }

    fn program(&self, command: &str) -> Command {
        let mut program = Command::new(env!("CARGO_BIN_EXE_claim"));
        program.arg(&self.draft).args(command.split(' '));
        program
    }

    fn run(&self, command: &str) -> Result<String, String> {
        let output = self.program(command).output().unwrap();
        match output.status.code() {
            Some(0) => Ok(String::from_utf8(output.stdout).unwrap()),
            Some(1) => Err(String::from_utf8(output.stderr).unwrap()),
            _ => panic!("{output:?}"),
        }
    }

    /// Runs the commands at the same time. Each has to succeed.
    fn run_at_once(&self, commands: &[&str]) {
        thread::scope(|scope| {
            for command in commands {
                scope.spawn(|| self.run(command).unwrap());
            }
        });
    }
}

impl Drop for Claim {
    fn drop(&mut self) {
        _ = fs::remove_file(&self.draft);
    }
}

#[test]
fn hidden_answers_stay_out_of_the_submission_and_come_back() {
    let claim = Claim::complete("hidden");
    let as_theft = claim.run("submit").unwrap();
    assert!(as_theft.contains("police_reference = \"CR-17\"\n"));
    assert!(as_theft.contains("claimed = 40500\n"));

    let page = claim.run("text cause fire").unwrap();
    let changes = "cause, claimed, payable, police_reference, new_locks";
    assert!(page.contains(&format!("declaration = _  (is required)  (undone by {changes})\n")));
    claim.declare();
    assert_eq!(
        claim.run("submit").unwrap(),
        "today = 2027-01-06\nexcess = 25000\nlimit = 5000000\n\
         happened_on = 2027-01-02\ncause = \"fire\"\ngoods = [1, 2]\n\
         what/1 = \"bike\"\ncost/1 = 30000\nwhat/2 = \"lamp\"\ncost/2 = 2500\n\
         claimed = 32500\npayable = 7500\ndeclaration = yes\n"
    );

    claim.run("text cause theft").unwrap();
    claim.declare();
    assert_eq!(claim.run("submit").unwrap(), as_theft);
}

#[test]
fn a_declaration_needs_the_stamp_of_a_page_that_is_up_to_date() {
    let claim = Claim::complete("stale");
    let tick = format!("confirm declaration {}", claim.stamp());
    claim.run("number cost/1 45000").unwrap();
    let before = fs::read(&claim.draft).unwrap();
    assert_eq!(claim.run(&tick).unwrap_err(), "that stamp is out of date\n");
    assert!(claim.run("confirm declaration").unwrap_err().starts_with("usage: "));
    assert_eq!(fs::read(&claim.draft).unwrap(), before);
}

/// The tick is undone if it comes first, and refused if it comes second.
#[test]
fn a_tick_at_the_same_time_as_a_change_never_confirms_that_change() {
    let claim = Claim::complete("race");
    for cost in 1..=10 {
        let tick = format!("confirm declaration {}", claim.stamp());
        thread::scope(|scope| {
            scope.spawn(|| claim.run(&format!("number cost/1 {cost}")).unwrap());
            if let Err(refusal) = claim.run(&tick) {
                assert_eq!(refusal, "that stamp is out of date\n");
            }
        });
        let refusal = claim.run("submit").unwrap_err();
        assert_eq!(refusal, "the form has 1 error\ndeclaration is required\n");
    }
}

#[test]
fn the_policy_decides_what_is_payable_and_what_can_be_submitted() {
    let claim = Claim::blank("policy");
    assert!(claim.run("show").unwrap().contains("payable = _  (needs excess)\n"));
    claim.give_policy(40_000);
    for command in [
        "date happened_on 2027-01-07",
        "text cause fire",
        "add goods",
        "text what/1 tv",
        "number cost/1 45000",
    ] {
        claim.run(command).unwrap();
    }
    claim.declare();
    assert!(claim.run("show").unwrap().contains("payable = 20000\n"));
    assert_eq!(
        claim.run("submit").unwrap_err(),
        "the form has 2 errors\nhappened_on is in the future\n\
         claimed is more than the policy covers\n"
    );

    assert!(claim.run("give date today 2027-01-07").unwrap().contains("declaration = yes\n"));
    let refusal = claim.run("submit").unwrap_err();
    assert_eq!(refusal, "the form has 1 error\nclaimed is more than the policy covers\n");

    let page = claim.run("give number limit 45000").unwrap();
    assert!(page.contains("declaration = _  (is required)  (undone by limit)\n"));
    assert_eq!(claim.run("submit").unwrap_err(), "the form has 1 error\ndeclaration is required\n");
    claim.declare();
    assert!(claim.run("submit").unwrap().ends_with("payable = 20000\ndeclaration = yes\n"));
}

#[test]
fn only_give_sets_a_fact_and_it_sets_nothing_else() {
    let claim = Claim::complete("facts");
    let before = fs::read(&claim.draft).unwrap();
    for command in ["number excess 0", "skip excess", "give yes excess", "give number cost/1 1"] {
        let refusal = claim.run(command).unwrap_err();
        assert_eq!(refusal, "that part doesn't take that kind of edit or value\n");
        assert_eq!(fs::read(&claim.draft).unwrap(), before);
    }
}

#[test]
fn a_refused_submission_says_which_limits_are_broken() {
    let claim = Claim::blank("limits");
    claim.give_policy(500_000);
    for command in [
        "date happened_on 2027-01-02",
        "text cause theft",
        "text police_reference 123456789012345678901",
        "add goods",
        "text what/1 tv",
        "number cost/1 0",
    ] {
        claim.run(command).unwrap();
    }
    assert_eq!(
        claim.run("submit").unwrap_err(),
        "the form has 3 errors\npolice_reference must have at most 20 characters\n\
         cost/1 must be at least 1\ndeclaration is required\n"
    );

    claim.run("text cause storm").unwrap();
    assert_eq!(
        claim.run("submit").unwrap_err(),
        "the form has 3 errors\ncause isn't one of the options\n\
         cost/1 must be at least 1\ndeclaration is required\n"
    );
}

#[test]
fn an_error_stays_with_its_item() {
    let claim = Claim::complete("errors");
    claim.run("number cost/2 60000").unwrap();
    let page = claim.run("remove goods 1").unwrap();
    assert!(page.ends_with("Next: receipt/2\n"));
    assert_eq!(
        claim.run("submit").unwrap_err(),
        "the form has 2 errors\nreceipt/2 is required\ndeclaration is required\n"
    );
}

#[test]
fn a_copy_counts_towards_the_claim_and_its_limit() {
    let claim = Claim::blank("copy");
    claim.give_policy(100_000);
    for command in [
        "date happened_on 2027-01-02",
        "text cause fire",
        "add goods",
        "text what/1 chair",
        "number cost/1 40000",
    ] {
        claim.run(command).unwrap();
    }
    let page = claim.run("copy goods 1").unwrap();
    assert!(page.contains("goods = [1, 2]\n") && page.contains("what/2 = \"chair\"\n"));
    assert!(page.contains("claimed = 80000\npayable = 55000\n"));
    assert!(page.ends_with("Next: receipt/1\n"));

    let page = claim.run("copy goods 1").unwrap();
    assert!(page.contains("goods = [1, 3, 2]\n"));
    assert!(page.contains("claimed = 120000  (is more than the policy covers)\n"));

    let before = fs::read(&claim.draft).unwrap();
    assert_eq!(claim.run("copy goods 9").unwrap_err(), "there's no such item\n");
    assert!(claim.run("copy goods").unwrap_err().starts_with("usage: "));
    assert_eq!(fs::read(&claim.draft).unwrap(), before);
}

#[test]
fn a_refused_edit_leaves_the_draft_alone() {
    let claim = Claim::complete("refused");
    let before = fs::read(&claim.draft).unwrap();
    for command in ["number cost/3 1", "yes cause", "date happened_on 2027-02-30", "remove goods 9"] {
        claim.run(command).unwrap_err();
        assert_eq!(fs::read(&claim.draft).unwrap(), before);
    }
}

#[test]
fn a_damaged_draft_is_not_overwritten() {
    let claim = Claim::complete("damaged");
    fs::write(&claim.draft, "{\"answers\":[").unwrap();
    claim.run("text cause fire").unwrap_err();
    assert_eq!(fs::read_to_string(&claim.draft).unwrap(), "{\"answers\":[");
}

#[test]
fn items_that_are_added_at_once_are_all_kept() {
    let claim = Claim::complete("adds");
    claim.run_at_once(&["add goods"; 20]);
    let page = claim.run("show").unwrap();
    let ids: Vec<i64> = (1..=22).collect();
    assert!(page.contains(&format!("goods = {ids:?}\n")), "{page}");
}

#[test]
fn copies_that_are_made_at_once_are_all_kept() {
    let claim = Claim::complete("copies");
    claim.run_at_once(&["copy goods 1"; 5]);
    let page = claim.run("show").unwrap();
    assert!(page.contains("goods = [1, 7, 6, 5, 4, 3, 2]\n"), "{page}");
    assert!(page.contains("claimed = 190500\n"), "{page}");
}

/// These edits don't depend on each other, so every order of them has the same outcome.
#[test]
fn independent_edits_come_to_the_same_at_once_as_in_turn() {
    let edits = [
        "date happened_on 2027-01-03",
        "text police_reference CR-18",
        "skip new_locks",
        "remove goods 1",
        "add goods",
        "number cost/2 2600",
        "text receipt/2 R-4",
        "skip declaration",
        "give number excess 100",
        "give number limit 9000",
        "show",
    ];
    let in_turn = Claim::complete("in-turn");
    for edit in edits {
        in_turn.run(edit).unwrap();
    }

    for first in 0..edits.len() {
        let at_once = Claim::complete("at-once");
        at_once.run_at_once(&[&edits[first..], &edits[..first]].concat());
        assert_eq!(at_once.run("show"), in_turn.run("show"));
    }
}

#[test]
fn a_date_with_the_day_first_is_refused() {
    let claim = Claim::complete("day-first");
    let refusal = claim.run("date happened_on 02-01-27").unwrap_err();
    assert_eq!(refusal, "write a date as YYYY-MM-DD\n");
}

#[test]
fn a_date_is_taken_just_if_its_whole_year_comes_first() {
    let claim = Claim::complete("dates");
    for year in ["2027", "27", "027", "+027", "7"] {
        for (month, day) in [("01", "02"), ("1", "2")] {
            for pieces in [[year, month, day], [day, month, year], [month, day, year]] {
                let date = pieces.join("-");
                let page = claim.run(&format!("date happened_on {date}")).ok();
                let shown = page.as_ref().and_then(|page| page.lines().nth(3));
                let meant = (pieces[0] == "2027").then_some("happened_on = 2027-01-02");
                assert_eq!(shown, meant, "{date}");
            }
        }
    }
}

#[test]
fn text_that_is_not_utf8_is_refused() {
    let claim = Claim::complete("latin-1");
    let output = claim.program("text what/1").arg(OsStr::from_bytes(b"caf\xe9")).output().unwrap();
    assert_eq!(output.status.code(), Some(1));
    assert_eq!(output.stderr, b"an argument isn't UTF-8\n");
}

#[test]
fn output_that_cannot_be_written_is_an_error() {
    let claim = Claim::complete("unwritten");
    let full_disk = || File::options().write(true).open("/dev/full").unwrap();
    let output = claim.program("submit").stdout(full_disk()).output().unwrap();
    assert_eq!(output.status.code(), Some(1));
    assert!(output.stderr.starts_with(b"the command was done, but its output was lost: "));

    let status = claim.program("submit").stdout(full_disk()).stderr(full_disk()).status().unwrap();
    assert_eq!(status.code(), Some(1));
}

#[test]
fn text_is_printed_as_it_was_given_unless_it_could_fake_a_line() {
    let claim = Claim::complete("scripts");
    let as_given = ["เก้าอี้", "कुर्सी", "e\u{301}", "صندلی\u{200c}ها"].map(|text| (text, text));
    let escaped = [("a\nb", r"a\nb"), ("a\u{202e}b", r"a\u{202e}b")];
    for (given, printed) in as_given.into_iter().chain(escaped) {
        let line = format!("\nwhat/1 = \"{printed}\"\n");
        let page = claim.run(&format!("text what/1 {given}")).unwrap();
        assert!(page.contains(&line), "{page}");
        claim.declare();
        let submission = claim.run("submit").unwrap();
        assert!(submission.contains(&line), "{submission}");
    }
}

/// The text goes straight into the draft, since no argument could hold it.
#[test]
fn of_all_characters_just_those_that_could_fake_a_line_are_escaped() {
    let claim = Claim::complete("characters");
    let all: String = (char::MIN..=char::MAX).collect();
    let json: String = all.encode_utf16().map(|unit| format!("\\u{unit:04x}")).collect();
    let draft = fs::read_to_string(&claim.draft).unwrap();
    fs::write(&claim.draft, draft.replace("bike", &json)).unwrap();

    for command in ["show", "submit"] {
        let output = claim.run(command).unwrap();
        let (_, mut rest) = output.split_once("\nwhat/1 = \"").unwrap();
        for letter in all.chars() {
            let printed = match u32::from(letter) {
                0x00 => r"\0".into(),
                0x09 => r"\t".into(),
                0x0a => r"\n".into(),
                0x0d => r"\r".into(),
                0x22 | 0x5c => format!("\\{letter}"),
                code @ (..=0x1f | 0x7f..=0x9f | 0x2028..=0x202e | 0x2066..=0x2069) => {
                    format!("\\u{{{code:x}}}")
                }
                _ => letter.to_string(),
            };
            rest = rest.strip_prefix(&printed).unwrap_or_else(|| panic!("{command}: {letter:?}"));
        }
        assert!(rest.starts_with("\"\ncost/1 = 30000\n"), "{command}");
    }
}
