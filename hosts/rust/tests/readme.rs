//! Keeps README.md's examples running as they're shown.

use std::process::Command;

const README: &str = include_str!("../../../README.md");

fn blocks_of(language: &str) -> Vec<&'static str> {
    let opening = format!("```{language}\n");
    README.split(&opening).skip(1).map(|rest| rest.split_once("```").unwrap().0).collect()
}

/// Each block of commands carries on from those before it, and is followed by what it prints last.
#[test]
fn the_demo_prints_what_is_shown() {
    let (commands, outputs) = (blocks_of("sh"), blocks_of("text"));
    assert!(!commands.is_empty() && commands.len() == outputs.len());
    for (at, shown) in outputs.iter().enumerate() {
        let script = commands[..=at].concat().replace("hosts/rust/target/debug/claim", r#""$0""#);
        let mut shell = Command::new("sh");
        shell.env("TMPDIR", env!("CARGO_TARGET_TMPDIR"));
        let output = shell.args(["-ec", &script, env!("CARGO_BIN_EXE_claim")]).output().unwrap();
        assert!(output.status.success(), "{output:?}");
        let printed = String::from_utf8(output.stdout).unwrap();
        assert!(printed.ends_with(shown), "{printed}");
    }
}

/// test/hosts.sh runs that example.
#[test]
fn the_rust_code_is_the_basic_example() {
    assert_eq!(blocks_of("rust"), [include_str!("../examples/basic.rs")]);
}
