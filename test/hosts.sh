#!/bin/sh
# Builds the library as a crate, and runs the Rust caller's tests and the README's example.
set -eu

stet build --lib rust claimform.stet -o dist/rust
cargo test --offline --quiet --manifest-path hosts/rust/Cargo.toml
cargo run --offline --quiet --manifest-path hosts/rust/Cargo.toml --example basic
