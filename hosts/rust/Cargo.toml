[package]
name = "claim"
version = "0.1.0"
edition = "2021"
rust-version = "1.89"

[dependencies]
stet_claimform = { path = "../../dist/rust" }
