#!/bin/sh
# Builds the library for Rust, and runs the Rust tests and the examples. It runs in the package's folder.
set -eu

stet build --lib rust workgate.stet -o dist/rust
cargo test --offline --quiet --manifest-path hosts/rust/Cargo.toml
cargo run --offline --quiet --manifest-path hosts/rust/Cargo.toml --example batch
