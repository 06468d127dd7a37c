#!/bin/sh
# Runs the Rust tests on an optimized build, with each team working for 10 s and not 2. Run it in the
# package's folder, on a machine that's otherwise idle.
set -eu

stet build --lib rust workgate.stet -o dist/rust
WORKGATE_PERIODS=100 cargo test --release --offline --quiet --manifest-path hosts/rust/Cargo.toml
