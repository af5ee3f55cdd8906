#!/bin/sh
# Builds the library as a crate, and runs the Rust caller's tests against it.
set -e

stet build --lib rust swaths.stet -o dist/rust
cargo test --offline --quiet --release --manifest-path hosts/rust/Cargo.toml
