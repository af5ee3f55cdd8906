[package]
name = "ice_map"
version = "0.1.0"
edition = "2021"

[dependencies]
stet_swaths = { path = "../../dist/rust" }
