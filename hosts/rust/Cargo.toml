[package]
name = "workgate"
version = "0.1.0"
edition = "2021"

[dependencies]
stet_workgate = { path = "../../dist/rust" }
