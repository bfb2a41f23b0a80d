[package]
name = "dj"
version = "0.1.0"
edition = "2021"

[dependencies]
stet_mixer = { path = "../../dist/rust" }
