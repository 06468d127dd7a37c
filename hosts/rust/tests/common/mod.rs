//! What the crate's tests share, including those in src/.
//!
//! They all run on the real clock, and a busy machine can make anything late. So a test that has to
//! stay in one period uses a period of an hour, and one that checks for lateness is repeated.
//!
//! Await a worker with `wait_for`, since a bare `block_on` hangs if its wakeup is lost.

#![allow(dead_code, unused_imports)] // Each test file uses only some of it.

mod gates;
mod patience;
mod polling;
mod retries;
mod steady_team;
mod timed_gate;

pub use {gates::*, patience::*, polling::*, retries::*, steady_team::*, timed_gate::*};
