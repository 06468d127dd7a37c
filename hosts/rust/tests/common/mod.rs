//! What the crate's tests share, including those in src/.

#![allow(dead_code, unused_imports)] // Each test file uses only some of it.

mod gates;
mod polling;

pub use {gates::*, polling::*};

use std::process::Command;
use std::sync::Mutex;
use std::time::{Duration, Instant};
use std::{any, env};
use workgate::{block_on, Gate};

/// Runs the calling test's body in a new process, while no other test in its file does. It gets
/// three tries, since a busy machine can make any one late.
pub fn in_new_process(body: impl Fn()) {
    const MARK: &str = "WORKGATE_IN_NEW_PROCESS";
    if env::var_os(MARK).is_some() {
        return body();
    }

    static TURN: Mutex<()> = Mutex::new(());
    let _turn = TURN.lock();
    let test = any::type_name_of_val(&body).split("::").nth(1).unwrap();
    let mut command = Command::new(env::current_exe().unwrap());
    command.args(["--exact", test]).env(MARK, "1");

    let mut printed = String::new();
    for _ in 0..3 {
        let output = command.output().unwrap();
        printed = String::from_utf8_lossy(&output.stdout).into_owned();
        if output.status.success() && printed.contains("ok. 1 passed") {
            return;
        }
    }
    panic!("it failed three times, and last printed: {printed}");
}

/// A group with 30 ms in each 100, whose one worker spends all of that in each unit.
pub struct Team {
    pub gate: Gate,
    /// The gate's first period started just after this.
    start: Instant,
}

impl Team {
    /// Makes a gate with the team in it, under a company with 50 ms in each 100 if one is named.
    pub fn new(company: Option<&str>) -> Team {
        let start = Instant::now() - Duration::from_micros(1); // The gate rounds its start down.
        let gate = Gate::new().unwrap();
        if let Some(name) = company {
            gate.add_group(name, None, share(50_000, 100_000)).unwrap();
        }
        gate.add_group("team", company, share(30_000, 100_000)).unwrap();
        Team { gate, start }
    }

    /// Runs a unit. Returns the period that admitted it, and how many microseconds into that it was.
    pub fn run_unit(&self) -> (u128, u128) {
        let permit = block_on(self.gate.admit("team", 30_000)).unwrap();
        let micros = self.start.elapsed().as_micros();
        permit.report(30_000).unwrap();
        (micros / 100_000, micros % 100_000)
    }

    /// Works for 20 periods, or as many as WORKGATE_PERIODS says, and checks that it wakes for each.
    /// Returns the median of how many microseconds late it was.
    pub fn check_wakes_for_every_period(&self) -> u128 {
        let count = env::var("WORKGATE_PERIODS").map_or(20, |count| count.parse().unwrap());
        let (first, _) = self.run_unit();
        let mut wakes = Vec::new();
        while wakes.last().is_none_or(|&(period, _)| period < first + count) {
            wakes.push(self.run_unit());
        }

        let (periods, mut lateness): (Vec<_>, Vec<_>) = wakes.into_iter().unzip();
        let woke = periods.iter().filter(|&&period| period <= first + count).count();
        assert!(
            periods.iter().copied().eq(first + 1..=first + count),
            "woke for {woke} of {count}"
        );
        lateness.sort();
        lateness[lateness.len() / 2]
    }

    pub fn check_is_on_time(&self) {
        let late = self.check_wakes_for_every_period();
        assert!(late <= 5000, "it was usually {late} µs late");
    }
}
