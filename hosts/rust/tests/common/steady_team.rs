//! A team with 30 ms in each 100, whose one worker spends all of that in each unit. It should wake
//! as each period starts, whatever else is going on.

use super::{lone_team, nested, share, wait_for, TimedGate};
use std::env;

pub fn steady_team() -> TimedGate {
    TimedGate::new(|| lone_team(share(30_000, 100_000)))
}

/// The company has 50 ms in each 100.
pub fn steady_team_in_company() -> TimedGate {
    TimedGate::new(|| nested(share(50_000, 100_000), share(30_000, 100_000)))
}

/// Runs a unit. Returns the period that admitted it, and how many microseconds into that it was.
pub fn run_steady_unit(gate: &TimedGate) -> (u64, u64) {
    let permit = wait_for(gate.admit("team", 30_000)).unwrap();
    let age = gate.age();
    permit.report(30_000).unwrap();
    (age / 100_000, age % 100_000)
}

/// Works for 20 periods, or as many as WORKGATE_PERIODS says, and checks that it wakes for each.
/// Returns the median of how many microseconds late it was.
pub fn check_wakes_for_every_period(gate: &TimedGate) -> u64 {
    let count = env::var("WORKGATE_PERIODS").map_or(20, |count| count.parse().unwrap());
    let (first, _) = run_steady_unit(gate);
    let mut wakes = Vec::new();
    while wakes.last().is_none_or(|&(period, _)| period < first + count) {
        wakes.push(run_steady_unit(gate));
    }

    let (periods, mut lateness): (Vec<_>, Vec<_>) = wakes.into_iter().unzip();
    let woke = periods.iter().filter(|&&period| period <= first + count).count();
    assert!(periods.iter().copied().eq(first + 1..=first + count), "woke for {woke} of {count}");
    lateness.sort();
    lateness[lateness.len() / 2]
}

pub fn check_is_on_time(gate: &TimedGate) {
    let late = check_wakes_for_every_period(gate);
    assert!(late <= 5000, "it was usually {late} µs late");
}
