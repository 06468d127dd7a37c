//! Checks that admission doesn't get slower as more siblings have reserves. Anything that visited
//! each of them would take hundreds of times as long, so the limit can allow for a busy machine.

mod common;

use common::*;
use std::time::{Duration, Instant};
use workgate::Gate;

const PLENTY: u64 = 1 << 60;

/// Returns a gate in which all of the company's teams have reserves. Its periods are so short that
/// nearly every admission is the first of one.
fn company_with(teams: usize) -> Gate {
    let share = share(PLENTY, 1);
    let gate = Gate::new().unwrap();
    gate.add_group("company", None, share).unwrap();
    for team in 0..teams {
        gate.add_group(&team.to_string(), Some("company"), share).unwrap();
        gate.set_reserve(&team.to_string(), 1000).unwrap();
    }
    gate
}

/// Returns the shortest time that 100 units took, in 50 tries.
fn time_for_units(gate: &Gate) -> Duration {
    let time = |_| {
        let start = Instant::now();
        for _ in 0..100 {
            run_exact(gate, "0", 1);
        }
        start.elapsed()
    };
    (0..50).map(time).min().unwrap()
}

#[test]
fn admission_is_as_fast_beside_a_hundred_thousand_reserves() {
    let [few, many] = [company_with(2), company_with(100_000)].map(|gate| time_for_units(&gate));
    assert!(many < few * 5, "units took {few:?} beside one reserve, and {many:?} beside many");
}
