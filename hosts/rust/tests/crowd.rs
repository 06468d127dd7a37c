//! A batch system may start a task for every job, so that most of them sleep at once.

mod common;

use common::*;
use workgate::{block_on, Gate};

const CROWD: u64 = 100_000;

#[test]
fn a_crowd_of_sleepers_stops_nobody_else_and_is_all_admitted() {
    let gate = Gate::new().unwrap();
    gate.add_group("company", None, share(CROWD + 1, HOUR)).unwrap();
    gate.add_group("crowd", Some("company"), share(0, 100_000)).unwrap();

    let mut sleepers: Vec<_> = (0..CROWD).map(|_| Box::pin(gate.admit("crowd", 1))).collect();
    sleepers.retain_mut(|sleeper| !is_ready(sleeper.as_mut()));

    // An admin can still add groups, and another team's worker can still sleep.
    for number in 0..20_000 {
        gate.add_group(&format!("team {number}"), None, share(1, 10_000)).unwrap();
    }
    for _ in 0..3 {
        run_exact(&gate, "team 0", 1);
    }

    assert_eq!(sleepers.len() as u64, CROWD);
    gate.set_quota("crowd", u64::MAX).unwrap();
    for sleeper in sleepers {
        block_on(sleeper).unwrap().report(1).unwrap();
    }
    assert_eq!(gate.usable_micros("company").unwrap(), 1);
}
