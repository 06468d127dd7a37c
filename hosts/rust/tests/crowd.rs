//! A batch system may start a task for every job, so that most of them sleep at once.

use std::future::Future;
use std::task::{Context, Waker};
use workgate::{block_on, Gate, Share};

const HOUR: u64 = 3_600_000_000;
const CROWD: u64 = 100_000;

fn share(quota_micros: u64, period_micros: u64) -> Share {
    Share { quota_micros, period_micros }
}

#[test]
fn a_crowd_of_sleepers_stops_nobody_else_and_is_all_admitted() {
    let gate = Gate::new().unwrap();
    gate.add_group("company", None, share(CROWD + 1, HOUR)).unwrap();
    gate.add_group("crowd", Some("company"), share(0, 100_000)).unwrap();

    let mut sleepers: Vec<_> = (0..CROWD).map(|_| Box::pin(gate.admit("crowd", 1))).collect();
    let mut context = Context::from_waker(Waker::noop());
    sleepers.retain_mut(|sleeper| sleeper.as_mut().poll(&mut context).is_pending());

    // An admin can still add groups, and another team's worker can still sleep.
    for number in 0..20_000 {
        gate.add_group(&format!("team {number}"), None, share(1, 10_000)).unwrap();
    }
    for _ in 0..3 {
        block_on(gate.admit("team 0", 1)).unwrap().report(1).unwrap();
    }

    assert_eq!(sleepers.len() as u64, CROWD);
    gate.set_quota("crowd", u64::MAX).unwrap();
    for sleeper in sleepers {
        block_on(sleeper).unwrap().report(1).unwrap();
    }
    assert_eq!(gate.usable_micros("company").unwrap(), 1);
}
