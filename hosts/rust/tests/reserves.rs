//! That a reserve reaches the gate, holds against racing threads, and slows no admission.

mod common;

use common::*;
use std::pin::pin;
use std::thread;
use std::time::{Duration, Instant};
use workgate::{Error, Gate, Refusal};

#[test]
fn a_reserve_is_exactly_what_was_given_and_each_refusal_has_its_reason() {
    let gate = nested(share(u64::MAX, HOUR), share(50, HOUR));
    assert_eq!(gate.reserve_micros("team").unwrap(), 0);
    for reserve_micros in [1, u64::MAX, 0, 100] {
        gate.set_reserve("team", reserve_micros).unwrap();
        assert_eq!(gate.reserve_micros("team").unwrap(), reserve_micros);
    }

    gate.set_quota("company", 100).unwrap();
    let refusal = |result| match result {
        Err(Error::Failed(refusal)) => refusal,
        other => panic!("{other:?} isn't a refusal"),
    };
    assert_eq!(refusal(gate.set_reserve("nobody", 1)), Refusal::UnknownGroup("nobody".into()));
    assert_eq!(refusal(gate.set_reserve("company", 1)), Refusal::NoParent("company".into()));
    assert_eq!(refusal(gate.set_reserve("team", 101)), Refusal::ReservesPastQuota("team".into()));
    assert_eq!(
        refusal(gate.set_quota("company", 99)),
        Refusal::QuotaBelowReserves("company".into())
    );
    assert_eq!(gate.reserve_micros("team").unwrap(), 100);
    assert_eq!(gate.usable_micros("company").unwrap(), 100);
}

#[test]
fn threads_that_race_leave_a_siblings_reserve_whole() {
    let admit_all = |gate: &Gate, group: &str, expected_micros: u64| {
        (0..100).filter(|_| is_ready(pin!(gate.admit(group, expected_micros)))).count()
    };
    let admitted = on_time(20, || {
        let gate = TimedGate::new(|| Gate::new().unwrap());
        gate.add_group("company", None, share(50_000, 500_000)).unwrap();
        gate.add_group("big", Some("company"), share(1_000_000, 500_000)).unwrap();
        gate.add_group("small", Some("company"), share(1_000_000, 500_000)).unwrap();
        gate.set_reserve("small", 20_000).unwrap();
        gate.check_is_before(500_000)?;

        gate.sleep_until(500_000);
        let big: usize = thread::scope(|scope| {
            let workers = [(); 32].map(|()| scope.spawn(|| admit_all(&gate, "big", 1000)));
            workers.into_iter().map(|worker| worker.join().unwrap()).sum()
        });
        let small = admit_all(&gate, "small", 2000);
        gate.check_is_before(1_000_000)?;
        Ok([big, small])
    });
    assert_eq!(admitted, [30, 10]);
}

const PLENTY: u64 = 1 << 60;

/// Returns a gate in which all of the company's teams have reserves. Its periods are so short that
/// nearly every admission is the first of one.
fn company_with(teams: usize) -> Gate {
    let share = share(PLENTY, 1);
    let gate = Gate::new().unwrap();
    gate.add_group("company", None, share).unwrap();
    for team in 0..teams {
        gate.add_group(&team.to_string(), Some("company"), share).unwrap();
        gate.set_reserve(&team.to_string(), 1000).unwrap();
    }
    gate
}

/// Returns the shortest time that 100 units took, in 50 tries.
fn time_for_units(gate: &Gate) -> Duration {
    let time = |_| {
        let start = Instant::now();
        for _ in 0..100 {
            run_exact(gate, "0", 1);
        }
        start.elapsed()
    };
    (0..50).map(time).min().unwrap()
}

/// Anything that visited each of them would take hundreds of times as long, so the limit can allow
/// for a busy machine.
#[test]
fn admission_is_as_fast_beside_a_hundred_thousand_reserves() {
    let [few, many] = [company_with(2), company_with(100_000)].map(|gate| time_for_units(&gate));
    assert!(many < few * 5, "units took {few:?} beside one reserve, and {many:?} beside many");
}
