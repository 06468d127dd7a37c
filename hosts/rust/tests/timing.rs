//! These check exactly what a permit costs, and when a sleeper wakes, on the real clock. A run is
//! only repeated if it was late, which a busy machine can cause. A wrong charge or an early wake
//! fails at once.

mod common;

use common::*;
use std::future::{poll_fn, Future};
use std::ops::RangeInclusive;
use std::panic;
use std::pin::pin;
use std::thread;
use std::time::{Duration, Instant};
use workgate::{block_on, Gate, Permit};

const PERIOD: u64 = 200_000;
const NO_TIME: Duration = Duration::ZERO;
const FIFTY_MS: Duration = Duration::from_millis(50);

/// Returns a gate in which "team" is under "company", and both have this quota.
fn both_with(quota_micros: u64) -> TimedGate {
    TimedGate::new(|| nested(share(quota_micros, PERIOD), share(quota_micros, PERIOD)))
}

/// Sleeps until a period starts, and returns the usable time that team and company both have in it.
fn usable_in(gate: &TimedGate, number: u64) -> Result<u64, Late> {
    gate.sleep_until(PERIOD * number);
    let [team, company] = ["team", "company"].map(|name| gate.usable_micros(name).unwrap());
    gate.check_is_before(PERIOD * (number + 1))?;
    assert_eq!(team, company);
    Ok(team)
}

struct Cost {
    /// What periods 0, 1 and 2 were charged.
    charges: [u64; 3],
    /// The least and most that the permit may have been held, in microseconds.
    held: RangeInclusive<u64>,
}

/// Admits one unit in period 0, holds its permit for `hold`, and finishes it there.
fn cost_of(quota: u64, expected: u64, hold: Duration, finish: impl Fn(Permit)) -> Cost {
    on_time(20, || {
        let gate = both_with(quota);
        let asked = Instant::now();
        let permit = block_on(gate.admit("team", expected)).unwrap();
        let admitted = Instant::now();
        thread::sleep(hold);
        let least = micros_since(admitted);
        finish(permit);
        let most = micros_since(asked) + 1; // The gate rounds the time of admission down.

        let charge = |number| usable_in(&gate, number).map(|usable| quota - usable);
        Ok(Cost { charges: [charge(0)?, charge(1)?, charge(2)?], held: least..=most })
    })
}

fn report(actual_micros: u64) -> impl Fn(Permit) {
    move |permit| permit.report(actual_micros).unwrap()
}

fn crash(permit: Permit) {
    let worker = thread::spawn(move || {
        let _permit = permit;
        panic::resume_unwind(Box::new("the unit crashed"));
    });
    assert!(worker.join().is_err());
}

#[test]
fn the_next_period_is_charged_the_overrun_and_no_more() {
    assert_eq!(cost_of(1000, 400, NO_TIME, report(400)).charges, [400, 0, 0]);
    assert_eq!(cost_of(1000, 400, NO_TIME, report(701)).charges, [400, 301, 0]);
    assert_eq!(cost_of(1000, 400, NO_TIME, report(1500)).charges, [400, 1000, 100]);
}

#[test]
fn finishing_early_comes_off_the_debt_and_then_the_period_under_way() {
    assert_eq!(cost_of(1000, 400, NO_TIME, report(100)).charges, [100, 0, 0]);
    assert_eq!(cost_of(1000, 1600, NO_TIME, report(700)).charges, [700, 0, 0]);
    assert_eq!(cost_of(1000, 1600, NO_TIME, report(1250)).charges, [1000, 250, 0]);
}

fn check_that_it_pays_for_its_time(finish: fn(Permit)) {
    let Cost { charges: [first, second, third], held } = cost_of(1_000_000, 2000, FIFTY_MS, finish);
    assert_eq!([first, third], [2000, 0]);
    assert!(second >= 48_000);
    let cost = first + second;
    assert!(held.contains(&cost), "it cost {cost}, and was held for {held:?}");
}

#[test]
fn a_dropped_permit_costs_the_time_that_it_was_held() {
    check_that_it_pays_for_its_time(drop);
}

#[test]
fn a_worker_that_panics_is_charged_for_its_time_and_the_gate_carries_on() {
    check_that_it_pays_for_its_time(crash);
}

#[test]
fn a_reported_permit_costs_what_was_reported_however_long_it_was_held() {
    assert_eq!(cost_of(1_000_000, 2000, FIFTY_MS, report(2000)).charges, [2000, 0, 0]);
}

#[test]
fn a_worker_with_nothing_to_do_can_report_zero() {
    assert_eq!(cost_of(1000, 0, NO_TIME, report(0)).charges, [0, 0, 0]);
    assert_eq!(cost_of(1000, 1600, NO_TIME, report(0)).charges, [0, 0, 0]);
}

#[test]
fn a_permit_that_is_dropped_early_costs_neither_more_nor_less_than_was_expected() {
    assert_eq!(cost_of(1_000_000, 1_600_000, NO_TIME, drop).charges, [1_000_000, 600_000, 0]);
    assert_eq!(cost_of(1_000_000, 600_000, FIFTY_MS, drop).charges, [600_000, 0, 0]);
}

#[test]
fn a_worker_that_panics_early_is_charged_what_was_expected() {
    assert_eq!(cost_of(1_000_000, 1_600_000, NO_TIME, crash).charges, [1_000_000, 600_000, 0]);
}

/// Has a worker sleep through a spent period 0, and drop its permit as soon as it gets it. Returns
/// the usable time in periods 1 and 2.
fn usable_after_a_sleeper_drops(expected_micros: u64) -> [u64; 2] {
    on_time(20, || {
        let gate = both_with(1_000_000);
        run_exact(&gate, "team", 1_000_000);
        assert_eq!(usable_in(&gate, 0)?, 0);

        drop(block_on(gate.admit("team", expected_micros)).unwrap());
        gate.check_is_before(PERIOD + 100_000)?;
        Ok([usable_in(&gate, 1)?, usable_in(&gate, 2)?])
    })
}

#[test]
fn a_unit_is_not_charged_for_its_sleep() {
    assert_eq!(usable_after_a_sleeper_drops(100_000), [900_000, 1_000_000]);
}

#[test]
fn a_unit_that_slept_first_still_pays_its_whole_estimate() {
    assert_eq!(usable_after_a_sleeper_drops(1_600_000), [0, 400_000]);
}

#[test]
fn a_sleeper_wakes_at_the_start_of_the_period() {
    on_time(20, || {
        let gate = TimedGate::new(|| nested(share(1000, 230_000), share(1000, 100_000)));
        gate.add_group("paused", Some("company"), share(0, HOUR)).unwrap();
        run_exact(&gate, "team", 1000);

        // It asks partway through its company's spent period, while another sleeps for an hour.
        let mut long_sleeper = pin!(gate.admit("paused", 1));
        assert!(!is_ready(long_sleeper.as_mut()));
        gate.sleep_until(70_000);
        let _permit = block_on(gate.admit("team", 1)).unwrap();
        gate.check_woke_at(230_000)
    });
}

#[test]
fn a_sleeper_that_has_to_sleep_again_wakes_at_the_start_of_each_period() {
    on_time(20, || {
        let gate = TimedGate::new(|| nested(share(1000, 100_000), share(1000, 100_000)));
        run_exact(&gate, "team", 2000);

        // It's polled when it's first asked for, and then each time that it's woken.
        let mut worker = pin!(gate.admit("team", 1));
        let mut polls = 0;
        let permit = block_on(poll_fn(|context| {
            gate.check_woke_at(100_000 * polls)?;
            polls += 1;
            worker.as_mut().poll(context).map(Ok)
        }))?;
        assert!(gate.age() >= 200_000, "the sleeper was admitted early");
        permit.unwrap().report(1).unwrap();
        (polls == 3).then_some(()).ok_or(Late(format!("it was polled {polls} times")))
    });
}

#[test]
fn a_group_with_periods_under_a_millisecond_gets_its_share() {
    on_time(500, || {
        let gate = TimedGate::new(|| lone_team(share(1, 200)));
        for _ in 0..=10 {
            run_exact(&gate, "team", 1);
        }
        assert!(gate.age() >= 200 * 10, "a sleeper woke early");
        gate.check_is_before(200 * 15)
    });
}

#[test]
fn threads_that_race_leave_a_siblings_reserve_whole() {
    let admit_all = |gate: &Gate, group: &str, expected_micros: u64| {
        (0..100).filter(|_| is_ready(pin!(gate.admit(group, expected_micros)))).count()
    };
    let admitted = on_time(20, || {
        let gate = TimedGate::new(|| Gate::new().unwrap());
        gate.add_group("company", None, share(50_000, 500_000)).unwrap();
        gate.add_group("big", Some("company"), share(1_000_000, 500_000)).unwrap();
        gate.add_group("small", Some("company"), share(1_000_000, 500_000)).unwrap();
        gate.set_reserve("small", 20_000).unwrap();
        gate.check_is_before(500_000)?;

        gate.sleep_until(500_000);
        let big: usize = thread::scope(|scope| {
            let workers = [(); 32].map(|()| scope.spawn(|| admit_all(&gate, "big", 1000)));
            workers.into_iter().map(|worker| worker.join().unwrap()).sum()
        });
        let small = admit_all(&gate, "small", 2000);
        gate.check_is_before(1_000_000)?;
        Ok([big, small])
    });
    assert_eq!(admitted, [30, 10]);
}
