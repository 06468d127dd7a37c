//! What a unit costs, whether its permit is reported or dropped, and which periods pay.

mod common;

use common::*;
use std::ops::RangeInclusive;
use std::panic;
use std::thread;
use std::time::{Duration, Instant};
use workgate::Permit;

const PERIOD: u64 = 200_000;
const NO_TIME: Duration = Duration::ZERO;
const FIFTY_MS: Duration = Duration::from_millis(50);

/// Returns a gate in which "team" is under "company", and both have this quota.
fn both_with(quota_micros: u64) -> TimedGate {
    TimedGate::new(|| nested(share(quota_micros, PERIOD), share(quota_micros, PERIOD)))
}

/// Sleeps until a period starts, and returns the usable time that team and company both have in it.
fn usable_in(gate: &TimedGate, number: u64) -> Result<u64, Late> {
    gate.sleep_until(PERIOD * number);
    let [team, company] = ["team", "company"].map(|name| gate.usable_micros(name).unwrap());
    gate.check_is_before(PERIOD * (number + 1))?;
    assert_eq!(team, company);
    Ok(team)
}

struct Cost {
    /// What periods 0, 1 and 2 were charged.
    charges: [u64; 3],
    /// The least and most that the permit may have been held, in microseconds.
    held: RangeInclusive<u64>,
}

/// Admits one unit in period 0, holds its permit for `hold`, and finishes it there.
fn cost_of(quota: u64, expected: u64, hold: Duration, finish: impl Fn(Permit)) -> Cost {
    on_time(20, || {
        let gate = both_with(quota);
        let asked = Instant::now();
        let permit = wait_for(gate.admit("team", expected)).unwrap();
        let admitted = Instant::now();
        thread::sleep(hold);
        let least = micros_since(admitted);
        finish(permit);
        let most = micros_since(asked) + 1; // The gate rounds the time of admission down.

        let charge = |number| usable_in(&gate, number).map(|usable| quota - usable);
        Ok(Cost { charges: [charge(0)?, charge(1)?, charge(2)?], held: least..=most })
    })
}

fn report(actual_micros: u64) -> impl Fn(Permit) {
    move |permit| permit.report(actual_micros).unwrap()
}

fn crash(permit: Permit) {
    let worker = thread::spawn(move || {
        let _permit = permit;
        panic::resume_unwind(Box::new("the unit crashed"));
    });
    assert!(worker.join().is_err());
}

#[test]
fn the_next_period_is_charged_the_overrun_and_no_more() {
    assert_eq!(cost_of(1000, 400, NO_TIME, report(400)).charges, [400, 0, 0]);
    assert_eq!(cost_of(1000, 400, NO_TIME, report(701)).charges, [400, 301, 0]);
    assert_eq!(cost_of(1000, 400, NO_TIME, report(1500)).charges, [400, 1000, 100]);
}

#[test]
fn later_periods_pay_for_an_overrun() {
    let start = Instant::now();
    let gate = nested(share(1000, 50_000), share(1000, 50_000));
    wait_for(gate.admit("team", 1000)).unwrap().report(3000).unwrap();
    thread::sleep(Duration::from_millis(50));
    run_exact(&gate, "team", 1);
    assert!(micros_since(start) >= 150_000);
}

#[test]
fn finishing_early_comes_off_the_debt_and_then_the_period_under_way() {
    assert_eq!(cost_of(1000, 400, NO_TIME, report(100)).charges, [100, 0, 0]);
    assert_eq!(cost_of(1000, 1600, NO_TIME, report(700)).charges, [700, 0, 0]);
    assert_eq!(cost_of(1000, 1600, NO_TIME, report(1250)).charges, [1000, 250, 0]);
}

#[test]
fn a_reported_permit_costs_what_was_reported_however_long_it_was_held() {
    assert_eq!(cost_of(1_000_000, 2000, FIFTY_MS, report(2000)).charges, [2000, 0, 0]);
}

#[test]
fn a_worker_with_nothing_to_do_can_report_zero() {
    assert_eq!(cost_of(1000, 0, NO_TIME, report(0)).charges, [0, 0, 0]);
    assert_eq!(cost_of(1000, 1600, NO_TIME, report(0)).charges, [0, 0, 0]);
}

fn check_that_it_pays_for_its_time(finish: fn(Permit)) {
    let Cost { charges: [first, second, third], held } = cost_of(1_000_000, 2000, FIFTY_MS, finish);
    assert_eq!([first, third], [2000, 0]);
    assert!(second >= 48_000);
    let cost = first + second;
    assert!(held.contains(&cost), "it cost {cost}, and was held for {held:?}");
}

#[test]
fn a_dropped_permit_costs_the_time_that_it_was_held() {
    check_that_it_pays_for_its_time(drop);
}

#[test]
fn a_worker_that_panics_is_charged_for_its_time_and_the_gate_carries_on() {
    check_that_it_pays_for_its_time(crash);
}

#[test]
fn a_permit_that_is_dropped_costs_at_least_what_was_expected() {
    let start = Instant::now();
    let gate = nested(share(1000, 50_000), share(1000, 50_000));
    drop(wait_for(gate.admit("team", 3000)).unwrap());
    run_exact(&gate, "team", 1);
    assert!(micros_since(start) >= 150_000);
}

#[test]
fn a_permit_that_is_dropped_early_costs_neither_more_nor_less_than_was_expected() {
    assert_eq!(cost_of(1_000_000, 1_600_000, NO_TIME, drop).charges, [1_000_000, 600_000, 0]);
    assert_eq!(cost_of(1_000_000, 600_000, FIFTY_MS, drop).charges, [600_000, 0, 0]);
}

#[test]
fn a_worker_that_panics_early_is_charged_what_was_expected() {
    assert_eq!(cost_of(1_000_000, 1_600_000, NO_TIME, crash).charges, [1_000_000, 600_000, 0]);
}

/// Has a worker sleep through a spent period 0, and drop its permit as soon as it gets it. Returns
/// the usable time in periods 1 and 2.
fn usable_after_a_sleeper_drops(expected_micros: u64) -> [u64; 2] {
    on_time(20, || {
        let gate = both_with(1_000_000);
        run_exact(&gate, "team", 1_000_000);
        assert_eq!(usable_in(&gate, 0)?, 0);

        drop(wait_for(gate.admit("team", expected_micros)).unwrap());
        gate.check_is_before(PERIOD + 100_000)?;
        Ok([usable_in(&gate, 1)?, usable_in(&gate, 2)?])
    })
}

#[test]
fn a_unit_is_not_charged_for_its_sleep() {
    assert_eq!(usable_after_a_sleeper_drops(100_000), [900_000, 1_000_000]);
}

#[test]
fn a_unit_that_slept_first_still_pays_its_whole_estimate() {
    assert_eq!(usable_after_a_sleeper_drops(1_600_000), [0, 400_000]);
}
