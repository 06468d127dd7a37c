//! A long sleep ends on time, as a short one does.
//!
//! The thread that wakes sleepers works out its wait afresh whenever it wakes anyone, so another
//! test's short sleeps would hide a long wait that's wrong. Each run here has a process to itself.

mod common;

use common::*;
use std::future::{poll_fn, Future};
use std::pin::pin;

const TRIES: usize = 20;

/// Runs one of team's units, which expects and reports `micros`. It asks at the first of `ages`,
/// and has to be woken at each of the others, and at no other time. The last one admits it.
fn check_unit(gate: &TimedGate, micros: u64, ages: &[u64]) -> Result<(), Late> {
    let mut worker = pin!(gate.admit("team", micros));
    let mut ages = ages.iter().peekable();
    let permit = wait_for(poll_fn(|context| {
        let age = *ages.next().unwrap();
        gate.check_woke_at(age)?;
        let poll = worker.as_mut().poll(context);

        // If it was held up just now, it may have asked in a later period.
        gate.check_woke_at(age)?;
        assert_eq!(poll.is_ready(), ages.peek().is_none(), "whether it's admitted at {age}");
        poll.map(Ok)
    }))?;
    permit.unwrap().report(micros).unwrap();
    Ok(())
}

/// Checks that a team whose quota is one unit runs one as each of its first periods starts.
fn check_a_unit_in_each(periods: u64, period_micros: u64) -> Result<(), Late> {
    let gate = TimedGate::new(|| lone_team(share(10, period_micros)));
    check_unit(&gate, 10, &[0])?;
    (1..periods).try_for_each(|number| {
        check_unit(&gate, 10, &[(number - 1) * period_micros, number * period_micros])
    })
}

/// The periods aren't round, so that a wait that's rounded up is late too. Each has two sleeps, of
/// which the first starts the thread that wakes sleepers, and the second finds it idle.
#[test]
fn a_sleep_of_any_length_up_to_one_and_a_half_seconds_ends_on_time() {
    let periods: Vec<_> = (1..=61).map(|step| step * 24_700).collect();
    each_on_time_alone(TRIES, &periods, |period_micros| check_a_unit_in_each(3, period_micros));
}

#[test]
fn a_sleep_of_half_a_second_ends_on_time() {
    on_time_alone(TRIES, || check_a_unit_in_each(2, 500_000));
}

#[test]
fn a_team_with_a_period_of_a_second_runs_a_unit_in_each() {
    on_time_alone(TRIES, || check_a_unit_in_each(3, 1_000_000));
}

#[test]
fn a_worker_is_woken_just_once_for_its_companys_long_period() {
    on_time_alone(TRIES, || {
        let gate = TimedGate::new(|| nested(share(10, 1_500_000), share(10, 100_000)));
        check_unit(&gate, 10, &[0])?;
        check_unit(&gate, 10, &[0, 1_500_000])
    });
}

#[test]
fn a_worker_in_debt_is_woken_as_each_long_period_starts() {
    on_time_alone(TRIES, || {
        let gate = TimedGate::new(|| lone_team(share(10, 400_000)));
        check_unit(&gate, 30, &[0])?;
        check_unit(&gate, 10, &[0, 400_000, 800_000, 1_200_000])
    });
}
