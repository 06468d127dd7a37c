//! These run on the real clock. A busy machine can make anything late, so a test that needs to stay
//! in one period uses a period of an hour, and the others only check that nothing is early.
//! timing.rs checks that nothing is late, or charged too much.

mod common;

use common::*;
use std::future::Future;
use std::pin::pin;
use std::task::{Context, Poll, Waker};
use std::thread;
use std::time::{Duration, Instant};
use workgate::{block_on, Error, ErrorKind, Refusal};

#[test]
fn units_are_admitted_at_once_until_one_crosses_an_ancestors_quota() {
    let gate = nested(share(25, HOUR), share(100, HOUR));
    for usable in [25, 15, 5] {
        assert_eq!(gate.usable_micros("team").unwrap(), usable);
        assert!(is_ready(pin!(gate.admit("team", 10))));
    }
    assert!(!is_ready(pin!(gate.admit("team", 10))));
}

#[test]
fn a_sleeper_waits_for_the_limiting_ancestors_next_period() {
    let start = Instant::now();
    let gate = nested(share(1000, 200_500), share(5000, 10_000));
    run_exact(&gate, "team", 1000);
    run_exact(&gate, "team", 1000);
    assert!(micros_since(start) >= 200_500);
}

#[test]
fn later_periods_pay_for_an_overrun() {
    let start = Instant::now();
    let gate = nested(share(1000, 50_000), share(1000, 50_000));
    block_on(gate.admit("team", 1000)).unwrap().report(3000).unwrap();
    thread::sleep(Duration::from_millis(50));
    run_exact(&gate, "team", 1);
    assert!(micros_since(start) >= 150_000);
}

#[test]
fn a_permit_that_is_dropped_costs_at_least_what_was_expected() {
    let start = Instant::now();
    let gate = nested(share(1000, 50_000), share(1000, 50_000));
    drop(block_on(gate.admit("team", 3000)).unwrap());
    run_exact(&gate, "team", 1);
    assert!(micros_since(start) >= 150_000);
}

#[test]
fn a_new_quota_is_exactly_what_was_given_and_zero_pauses_a_group() {
    let gate = nested(share(1000, HOUR), share(1000, HOUR));
    gate.set_quota("team", 0).unwrap();
    assert_eq!(gate.usable_micros("team").unwrap(), 0);
    assert!(!is_ready(pin!(gate.admit("team", 1))));
    gate.set_quota("team", 500).unwrap();
    assert_eq!(gate.usable_micros("team").unwrap(), 500);

    for quota_micros in [0, 1, 999, HOUR + 1, u64::MAX - 1, u64::MAX] {
        gate.set_quota("company", quota_micros).unwrap();
        assert_eq!(gate.usable_micros("company").unwrap(), quota_micros);
    }
}

#[test]
fn a_sleeper_holds_nobody_up_and_is_charged_nothing_if_dropped() {
    let gate = nested(share(100, HOUR), share(0, HOUR));
    let mut sleeper = Box::pin(gate.admit("team", 10));
    assert!(!is_ready(sleeper.as_mut()));

    gate.add_group("other", Some("company"), share(50, HOUR)).unwrap();
    run_exact(&gate, "other", 30);
    gate.set_quota("team", 500).unwrap();
    assert!(!is_ready(sleeper.as_mut()));

    drop(sleeper);
    assert_eq!(gate.usable_micros("team").unwrap(), 70);
}

#[test]
fn a_sleeper_that_is_dropped_after_its_time_has_come_is_charged_nothing() {
    let gate = nested(share(100, HOUR), share(0, 5000));
    let mut sleeper = Box::pin(gate.admit("team", 10));
    assert!(!is_ready(sleeper.as_mut()));
    gate.set_quota("team", 500).unwrap();
    thread::sleep(Duration::from_millis(30));
    drop(sleeper);
    assert_eq!(gate.usable_micros("company").unwrap(), 100);
}

#[test]
fn a_sleeper_is_told_if_its_group_was_removed() {
    let gate = nested(share(100, HOUR), share(0, 5000));
    let mut sleeper = pin!(gate.admit("team", 10));
    assert!(!is_ready(sleeper.as_mut()));
    gate.remove_group("team").unwrap();
    assert!(
        matches!(block_on(sleeper), Err(Error::Failed(Refusal::UnknownGroup(name))) if name == "team")
    );
}

#[test]
fn a_sleeper_joins_a_new_group_that_takes_its_groups_name() {
    let gate = nested(share(100, HOUR), share(0, 5000));
    let mut sleeper = pin!(gate.admit("team", 10));
    assert!(!is_ready(sleeper.as_mut()));
    gate.remove_group("team").unwrap();
    gate.add_group("team", None, share(50, HOUR)).unwrap();
    block_on(sleeper).unwrap().report(10).unwrap();
    assert_eq!(["team", "company"].map(|name| gate.usable_micros(name).unwrap()), [40, 100]);
}

#[test]
fn threads_that_race_get_no_more_than_the_quota_while_an_admin_works() {
    let gate = nested(share(10_005, HOUR), share(u64::MAX, HOUR));
    let admitted: usize = thread::scope(|scope| {
        let work = || (0..2000).filter(|_| is_ready(pin!(gate.admit("team", 10)))).count();
        let workers: Vec<_> = (0..4).map(|_| scope.spawn(work)).collect();
        for _ in 0..500 {
            gate.add_group("temporary", Some("team"), share(1, 1)).unwrap();
            gate.set_quota("company", 10_005).unwrap();
            gate.remove_group("temporary").unwrap();
        }
        workers.into_iter().map(|worker| worker.join().unwrap()).sum()
    });
    assert_eq!(admitted, 1001);
}

#[test]
fn threads_that_race_to_finish_early_are_charged_just_what_they_took() {
    let gate = nested(share(50_000, HOUR), share(30_000, HOUR));
    let work = || {
        let mut admitted = 0;
        while let Poll::Ready(permit) =
            pin!(gate.admit("team", 10_000)).poll(&mut Context::from_waker(Waker::noop()))
        {
            permit.unwrap().report(2).unwrap();
            admitted += 1;
        }
        admitted
    };

    // A thread stops when it's first told to wait, and the last one uses all that's left.
    let admitted: usize = thread::scope(|scope| {
        [(); 4].map(|()| scope.spawn(work)).into_iter().map(|worker| worker.join().unwrap()).sum()
    });
    assert_eq!(admitted, 15_000);
    assert_eq!(["team", "company"].map(|name| gate.usable_micros(name).unwrap()), [0, 20_000]);
}

#[test]
fn threads_that_sleep_are_all_admitted_a_period_at_a_time() {
    let start = Instant::now();
    let gate = nested(share(3000, 20_000), share(9000, 20_000));
    let mut times: Vec<u64> = thread::scope(|scope| {
        let work = || {
            let _permit = block_on(gate.admit("team", 1000)).unwrap();
            micros_since(start)
        };
        let workers: Vec<_> = (0..24).map(|_| scope.spawn(work)).collect();
        workers.into_iter().map(|worker| worker.join().unwrap()).collect()
    });
    times.sort();
    for (position, time) in (0..).zip(times) {
        assert!(time >= position / 3 * 20_000, "unit {position} was admitted at {time}");
    }
}

#[test]
fn a_sleeper_can_move_to_another_thread() {
    let gate = nested(share(100, HOUR), share(0, 5000));
    let mut sleeper = pin!(gate.admit("team", 10));
    assert!(!is_ready(sleeper.as_mut()));
    gate.set_quota("team", 10).unwrap();
    let permit = thread::scope(|scope| scope.spawn(|| block_on(sleeper)).join().unwrap());
    permit.unwrap().report(10).unwrap();
    assert_eq!(gate.usable_micros("company").unwrap(), 90);
}

#[test]
fn bad_requests_are_refused_and_the_gate_carries_on() {
    let gate = nested(share(100, HOUR), share(50, HOUR));
    assert!(matches!(gate.remove_group("company"), Err(Error::Failed(Refusal::HasChildren(_)))));
    assert!(matches!(
        gate.add_group("team", None, share(1, 1)),
        Err(Error::Failed(Refusal::NameTaken(_)))
    ));
    let unknown = block_on(gate.admit("nobody", 1)).unwrap_err();
    assert_eq!(unknown.to_string(), "there's no group named nobody");
    for period in [0, (1 << 60) + 1] {
        let result = gate.add_group("odd", None, share(1, period));
        assert!(
            matches!(result, Err(Error::Call(call)) if call.kind == ErrorKind::InvalidArgument)
        );
    }
    assert_eq!(gate.usable_micros("team").unwrap(), 50);
}

#[test]
fn a_reserve_is_exactly_what_was_given_and_each_refusal_has_its_reason() {
    let gate = nested(share(u64::MAX, HOUR), share(50, HOUR));
    assert_eq!(gate.reserve_micros("team").unwrap(), 0);
    for reserve_micros in [1, u64::MAX, 0, 100] {
        gate.set_reserve("team", reserve_micros).unwrap();
        assert_eq!(gate.reserve_micros("team").unwrap(), reserve_micros);
    }

    gate.set_quota("company", 100).unwrap();
    let refusal = |result| match result {
        Err(Error::Failed(refusal)) => refusal,
        other => panic!("{other:?} isn't a refusal"),
    };
    assert_eq!(refusal(gate.set_reserve("nobody", 1)), Refusal::UnknownGroup("nobody".into()));
    assert_eq!(refusal(gate.set_reserve("company", 1)), Refusal::NoParent("company".into()));
    assert_eq!(refusal(gate.set_reserve("team", 101)), Refusal::ReservesPastQuota("team".into()));
    assert_eq!(
        refusal(gate.set_quota("company", 99)),
        Refusal::QuotaBelowReserves("company".into())
    );
    assert_eq!(gate.reserve_micros("team").unwrap(), 100);
    assert_eq!(gate.usable_micros("company").unwrap(), 100);
}

#[test]
fn the_largest_numbers_are_accepted() {
    let gate = nested(share(u64::MAX, 1 << 60), share(u64::MAX, 1 << 60));
    block_on(gate.admit("team", 0)).unwrap().report(u64::MAX).unwrap();
    block_on(gate.admit("team", u64::MAX)).unwrap().report(0).unwrap();
    assert_eq!(gate.usable_micros("team").unwrap(), u64::MAX);
    run_exact(&gate, "team", u64::MAX);
    let mut sleeper = pin!(gate.admit("team", u64::MAX));
    assert!(!is_ready(sleeper.as_mut()));
    thread::sleep(Duration::from_millis(20));
    assert!(!is_ready(sleeper.as_mut()));
}
