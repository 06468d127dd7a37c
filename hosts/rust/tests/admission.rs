//! Which units are admitted, when several threads ask at once too, and what an admin can change.

mod common;

use common::*;
use std::future::Future;
use std::pin::pin;
use std::task::{Context, Poll, Waker};
use std::thread;
use std::time::Duration;
use workgate::{Error, ErrorKind, Refusal};

#[test]
fn units_are_admitted_at_once_until_one_crosses_an_ancestors_quota() {
    let gate = nested(share(25, HOUR), share(100, HOUR));
    for usable in [25, 15, 5] {
        assert_eq!(gate.usable_micros("team").unwrap(), usable);
        assert!(is_ready(pin!(gate.admit("team", 10))));
    }
    assert!(!is_ready(pin!(gate.admit("team", 10))));
}

#[test]
fn a_new_quota_is_exactly_what_was_given_and_zero_pauses_a_group() {
    let gate = nested(share(1000, HOUR), share(1000, HOUR));
    gate.set_quota("team", 0).unwrap();
    assert_eq!(gate.usable_micros("team").unwrap(), 0);
    assert!(!is_ready(pin!(gate.admit("team", 1))));
    gate.set_quota("team", 500).unwrap();
    assert_eq!(gate.usable_micros("team").unwrap(), 500);

    for quota_micros in [0, 1, 999, HOUR + 1, u64::MAX - 1, u64::MAX] {
        gate.set_quota("company", quota_micros).unwrap();
        assert_eq!(gate.usable_micros("company").unwrap(), quota_micros);
    }
}

#[test]
fn threads_that_race_get_no_more_than_the_quota_while_an_admin_works() {
    let gate = nested(share(10_005, HOUR), share(u64::MAX, HOUR));
    let admitted: usize = thread::scope(|scope| {
        let work = || (0..2000).filter(|_| is_ready(pin!(gate.admit("team", 10)))).count();
        let workers: Vec<_> = (0..4).map(|_| scope.spawn(work)).collect();
        for _ in 0..500 {
            gate.add_group("temporary", Some("team"), share(1, 1)).unwrap();
            gate.set_quota("company", 10_005).unwrap();
            gate.remove_group("temporary").unwrap();
        }
        workers.into_iter().map(|worker| worker.join().unwrap()).sum()
    });
    assert_eq!(admitted, 1001);
}

#[test]
fn threads_that_race_to_finish_early_are_charged_just_what_they_took() {
    let gate = nested(share(50_000, HOUR), share(30_000, HOUR));
    let work = || {
        let mut admitted = 0;
        while let Poll::Ready(permit) =
            pin!(gate.admit("team", 10_000)).poll(&mut Context::from_waker(Waker::noop()))
        {
            permit.unwrap().report(2).unwrap();
            admitted += 1;
        }
        admitted
    };

    // A thread stops when it's first told to wait, and the last one uses all that's left.
    let admitted: usize = thread::scope(|scope| {
        [(); 4].map(|()| scope.spawn(work)).into_iter().map(|worker| worker.join().unwrap()).sum()
    });
    assert_eq!(admitted, 15_000);
    assert_eq!(["team", "company"].map(|name| gate.usable_micros(name).unwrap()), [0, 20_000]);
}

#[test]
fn bad_requests_are_refused_and_the_gate_carries_on() {
    let gate = nested(share(100, HOUR), share(50, HOUR));
    assert!(matches!(gate.remove_group("company"), Err(Error::Failed(Refusal::HasChildren(_)))));
    assert!(matches!(
        gate.add_group("team", None, share(1, 1)),
        Err(Error::Failed(Refusal::NameTaken(_)))
    ));
    let unknown = wait_for(gate.admit("nobody", 1)).unwrap_err();
    assert_eq!(unknown.to_string(), "there's no group named nobody");
    for period in [0, (1 << 60) + 1] {
        let result = gate.add_group("odd", None, share(1, period));
        assert!(
            matches!(result, Err(Error::Call(call)) if call.kind == ErrorKind::InvalidArgument)
        );
    }
    assert_eq!(gate.usable_micros("team").unwrap(), 50);
}

#[test]
fn the_largest_numbers_are_accepted() {
    let gate = nested(share(u64::MAX, 1 << 60), share(u64::MAX, 1 << 60));
    wait_for(gate.admit("team", 0)).unwrap().report(u64::MAX).unwrap();
    wait_for(gate.admit("team", u64::MAX)).unwrap().report(0).unwrap();
    assert_eq!(gate.usable_micros("team").unwrap(), u64::MAX);
    run_exact(&gate, "team", u64::MAX);
    let mut sleeper = pin!(gate.admit("team", u64::MAX));
    assert!(!is_ready(sleeper.as_mut()));
    thread::sleep(Duration::from_millis(20));
    assert!(!is_ready(sleeper.as_mut()));
}
