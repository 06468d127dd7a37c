//! A new gate works in a forked child, whatever its parent was doing.

#![cfg(unix)]

mod common;

use common::*;
use std::ffi::{c_int, c_uint};
use std::panic::{self, AssertUnwindSafe};
use std::pin::pin;
use std::task::Waker;
use workgate::Gate;

extern "C" {
    fn fork() -> c_int;
    fn alarm(seconds: c_uint) -> c_uint;
    fn _exit(status: c_int) -> !;
    fn waitpid(process: c_int, status: &mut c_int, options: c_int) -> c_int;
}

/// Runs `body` in a forked child, which is ended if it takes 5 s.
fn in_child(body: impl FnOnce()) {
    let child = unsafe { fork() };
    if child == 0 {
        unsafe { alarm(5) };
        let has_failed = panic::catch_unwind(AssertUnwindSafe(body)).is_err();
        unsafe { _exit(has_failed.into()) };
    }

    let mut status = 0;
    assert!(child > 0 && unsafe { waitpid(child, &mut status, 0) } == child);
    assert_eq!(status, 0, "the child failed, or was still asleep after 5 s");
}

/// Checks that a team's first unit is admitted at once, and its second as the next period starts.
fn check_two_units(gate: &TimedGate) {
    let [(first, _), (second, late)] = [(); 2].map(|()| run_steady_unit(gate));
    assert_eq!([first, second], [0, 1]);
    assert!(late < 20_000, "it was {late} µs late");
}

#[test]
fn a_sleeper_wakes_in_a_child_whose_parent_had_slept_and_the_parent_carries_on() {
    in_new_process(3, || {
        let gate = steady_team();
        check_two_units(&gate);
        in_child(|| check_two_units(&steady_team()));
        check_is_on_time(&gate);
    });
}

/// Sleeps on a new gate, through a few periods of 1 ms.
fn sleep_briefly() {
    let gate = lone_team(share(1, 1000));
    for _ in 0..2 {
        run_exact(&gate, "team", 3);
    }
}

#[test]
fn a_sleeper_wakes_in_each_generation_whatever_was_going_on_at_the_fork() {
    let check_descendants = || {
        in_child(|| {
            sleep_briefly();
            in_child(sleep_briefly);
            sleep_briefly();
        });
        in_child(|| in_child(sleep_briefly));
    };
    in_new_process(3, || {
        // Nobody has slept yet.
        check_descendants();

        // The forking thread has a sleeper of its own.
        let gate = Gate::new().unwrap();
        gate.add_group("paused", None, share(0, HOUR)).unwrap();
        let mut sleeper = pin!(gate.admit("paused", 1));
        put_to_sleep(sleeper.as_mut(), Waker::noop().clone());
        check_descendants();

        // Other threads are always sleeping and waking, so many of these forks find a lock held.
        start_crowd(&gate, None, 1, 10);
        start_crowd(&Gate::new().unwrap(), None, 100, 1000);
        for _ in 0..30 {
            put_to_sleep(sleeper.as_mut(), Waker::noop().clone());
            check_descendants();
        }
    });
}
