//! A new gate works in a forked child, whatever its parent was doing.

#![cfg(unix)]

mod common;

use common::{in_new_process, Team};
use std::ffi::{c_int, c_uint};
use std::panic::{self, AssertUnwindSafe};

extern "C" {
    fn fork() -> c_int;
    fn alarm(seconds: c_uint) -> c_uint;
    fn _exit(status: c_int) -> !;
    fn waitpid(process: c_int, status: &mut c_int, options: c_int) -> c_int;
}

/// Runs `body` in a forked child, which is ended if it takes 5 s.
fn in_child(body: impl FnOnce()) {
    let child = unsafe { fork() };
    if child == 0 {
        unsafe { alarm(5) };
        let has_failed = panic::catch_unwind(AssertUnwindSafe(body)).is_err();
        unsafe { _exit(has_failed.into()) };
    }

    let mut status = 0;
    assert!(child > 0 && unsafe { waitpid(child, &mut status, 0) } == child);
    assert_eq!(status, 0, "the child failed, or was still asleep after 5 s");
}

/// Checks that a team's first unit is admitted at once, and its second as the next period starts.
fn check_two_units(team: &Team) {
    let [(first, _), (second, late)] = [(); 2].map(|()| team.run_unit());
    assert_eq!([first, second], [0, 1]);
    assert!(late < 20_000, "it was {late} µs late");
}

#[test]
fn a_sleeper_wakes_in_a_child_whose_parent_had_slept_and_the_parent_carries_on() {
    in_new_process(|| {
        let team = Team::new(None);
        check_two_units(&team);
        in_child(|| check_two_units(&Team::new(None)));
        team.check_is_on_time();
    });
}
