//! A batch system may start a task for every job, so that most of them sleep at once. They're all
//! admitted in the end, and another group's sleeper still wakes on time.
//!
//! Each test keeps the machine busy, so each has a process of its own, and they run one at a time.

mod common;

use common::*;
use std::cell::Cell;
use std::sync::mpsc;
use std::thread;
use std::time::{Duration, Instant};
use workgate::Gate;

const CROWD: u64 = 100_000;

#[test]
fn a_crowd_of_sleepers_stops_nobody_else_and_is_all_admitted() {
    in_new_process(1, || {
        let gate = Gate::new().unwrap();
        gate.add_group("company", None, share(CROWD + 1, HOUR)).unwrap();
        gate.add_group("crowd", Some("company"), share(0, 100_000)).unwrap();

        let mut sleepers: Vec<_> = (0..CROWD).map(|_| Box::pin(gate.admit("crowd", 1))).collect();
        sleepers.retain_mut(|sleeper| !is_ready(sleeper.as_mut()));

        // An admin can still add groups, and another team's worker can still sleep.
        for number in 0..20_000 {
            gate.add_group(&format!("team {number}"), None, share(1, 10_000)).unwrap();
        }
        for _ in 0..3 {
            run_exact(&gate, "team 0", 1);
        }

        assert_eq!(sleepers.len() as u64, CROWD);
        gate.set_quota("crowd", u64::MAX).unwrap();
        for sleeper in sleepers {
            wait_for(sleeper).unwrap().report(1).unwrap();
        }
        assert_eq!(gate.usable_micros("company").unwrap(), 1);
    });
}

#[test]
fn sleepers_in_a_hundred_thousand_gates_are_all_admitted() {
    in_new_process(1, || {
        let admitted = &Cell::new(0);
        let worker = |_| async move {
            let gate = Gate::new().unwrap();
            gate.add_group("team", None, share(10, 2_000_000)).unwrap();
            for _ in 0..2 {
                gate.admit("team", 10).await.unwrap().report(10).unwrap();
                admitted.set(admitted.get() + 1);
            }
        };
        run_tasks((0..100_000).map(worker), || false);
        assert_eq!(admitted.get(), 200_000);
    });
}

#[test]
fn a_team_is_on_time_beside_a_million_sleepers_in_its_gate() {
    in_new_process(3, || {
        let gate = steady_team();
        start_crowd(&gate, None, 1_000_000, 1_000_000);
        check_is_on_time(&gate);
    });
}

#[test]
fn a_team_is_on_time_beside_a_million_sleepers_in_another_gate() {
    in_new_process(3, || {
        start_crowd(&Gate::new().unwrap(), None, 1_000_000, 1_000_000);
        check_is_on_time(&steady_team());
    });
}

#[test]
fn a_team_is_on_time_beside_a_crowd_that_shares_its_company_and_its_period() {
    in_new_process(3, || {
        let gate = steady_team_in_company();
        start_crowd(&gate, Some("company"), 100_000, 100_000);
        check_is_on_time(&gate);
    });
}

#[derive(Clone, Copy, Debug, PartialEq)]
enum Place {
    OtherGate,
    SameGate,
    /// They have quota of their own, and both wait for the company that they're under.
    PausedCompany,
}

/// Returns how many of a crowd are woken after a lone sleeper's period has started, and before it
/// is. The crowd's period is 50 ms, and each of its wakes takes 1 ms, so that a few stand for many.
fn woken_ahead(place: Place, size: usize, period_micros: u64, asked_before: usize) -> usize {
    let gate = Gate::new().unwrap();
    let period_start = Instant::now() + Duration::from_micros(period_micros);
    let crowds_gate = if place == Place::OtherGate { Gate::new().unwrap() } else { gate.clone() };
    gate.add_group("company", None, share(0, 50_000)).unwrap();
    let (parent, quota) =
        if place == Place::PausedCompany { (Some("company"), 1) } else { (None, 0) };
    crowds_gate.add_group("crowd", parent, share(quota, 50_000)).unwrap();
    gate.add_group("lone", parent, share(0, period_micros)).unwrap();

    let (sender, wakeups) = mpsc::channel();
    let start_sleeper = |number| {
        let is_lone = number == asked_before;
        let mut sleeper =
            Box::pin(if is_lone { gate.admit("lone", 1) } else { crowds_gate.admit("crowd", 1) });
        let sender = sender.clone();
        let on_wake = move || {
            _ = sender.send((is_lone, Instant::now()));
            thread::sleep(Duration::from_millis(1));
        };
        put_to_sleep(sleeper.as_mut(), waker(on_wake));
        sleeper
    };
    let _sleepers: Vec<_> = (0..=size).map(start_sleeper).collect();

    let mut ahead = 0;
    while let (false, time) = wakeups.recv_timeout(PATIENCE).unwrap() {
        ahead += usize::from(time >= period_start);
    }
    ahead
}

#[test]
fn a_sleeper_waits_for_at_most_three_of_any_other_groups_crowd() {
    in_new_process(3, || {
        for place in [Place::OtherGate, Place::SameGate, Place::PausedCompany] {
            // The lone sleeper's period starts with the crowd's, or while that's being woken.
            for period_micros in [50_000, 60_000] {
                for (size, asked_before) in [(30, 0), (30, 30), (1000, 500), (1000, 1000)] {
                    let ahead = woken_ahead(place, size, period_micros, asked_before);
                    let case = (place, size, period_micros, asked_before);
                    assert!(ahead <= 3, "{ahead} were woken ahead of it, in {case:?}");
                }
            }
        }
    });
}
