//! These check every step of a wait, however many sleeps it takes. They compare each sleep with the
//! gate's own answer, so a busy machine makes no difference to them.

use crate::common::*;
use crate::spy::{take_events, Event};
use crate::{waking, Decision, Error, Gate, Refusal};
use std::future::Future;
use std::pin::{pin, Pin};
use std::task::Context;
use std::time::{Duration, Instant};

/// Runs `check` with a paused team, for each estimate and each number of sleeps.
fn for_each_wait(check: impl Fn(&Gate, u64, usize)) {
    for expected_micros in [0, 7, u64::MAX] {
        for sleeps in [1, 2, 3, 150] {
            let gate = nested(share(u64::MAX, HOUR), share(0, 300));
            check(&gate, expected_micros, sleeps);
            assert_eq!(take_events(), []);
        }
    }
}

fn asked(expected_micros: u64, answer: Option<Decision>) -> Event {
    Event::Asked { group: "team".into(), expected_micros, answer }
}

/// Polls a worker until it has begun this many sleeps, and checks each step on the way. Most of the
/// polls come in the middle of a sleep, where they have to do nothing.
fn check_sleeps(mut worker: Pin<&mut impl Future>, expected_micros: u64, sleeps: usize) {
    for number in 0..sleeps {
        let events = loop {
            assert!(!is_ready(worker.as_mut()));
            let events = take_events();
            if !events.is_empty() {
                break events;
            }
        };

        let wait = events.iter().find_map(|event| match event {
            Event::Asked { answer: Some(Decision::Wait(micros)), .. } => Some(*micros),
            _ => None,
        });
        let wait = wait.expect("a worker should ask before each sleep");
        let steps = [
            Event::Woke,
            asked(expected_micros, Some(Decision::Wait(wait))),
            Event::Slept(Duration::from_micros(wait)),
        ];
        assert_eq!(events, if number == 0 { &steps[1..] } else { &steps }, "in sleep {number}");
    }
}

#[test]
fn a_worker_asks_once_after_each_sleep_and_is_charged_once_for_its_own_permit() {
    for_each_wait(|gate, expected_micros, sleeps| {
        let mut worker = pin!(gate.admit("team", expected_micros));
        check_sleeps(worker.as_mut(), expected_micros, sleeps);
        gate.set_quota("team", 1).unwrap();

        let permit = wait_for(worker).unwrap();
        let ticket = permit.ticket.unwrap();
        let admitted = asked(expected_micros, Some(Decision::Admitted(ticket)));
        assert_eq!(take_events(), [Event::Woke, admitted]);
        assert_eq!(gate.usable_micros("company").unwrap(), u64::MAX - expected_micros);

        permit.report(5).unwrap();
        assert_eq!(take_events(), [Event::Reported(ticket, 5)]);
    });
}

#[test]
fn a_permit_that_is_dropped_after_any_wait_is_abandoned_once() {
    for_each_wait(|gate, expected_micros, sleeps| {
        let mut worker = pin!(gate.admit("team", expected_micros));
        check_sleeps(worker.as_mut(), expected_micros, sleeps);
        gate.set_quota("team", 1).unwrap();

        let ticket = wait_for(worker).unwrap().ticket.unwrap();
        let admitted = asked(expected_micros, Some(Decision::Admitted(ticket)));
        assert_eq!(take_events(), [Event::Woke, admitted, Event::Abandoned(ticket)]);
    });
}

#[test]
fn a_worker_that_need_not_wait_asks_once_and_never_sleeps() {
    let gate = lone_team(share(100, HOUR));
    let permit = wait_for(gate.admit("team", 7)).unwrap();
    assert_eq!(take_events(), [asked(7, Some(Decision::Admitted(permit.ticket.unwrap())))]);
}

#[test]
fn a_worker_that_is_refused_after_any_sleep_stops_asking_and_is_charged_nothing() {
    for_each_wait(|gate, expected_micros, sleeps| {
        let mut worker = pin!(gate.admit("team", expected_micros));
        check_sleeps(worker.as_mut(), expected_micros, sleeps);
        gate.remove_group("team").unwrap();

        assert!(matches!(wait_for(worker), Err(Error::Failed(Refusal::UnknownGroup(_)))));
        assert_eq!(take_events(), [Event::Woke, asked(expected_micros, None)]);
        assert_eq!(gate.usable_micros("company").unwrap(), u64::MAX);
    });
}

#[test]
fn a_worker_that_gives_up_in_any_sleep_is_charged_nothing() {
    for_each_wait(|gate, expected_micros, sleeps| {
        let mut worker = Box::pin(gate.admit("team", expected_micros));
        check_sleeps(worker.as_mut(), expected_micros, sleeps);
        gate.set_quota("team", 1).unwrap();

        drop(worker);
        assert_eq!(gate.usable_micros("company").unwrap(), u64::MAX);
    });
}

#[test]
fn each_sleep_of_a_wait_sets_its_alarm_for_its_own_length() {
    let waker = waker(|| {});
    let queues = waking::Queues::default();
    let mut sleeper = waking::Sleeper::new(&queues, "team");

    // The long sleeps are only begun, so the short ones stand for those that run to their end.
    for number in 0..150 {
        wait_for(sleeper.sleep(Duration::from_micros(50)));

        let length = Duration::from_micros(HOUR + number % 7 * 1001);
        let mut long_sleep = pin!(sleeper.sleep(length));
        let before = Instant::now();
        assert!(long_sleep.as_mut().poll(&mut Context::from_waker(&waker)).is_pending());
        let alarms = before + length..=Instant::now() + length;
        assert!(alarms.contains(&queues.alarm_time(&waker).unwrap()), "in sleep {number}");
    }
}
