//! When a sleeper wakes, and what becomes of one that gives up or whose group is removed.

mod common;

use common::*;
use std::future::{poll_fn, Future};
use std::pin::pin;
use std::sync::mpsc;
use std::thread;
use std::time::{Duration, Instant};
use workgate::{Error, Refusal};

#[test]
fn a_sleeper_waits_for_the_limiting_ancestors_next_period() {
    let start = Instant::now();
    let gate = nested(share(1000, 200_500), share(5000, 10_000));
    run_exact(&gate, "team", 1000);
    run_exact(&gate, "team", 1000);
    assert!(micros_since(start) >= 200_500);
}

#[test]
fn a_sleeper_wakes_at_the_start_of_the_period() {
    on_time(20, || {
        let gate = TimedGate::new(|| nested(share(1000, 230_000), share(1000, 100_000)));
        gate.add_group("paused", Some("company"), share(0, HOUR)).unwrap();
        run_exact(&gate, "team", 1000);

        // It asks partway through its company's spent period, while another sleeps for an hour.
        let mut long_sleeper = pin!(gate.admit("paused", 1));
        assert!(!is_ready(long_sleeper.as_mut()));
        gate.sleep_until(70_000);
        let _permit = wait_for(gate.admit("team", 1)).unwrap();
        gate.check_woke_at(230_000)
    });
}

#[test]
fn a_sleeper_that_has_to_sleep_again_wakes_at_the_start_of_each_period() {
    on_time(20, || {
        let gate = TimedGate::new(|| nested(share(1000, 100_000), share(1000, 100_000)));
        run_exact(&gate, "team", 2000);

        // It's polled when it's first asked for, and then each time that it's woken.
        let mut worker = pin!(gate.admit("team", 1));
        let mut polls = 0;
        let permit = wait_for(poll_fn(|context| {
            gate.check_woke_at(100_000 * polls)?;
            polls += 1;
            worker.as_mut().poll(context).map(Ok)
        }))?;
        assert!(gate.age() >= 200_000, "the sleeper was admitted early");
        permit.unwrap().report(1).unwrap();
        (polls == 3).then_some(()).ok_or(Late(format!("it was polled {polls} times")))
    });
}

#[test]
fn a_group_with_periods_under_a_millisecond_gets_its_share() {
    on_time(500, || {
        let gate = TimedGate::new(|| lone_team(share(1, 200)));
        for _ in 0..=10 {
            run_exact(&gate, "team", 1);
        }
        assert!(gate.age() >= 200 * 10, "a sleeper woke early");
        gate.check_is_before(200 * 15)
    });
}

#[test]
fn threads_that_sleep_are_all_admitted_a_period_at_a_time() {
    let start = Instant::now();
    let gate = nested(share(3000, 20_000), share(9000, 20_000));
    let mut times: Vec<u64> = thread::scope(|scope| {
        let work = || {
            let _permit = wait_for(gate.admit("team", 1000)).unwrap();
            micros_since(start)
        };
        let workers: Vec<_> = (0..24).map(|_| scope.spawn(work)).collect();
        workers.into_iter().map(|worker| worker.join().unwrap()).collect()
    });
    times.sort();
    for (position, time) in (0..).zip(times) {
        assert!(time >= position / 3 * 20_000, "unit {position} was admitted at {time}");
    }
}

#[test]
fn a_sleeper_holds_nobody_up_and_is_charged_nothing_if_dropped() {
    let gate = nested(share(100, HOUR), share(0, HOUR));
    let mut sleeper = Box::pin(gate.admit("team", 10));
    assert!(!is_ready(sleeper.as_mut()));

    gate.add_group("other", Some("company"), share(50, HOUR)).unwrap();
    run_exact(&gate, "other", 30);
    gate.set_quota("team", 500).unwrap();
    assert!(!is_ready(sleeper.as_mut()));

    drop(sleeper);
    assert_eq!(gate.usable_micros("team").unwrap(), 70);
}

#[test]
fn a_sleeper_that_is_dropped_after_its_time_has_come_is_charged_nothing() {
    let gate = nested(share(100, HOUR), share(0, 5000));
    let mut sleeper = Box::pin(gate.admit("team", 10));
    assert!(!is_ready(sleeper.as_mut()));
    gate.set_quota("team", 500).unwrap();
    thread::sleep(Duration::from_millis(30));
    drop(sleeper);
    assert_eq!(gate.usable_micros("company").unwrap(), 100);
}

#[test]
fn a_sleeper_is_told_if_its_group_was_removed() {
    let gate = nested(share(100, HOUR), share(0, 5000));
    let mut sleeper = pin!(gate.admit("team", 10));
    assert!(!is_ready(sleeper.as_mut()));
    gate.remove_group("team").unwrap();
    assert!(
        matches!(wait_for(sleeper), Err(Error::Failed(Refusal::UnknownGroup(name))) if name == "team")
    );
}

#[test]
fn a_sleeper_joins_a_new_group_that_takes_its_groups_name() {
    let gate = nested(share(100, HOUR), share(0, 5000));
    let mut sleeper = pin!(gate.admit("team", 10));
    assert!(!is_ready(sleeper.as_mut()));
    gate.remove_group("team").unwrap();
    gate.add_group("team", None, share(50, HOUR)).unwrap();
    wait_for(sleeper).unwrap().report(10).unwrap();
    assert_eq!(["team", "company"].map(|name| gate.usable_micros(name).unwrap()), [40, 100]);
}

#[test]
fn a_new_groups_worker_is_on_time_while_its_namesakes_sleeper_sleeps_on() {
    on_time(20, || {
        let gate = TimedGate::new(|| paused(HOUR));
        let mut first = pin!(gate.admit("team", 10));
        let (waker, wakeups) = watched_waker();
        put_to_sleep(first.as_mut(), waker);
        gate.remove_group("team").unwrap();
        gate.add_group("team", None, share(10, 100_000)).unwrap();

        for period in 0..3 {
            run_exact(&gate, "team", 10);
            gate.check_woke_at(period * 100_000)?;
        }
        assert_eq!(wakeups.try_recv(), Err(mpsc::TryRecvError::Empty));
        Ok(())
    });
}
