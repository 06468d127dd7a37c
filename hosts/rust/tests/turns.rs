//! Who is woken first, within a group and among several, and that nobody is left out.

mod common;

use common::*;
use std::cell::RefCell;
use std::sync::mpsc;
use std::thread;
use std::time::{Duration, Instant};
use workgate::Gate;

#[test]
fn those_that_have_waited_longest_are_woken_first() {
    let order_of_waking = || {
        let gate = paused(50_000);
        let mut sleepers: Vec<_> = (0..50).map(|_| Box::pin(gate.admit("team", 1))).collect();
        let (sender, wakeups) = mpsc::channel();
        let mut sleep_a_period = |order_of_asking: Vec<usize>| -> Vec<usize> {
            for at in order_of_asking {
                let sender = sender.clone();
                put_to_sleep(sleepers[at].as_mut(), waker(move || _ = sender.send(at)));
            }
            (0..50).map(|_| wakeups.recv_timeout(PATIENCE).unwrap()).collect()
        };
        sleep_a_period((0..50).collect());
        sleep_a_period((0..50).rev().collect())
    };

    // On a busy machine, a sleeper may be held up between asking and setting its alarm.
    on_time(20, || {
        let order = order_of_waking();
        order.is_sorted().then_some(()).ok_or(Late(format!("they were woken as {order:?}")))
    });
}

/// Returns the siblings that ran the first nine units, of which a period only has room for one.
fn turns_of_siblings() -> String {
    let names = ["d", "a", "c", "b"];
    let gate = &Gate::new().unwrap();
    gate.add_group("company", None, share(50_000, 100_000)).unwrap();
    for name in names {
        gate.add_group(name, Some("company"), share(50_000, 100_000)).unwrap();
    }

    let turns = &RefCell::new(String::new());
    let worker = |name| async move {
        loop {
            gate.admit(name, 50_000).await.unwrap().report(50_000).unwrap();
            turns.borrow_mut().push_str(name);
        }
    };
    run_tasks(names.map(worker), || turns.borrow().len() >= 9);
    turns.take()
}

#[test]
fn siblings_take_turns() {
    in_new_process(3, || assert_eq!(turns_of_siblings(), "ddacbdacb"));
}

#[test]
fn siblings_take_turns_while_a_crowd_is_being_woken() {
    in_new_process(3, || {
        let gate = Gate::new().unwrap();
        gate.add_group("crowd", None, share(0, 500_000)).unwrap();
        let slow_waker = waker(|| {
            let start = Instant::now();
            while start.elapsed() < Duration::from_micros(20) {}
        });
        let mut crowd: Vec<_> = (0..100_000).map(|_| Box::pin(gate.admit("crowd", 1))).collect();
        for sleeper in &mut crowd {
            put_to_sleep(sleeper.as_mut(), slow_waker.clone());
        }
        thread::sleep(Duration::from_millis(500));
        assert_eq!(turns_of_siblings(), "ddacbdacb");
    });
}

#[test]
fn no_wake_is_lost_while_threads_sleep_and_give_up_in_the_same_groups() {
    let gate = &Gate::new().unwrap();
    let groups = [("quick", 1), ("middling", 150), ("slow", 400)];
    for (name, period_micros) in groups {
        gate.add_group(name, None, share(0, period_micros)).unwrap();
    }

    let work = |first: usize| {
        for step in first..first + 1000 {
            let (waker, wakeups) = watched_waker();
            let mut sleeper = Box::pin(gate.admit(groups[step % 3].0, 1));
            put_to_sleep(sleeper.as_mut(), waker);
            if step % 2 == 0 {
                wakeups.recv_timeout(PATIENCE).unwrap();
            }
        }
    };
    thread::scope(|scope| (0..8).for_each(|first| _ = scope.spawn(move || work(first))));
}
