//! These check who is woken first, and that nobody is left out, when several groups have sleepers.

mod common;

use common::*;
use std::cell::{Cell, RefCell};
use std::thread;
use std::time::{Duration, Instant};
use workgate::Gate;

/// Returns the siblings that ran the first nine units, of which a period only has room for one.
fn turns_of_siblings() -> String {
    let names = ["d", "a", "c", "b"];
    let gate = &Gate::new().unwrap();
    gate.add_group("company", None, share(50_000, 100_000)).unwrap();
    for name in names {
        gate.add_group(name, Some("company"), share(50_000, 100_000)).unwrap();
    }

    let turns = &RefCell::new(String::new());
    let worker = |name| async move {
        loop {
            gate.admit(name, 50_000).await.unwrap().report(50_000).unwrap();
            turns.borrow_mut().push_str(name);
        }
    };
    run_tasks(names.map(worker), || turns.borrow().len() >= 9);
    turns.take()
}

#[test]
fn siblings_take_turns() {
    in_new_process(3, || assert_eq!(turns_of_siblings(), "ddacbdacb"));
}

#[test]
fn siblings_take_turns_while_a_crowd_is_being_woken() {
    in_new_process(3, || {
        let gate = Gate::new().unwrap();
        gate.add_group("crowd", None, share(0, 500_000)).unwrap();
        let slow_waker = waker(|| {
            let start = Instant::now();
            while start.elapsed() < Duration::from_micros(20) {}
        });
        let mut crowd: Vec<_> = (0..100_000).map(|_| Box::pin(gate.admit("crowd", 1))).collect();
        for sleeper in &mut crowd {
            put_to_sleep(sleeper.as_mut(), slow_waker.clone());
        }
        thread::sleep(Duration::from_millis(500));
        assert_eq!(turns_of_siblings(), "ddacbdacb");
    });
}

#[test]
fn sleepers_in_a_hundred_thousand_gates_are_all_admitted() {
    let admitted = &Cell::new(0);
    let worker = |_| async move {
        let gate = Gate::new().unwrap();
        gate.add_group("team", None, share(10, 2_000_000)).unwrap();
        for _ in 0..2 {
            gate.admit("team", 10).await.unwrap().report(10).unwrap();
            admitted.set(admitted.get() + 1);
        }
    };
    run_tasks((0..100_000).map(worker), || false);
    assert_eq!(admitted.get(), 200_000);
}

#[test]
fn no_wake_is_lost_while_threads_sleep_and_give_up_in_the_same_groups() {
    let gate = &Gate::new().unwrap();
    let groups = [("quick", 1), ("middling", 150), ("slow", 400)];
    for (name, period_micros) in groups {
        gate.add_group(name, None, share(0, period_micros)).unwrap();
    }

    let work = |first: usize| {
        for step in first..first + 1000 {
            let (waker, wakeups) = watched_waker();
            let mut sleeper = Box::pin(gate.admit(groups[step % 3].0, 1));
            put_to_sleep(sleeper.as_mut(), waker);
            if step % 2 == 0 {
                wakeups.recv_timeout(PATIENCE).unwrap();
            }
        }
    };
    thread::scope(|scope| (0..8).for_each(|first| _ = scope.spawn(move || work(first))));
}
