//! A sleeper gets on with any executor. These stand in for one by giving it wakers of their own.

mod common;

use common::*;
use std::future::Future;
use std::panic;
use std::pin::{pin, Pin};
use std::sync::{mpsc, Arc, Mutex};
use std::task::{Context, Wake, Waker};
use std::thread;

#[test]
fn a_sleeper_is_woken_through_its_latest_waker() {
    let gate = paused(50_000);
    let mut sleeper = pin!(gate.admit("team", 1));
    let (latest, wakeups) = watched_waker();
    put_to_sleep(sleeper.as_mut(), waker(|| {}));
    put_to_sleep(sleeper.as_mut(), latest);
    wakeups.recv_timeout(PATIENCE).unwrap();
}

#[test]
fn a_waker_is_not_woken_before_the_period_starts() {
    let gate = TimedGate::new(|| paused(50_000));
    let mut sleeper = pin!(gate.admit("team", 1));
    let (waker, wakeups) = watched_waker();
    put_to_sleep(sleeper.as_mut(), waker);
    wakeups.recv_timeout(PATIENCE).unwrap();
    assert!(gate.age() >= 50_000);
}

#[test]
fn a_sleeper_can_move_to_another_thread() {
    let gate = nested(share(100, HOUR), share(0, 5000));
    let mut sleeper = pin!(gate.admit("team", 10));
    assert!(!is_ready(sleeper.as_mut()));
    gate.set_quota("team", 10).unwrap();
    let permit = thread::scope(|scope| scope.spawn(|| wait_for(sleeper)).join().unwrap());
    permit.unwrap().report(10).unwrap();
    assert_eq!(gate.usable_micros("company").unwrap(), 90);
}

#[test]
fn a_dropped_sleeper_lets_go_of_its_waker() {
    let gate = paused(HOUR);
    let (waker, wakeups) = watched_waker();
    put_to_sleep(pin!(gate.admit("team", 1)), waker);
    assert_eq!(wakeups.try_recv(), Err(mpsc::TryRecvError::Disconnected));
}

#[test]
fn a_waker_that_panics_stops_no_other_sleeper() {
    let (broken_gate, gate) = (paused(1000), paused(50_000));
    let mut broken = pin!(broken_gate.admit("team", 1));
    put_to_sleep(broken.as_mut(), waker(|| panic::resume_unwind(Box::new("no executor"))));

    let mut sleeper = pin!(gate.admit("team", 1));
    let (waker, wakeups) = watched_waker();
    put_to_sleep(sleeper.as_mut(), waker);
    wakeups.recv_timeout(PATIENCE).unwrap();
}

#[test]
fn a_waker_may_own_another_sleeper() {
    // An executor's waker owns its task, so dropping the last one drops whatever the task awaits.
    let owning_waker = || {
        let mut owned = Box::pin(async { paused(HOUR).admit("team", 1).await });
        let (inner, dropped) = watched_waker();
        put_to_sleep(owned.as_mut(), inner);
        (waker(move || _ = size_of_val(&owned)), dropped)
    };

    // The three wakers are dropped by being replaced, with their sleeper, and by being woken.
    let [replaced, abandoned, woken] = [(); 3].map(|()| owning_waker());
    let (slow, quick) = (paused(HOUR), paused(1000));
    let mut sleeper = Box::pin(slow.admit("team", 1));
    put_to_sleep(sleeper.as_mut(), replaced.0);
    put_to_sleep(sleeper.as_mut(), abandoned.0);
    drop(sleeper);
    let mut sleeper = pin!(quick.admit("team", 1));
    put_to_sleep(sleeper.as_mut(), woken.0);

    for dropped in [replaced.1, abandoned.1, woken.1] {
        assert_eq!(dropped.recv_timeout(PATIENCE), Err(mpsc::RecvTimeoutError::Disconnected));
    }
}

#[test]
fn a_paused_group_with_the_shortest_period_yields_and_is_always_woken() {
    let gate = paused(1);
    let mut sleeper = pin!(gate.admit("team", 1));
    for _ in 0..2000 {
        let (waker, wakeups) = watched_waker();
        put_to_sleep(sleeper.as_mut(), waker);
        wakeups.recv_timeout(PATIENCE).unwrap();
    }
}

/// A task whose executor polls it inside `wake`, on whichever thread calls that.
struct PolledInWake(Mutex<Option<Pin<Box<dyn Future<Output = ()> + Send>>>>);

impl Wake for PolledInWake {
    fn wake(self: Arc<Self>) {
        let waker = Waker::from(self.clone());
        let context = &mut Context::from_waker(&waker);
        self.0.lock().unwrap().take_if(|task| task.as_mut().poll(context).is_ready());
    }
}

#[test]
fn a_task_that_is_polled_inside_wake_is_admitted_as_each_period_starts() {
    on_time(20, || {
        let gate = TimedGate::new(|| lone_team(share(10, 100_000)));
        let (same_gate, (sender, admissions)) = (gate.clone(), mpsc::channel());
        let task = async move {
            for _ in 0..4 {
                same_gate.admit("team", 10).await.unwrap().report(10).unwrap();
                _ = sender.send(());
            }
        };
        Arc::new(PolledInWake(Mutex::new(Some(Box::pin(task))))).wake();

        (0..4).try_for_each(|period| {
            admissions.recv_timeout(PATIENCE).unwrap();
            gate.check_woke_at(period * 100_000)
        })
    });
}
