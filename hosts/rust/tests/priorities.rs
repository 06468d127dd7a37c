//! How promptly a worker wakes doesn't depend on who slept before it. A thread may always lower its
//! own priority, so these need no privilege.

#![cfg(target_os = "linux")]

mod common;

use common::*;
use std::ffi::{c_int, c_uint, c_ulong};
use std::pin::pin;
use std::sync::mpsc;
use std::{hint, thread};
use workgate::Gate;

const SCHED_BATCH: c_int = 3;
const SCHED_IDLE: c_int = 5;
const PR_SET_TIMERSLACK: c_int = 29;
const PR_GET_TIMERSLACK: c_int = 30;

extern "C" {
    fn getpriority(which: c_int, who: c_uint) -> c_int;
    fn setpriority(which: c_int, who: c_uint, nice: c_int) -> c_int;
    fn sched_getscheduler(thread: c_int) -> c_int;
    fn sched_setscheduler(thread: c_int, policy: c_int, priority: &c_int) -> c_int;
    fn sched_getaffinity(thread: c_int, size: usize, cores: &mut [u8; 128]) -> c_int;
    fn sched_setaffinity(thread: c_int, size: usize, cores: &[u8; 128]) -> c_int;
    fn sched_getcpu() -> c_int;
    fn prctl(option: c_int, ...) -> c_int;
}

fn set_nice(nice: c_int) {
    assert_eq!(unsafe { setpriority(0, 0, nice) }, 0);
}

/// They spin until the process ends.
fn start_sixteen_spinners() {
    for _ in 0..16 {
        thread::spawn(|| loop {
            hint::spin_loop()
        });
    }
}

#[test]
fn a_team_wakes_for_every_period_after_a_background_worker_has_slept_and_ended() {
    in_new_process(3, || {
        let background = thread::spawn(|| {
            set_nice(19);
            let gate = steady_team();
            run_steady_unit(&gate);
            run_steady_unit(&gate);
        });
        background.join().unwrap();

        start_sixteen_spinners();
        check_wakes_for_every_period(&steady_team());
    });
}

#[test]
fn a_team_wakes_for_every_period_beside_a_background_worker_that_slept_first_in_its_gate() {
    in_new_process(3, || {
        let gate = steady_team();
        gate.add_group("background", None, share(30_000, 100_000)).unwrap();
        let (same_gate, (sender, units)) = (gate.clone(), mpsc::channel());
        thread::spawn(move || {
            set_nice(19);
            loop {
                run_exact(&same_gate, "background", 30_000);
                _ = sender.send(());
            }
        });
        assert_eq!(units.iter().take(2).count(), 2);

        start_sixteen_spinners();
        check_wakes_for_every_period(&gate);
    });
}

/// What a thread passes on to those that it starts, and that decides how promptly they run.
#[derive(Debug, PartialEq)]
struct Settings {
    nice: c_int,
    policy: c_int,
    cores: Vec<usize>,
    has_lax_timers: bool,
}

fn settings() -> Settings {
    let mut cores = [0; 128];
    unsafe {
        assert_eq!(sched_getaffinity(0, 128, &mut cores), 0);
        Settings {
            nice: getpriority(0, 0),
            policy: sched_getscheduler(0),
            cores: (0..1024).filter(|core| cores[core / 8] >> (core % 8) & 1 == 1).collect(),
            has_lax_timers: prctl(PR_GET_TIMERSLACK) > 50_000,
        }
    }
}

/// Has a thread that has called `lower` sleep first, and then a normal one, in another gate, in
/// another group and in the same group. The thread that wakes the normal one has to be as prompt as
/// it is, and a group's sleepers still have to be woken in order.
fn check_sleeping_after(lower: fn()) {
    let gates = [(); 2].map(|()| Gate::new().unwrap());
    for (gate, group) in [(0, "team"), (0, "other"), (1, "team")] {
        gates[gate].add_group(group, None, share(0, 200_000)).unwrap();
    }

    let (sender, wakeups) = mpsc::channel();
    let start_sleeper = |gate: usize, group, name: &'static str| {
        let (mut sleeper, sender) = (Box::pin(gates[gate].admit(group, 1)), sender.clone());
        put_to_sleep(sleeper.as_mut(), waker(move || _ = sender.send((name, settings()))));
        sleeper
    };
    let start_lowered = |name| {
        let start = || {
            lower();
            start_sleeper(0, "team", name)
        };
        thread::scope(|scope| scope.spawn(start).join().unwrap())
    };
    let _sleepers = [
        start_lowered("1 lowered"),
        start_sleeper(1, "team", "other gate"),
        start_sleeper(0, "other", "other group"),
        start_sleeper(0, "team", "2 normal"),
        start_lowered("3 lowered"),
        start_sleeper(0, "team", "4 normal"),
    ];

    let mut in_group = Vec::new();
    for _ in 0..6 {
        let (name, of_waker) = wakeups.recv_timeout(PATIENCE).unwrap();
        if !name.ends_with("lowered") {
            assert_eq!(of_waker, settings(), "for {name}");
        }
        if !name.starts_with("other") {
            in_group.push(name);
        }
    }
    assert!(in_group.is_sorted(), "they were woken as {in_group:?}");
}

fn set_policy(policy: c_int) {
    assert_eq!(unsafe { sched_setscheduler(0, policy, &0) }, 0);
}

#[test]
fn nobody_takes_on_a_sleepers_niceness() {
    in_new_process(3, || check_sleeping_after(|| set_nice(settings().nice + 1)));
}

#[test]
fn nobody_takes_on_a_sleepers_idle_policy() {
    in_new_process(3, || check_sleeping_after(|| set_policy(SCHED_IDLE)));
}

#[test]
fn nobody_takes_on_a_sleepers_batch_policy() {
    in_new_process(3, || check_sleeping_after(|| set_policy(SCHED_BATCH)));
}

fn set_cores(cores: &[usize]) {
    let mut bits = [0; 128];
    cores.iter().for_each(|core| bits[core / 8] |= 1 << (core % 8));
    assert_eq!(unsafe { sched_setaffinity(0, 128, &bits) }, 0);
}

fn pin_to_this_core() {
    set_cores(&[usize::try_from(unsafe { sched_getcpu() }).unwrap()]);
}

#[test]
fn nobody_takes_on_a_sleepers_core() {
    in_new_process(3, || check_sleeping_after(pin_to_this_core));
}

#[test]
fn nobody_takes_on_a_sleepers_timer_slack() {
    fn relax_timers() {
        assert_eq!(unsafe { prctl(PR_SET_TIMERSLACK, 100_000_000 as c_ulong) }, 0);
    }
    in_new_process(3, || check_sleeping_after(relax_timers));
}

#[test]
fn a_thread_that_changes_its_cores_is_next_woken_from_those() {
    in_new_process(1, || {
        let gate = paused(100_000);

        // It waits on team, and gives up once it's woken.
        let cores_of_waking_thread = || {
            let (mut sleeper, (sender, wakeups)) = (pin!(gate.admit("team", 1)), mpsc::channel());
            put_to_sleep(sleeper.as_mut(), waker(move || _ = sender.send(settings().cores)));
            wakeups.recv_timeout(PATIENCE).unwrap()
        };

        let all_cores = settings().cores;
        pin_to_this_core();
        let one_core = settings().cores;
        assert_eq!(cores_of_waking_thread(), one_core);
        set_cores(&all_cores);
        assert_eq!(cores_of_waking_thread(), all_cores);
    });
}
