//! What the tests of waking share.

#![allow(dead_code)] // Each test file uses only some of it.

use std::future::Future;
use std::pin::Pin;
use std::process::Command;
use std::sync::{mpsc, Arc, Mutex};
use std::task::{Context, Wake, Waker};
use std::time::{Duration, Instant};
use std::{any, env, thread};
use workgate::{block_on, Gate, Share};

/// Only a wakeup that was lost takes this long.
pub const PATIENCE: Duration = Duration::from_secs(30);

pub fn share(quota_micros: u64, period_micros: u64) -> Share {
    Share { quota_micros, period_micros }
}

pub fn waker(on_wake: impl Fn() + Send + Sync + 'static) -> Waker {
    struct Calls<F>(F);
    impl<F: Fn() + Send + Sync + 'static> Wake for Calls<F> {
        fn wake(self: Arc<Self>) {
            self.0()
        }
    }
    Waker::from(Arc::new(Calls(on_wake)))
}

/// Returns a waker, and a channel that gets its wakeups and closes when it's dropped.
pub fn watched_waker() -> (Waker, mpsc::Receiver<()>) {
    let (sender, wakeups) = mpsc::channel();
    (waker(move || _ = sender.send(())), wakeups)
}

pub fn put_to_sleep(sleeper: Pin<&mut impl Future>, waker: Waker) {
    assert!(sleeper.poll(&mut Context::from_waker(&waker)).is_pending());
}

/// An executor with one thread. It polls each task in turn, and then as each is woken, until they
/// have all finished or `should_stop` says so.
pub fn run_tasks(
    tasks: impl IntoIterator<Item = impl Future<Output = ()>>,
    should_stop: impl Fn() -> bool,
) {
    let (sender, woken) = mpsc::channel();
    let start = |(at, task)| {
        let sender = sender.clone();
        let waker = waker(move || _ = sender.send(at));
        waker.wake_by_ref();
        Some((Box::pin(task), waker))
    };
    let mut tasks: Vec<_> = tasks.into_iter().enumerate().map(start).collect();
    let mut unfinished = tasks.len();
    while unfinished > 0 && !should_stop() {
        let at: usize = woken.recv_timeout(PATIENCE).expect("a task was never woken");
        let Some((task, waker)) = &mut tasks[at] else { continue };
        if task.as_mut().poll(&mut Context::from_waker(waker)).is_ready() {
            tasks[at] = None;
            unfinished -= 1;
        }
    }
}

/// Runs the calling test's body in a new process, while no other test in its file does. It gets
/// three tries, since a busy machine can make any one late.
pub fn in_new_process(body: impl Fn()) {
    const MARK: &str = "WORKGATE_IN_NEW_PROCESS";
    if env::var_os(MARK).is_some() {
        return body();
    }

    static TURN: Mutex<()> = Mutex::new(());
    let _turn = TURN.lock();
    let test = any::type_name_of_val(&body).split("::").nth(1).unwrap();
    let mut command = Command::new(env::current_exe().unwrap());
    command.args(["--exact", test]).env(MARK, "1");

    let mut printed = String::new();
    for _ in 0..3 {
        let output = command.output().unwrap();
        printed = String::from_utf8_lossy(&output.stdout).into_owned();
        if output.status.success() && printed.contains("ok. 1 passed") {
            return;
        }
    }
    panic!("it failed three times, and last printed: {printed}");
}

/// A group with 30 ms in each 100, whose one worker spends all of that in each unit.
pub struct Team {
    pub gate: Gate,
    /// The gate's first period started just after this.
    start: Instant,
}

impl Team {
    /// Makes a gate with the team in it, under a company with 50 ms in each 100 if one is named.
    pub fn new(company: Option<&str>) -> Team {
        let start = Instant::now() - Duration::from_micros(1); // The gate rounds its start down.
        let gate = Gate::new().unwrap();
        if let Some(name) = company {
            gate.add_group(name, None, share(50_000, 100_000)).unwrap();
        }
        gate.add_group("team", company, share(30_000, 100_000)).unwrap();
        Team { gate, start }
    }

    /// Runs a unit. Returns the period that admitted it, and how many microseconds into that it was.
    pub fn run_unit(&self) -> (u128, u128) {
        let permit = block_on(self.gate.admit("team", 30_000)).unwrap();
        let micros = self.start.elapsed().as_micros();
        permit.report(30_000).unwrap();
        (micros / 100_000, micros % 100_000)
    }

    /// Works for 20 periods, or as many as WORKGATE_PERIODS says, and checks that it wakes for each.
    /// Returns the median of how many microseconds late it was.
    pub fn check_wakes_for_every_period(&self) -> u128 {
        let count = env::var("WORKGATE_PERIODS").map_or(20, |count| count.parse().unwrap());
        let (first, _) = self.run_unit();
        let mut wakes = Vec::new();
        while wakes.last().is_none_or(|&(period, _)| period < first + count) {
            wakes.push(self.run_unit());
        }

        let (periods, mut lateness): (Vec<_>, Vec<_>) = wakes.into_iter().unzip();
        let woke = periods.iter().filter(|&&period| period <= first + count).count();
        assert!(
            periods.iter().copied().eq(first + 1..=first + count),
            "woke for {woke} of {count}"
        );
        lateness.sort();
        lateness[lateness.len() / 2]
    }

    pub fn check_is_on_time(&self) {
        let late = self.check_wakes_for_every_period();
        assert!(late <= 5000, "it was usually {late} µs late");
    }
}

/// Starts a crowd of tasks on an executor of their own, and returns once they have all asked. They
/// wait on a paused group until the process ends.
pub fn start_crowd(gate: &Gate, parent: Option<&str>, period_micros: u64, size: usize) {
    gate.add_group("crowd", parent, share(0, period_micros)).unwrap();
    let (gate, (sender, has_asked)) = (gate.clone(), mpsc::channel());
    thread::spawn(move || {
        let (gate, sender) = (&gate, &sender);
        let task = |number| async move {
            if number == size {
                sender.send(()).unwrap();
            }
            panic!("{:?} came from a paused group", gate.admit("crowd", 1000).await);
        };
        run_tasks((1..=size).map(task), || false);
    });
    has_asked.recv().unwrap();
}
