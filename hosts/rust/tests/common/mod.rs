//! What the tests of waking share.

#![allow(dead_code)] // Each test file uses only some of it.

use std::future::Future;
use std::sync::{mpsc, Arc};
use std::task::{Context, Wake, Waker};
use std::time::Duration;
use workgate::Share;

/// Only a wakeup that was lost takes this long.
pub const PATIENCE: Duration = Duration::from_secs(30);

pub fn share(quota_micros: u64, period_micros: u64) -> Share {
    Share { quota_micros, period_micros }
}

pub fn waker(on_wake: impl Fn() + Send + Sync + 'static) -> Waker {
    struct Calls<F>(F);
    impl<F: Fn() + Send + Sync + 'static> Wake for Calls<F> {
        fn wake(self: Arc<Self>) {
            self.0()
        }
    }
    Waker::from(Arc::new(Calls(on_wake)))
}

/// An executor with one thread. It polls each task in turn, and then as each is woken, until they
/// have all finished or `should_stop` says so.
pub fn run_tasks(
    tasks: impl IntoIterator<Item = impl Future<Output = ()>>,
    should_stop: impl Fn() -> bool,
) {
    let (sender, woken) = mpsc::channel();
    let start = |(at, task)| {
        let sender = sender.clone();
        let waker = waker(move || _ = sender.send(at));
        waker.wake_by_ref();
        Some((Box::pin(task), waker))
    };
    let mut tasks: Vec<_> = tasks.into_iter().enumerate().map(start).collect();
    let mut unfinished = tasks.len();
    while unfinished > 0 && !should_stop() {
        let at: usize = woken.recv_timeout(PATIENCE).expect("a task was never woken");
        let Some((task, waker)) = &mut tasks[at] else { continue };
        if task.as_mut().poll(&mut Context::from_waker(waker)).is_ready() {
            tasks[at] = None;
            unfinished -= 1;
        }
    }
}
