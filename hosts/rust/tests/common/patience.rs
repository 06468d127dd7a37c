//! A worker that's never woken has to fail its test, and not hang the run.

use std::future::{poll_fn, Future};
use std::pin::pin;
use std::sync::{mpsc, LazyLock};
use std::task::Waker;
use std::thread;
use std::time::{Duration, Instant};
use workgate::block_on;

/// Only a wakeup that was lost takes this long.
pub const PATIENCE: Duration = Duration::from_secs(30);

/// Runs a worker on `block_on`, and panics if it's still waiting after `PATIENCE`.
pub fn wait_for<R>(worker: impl Future<Output = R>) -> R {
    let mut worker = pin!(worker);
    let mut deadline = None;
    block_on(poll_fn(|context| {
        // This comes before the poll, which would admit a worker whose wakeup was lost.
        let is_overdue = deadline.is_some_and(|deadline| Instant::now() >= deadline);
        assert!(!is_overdue, "the worker wasn't woken, or was never admitted, in {PATIENCE:?}");

        let poll = worker.as_mut().poll(context);
        if poll.is_pending() && deadline.is_none() {
            deadline = Some(wake_after_patience(context.waker().clone()));
        }
        poll
    }))
}

/// Returns the time at which it will wake `waker`. One thread does that for every test, since
/// starting one for each wait would upset the shortest sleeps. A forked child doesn't inherit that
/// thread, so it needs a time limit of its own.
fn wake_after_patience(waker: Waker) -> Instant {
    static DEADLINES: LazyLock<mpsc::Sender<(Instant, Waker)>> = LazyLock::new(|| {
        let (sender, deadlines) = mpsc::channel::<(Instant, Waker)>();
        thread::spawn(|| {
            for (deadline, waker) in deadlines {
                thread::sleep(deadline.saturating_duration_since(Instant::now()));
                waker.wake();
            }
        });
        sender
    });

    let deadline = Instant::now() + PATIENCE;
    DEADLINES.send((deadline, waker)).unwrap();
    deadline
}
