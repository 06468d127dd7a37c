//! Wakers and a small executor, for tests that poll workers by hand.

use super::PATIENCE;
use std::future::Future;
use std::pin::Pin;
use std::sync::{mpsc, Arc};
use std::task::{Context, Wake, Waker};

/// Returns a waker that can be told from any other, as `Waker::noop()` can't.
pub fn waker(on_wake: impl Fn() + Send + Sync + 'static) -> Waker {
    struct Calls<F>(F);
    impl<F: Fn() + Send + Sync + 'static> Wake for Calls<F> {
        fn wake(self: Arc<Self>) {
            self.0()
        }
    }
    Waker::from(Arc::new(Calls(on_wake)))
}

/// Returns a waker, and a channel that gets its wakeups and closes when it's dropped.
pub fn watched_waker() -> (Waker, mpsc::Receiver<()>) {
    let (sender, wakeups) = mpsc::channel();
    (waker(move || _ = sender.send(())), wakeups)
}

/// Polls a worker once. If it's admitted, its permit is dropped.
pub fn is_ready(worker: Pin<&mut impl Future>) -> bool {
    worker.poll(&mut Context::from_waker(Waker::noop())).is_ready()
}

pub fn put_to_sleep(sleeper: Pin<&mut impl Future>, waker: Waker) {
    assert!(sleeper.poll(&mut Context::from_waker(&waker)).is_pending());
}

/// An executor with one thread. It polls each task in turn, and then as each is woken, until they
/// have all finished or `should_stop` says so.
pub fn run_tasks(
    tasks: impl IntoIterator<Item = impl Future<Output = ()>>,
    should_stop: impl Fn() -> bool,
) {
    let (sender, woken) = mpsc::channel();
    let start = |(at, task)| {
        let sender = sender.clone();
        let waker = waker(move || _ = sender.send(at));
        waker.wake_by_ref();
        Some((Box::pin(task), waker))
    };
    let mut tasks: Vec<_> = tasks.into_iter().enumerate().map(start).collect();
    let mut unfinished = tasks.len();
    while unfinished > 0 && !should_stop() {
        let at: usize = woken.recv_timeout(PATIENCE).expect("a task was never woken");
        let Some((task, waker)) = &mut tasks[at] else { continue };
        if task.as_mut().poll(&mut Context::from_waker(waker)).is_ready() {
            tasks[at] = None;
            unfinished -= 1;
        }
    }
}
