//! The smallest executor that can run a worker.

use std::future::Future;
use std::pin::pin;
use std::sync::{mpsc, Arc};
use std::task::{Context, Poll, Wake, Waker};

/// Runs a future on the current thread, for a program that has no executor.
pub fn block_on<R>(future: impl Future<Output = R>) -> R {
    struct Wakeup(mpsc::SyncSender<()>);
    impl Wake for Wakeup {
        fn wake(self: Arc<Self>) {
            // This only fails if a wakeup is already waiting, or if the future has finished.
            let _ = self.0.try_send(());
        }
    }

    let (sender, wakeups) = mpsc::sync_channel(1);
    let waker = Waker::from(Arc::new(Wakeup(sender)));
    let mut future = pin!(future);
    loop {
        match future.as_mut().poll(&mut Context::from_waker(&waker)) {
            Poll::Ready(result) => return result,
            Poll::Pending => wakeups.recv().expect("`waker` keeps the channel open"),
        }
    }
}
