//! A sleep that runs on any executor. Each sleeper is only an entry in its group's queue, so that
//! only memory limits how many there can be.

use crate::queue::{Place, Queue};
use crate::ringer::Alarm;
use std::collections::BTreeMap;
use std::fmt;
use std::future::Future;
use std::pin::{pin, Pin};
use std::sync::atomic::{AtomicU64, Ordering};
use std::sync::{mpsc, Arc, Mutex, MutexGuard};
use std::task::{Context, Poll, Wake, Waker};
use std::time::{Duration, Instant};

/// A gate's queues, by the names of their groups. Each is kept for as long as anyone waits on it.
#[derive(Default)]
pub struct Queues(Mutex<BTreeMap<String, Waiting>>);

#[derive(Default)]
struct Waiting {
    queue: Arc<Queue>,
    sleepers: usize,
}

impl Queues {
    fn join(&self, group: &str) -> Arc<Queue> {
        let mut groups = self.lock();
        let waiting = groups.entry(group.into()).or_default();
        waiting.sleepers += 1;
        waiting.queue.clone()
    }

    fn leave(&self, group: &str) {
        let mut groups = self.lock();
        let waiting = groups.get_mut(group).expect("a sleeper joins before it leaves");
        waiting.sleepers -= 1;
        if waiting.sleepers == 0 {
            groups.remove(group);
        }
    }

    fn lock(&self) -> MutexGuard<'_, BTreeMap<String, Waiting>> {
        self.0.lock().expect("nothing panics while it holds the lock on a gate's queues")
    }

    /// Returns when `waker` is due to be woken.
    #[cfg(test)]
    pub fn alarm_time(&self, waker: &Waker) -> Option<Instant> {
        self.lock().values().find_map(|waiting| waiting.queue.alarm_time(waker))
    }
}

impl fmt::Debug for Queues {
    fn fmt(&self, formatter: &mut fmt::Formatter<'_>) -> fmt::Result {
        formatter.debug_struct("Queues").finish_non_exhaustive()
    }
}

/// One worker's wait, which may take several sleeps. A later one has a higher number.
pub struct Sleeper<'a> {
    number: u64,
    queues: &'a Queues,
    group: &'a str,
    /// Joining takes time, which would make the first alarm late if it came before that was timed.
    queue: Option<Arc<Queue>>,
}

impl<'a> Sleeper<'a> {
    pub fn new(queues: &'a Queues, group: &'a str) -> Sleeper<'a> {
        static COUNT: AtomicU64 = AtomicU64::new(0);
        Sleeper { number: COUNT.fetch_add(1, Ordering::Relaxed), queues, group, queue: None }
    }

    /// Returns once `length` has passed, and never earlier. However short that is, it yields once,
    /// so that a paused group with a tiny period can't keep its executor's thread.
    pub async fn sleep(&mut self, length: Duration) {
        let alarm = Alarm { time: Instant::now() + length, sleeper_number: self.number };
        let queue = self.queue.get_or_insert_with(|| self.queues.join(self.group));
        Sleep { queue, alarm, place: None }.await
    }
}

impl Drop for Sleeper<'_> {
    fn drop(&mut self) {
        if self.queue.is_some() {
            self.queues.leave(self.group);
        }
    }
}

struct Sleep<'a> {
    queue: &'a Arc<Queue>,
    alarm: Alarm,
    /// This is `None` until the alarm has been set.
    place: Option<Place>,
}

impl Future for Sleep<'_> {
    type Output = ();

    fn poll(mut self: Pin<&mut Self>, context: &mut Context<'_>) -> Poll<()> {
        let now = Instant::now();
        if self.place.is_some() && now >= self.alarm.time {
            return Poll::Ready(());
        }

        self.place = Some(self.queue.set(self.alarm, self.place, context.waker().clone(), now));
        Poll::Pending
    }
}

impl Drop for Sleep<'_> {
    fn drop(&mut self) {
        if let Some(place) = self.place {
            self.queue.cancel(place);
        }
    }
}

/// Runs a future on the current thread, for a program that has no executor.
pub fn block_on<R>(future: impl Future<Output = R>) -> R {
    struct Wakeup(mpsc::SyncSender<()>);
    impl Wake for Wakeup {
        fn wake(self: Arc<Self>) {
            // This only fails if a wakeup is already waiting, or if the future has finished.
            let _ = self.0.try_send(());
        }
    }

    let (sender, wakeups) = mpsc::sync_channel(1);
    let waker = Waker::from(Arc::new(Wakeup(sender)));
    let mut future = pin!(future);
    loop {
        match future.as_mut().poll(&mut Context::from_waker(&waker)) {
            Poll::Ready(result) => return result,
            Poll::Pending => wakeups.recv().expect("`waker` keeps the channel open"),
        }
    }
}
