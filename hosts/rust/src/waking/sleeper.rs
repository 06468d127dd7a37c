//! A sleep that runs on any executor. Each sleeper is only an entry in its group's queue, so that
//! only memory limits how many there can be.

use super::queue::{Place, Queue, Queues};
use super::Alarm;
use std::future::Future;
use std::pin::Pin;
use std::sync::atomic::{AtomicU64, Ordering};
use std::sync::Arc;
use std::task::{Context, Poll};
use std::time::{Duration, Instant};

/// One worker's wait, which may take several sleeps. A later one has a higher number.
pub struct Sleeper<'a> {
    number: u64,
    queues: &'a Queues,
    group: &'a str,
    /// Joining takes time, which would make the first alarm late if it came before that was timed.
    queue: Option<Arc<Queue>>,
}

impl<'a> Sleeper<'a> {
    pub fn new(queues: &'a Queues, group: &'a str) -> Sleeper<'a> {
        static COUNT: AtomicU64 = AtomicU64::new(0);
        Sleeper { number: COUNT.fetch_add(1, Ordering::Relaxed), queues, group, queue: None }
    }

    /// Returns once `length` has passed, and never earlier. However short that is, it yields once,
    /// so that a paused group with a tiny period can't keep its executor's thread.
    pub async fn sleep(&mut self, length: Duration) {
        let alarm = Alarm { time: Instant::now() + length, sleeper_number: self.number };
        let queue = self.queue.get_or_insert_with(|| self.queues.join(self.group));
        Sleep { queue, alarm, place: None }.await
    }
}

impl Drop for Sleeper<'_> {
    fn drop(&mut self) {
        if self.queue.is_some() {
            self.queues.leave(self.group);
        }
    }
}

/// One sleep. Dropping it takes its alarm away.
struct Sleep<'a> {
    queue: &'a Arc<Queue>,
    alarm: Alarm,
    /// This is `None` until the alarm has been set.
    place: Option<Place>,
}

impl Future for Sleep<'_> {
    type Output = ();

    fn poll(mut self: Pin<&mut Self>, context: &mut Context<'_>) -> Poll<()> {
        let now = Instant::now();
        let waker = context.waker();
        match self.place {
            None => self.place = Some(self.queue.add(self.alarm, waker.clone(), now)),
            Some(_) if now >= self.alarm.time => return Poll::Ready(()),
            Some(place) => self.queue.replace_waker(place, self.alarm, waker.clone(), now),
        }
        Poll::Pending
    }
}

impl Drop for Sleep<'_> {
    fn drop(&mut self) {
        if let Some(place) = self.place {
            self.queue.cancel(place);
        }
    }
}
