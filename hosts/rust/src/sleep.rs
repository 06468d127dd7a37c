//! A sleep that runs on any executor. Each sleeper is an entry in one table, and one thread wakes
//! them all, so that only memory limits how many there can be.

use std::collections::BTreeMap;
use std::future::Future;
use std::panic::{self, AssertUnwindSafe};
use std::pin::{pin, Pin};
use std::sync::atomic::{AtomicU64, Ordering};
use std::sync::{mpsc, Arc, Mutex, MutexGuard, OnceLock};
use std::task::{Context, Poll, Wake, Waker};
use std::time::{Duration, Instant};
use std::{mem, thread};

#[derive(Clone, Copy, PartialEq, Eq, PartialOrd, Ord)]
struct Alarm {
    time: Instant,
    sleeper_number: u64,
}

/// Waking or dropping a waker may run any code, even another sleep's, so neither is done while
/// this lock is held.
fn alarms() -> MutexGuard<'static, BTreeMap<Alarm, Waker>> {
    static ALARMS: Mutex<BTreeMap<Alarm, Waker>> = Mutex::new(BTreeMap::new());
    ALARMS.lock().expect("nothing panics while it holds the alarms' lock")
}

/// Returns the thread that rings the alarms, which the first sleeper starts.
fn ringer() -> &'static thread::Thread {
    static RINGER: OnceLock<thread::JoinHandle<()>> = OnceLock::new();
    let start = || thread::Builder::new().name("workgate alarms".into()).spawn(ring_alarms);
    RINGER.get_or_init(|| start().expect("can't start the thread that wakes sleepers")).thread()
}

fn ring_alarms() {
    loop {
        let mut alarms = alarms();
        let later = alarms.split_off(&Alarm { time: Instant::now(), sleeper_number: u64::MAX });
        let due = mem::replace(&mut *alarms, later);
        let next = alarms.first_key_value().map(|(alarm, _)| alarm.time);
        drop(alarms);

        if due.is_empty() {
            match next {
                Some(time) => thread::park_timeout(time.saturating_duration_since(Instant::now())),
                None => thread::park(),
            }
        }

        // The alarms for one period differ by how quickly each was set, which favors the worker
        // that has just been running. So they ring in the order that the waits began.
        let mut due = Vec::from_iter(due);
        due.sort_unstable_by_key(|(alarm, _)| alarm.sleeper_number);
        for (_, waker) in due {
            // A waker may panic once its executor has shut down. The others still have to be woken.
            let _ = panic::catch_unwind(AssertUnwindSafe(|| waker.wake()));
        }
    }
}

/// One worker's wait, which may take several sleeps. A later one has a higher number.
pub struct Sleeper {
    number: u64,
}

impl Sleeper {
    pub fn new() -> Sleeper {
        static COUNT: AtomicU64 = AtomicU64::new(0);
        Sleeper { number: COUNT.fetch_add(1, Ordering::Relaxed) }
    }

    /// Returns once `length` has passed, and never earlier. However short that is, it yields once,
    /// so that a paused group with a tiny period can't keep its executor's thread.
    pub async fn sleep(&mut self, length: Duration) {
        let alarm = Alarm { time: Instant::now() + length, sleeper_number: self.number };
        Sleep { alarm, is_set: false }.await
    }
}

struct Sleep {
    alarm: Alarm,
    is_set: bool,
}

impl Future for Sleep {
    type Output = ();

    fn poll(mut self: Pin<&mut Self>, context: &mut Context<'_>) -> Poll<()> {
        if self.is_set && Instant::now() >= self.alarm.time {
            return Poll::Ready(());
        }

        let (ringer, waker) = (ringer(), context.waker().clone());
        let mut alarms = alarms();
        let old_waker = alarms.insert(self.alarm, waker);
        let is_first = alarms.keys().next() == Some(&self.alarm);
        drop(alarms);
        drop(old_waker);

        self.is_set = true;
        if is_first {
            ringer.unpark();
        }
        Poll::Pending
    }
}

impl Drop for Sleep {
    fn drop(&mut self) {
        let waker = alarms().remove(&self.alarm);
        drop(waker);
    }
}

/// Runs a future on the current thread, for a program that has no executor.
pub fn block_on<R>(future: impl Future<Output = R>) -> R {
    struct Wakeup(mpsc::SyncSender<()>);
    impl Wake for Wakeup {
        fn wake(self: Arc<Self>) {
            // This only fails if a wakeup is already waiting, or if the future has finished.
            let _ = self.0.try_send(());
        }
    }

    let (sender, wakeups) = mpsc::sync_channel(1);
    let waker = Waker::from(Arc::new(Wakeup(sender)));
    let mut future = pin!(future);
    loop {
        match future.as_mut().poll(&mut Context::from_waker(&waker)) {
            Poll::Ready(result) => return result,
            Poll::Pending => wakeups.recv().expect("`waker` keeps the channel open"),
        }
    }
}

/// Returns when `waker` is due to be woken.
#[cfg(test)]
pub fn alarm_time(waker: &Waker) -> Option<Instant> {
    alarms().iter().find(|(_, other)| other.will_wake(waker)).map(|(alarm, _)| alarm.time)
}
