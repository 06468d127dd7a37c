//! A thread that wakes sleepers. It only knows of each queue's first alarm. The queues that are due
//! take turns to wake one sleeper each, so that a crowd holds up no other group.

use super::queue::Queue;
use super::scheduling::{self, Scheduling};
use super::Alarm;
use std::collections::{BTreeMap, VecDeque};
use std::sync::{Arc, Mutex, MutexGuard, OnceLock};
use std::thread::{self, Thread};
use std::time::{Duration, Instant};
use std::{mem, ptr};

/// Siblings' alarms for one period are a little apart, and have to be taken together if the one
/// that has waited longest is to go first. A ringer that was parked comes late enough for that, and
/// a busy one leaves them for this long.
const TIME_TO_GATHER: Duration = Duration::from_micros(200);

pub(super) struct Ringer {
    pub scheduling: Scheduling,
    bookings: Mutex<BTreeMap<Alarm, Arc<Queue>>>,
    thread: OnceLock<Thread>,
}

impl Ringer {
    pub fn new(scheduling: Scheduling) -> Ringer {
        Ringer { scheduling, bookings: Mutex::default(), thread: OnceLock::new() }
    }

    /// Starts the thread, unless it's running. It will be scheduled as the calling thread is.
    pub fn start_once(&'static self) {
        self.thread.get_or_init(|| {
            let thread = thread::Builder::new().name("workgate alarms".into()).spawn(|| self.run());
            thread.expect("can't start the thread that wakes sleepers").thread().clone()
        });
    }

    pub fn is_prompter_than(&self, other: &Ringer) -> bool {
        !ptr::eq(self, other) && self.scheduling.promptness() > other.scheduling.promptness()
    }

    /// Gives a queue a turn at the alarm's time. Returns true if that's the earliest booking, and
    /// then the caller has to unpark the ringer.
    pub fn book(&self, alarm: Alarm, queue: Arc<Queue>) -> bool {
        let mut bookings = self.bookings();
        bookings.insert(alarm, queue);
        bookings.keys().next() == Some(&alarm)
    }

    pub fn cancel(&self, alarm: Alarm) {
        self.bookings().remove(&alarm);
    }

    pub fn unpark(&self) {
        self.thread.get().expect("a ringer is started before it's booked").unpark();
    }

    fn run(&'static self) {
        scheduling::reset_timer_slack();
        let mut turns = VecDeque::new();
        loop {
            let next = self.bookings().keys().next().map(|alarm| alarm.time);
            let now = Instant::now();
            let delay = if turns.is_empty() { Duration::ZERO } else { TIME_TO_GATHER };
            if next.is_some_and(|time| time + delay <= now) {
                turns.extend(self.take_due(now));
            }

            match (turns.pop_front(), next) {
                (Some((alarm, queue)), _) => {
                    if queue.ring_first(self, alarm, now) {
                        turns.push_back((alarm, queue));
                    }
                }
                (None, Some(time)) => thread::park_timeout(time.saturating_duration_since(now)),
                (None, None) => thread::park(),
            }
        }
    }

    /// Takes the bookings that are due, starting with the one whose sleeper has waited longest.
    fn take_due(&self, now: Instant) -> Vec<(Alarm, Arc<Queue>)> {
        let mut bookings = self.bookings();
        let later = bookings.split_off(&Alarm { time: now, sleeper_number: u64::MAX });
        let due = mem::replace(&mut *bookings, later);
        drop(bookings);

        let mut due = Vec::from_iter(due);
        due.sort_unstable_by_key(|(alarm, _)| alarm.sleeper_number);
        due
    }

    /// No queue's lock may be taken while this is held.
    fn bookings(&self) -> MutexGuard<'_, BTreeMap<Alarm, Arc<Queue>>> {
        self.bookings.lock().expect("nothing panics while it holds a ringer's lock")
    }
}
