//! The threads that wake sleepers. There's one for each way that sleepers' own threads are
//! scheduled, so that nobody waits for a thread, or for a lock's holder, of a lower priority.
//!
//! A ringer only knows of each queue's first alarm. The queues that are due take turns to wake one
//! sleeper each, so that a crowd holds up no other group.

use crate::queue::Queue;
use crate::scheduling::{self, Scheduling};
use std::cell::Cell;
use std::collections::{BTreeMap, VecDeque};
use std::sync::atomic::{AtomicPtr, Ordering};
use std::sync::{Arc, Mutex, MutexGuard, OnceLock};
use std::thread::{self, Thread};
use std::time::{Duration, Instant};
use std::{iter, mem, ptr};

/// Siblings' alarms for one period are a little apart, and have to be taken together if the one
/// that has waited longest is to go first. A ringer that was parked comes late enough for that, and
/// a busy one leaves them for this long.
const TIME_TO_GATHER: Duration = Duration::from_micros(200);

#[derive(Clone, Copy, PartialEq, Eq, PartialOrd, Ord)]
pub struct Alarm {
    pub time: Instant,
    pub sleeper_number: u64,
}

pub struct Ringer {
    scheduling: Scheduling,
    bookings: Mutex<BTreeMap<Alarm, Arc<Queue>>>,
    thread: OnceLock<Thread>,
    older: Option<&'static Ringer>,
}

/// The head of a list of ringers, none of which is ever freed. It has no lock, since threads of
/// every priority read it, and a fork could catch one held.
static NEWEST: AtomicPtr<Ringer> = AtomicPtr::new(ptr::null_mut());

thread_local! {
    /// This thread's ringer, and when to look it up again. Asking the system how a thread is
    /// scheduled costs as much as the rest of a sleep, so a crowd's executor seldom does.
    static RECENT: Cell<Option<(&'static Ringer, Instant)>> = const { Cell::new(None) };
}

const TIME_TO_REMEMBER: Duration = Duration::from_micros(100);

/// A forked child has none of its parent's ringer threads, and may find their locks held. So it
/// starts with no ringers. Calling this more than once does no harm.
#[cfg(unix)]
fn forget_ringers_in_forks() {
    extern "C" fn forget() {
        NEWEST.store(ptr::null_mut(), Ordering::Release);
        RECENT.set(None);
    }

    type Hook = Option<extern "C" fn()>;
    extern "C" {
        fn pthread_atfork(before: Hook, in_parent: Hook, in_child: Hook) -> std::ffi::c_int;
    }
    // SAFETY: `forget` takes no lock and allocates nothing, so it can run in a new child.
    let error = unsafe { pthread_atfork(None, None, Some(forget)) };
    assert_eq!(error, 0, "there's no memory to watch for forks");
}

impl Ringer {
    /// Returns the ringer that's scheduled as the calling thread is, and starts it if need be.
    pub fn for_this_thread(now: Instant) -> &'static Ringer {
        if let Some((ringer, _)) = RECENT.get().filter(|&(_, expiry)| now < expiry) {
            return ringer;
        }

        let ringer = Ringer::find_or_add(Scheduling::of_this_thread());
        ringer.thread.get_or_init(|| ringer.start());
        RECENT.set(Some((ringer, now + TIME_TO_REMEMBER)));
        ringer
    }

    fn find_or_add(scheduling: Scheduling) -> &'static Ringer {
        loop {
            let head = NEWEST.load(Ordering::Acquire);
            // SAFETY: it's null, or a ringer that's never freed.
            let older = unsafe { head.as_ref() };
            let mut ringers = iter::successors(older, |ringer| ringer.older);
            if let Some(ringer) = ringers.find(|ringer| ringer.scheduling == scheduling) {
                return ringer;
            }

            #[cfg(unix)]
            forget_ringers_in_forks();

            // If another thread adds one first, this is leaked. It has no thread yet.
            let (bookings, thread) = Default::default();
            let new = Box::into_raw(Box::new(Ringer { scheduling, bookings, thread, older }));
            let _ = NEWEST.compare_exchange(head, new, Ordering::AcqRel, Ordering::Relaxed);
        }
    }

    pub fn is_prompter_than(&self, other: &Ringer) -> bool {
        !ptr::eq(self, other) && self.scheduling.promptness() > other.scheduling.promptness()
    }

    /// Gives a queue a turn at the alarm's time. Returns true if that's the earliest booking, and
    /// then the caller has to unpark the ringer.
    pub fn book(&self, alarm: Alarm, queue: Arc<Queue>) -> bool {
        let mut bookings = self.bookings();
        bookings.insert(alarm, queue);
        bookings.keys().next() == Some(&alarm)
    }

    pub fn cancel(&self, alarm: Alarm) {
        self.bookings().remove(&alarm);
    }

    pub fn unpark(&self) {
        self.thread.get().expect("a ringer is started before it's booked").unpark();
    }

    fn start(&'static self) -> Thread {
        let started = thread::Builder::new().name("workgate alarms".into()).spawn(|| self.run());
        started.expect("can't start the thread that wakes sleepers").thread().clone()
    }

    fn run(&'static self) {
        scheduling::reset_timer_slack();
        let mut turns = VecDeque::new();
        loop {
            let next = self.bookings().keys().next().map(|alarm| alarm.time);
            let now = Instant::now();
            let delay = if turns.is_empty() { Duration::ZERO } else { TIME_TO_GATHER };
            if next.is_some_and(|time| time + delay <= now) {
                turns.extend(self.take_due(now));
            }

            match (turns.pop_front(), next) {
                (Some((alarm, queue)), _) => {
                    if queue.ring_first(self, alarm, now) {
                        turns.push_back((alarm, queue));
                    }
                }
                (None, Some(time)) => thread::park_timeout(time.saturating_duration_since(now)),
                (None, None) => thread::park(),
            }
        }
    }

    /// Takes the bookings that are due, starting with the one whose sleeper has waited longest.
    fn take_due(&self, now: Instant) -> Vec<(Alarm, Arc<Queue>)> {
        let mut bookings = self.bookings();
        let later = bookings.split_off(&Alarm { time: now, sleeper_number: u64::MAX });
        let due = mem::replace(&mut *bookings, later);
        drop(bookings);

        let mut due = Vec::from_iter(due);
        due.sort_unstable_by_key(|(alarm, _)| alarm.sleeper_number);
        due
    }

    /// A queue's lock may be held while this one is taken, and never the other way round.
    fn bookings(&self) -> MutexGuard<'_, BTreeMap<Alarm, Arc<Queue>>> {
        self.bookings.lock().expect("nothing panics while it holds a ringer's lock")
    }
}
