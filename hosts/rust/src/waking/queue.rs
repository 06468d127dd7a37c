//! Each group's sleepers, in the order that they're to be woken. Nothing here visits them all, so a
//! crowd never keeps a lock, or a ringer, for long.

use super::ringer::Ringer;
use super::{ringer_list, Alarm};
use std::collections::BTreeMap;
use std::panic::{self, AssertUnwindSafe};
use std::sync::{Arc, Mutex, MutexGuard};
use std::task::Waker;
use std::time::{Duration, Instant};
use std::{fmt, ptr};

/// A gate's queues, by the names of their groups. Each is kept for as long as anyone waits on it.
#[derive(Default)]
pub struct Queues(Mutex<BTreeMap<String, Waiting>>);

#[derive(Default)]
struct Waiting {
    queue: Arc<Queue>,
    sleepers: usize,
}

impl Queues {
    pub(super) fn join(&self, group: &str) -> Arc<Queue> {
        let mut groups = self.lock();
        let waiting = groups.entry(group.into()).or_default();
        waiting.sleepers += 1;
        waiting.queue.clone()
    }

    #[inline]
    pub(super) fn leave(&self, group: &str) {
        let mut groups = self.lock();
        let waiting = groups.get_mut(group).expect("a sleeper joins before it leaves");
        waiting.sleepers -= 1;
        if waiting.sleepers == 0 {
            groups.remove(group);
        }
    }

    fn lock(&self) -> MutexGuard<'_, BTreeMap<String, Waiting>> {
        self.0.lock().expect("nothing panics while it holds the lock on a gate's queues")
    }

    /// Returns when `waker` is due to be woken.
    #[cfg(test)]
    pub fn alarm_time(&self, waker: &Waker) -> Option<Instant> {
        self.lock().values().find_map(|waiting| waiting.queue.alarm_time(waker))
    }
}

impl fmt::Debug for Queues {
    fn fmt(&self, formatter: &mut fmt::Formatter<'_>) -> fmt::Result {
        formatter.debug_struct("Queues").finish_non_exhaustive()
    }
}

/// The alarms for one period differ by how quickly each was set, which favors the worker that has
/// just been running. So those that are this close form a round, and ring in the order that their
/// waits began.
const ROUND_WIDTH: Duration = Duration::from_millis(1);

#[derive(Clone, Copy, PartialEq, Eq, PartialOrd, Ord)]
pub(super) struct Place {
    /// The time of the first alarm that was set in this round.
    round: Instant,
    sleeper_number: u64,
}

#[derive(Default)]
pub(super) struct Queue(Mutex<State>);

#[derive(Default)]
struct State {
    sleepers: BTreeMap<Place, (Instant, Waker)>,
    /// The queue's ringer, and the alarm that it was last given, for as long as anyone is asleep.
    /// To keep their order they all have the same one, which is the promptest of their own.
    booking: Option<(&'static Ringer, Alarm)>,
}

impl State {
    fn first_alarm(&self) -> Option<Alarm> {
        let (place, &(time, _)) = self.sleepers.first_key_value()?;
        Some(Alarm { time, sleeper_number: place.sleeper_number })
    }

    fn is_due(&self, now: Instant) -> bool {
        self.first_alarm().is_some_and(|alarm| alarm.time <= now)
    }

    /// Nobody joins a round that had begun by `now`, so its sleepers can't be overtaken for ever.
    fn new_place(&self, Alarm { time, sleeper_number }: Alarm, now: Instant) -> Place {
        let earliest = time.checked_sub(ROUND_WIDTH).map_or(now, |earliest| earliest.max(now));
        let next = self.sleepers.range(Place { round: earliest, sleeper_number: 0 }..).next();
        let round = next.map(|(place, _)| place.round).filter(|&round| round <= time + ROUND_WIDTH);
        Place { round: round.unwrap_or(time), sleeper_number }
    }
}

impl Queue {
    /// Sets a new alarm, and returns its place.
    #[inline]
    pub fn add(self: &Arc<Self>, alarm: Alarm, waker: Waker, now: Instant) -> Place {
        let own = ringer_list::for_this_thread(now);
        let state = self.lock();
        let place = state.new_place(alarm, now);
        self.insert_and_unlock(state, place, (alarm.time, waker), own);
        place
    }

    /// Gives an alarm a new waker. If it has just rung, it's put back to ring for this one too.
    #[inline]
    pub fn replace_waker(self: &Arc<Self>, place: Place, alarm: Alarm, waker: Waker, now: Instant) {
        let own = ringer_list::for_this_thread(now);
        self.insert_and_unlock(self.lock(), place, (alarm.time, waker), own);
    }

    /// Takes an alarm away, unless it has already rung.
    pub fn cancel(self: &Arc<Self>, place: Place) {
        let mut state = self.lock();
        let first = state.first_alarm();
        let removed = state.sleepers.remove(&place);
        self.follow_first_and_unlock(state, first);
        drop(removed);
    }

    /// Takes a turn. It wakes the first sleeper, unless the booking that the ringer took has been
    /// replaced. Returns true if the next is due by `now`, and otherwise books the ringer for it.
    pub fn ring_first(
        self: &Arc<Self>,
        ringer: &'static Ringer,
        taken: Alarm,
        now: Instant,
    ) -> bool {
        let mut state = self.lock();
        if !state.booking.is_some_and(|(its, alarm)| ptr::eq(its, ringer) && alarm == taken) {
            return false;
        }

        let first = if state.is_due(now) { state.sleepers.pop_first() } else { None };
        let is_next_due = state.is_due(now);
        if is_next_due {
            drop(state);
        } else {
            state.booking = None;
            self.rebook_and_unlock(state, ringer);
        }

        if let Some((_, (_, waker))) = first {
            // A waker may panic once its executor has shut down. The others still have to be woken.
            let _ = panic::catch_unwind(AssertUnwindSafe(|| waker.wake()));
        }
        is_next_due
    }

    /// Stores an alarm's time and waker. The calling thread's `own` ringer takes over the queue,
    /// unless that's booked with one that's as prompt.
    #[inline(always)] // As a call, it adds about 1% to the work of falling asleep.
    fn insert_and_unlock(
        self: &Arc<Self>,
        mut state: MutexGuard<'_, State>,
        place: Place,
        entry: (Instant, Waker),
        own: &'static Ringer,
    ) {
        let first = state.first_alarm();
        let replaced = state.sleepers.insert(place, entry);
        match state.booking {
            Some((ringer, _)) if !own.is_prompter_than(ringer) => {
                self.follow_first_and_unlock(state, first)
            }
            _ => self.rebook_and_unlock(state, own),
        }
        drop(replaced);
    }

    /// Moves the queue's booking if its first alarm is no longer `first`.
    fn follow_first_and_unlock(
        self: &Arc<Self>,
        state: MutexGuard<'_, State>,
        first: Option<Alarm>,
    ) {
        if let Some((ringer, _)) = state.booking.filter(|_| state.first_alarm() != first) {
            self.rebook_and_unlock(state, ringer);
        }
    }

    /// Replaces the queue's booking with one for its first alarm, if it has any.
    fn rebook_and_unlock(
        self: &Arc<Self>,
        mut state: MutexGuard<'_, State>,
        ringer: &'static Ringer,
    ) {
        if let Some((booked, alarm)) = state.booking.take() {
            booked.cancel(alarm);
        }
        let Some(alarm) = state.first_alarm() else { return };
        state.booking = Some((ringer, alarm));
        let is_earliest = ringer.book(alarm, self.clone());
        drop(state);
        if is_earliest {
            ringer.unpark();
        }
    }

    /// No waker may be woken or dropped while this is held.
    fn lock(&self) -> MutexGuard<'_, State> {
        self.0.lock().expect("nothing panics while it holds a queue's lock")
    }

    /// Returns when `waker` is due to be woken.
    #[cfg(test)]
    fn alarm_time(&self, waker: &Waker) -> Option<Instant> {
        self.lock().sleepers.values().find(|(_, other)| other.will_wake(waker)).map(|entry| entry.0)
    }
}

#[cfg(test)]
mod tests {
    use super::*;

    /// Sets each sleeper's alarm, given its number, when it asks and when it's due, in microseconds
    /// from an hour ahead. Returns the order that they would be woken in.
    fn order_of(alarms: &[(u64, u64, u64)]) -> Vec<u64> {
        let start = Instant::now() + Duration::from_secs(3600);
        let at = |micros| start + Duration::from_micros(micros);
        let queue = Arc::new(Queue::default());
        for &(sleeper_number, now, time) in alarms {
            let alarm = Alarm { time: at(time), sleeper_number };
            queue.add(alarm, Waker::noop().clone(), at(now));
        }

        let places: Vec<_> = queue.lock().sleepers.keys().copied().collect();
        places.iter().for_each(|&place| queue.cancel(place));
        assert_eq!(Arc::strong_count(&queue), 1, "the ringer should let go of an empty queue");
        places.iter().map(|place| place.sleeper_number).collect()
    }

    #[test]
    fn alarms_for_one_period_ring_in_the_order_that_the_waits_began() {
        assert_eq!(order_of(&[(2, 0, 50_400), (3, 1, 50_000), (1, 2, 50_900)]), [1, 2, 3]);
    }

    #[test]
    fn an_earlier_period_is_not_kept_waiting_for_a_later_one() {
        assert_eq!(order_of(&[(1, 0, 52_000), (3, 1, 50_000), (2, 2, 54_000)]), [3, 1, 2]);
    }

    #[test]
    fn a_sleeper_that_sleeps_again_goes_behind_those_still_to_be_woken() {
        assert_eq!(order_of(&[(2, 0, 200), (1, 210, 400)]), [2, 1]);
    }
}
