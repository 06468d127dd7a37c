//! Puts workers to sleep, and wakes them on time, without a timer from their executor.
//!
//! # The terms
//! - A **sleeper** is one worker's whole wait, from its first sleep until it's admitted or gives
//!   up. Sleepers are numbered as their waits begin, so a lower number has waited longer.
//! - A **sleep** lasts until the period that the gate named. If the group is still spent then, the
//!   same sleeper begins another.
//! - An **alarm** is the time at which a sleep ends, together with the sleeper's number.
//! - A **queue** holds the alarms and wakers of one group's sleepers.
//! - A **round** is those of a queue's alarms that are so close that they stand for one period.
//! - A **place** is where an alarm stands in its queue: by round, and then by sleeper's number.
//! - A **ringer** is a thread that wakes sleepers. All the gates in a process share them.
//! - A **booking** asks a ringer to come to a queue at its first alarm. A queue has just one for as
//!   long as anyone is asleep in it, so a ringer has no more to keep track of for a crowd.
//! - A **turn** is one visit of a ringer to a queue, which wakes at most one sleeper.
//!
//! # One sleep, from start to end
//! 1. The gate tells a worker to wait. Its sleeper works out the alarm, and joins the group's queue
//!    if this is its first sleep (sleeper.rs).
//! 2. The queue gives the alarm a place. If that's the first, the queue moves its booking there
//!    (queue.rs). It books a ringer that's scheduled as the worker's own thread is, unless it
//!    already has one that's as prompt (ringer_list.rs, scheduling.rs).
//! 3. The ringer parks until its earliest booking. It then takes all the bookings that are due, and
//!    gives their queues a turn each, over and over (ringer.rs).
//! 4. In each turn, a queue wakes its first sleeper. Once its next isn't due, it drops out of the
//!    turns, and makes a new booking if anyone is left.
//! 5. The executor polls the worker, whose sleep ends, and which asks the gate again.
//!
//! # Locks
//! A queue's lock may be held while a ringer's is taken, and never the other way round. Waking or
//! dropping a waker may run any code, even another sleep's, so neither is done under a lock.

mod queue;
mod ringer;
mod ringer_list;
mod scheduling;
mod sleeper;

pub use queue::Queues;
pub use sleeper::Sleeper;

use std::time::Instant;

/// When a sleep ends, and whose it is.
#[derive(Clone, Copy, PartialEq, Eq, PartialOrd, Ord)]
struct Alarm {
    time: Instant,
    sleeper_number: u64,
}
