//! A gate that workers await before each unit of work, which holds nested groups to their quotas.
//!
//! The rules are in the Stet library. This crate lets threads share its gate, sleeps for as long as
//! the gate says, and ties each admitted unit to a [`Permit`]. waking/mod.rs explains the sleep.

mod block_on;
mod waking;

// The tests in here share the helpers of those in tests/, which know this crate by its name.
#[cfg(test)]
extern crate self as workgate;
#[cfg(test)]
#[path = "../tests/common/mod.rs"]
mod common;
#[cfg(test)]
mod spy;
#[cfg(test)]
mod wait_tests;

use std::sync::{Arc, Mutex, MutexGuard};
use std::time::Duration;
use stet_workgate::{stet, Decision, Ticket};
use waking::Queues;

#[cfg(test)]
use spy::{Sleeper, StetGate};
#[cfg(not(test))]
use {stet_workgate::Gate as StetGate, waking::Sleeper};

pub use block_on::block_on;
pub use stet_workgate::stet::ErrorKind;
pub use stet_workgate::{Refusal, Share};

/// `Failed` holds a [`Refusal`]. `Call` means that an argument was out of range, or that the call
/// ran out of memory.
pub type Error = stet::Error<Refusal>;

/// A tree of groups and their quotas. A clone refers to the same gate.
#[derive(Clone, Debug)]
pub struct Gate(Arc<Shared>);

#[derive(Debug)]
struct Shared {
    gate: Mutex<StetGate>,
    queues: Queues,
}

impl Gate {
    /// Makes a gate with no groups. Every group's periods are counted from this moment.
    pub fn new() -> Result<Gate, Error> {
        Ok(Gate(Arc::new(Shared { gate: Mutex::new(StetGate::new()?), queues: Queues::default() })))
    }

    /// Adds a group under `parent`, or at the top if that's `None`.
    pub fn add_group(&self, name: &str, parent: Option<&str>, share: Share) -> Result<(), Error> {
        self.lock().add_group(name, parent, &share)
    }

    /// Removes a group that has no children. Its ancestors keep all that it was charged.
    pub fn remove_group(&self, name: &str) -> Result<(), Error> {
        self.lock().remove_group(name)
    }

    /// Changes a group's quota, starting with the period that's under way. A quota below the
    /// total of its children's reserves is refused, except for 0, which pauses it.
    pub fn set_quota(&self, name: &str, quota_micros: u64) -> Result<(), Error> {
        self.lock().set_quota(name, quota_micros)
    }

    /// Sets how much of each of its parent's periods is kept for a group, starting with the next
    /// one. 0 means none. A raise is refused if the parent's reserves would pass its quota.
    pub fn set_reserve(&self, name: &str, reserve_micros: u64) -> Result<(), Error> {
        self.lock().set_reserve(name, reserve_micros)
    }

    /// Returns a group's reserve as it was last set, whether or not that applies yet.
    pub fn reserve_micros(&self, name: &str) -> Result<u64, Error> {
        self.lock().reserve_micros(name)
    }

    /// Returns the smallest remaining quota among a group and its ancestors.
    pub fn usable_micros(&self, name: &str) -> Result<u64, Error> {
        self.lock().usable_micros(name)
    }

    /// Returns at once if `group` has usable time, and otherwise sleeps until a period that does.
    /// Dropping the future gives up the wait, and charges nothing.
    ///
    /// It needs no timer from its executor. But if that polls the task inside `wake`, the task's
    /// work delays other sleepers.
    ///
    /// # Panics
    /// The first call that sleeps at each priority, or on each set of cores, starts a thread, and
    /// panics if the system refuses it one.
    pub async fn admit(&self, group: &str, expected_micros: u64) -> Result<Permit, Error> {
        let mut sleeper = None;
        let ticket = loop {
            // The lock is released at the end of this line, so a sleeper holds nobody up.
            let decision = self.lock().try_admit(group, expected_micros)?;
            match decision {
                Decision::Admitted(ticket) => break ticket,
                Decision::Wait(micros) => {
                    sleeper
                        .get_or_insert_with(|| Sleeper::new(&self.0.queues, group))
                        .sleep(Duration::from_micros(micros))
                        .await
                }
            }
        };
        Ok(Permit { gate: self.clone(), ticket: Some(ticket) })
    }

    fn lock(&self) -> MutexGuard<'_, StetGate> {
        self.0.gate.lock().expect("nothing panics while it holds the gate's lock")
    }
}

/// Leave to run one unit. If it's dropped without a report, the unit costs the larger of its
/// estimate and the time since it was admitted. So if there's nothing to do, report 0.
#[derive(Debug)]
#[must_use = "report how long the unit took"]
pub struct Permit {
    gate: Gate,
    ticket: Option<Ticket>,
}

impl Permit {
    /// Reports how long the unit took. Any overrun is charged against the next period, and what it
    /// didn't use of its estimate is given back at once.
    pub fn report(mut self, actual_micros: u64) -> Result<(), Error> {
        let ticket = self.ticket.take().expect("a permit has its ticket until it's reported");
        self.gate.lock().report(ticket, actual_micros)
    }
}

impl Drop for Permit {
    fn drop(&mut self) {
        if let Some(ticket) = self.ticket {
            // This only fails if an earlier call lost the gate, and then every other call says so.
            let _ = self.gate.lock().abandon(ticket);
        }
    }
}

/// This has `cargo test` run the programs in README.md.
#[cfg(doctest)]
#[doc = include_str!("../../../README.md")]
struct Readme;

#[cfg(test)]
mod tests {
    use super::*;
    use crate::common::*;
    use std::future::Future;
    use std::pin::pin;
    use std::task::{Context, Waker};
    use std::time::Instant;

    #[test]
    fn a_sleeper_is_given_the_gates_own_wait() {
        let waker = waker(|| {});
        let gate = paused(HOUR);
        let wait = || match gate.lock().try_admit("team", 10).unwrap() {
            Decision::Wait(micros) => Duration::from_micros(micros),
            Decision::Admitted(_) => panic!("a paused group was admitted"),
        };

        // The wait only shrinks, so the sleeper's lies between the two that are asked around it.
        for _ in 0..100 {
            let mut sleeper = pin!(gate.admit("team", 10));
            let (longest, before) = (wait(), Instant::now());
            assert!(sleeper.as_mut().poll(&mut Context::from_waker(&waker)).is_pending());
            let (after, shortest) = (Instant::now(), wait());
            let time = gate.0.queues.alarm_time(&waker).unwrap();
            assert!((before + shortest..=after + longest).contains(&time));
        }
    }

    #[test]
    fn a_sleep_that_is_already_over_still_yields() {
        let queues = Queues::default();
        let mut sleeper = Sleeper::new(&queues, "team");
        let mut sleep = pin!(sleeper.sleep(Duration::ZERO));
        let mut context = Context::from_waker(Waker::noop());
        assert!(sleep.as_mut().poll(&mut context).is_pending());
        assert!(sleep.as_mut().poll(&mut context).is_ready());
    }

    #[test]
    fn a_dropped_permit_leaves_no_unit_running() {
        let gate = lone_team(share(100, HOUR));
        let permit = wait_for(gate.admit("team", 10)).unwrap();
        let ticket = permit.ticket.unwrap();
        drop(permit);
        let again = gate.lock().report(ticket, 10);
        assert!(matches!(again, Err(Error::Failed(Refusal::UnknownTicket))));
    }
}
