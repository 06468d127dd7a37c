//! A gate that workers await before each unit of work, which holds nested groups to their quotas.
//!
//! The rules and the sleeping are in the Stet library. This crate lets threads share its gate,
//! and ties each admitted unit to a [`Permit`].

use std::sync::{Arc, Mutex, MutexGuard};
use stet_workgate::{stet, Decision, SharedGate, Ticket};

pub use stet_workgate::stet::{block_on, ErrorKind};
pub use stet_workgate::{Refusal, Share};

/// `Failed` holds a [`Refusal`]. `Call` means that an argument was out of range, or that the call
/// ran out of memory.
pub type Error = stet::Error<Refusal>;

/// A tree of groups and their quotas. A clone refers to the same gate.
#[derive(Clone, Debug)]
pub struct Gate(Arc<Mutex<stet_workgate::Gate>>);

impl Gate {
    /// Makes a gate with no groups. Every group's periods are counted from this moment.
    pub fn new() -> Result<Gate, Error> {
        Ok(Gate(Arc::new(Mutex::new(stet_workgate::Gate::new()?))))
    }

    /// Adds a group under `parent`, or at the top if that's `None`.
    pub fn add_group(&self, name: &str, parent: Option<&str>, share: Share) -> Result<(), Error> {
        self.lock().add_group(name, parent, &share)
    }

    /// Removes a group that has no children. Its ancestors keep all that it was charged.
    pub fn remove_group(&self, name: &str) -> Result<(), Error> {
        self.lock().remove_group(name)
    }

    /// Changes a group's quota, starting with the period that's under way.
    pub fn set_quota(&self, name: &str, quota_micros: u64) -> Result<(), Error> {
        self.lock().set_quota(name, quota_micros)
    }

    /// Returns the smallest remaining quota among a group and its ancestors.
    pub fn usable_micros(&self, name: &str) -> Result<u64, Error> {
        self.lock().usable_micros(name)
    }

    /// Returns at once if `group` has usable time, and otherwise sleeps until a period that does.
    /// It runs on any executor. Dropping the future gives up the wait, and charges nothing.
    pub async fn admit(&self, group: &str, expected_micros: u64) -> Result<Permit, Error> {
        // Starting an async call costs many times more than asking, and most units needn't wait.
        let decision = self.lock().try_admit(group, expected_micros)?;
        let ticket = match decision {
            Decision::Admitted(ticket) => ticket,
            Decision::Wait(_) => {
                stet_workgate::admit(group, expected_micros, &mut Port(self)).await?
            }
        };
        Ok(Permit { gate: self.clone(), ticket: Some(ticket), expected_micros })
    }

    fn lock(&self) -> MutexGuard<'_, stet_workgate::Gate> {
        self.0.lock().expect("nothing panics while it holds the gate's lock")
    }
}

/// Locks the gate each time that a waiting call asks it, and never during the sleep.
struct Port<'a>(&'a Gate);

impl SharedGate for Port<'_> {
    fn try_admit(
        &mut self,
        group: String,
        expected_micros: u64,
    ) -> Result<Decision, stet::BoxError> {
        self.0.lock().try_admit(&group, expected_micros).map_err(|error| match error {
            Error::Failed(refusal) => refusal.into(),
            Error::Call(call) => call.into(),
        })
    }
}

/// Leave to run one unit. If it's dropped without a report, the unit costs what was expected.
#[derive(Debug)]
#[must_use = "report how long the unit took"]
pub struct Permit {
    gate: Gate,
    ticket: Option<Ticket>,
    expected_micros: u64,
}

impl Permit {
    /// Reports how long the unit took. Any overrun is charged against the next period.
    pub fn report(mut self, actual_micros: u64) -> Result<(), Error> {
        self.finish(actual_micros)
    }

    fn finish(&mut self, actual_micros: u64) -> Result<(), Error> {
        match self.ticket.take() {
            Some(ticket) => self.gate.lock().report(ticket, actual_micros),
            None => Ok(()),
        }
    }
}

impl Drop for Permit {
    fn drop(&mut self) {
        // This only fails if an earlier call lost the gate, and then every other call says so.
        let _ = self.finish(self.expected_micros);
    }
}

#[cfg(test)]
mod tests {
    use super::*;

    const HOUR: u64 = 3_600_000_000;

    fn team_with(quota_micros: u64) -> Gate {
        let gate = Gate::new().unwrap();
        gate.add_group("team", None, Share { quota_micros, period_micros: HOUR }).unwrap();
        gate
    }

    #[test]
    fn the_port_passes_on_the_gates_own_wait() {
        let gate = team_with(0);
        let wait = |decision| match decision {
            Decision::Wait(micros) => micros,
            Decision::Admitted(_) => panic!("a paused group was admitted"),
        };

        // The wait only shrinks, so the port's has to lie between the two that are asked around it.
        for _ in 0..100 {
            let before = wait(gate.lock().try_admit("team", 10).unwrap());
            let passed_on = wait(Port(&gate).try_admit("team".into(), 10).unwrap());
            let after = wait(gate.lock().try_admit("team", 10).unwrap());
            assert!((after..=before).contains(&passed_on), "{before}, {passed_on}, {after}");
        }
    }

    #[test]
    fn a_dropped_permit_leaves_no_unit_running() {
        let gate = team_with(100);
        let permit = block_on(gate.admit("team", 10)).unwrap();
        let ticket = permit.ticket.unwrap();
        drop(permit);
        let again = gate.lock().report(ticket, 10);
        assert!(matches!(again, Err(Error::Failed(Refusal::UnknownTicket))));
    }
}
