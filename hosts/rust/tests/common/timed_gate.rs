//! A gate that knows how old it is, so that a test can tell which period it's in.

use super::Late;
use std::ops::Deref;
use std::thread;
use std::time::{Duration, Instant};
use workgate::Gate;

/// A gate, and the two moments between which its first period began.
pub struct TimedGate {
    gate: Gate,
    earliest: Instant,
    latest: Instant,
}

impl TimedGate {
    pub fn new(make_gate: impl FnOnce() -> Gate) -> TimedGate {
        let earliest = Instant::now() - Duration::from_micros(1); // The gate rounds its start down.
        let gate = make_gate();
        TimedGate { gate, earliest, latest: Instant::now() }
    }

    /// Returns how many microseconds old the gate is, at most.
    pub fn age(&self) -> u64 {
        micros_since(self.earliest)
    }

    /// Sleeps until the gate is at least this many microseconds old.
    pub fn sleep_until(&self, age: u64) {
        thread::sleep(Duration::from_micros(age).saturating_sub(self.latest.elapsed()));
    }

    /// The run is late if the gate may already be this old.
    pub fn check_is_before(&self, age: u64) -> Result<(), Late> {
        match self.age().checked_sub(age) {
            Some(past) => Err(Late(format!("it was {past} µs past its limit of {age}"))),
            None => Ok(()),
        }
    }

    /// Checks that a worker has just been woken for a period that starts at this age. Any earlier
    /// is a fault, and the run is late after 10 ms.
    pub fn check_woke_at(&self, age: u64) -> Result<(), Late> {
        assert!(self.age() >= age, "a sleeper woke early");
        self.check_is_before(age + 10_000)
    }
}

impl Deref for TimedGate {
    type Target = Gate;

    fn deref(&self) -> &Gate {
        &self.gate
    }
}

pub fn micros_since(start: Instant) -> u64 {
    start.elapsed().as_micros().try_into().unwrap()
}
