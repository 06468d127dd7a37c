//! In this crate's own tests, these wrap the Stet gate and the sleeper. They pass each call on, and
//! record it for the thread that made it, so that a test can see every step of a wait.

use crate::{stet, waking, Decision, Error, Ticket};
use std::cell::RefCell;
use std::ops::{Deref, DerefMut};
use std::time::{Duration, Instant};

#[derive(Clone, Debug, PartialEq)]
pub enum Event {
    /// The answer is `None` if the gate refused.
    Asked {
        group: String,
        expected_micros: u64,
        answer: Option<Decision>,
    },
    Slept(Duration),
    Woke,
    Reported(Ticket, u64),
    Abandoned(Ticket),
}

thread_local! {
    static EVENTS: RefCell<Vec<Event>> = const { RefCell::new(Vec::new()) };
}

fn record(event: Event) {
    EVENTS.with_borrow_mut(|events| events.push(event));
}

/// Returns what this thread has done since it last called this.
pub fn take_events() -> Vec<Event> {
    EVENTS.take()
}

#[derive(Debug)]
pub struct StetGate(stet_workgate::Gate);

impl StetGate {
    pub fn new() -> Result<StetGate, stet::CallError> {
        stet_workgate::Gate::new().map(StetGate)
    }

    pub fn try_admit(&mut self, group: &str, expected_micros: u64) -> Result<Decision, Error> {
        let result = self.0.try_admit(group, expected_micros);
        let answer = result.as_ref().ok().cloned();
        record(Event::Asked { group: group.into(), expected_micros, answer });
        result
    }

    pub fn report(&mut self, ticket: Ticket, actual_micros: u64) -> Result<(), Error> {
        record(Event::Reported(ticket, actual_micros));
        self.0.report(ticket, actual_micros)
    }

    pub fn abandon(&mut self, ticket: Ticket) -> Result<(), Error> {
        record(Event::Abandoned(ticket));
        self.0.abandon(ticket)
    }
}

impl Deref for StetGate {
    type Target = stet_workgate::Gate;

    fn deref(&self) -> &Self::Target {
        &self.0
    }
}

impl DerefMut for StetGate {
    fn deref_mut(&mut self) -> &mut Self::Target {
        &mut self.0
    }
}

pub struct Sleeper<'a>(waking::Sleeper<'a>);

impl<'a> Sleeper<'a> {
    pub fn new(queues: &'a waking::Queues, group: &'a str) -> Sleeper<'a> {
        Sleeper(waking::Sleeper::new(queues, group))
    }

    pub async fn sleep(&mut self, length: Duration) {
        record(Event::Slept(length));
        let start = Instant::now();
        self.0.sleep(length).await;
        assert!(start.elapsed() >= length, "a sleep ended early");
        record(Event::Woke);
    }
}
