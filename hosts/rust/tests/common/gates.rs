//! The gates that tests start from, and the units that they run.

use super::{run_tasks, wait_for};
use std::sync::mpsc;
use std::thread;
use workgate::{Gate, Share};

/// A period that no test outlasts, in microseconds.
pub const HOUR: u64 = 3_600_000_000;

pub fn share(quota_micros: u64, period_micros: u64) -> Share {
    Share { quota_micros, period_micros }
}

/// Returns a gate whose only group is "team".
pub fn lone_team(team: Share) -> Gate {
    let gate = Gate::new().unwrap();
    gate.add_group("team", None, team).unwrap();
    gate
}

/// Returns a gate whose only group is "team", in which every worker has to sleep.
pub fn paused(period_micros: u64) -> Gate {
    lone_team(share(0, period_micros))
}

/// Returns a gate in which "team" is under "company".
pub fn nested(company: Share, team: Share) -> Gate {
    let gate = Gate::new().unwrap();
    gate.add_group("company", None, company).unwrap();
    gate.add_group("team", Some("company"), team).unwrap();
    gate
}

/// Waits for a unit to be admitted, and reports just what it expected.
pub fn run_exact(gate: &Gate, group: &str, micros: u64) {
    wait_for(gate.admit(group, micros)).unwrap().report(micros).unwrap();
}

/// Starts a crowd of tasks on an executor of their own, and returns once they have all asked. They
/// wait on a paused group until the process ends.
pub fn start_crowd(gate: &Gate, parent: Option<&str>, period_micros: u64, size: usize) {
    gate.add_group("crowd", parent, share(0, period_micros)).unwrap();
    let (gate, (sender, has_asked)) = (gate.clone(), mpsc::channel());
    thread::spawn(move || {
        let (gate, sender) = (&gate, &sender);
        let task = |number| async move {
            if number == size {
                sender.send(()).unwrap();
            }
            panic!("{:?} came from a paused group", gate.admit("crowd", 1000).await);
        };
        run_tasks((1..=size).map(task), || false);
    });
    has_asked.recv().unwrap();
}
