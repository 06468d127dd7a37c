//! A process only gets so many memory mappings, threads and open files, and everything in it fails
//! once they run out. So a sleeper may hold none of them, wherever it sleeps. This counts them for
//! the whole process, which is why it's the only test in its file.

#![cfg(target_os = "linux")]

mod common;

use common::*;
use std::fs;
use workgate::Gate;

const SLEEPERS: usize = 2000;

/// Room for what the sleepers share, such as a thread, and for the heap to grow.
const SHARED: usize = 20;

fn scarce_things_held() -> usize {
    let entries = |folder| fs::read_dir(folder).unwrap().count();
    let mappings = fs::read_to_string("/proc/self/maps").unwrap().lines().count();
    mappings + entries("/proc/self/task") + entries("/proc/self/fd")
}

/// Spreads the sleepers over this many gates, groups and periods, and returns what they hold.
fn held_by_sleepers(gates: usize, groups: usize, periods: usize) -> usize {
    let gates: Vec<_> = (0..gates).map(|_| Gate::new().unwrap()).collect();
    let names: Vec<_> = (0..groups).map(|number| format!("team {number}")).collect();
    let place = |number: usize| (&gates[number % gates.len()], &names[number % groups]);
    for number in 0..groups.max(gates.len()) {
        let (gate, name) = place(number);
        let period_micros = HOUR + (number % periods) as u64 * 1000;
        gate.add_group(name, None, share(0, period_micros)).unwrap();
    }

    let before = scarce_things_held();
    let mut sleepers: Vec<_> =
        (0..SLEEPERS).map(place).map(|(gate, name)| Box::pin(gate.admit(name, 1))).collect();
    for sleeper in &mut sleepers {
        assert!(!is_ready(sleeper.as_mut()));
    }
    scarce_things_held().saturating_sub(before)
}

#[test]
fn sleepers_hold_no_mappings_threads_or_files_of_their_own() {
    for gates in [1, SLEEPERS] {
        for groups in [1, SLEEPERS] {
            for periods in [1, SLEEPERS] {
                let held = held_by_sleepers(gates, groups, periods);
                assert!(
                    held <= SHARED,
                    "{held} in {gates} gates, {groups} groups, {periods} periods"
                );
            }
        }
    }
}
