//! A process only gets so much memory and so many mappings, threads and open files, and everything
//! in it fails once they run out. These count them for the whole process, so each has its own.

#![cfg(target_os = "linux")]

mod common;

use common::*;
use std::fs;
use std::pin::pin;
use workgate::Gate;

const SLEEPERS: usize = 2000;

/// Room for what the sleepers share, such as a thread, and for the heap to grow.
const SHARED: usize = 20;

fn scarce_things_held() -> usize {
    let entries = |folder| fs::read_dir(folder).unwrap().count();
    let mappings = fs::read_to_string("/proc/self/maps").unwrap().lines().count();
    mappings + entries("/proc/self/task") + entries("/proc/self/fd")
}

/// Spreads the sleepers over this many gates, groups and periods, and returns what they hold.
fn held_by_sleepers(gates: usize, groups: usize, periods: usize) -> usize {
    let gates: Vec<_> = (0..gates).map(|_| Gate::new().unwrap()).collect();
    let names: Vec<_> = (0..groups).map(|number| format!("team {number}")).collect();
    let place = |number: usize| (&gates[number % gates.len()], &names[number % groups]);
    for number in 0..groups.max(gates.len()) {
        let (gate, name) = place(number);
        let period_micros = HOUR + (number % periods) as u64 * 1000;
        gate.add_group(name, None, share(0, period_micros)).unwrap();
    }

    let before = scarce_things_held();
    let mut sleepers: Vec<_> =
        (0..SLEEPERS).map(place).map(|(gate, name)| Box::pin(gate.admit(name, 1))).collect();
    for sleeper in &mut sleepers {
        assert!(!is_ready(sleeper.as_mut()));
    }
    scarce_things_held().saturating_sub(before)
}

#[test]
fn sleepers_hold_no_mappings_threads_or_files_of_their_own() {
    in_new_process(1, || {
        for gates in [1, SLEEPERS] {
            for groups in [1, SLEEPERS] {
                for periods in [1, SLEEPERS] {
                    let held = held_by_sleepers(gates, groups, periods);
                    assert!(
                        held <= SHARED,
                        "{held} in {gates} gates, {groups} groups, {periods} periods"
                    );
                }
            }
        }
    });
}

fn resident_bytes() -> usize {
    let status = fs::read_to_string("/proc/self/status").unwrap();
    let size = status.lines().find_map(|line| line.strip_prefix("VmRSS:")).unwrap();
    size.trim_end_matches("kB").trim().parse::<usize>().unwrap() * 1024
}

#[test]
fn groups_and_sleepers_that_have_gone_leave_no_memory_behind() {
    in_new_process(1, || {
        let gate = Gate::new().unwrap();
        let come_and_go = |number| {
            let name = format!("team {number}");
            gate.add_group(&name, None, share(0, HOUR)).unwrap();
            assert!(!is_ready(pin!(gate.admit(&name, 1))));
            gate.remove_group(&name).unwrap();
        };

        (0..1000).for_each(come_and_go);
        let before = resident_bytes();
        (1000..200_000).for_each(come_and_go);
        let growth = resident_bytes().saturating_sub(before);
        assert!(growth < 1_000_000, "the process grew by {growth} bytes");
    });
}
