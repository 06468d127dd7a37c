//! How promptly a worker wakes doesn't depend on who slept before it. A thread may always lower its
//! own priority, so these need no privilege.

#![cfg(target_os = "linux")]

mod common;

use common::{in_new_process, share, Team};
use std::ffi::{c_int, c_uint};
use std::sync::mpsc;
use std::{hint, thread};
use workgate::block_on;

extern "C" {
    fn setpriority(which: c_int, who: c_uint, nice: c_int) -> c_int;
}

fn set_nice(nice: c_int) {
    assert_eq!(unsafe { setpriority(0, 0, nice) }, 0);
}

/// They spin until the process ends.
fn start_sixteen_spinners() {
    for _ in 0..16 {
        thread::spawn(|| loop {
            hint::spin_loop()
        });
    }
}

#[test]
fn a_team_wakes_for_every_period_after_a_background_worker_has_slept_and_ended() {
    in_new_process(|| {
        let background = thread::spawn(|| {
            set_nice(19);
            let team = Team::new(None);
            team.run_unit();
            team.run_unit();
        });
        background.join().unwrap();

        start_sixteen_spinners();
        Team::new(None).check_wakes_for_every_period();
    });
}

#[test]
fn a_team_wakes_for_every_period_beside_a_background_worker_that_slept_first_in_its_gate() {
    in_new_process(|| {
        let team = Team::new(None);
        team.gate.add_group("background", None, share(30_000, 100_000)).unwrap();
        let (gate, (sender, units)) = (team.gate.clone(), mpsc::channel());
        thread::spawn(move || {
            set_nice(19);
            loop {
                block_on(gate.admit("background", 30_000)).unwrap().report(30_000).unwrap();
                _ = sender.send(());
            }
        });
        assert_eq!(units.iter().take(2).count(), 2);

        start_sixteen_spinners();
        team.check_wakes_for_every_period();
    });
}
