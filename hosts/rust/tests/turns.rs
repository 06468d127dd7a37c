//! These check who is woken first, and that nobody is left out, when several groups have sleepers.

mod common;

use common::{run_tasks, share};
use std::cell::{Cell, RefCell};
use workgate::Gate;

/// Returns the siblings that ran the first nine units, of which a period only has room for one.
fn turns_of_siblings() -> String {
    let names = ["d", "a", "c", "b"];
    let gate = &Gate::new().unwrap();
    gate.add_group("company", None, share(50_000, 100_000)).unwrap();
    for name in names {
        gate.add_group(name, Some("company"), share(50_000, 100_000)).unwrap();
    }

    let turns = &RefCell::new(String::new());
    let worker = |name| async move {
        loop {
            gate.admit(name, 50_000).await.unwrap().report(50_000).unwrap();
            turns.borrow_mut().push_str(name);
        }
    };
    run_tasks(names.map(worker), || turns.borrow().len() >= 9);
    turns.take()
}

/// On a busy machine, a sleeper may be held up between asking and setting its alarm.
fn check_that_siblings_take_turns() {
    let mut seen = Vec::new();
    while seen.last().is_none_or(|turns| turns != "ddacbdacb") {
        assert!(seen.len() < 5, "the turns were {seen:?}");
        seen.push(turns_of_siblings());
    }
}

#[test]
fn siblings_take_turns() {
    check_that_siblings_take_turns();
}

#[test]
fn sleepers_in_a_hundred_thousand_gates_are_all_admitted() {
    let admitted = &Cell::new(0);
    let worker = |_| async move {
        let gate = Gate::new().unwrap();
        gate.add_group("team", None, share(10, 2_000_000)).unwrap();
        for _ in 0..2 {
            gate.admit("team", 10).await.unwrap().report(10).unwrap();
            admitted.set(admitted.get() + 1);
        }
    };
    run_tasks((0..100_000).map(worker), || false);
    assert_eq!(admitted.get(), 200_000);
}
