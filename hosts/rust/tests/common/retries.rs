//! A busy machine can make any one run of a timed test late, but a fault in the gate makes them all
//! late. So a late run is repeated.

use std::process::Command;
use std::sync::Mutex;
use std::{any, env};

/// Says how a run was late.
pub struct Late(pub String);

/// Repeats a run until it's on time, and fails if none of its tries is. A run that panics, as on a
/// wrong charge or an early wake, fails at once.
pub fn on_time<T>(tries: usize, run: impl Fn() -> Result<T, Late>) -> T {
    let mut seen = Vec::new();
    for _ in 0..tries {
        match run() {
            Ok(result) => return result,
            Err(Late(how)) => seen.push(how),
        }
    }
    panic!("no run passed:\n{}", seen.join("\n"));
}

/// Runs the calling test's body in a new process, for a test that leaves threads running or needs a
/// process in which nobody has slept. A file's tests that call this run one at a time. Any failure
/// counts as a late run.
///
/// The new process is this same test program, told to run just the calling test. That gets here
/// again, finds the mark in its environment, and runs the body.
pub fn in_new_process(tries: usize, body: impl Fn()) {
    const MARK: &str = "WORKGATE_IN_NEW_PROCESS";
    if env::var_os(MARK).is_some() {
        return body();
    }

    static ONE_AT_A_TIME: Mutex<()> = Mutex::new(());
    let _turn = ONE_AT_A_TIME.lock();
    on_time(tries, || {
        let mut command = Command::new(env::current_exe().unwrap());
        let output = command.args(["--exact", test_around(&body)]).env(MARK, "1").output().unwrap();
        let printed = String::from_utf8_lossy(&output.stdout).into_owned();

        // A name that matches no test succeeds too, but with "0 passed".
        let has_passed = output.status.success() && printed.contains("ok. 1 passed");
        has_passed.then_some(()).ok_or(Late(printed))
    })
}

/// Returns the name of the test that a closure is written in. Rust names a closure's type after
/// that place, as in `forks::the_test::{{closure}}`, so the test has to be at the top of its file.
fn test_around(closure: &impl Fn()) -> &'static str {
    any::type_name_of_val(closure).split("::").nth(1).unwrap()
}
