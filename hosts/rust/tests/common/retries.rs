//! A busy machine can make any one run of a timed test late, but a fault in the gate makes them all
//! late. So a late run is repeated.

use std::process::{self, Command, ExitStatus, Output};
use std::sync::Mutex;
use std::{any, env, thread};

/// Says how a run was late.
pub struct Late(pub String);

/// Repeats a run until it's on time, and fails if none of its tries is. A run that panics, as on a
/// wrong charge or an early wake, fails at once.
pub fn on_time<T>(tries: usize, run: impl Fn() -> Result<T, Late>) -> T {
    let mut seen = Vec::new();
    for _ in 0..tries {
        match run() {
            Ok(result) => return result,
            Err(Late(how)) => seen.push(how),
        }
    }
    panic!("no run passed:\n{}", seen.join("\n"));
}

/// Runs the calling test's body in a new process, for a test that leaves threads running or needs a
/// process in which nobody has slept. A file's tests that call this run one at a time. Any failure
/// counts as a late run.
pub fn in_new_process(tries: usize, body: impl Fn()) {
    if env::var_os(MARK).is_some() {
        return body();
    }

    static ONE_AT_A_TIME: Mutex<()> = Mutex::new(());
    let _turn = ONE_AT_A_TIME.lock();
    on_time(tries, || run_again(test_around(&body), 0).map_err(|failure| Late(failure.printed)))
}

/// This is `on_time`, but each try has a new process, in which nobody else is asleep. Tests that
/// call it run side by side.
pub fn on_time_alone(tries: usize, run: impl Fn() -> Result<(), Late>) {
    run_cases_alone(test_around(&run), tries, &[0], |_| run())
}

/// Does that for several cases at once. Each has its own processes, and its own tries.
pub fn each_on_time_alone(tries: usize, cases: &[u64], run: impl Fn(u64) -> Result<(), Late>) {
    run_cases_alone(test_around(&run), tries, cases, run)
}

fn run_cases_alone(test: &str, tries: usize, cases: &[u64], run: impl Fn(u64) -> Result<(), Late>) {
    const LATE_STATUS: i32 = 75;
    if let Ok(case) = env::var(MARK) {
        return run(case.parse().unwrap()).unwrap_or_else(|Late(how)| {
            eprint!("{how}");
            process::exit(LATE_STATUS)
        });
    }

    let try_once = |case| {
        run_again(test, case).map_err(|Failure { status, printed }| {
            assert!(status.code() == Some(LATE_STATUS), "in case {case}: {printed}");
            Late(format!("in case {case}: {printed}"))
        })
    };
    thread::scope(|scope| {
        for &case in cases {
            scope.spawn(move || on_time(tries, || try_once(case)));
        }
    });
}

/// This is in the environment of a process that `run_again` started, and holds the case to run.
const MARK: &str = "WORKGATE_IN_NEW_PROCESS";

struct Failure {
    status: ExitStatus,
    printed: String,
}

/// Starts this same test program, and tells it to run just one test. That test finds the mark, and
/// so runs its body there.
fn run_again(test: &str, case: u64) -> Result<(), Failure> {
    let mut command = Command::new(env::current_exe().unwrap());
    command.args(["--exact", test, "--nocapture"]).env(MARK, case.to_string());
    let Output { status, stdout, stderr } = command.output().unwrap();

    if !status.success() {
        let printed = format!("{} ({status})", String::from_utf8_lossy(&stderr));
        return Err(Failure { status, printed });
    }

    // A name that matches no test succeeds too, but with "0 passed".
    assert!(String::from_utf8_lossy(&stdout).contains("ok. 1 passed"), "{test} wasn't run");
    Ok(())
}

/// Returns the name of the test that a closure is written in. Rust names a closure's type after
/// that place, as in `forks::the_test::{{closure}}`, so the test has to be at the top of its file.
fn test_around<F>(closure: &F) -> &'static str {
    any::type_name_of_val(closure).split("::").nth(1).unwrap()
}
