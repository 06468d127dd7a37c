//! These check exactly what a permit costs, and when a sleeper wakes, on the real clock. A run is
//! only repeated if it was late, which a busy machine can cause. A wrong charge or an early wake
//! fails at once.

use std::future::{poll_fn, Future};
use std::ops::RangeInclusive;
use std::panic;
use std::pin::pin;
use std::task::{Context, Waker};
use std::thread;
use std::time::{Duration, Instant};
use workgate::{block_on, Gate, Permit, Share};

const QUOTA: u64 = 1000;
const FIFTY_MS: Duration = Duration::from_millis(50);
const HALF_SECOND: Duration = Duration::from_millis(500);

/// A gate, and the two moments between which its first period began.
struct TimedGate {
    gate: Gate,
    earliest: Instant,
    latest: Instant,
}

impl TimedGate {
    fn new() -> TimedGate {
        let earliest = Instant::now() - Duration::from_micros(1); // The gate rounds its start down.
        let gate = Gate::new().unwrap();
        TimedGate { gate, earliest, latest: Instant::now() }
    }

    /// Returns a gate in which "team" is under "company", and both have this share.
    fn nested(quota_micros: u64, period: Duration) -> TimedGate {
        let timed = TimedGate::new();
        timed.add_group("company", None, quota_micros, period);
        timed.add_group("team", Some("company"), quota_micros, period);
        timed
    }

    fn add_group(&self, name: &str, parent: Option<&str>, quota_micros: u64, period: Duration) {
        let period_micros = period.as_micros().try_into().unwrap();
        self.gate.add_group(name, parent, Share { quota_micros, period_micros }).unwrap();
    }

    fn sleep_until(&self, age: Duration) {
        thread::sleep(age.saturating_sub(self.latest.elapsed()));
    }

    /// Sleeps until a period of a nested gate starts, and returns the usable time that team and
    /// company both have in it. Returns `None` if that period may already have ended.
    fn usable_in(&self, number: u32, period: Duration) -> Option<u64> {
        self.sleep_until(period * number);
        let [team, company] =
            ["team", "company"].map(|name| self.gate.usable_micros(name).unwrap());
        (self.earliest.elapsed() < period * (number + 1)).then(|| {
            assert_eq!(team, company);
            team
        })
    }
}

/// Repeats a run until it returns something. A fault in the gate makes every run late, and a busy
/// machine only some of them.
fn on_time<T>(run: impl Fn() -> Option<T>) -> T {
    (0..20).find_map(|_| run()).expect("every run was late")
}

/// Admits one unit in period 0 and finishes it there. Returns what periods 0, 1 and 2 were charged.
fn charges(expected_micros: u64, finish: impl Fn(Permit)) -> [u64; 3] {
    let run = |period: Duration| {
        let timed = TimedGate::new();
        timed.add_group("team", None, QUOTA, period);
        finish(block_on(timed.gate.admit("team", expected_micros)).unwrap());

        let charge = |number: u32| {
            timed.sleep_until(period * number);
            let usable = timed.gate.usable_micros("team").unwrap();
            (timed.earliest.elapsed() < period * (number + 1)).then(|| QUOTA - usable)
        };
        Some([charge(0)?, charge(1)?, charge(2)?])
    };
    (0..8)
        .find_map(|doublings| run(Duration::from_millis(40 << doublings)))
        .expect("the machine should keep up with periods of 5 seconds")
}

fn report(actual_micros: u64) -> impl Fn(Permit) {
    move |permit| permit.report(actual_micros).unwrap()
}

#[test]
fn the_next_period_is_charged_the_overrun_and_no_more() {
    assert_eq!(charges(400, report(400)), [400, 0, 0]);
    assert_eq!(charges(400, report(701)), [400, 301, 0]);
    assert_eq!(charges(400, report(1500)), [400, 1000, 100]);
}

#[test]
fn finishing_early_comes_off_the_debt_and_then_the_period_under_way() {
    assert_eq!(charges(400, report(100)), [100, 0, 0]);
    assert_eq!(charges(1600, report(700)), [700, 0, 0]);
    assert_eq!(charges(1600, report(1250)), [1000, 250, 0]);
}

fn crash(permit: Permit) {
    let worker = thread::spawn(move || {
        let _permit = permit;
        panic::resume_unwind(Box::new("the unit crashed"));
    });
    assert!(worker.join().is_err());
}

/// Admits one unit in period 0, holds its permit for `hold`, and finishes it there. Returns the
/// usable time in periods 0, 1 and 2, and the least and most that the permit may have been held.
fn usable_after_holding(
    expected_micros: u64,
    hold: Duration,
    finish: impl Fn(Permit),
) -> ([u64; 3], RangeInclusive<u64>) {
    let micros_since = |start: Instant| u64::try_from(start.elapsed().as_micros()).unwrap();
    on_time(|| {
        let timed = TimedGate::nested(1_000_000, HALF_SECOND);
        let asked = Instant::now();
        let permit = block_on(timed.gate.admit("team", expected_micros)).unwrap();
        let admitted = Instant::now();
        thread::sleep(hold);
        let least = micros_since(admitted);
        finish(permit);
        let most = micros_since(asked) + 1; // The gate rounds the time of admission down.

        let usable = |number| timed.usable_in(number, HALF_SECOND);
        Some(([usable(0)?, usable(1)?, usable(2)?], least..=most))
    })
}

fn check_that_it_pays_for_its_time(finish: fn(Permit)) {
    let ([first, second, third], held) = usable_after_holding(2000, FIFTY_MS, finish);
    assert_eq!([first, third], [998_000, 1_000_000]);
    assert!(second <= 952_000);
    let cost = 2000 + (1_000_000 - second);
    assert!(held.contains(&cost), "it cost {cost}, and was held for {held:?}");
}

#[test]
fn a_dropped_permit_costs_the_time_that_it_was_held() {
    check_that_it_pays_for_its_time(drop);
}

#[test]
fn a_worker_that_panics_is_charged_for_its_time_and_the_gate_carries_on() {
    check_that_it_pays_for_its_time(crash);
}

#[test]
fn a_reported_permit_costs_what_was_reported_however_long_it_was_held() {
    let (usable, _) = usable_after_holding(2000, FIFTY_MS, report(2000));
    assert_eq!(usable, [998_000, 1_000_000, 1_000_000]);
}

#[test]
fn a_worker_with_nothing_to_do_can_report_zero() {
    assert_eq!(charges(0, report(0)), [0, 0, 0]);
    assert_eq!(charges(1600, report(0)), [0, 0, 0]);
}

#[test]
fn a_permit_that_is_dropped_early_costs_neither_more_nor_less_than_was_expected() {
    assert_eq!(usable_after_holding(1_600_000, Duration::ZERO, drop).0, [0, 400_000, 1_000_000]);
    assert_eq!(usable_after_holding(600_000, FIFTY_MS, drop).0, [400_000, 1_000_000, 1_000_000]);
}

#[test]
fn a_worker_that_panics_early_is_charged_what_was_expected() {
    assert_eq!(usable_after_holding(1_600_000, Duration::ZERO, crash).0, [0, 400_000, 1_000_000]);
}

/// Has a worker sleep through a spent period 0, and drop its permit as soon as it gets it. Returns
/// the usable time in periods 1 and 2.
fn usable_after_a_sleeper_drops(expected_micros: u64) -> [u64; 2] {
    on_time(|| {
        let timed = TimedGate::nested(1_000_000, HALF_SECOND);
        block_on(timed.gate.admit("team", 1_000_000)).unwrap().report(1_000_000).unwrap();
        assert_eq!(timed.usable_in(0, HALF_SECOND)?, 0);

        drop(block_on(timed.gate.admit("team", expected_micros)).unwrap());
        if timed.earliest.elapsed() >= HALF_SECOND + Duration::from_millis(100) {
            return None;
        }
        Some([timed.usable_in(1, HALF_SECOND)?, timed.usable_in(2, HALF_SECOND)?])
    })
}

#[test]
fn a_unit_is_not_charged_for_its_sleep() {
    assert_eq!(usable_after_a_sleeper_drops(100_000), [900_000, 1_000_000]);
}

#[test]
fn a_unit_that_slept_first_still_pays_its_whole_estimate() {
    assert_eq!(usable_after_a_sleeper_drops(1_600_000), [0, 400_000]);
}

/// Has a worker ask partway through its company's spent period, while another sleeps for an hour.
/// Returns how long after the start of the company's next period it was admitted.
fn lateness() -> Duration {
    let period = Duration::from_millis(230);
    let timed = TimedGate::new();
    timed.add_group("company", None, QUOTA, period);
    timed.add_group("team", Some("company"), QUOTA, Duration::from_millis(100));
    timed.add_group("paused", Some("company"), 0, Duration::from_secs(3600));
    block_on(timed.gate.admit("team", QUOTA)).unwrap().report(QUOTA).unwrap();

    let mut long_sleeper = pin!(timed.gate.admit("paused", 1));
    assert!(long_sleeper.as_mut().poll(&mut Context::from_waker(Waker::noop())).is_pending());

    timed.sleep_until(Duration::from_millis(70));
    let _permit = block_on(timed.gate.admit("team", 1)).unwrap();
    timed.earliest.elapsed().checked_sub(period).expect("the sleeper shouldn't wake early")
}

#[test]
fn a_sleeper_wakes_at_the_start_of_the_period() {
    // A fault in the gate makes every run late, and a busy machine only some of them.
    let mut seen = Vec::new();
    for _ in 0..20 {
        let late = lateness();
        if late < Duration::from_millis(10) {
            return;
        }
        seen.push(late);
    }
    panic!("the sleeper was late every time, by {seen:?}");
}

#[test]
fn a_sleeper_that_has_to_sleep_again_wakes_at_the_start_of_each_period() {
    let period = Duration::from_millis(100);
    on_time(|| {
        let timed = TimedGate::nested(1000, period);
        block_on(timed.gate.admit("team", 2000)).unwrap().report(2000).unwrap();

        let mut worker = pin!(timed.gate.admit("team", 1));
        let mut polls = Vec::new();
        let permit = block_on(poll_fn(|context| {
            polls.push(timed.earliest.elapsed());
            worker.as_mut().poll(context)
        }));
        assert!(timed.earliest.elapsed() >= period * 2, "the sleeper was admitted early");
        permit.unwrap().report(1).unwrap();

        // It's polled when it's first asked for, and then each time that it's woken.
        let is_on_time = |(number, time): (u32, &Duration)| {
            let late = time.checked_sub(period * number).expect("the sleeper woke early");
            late < Duration::from_millis(10)
        };
        ((0..).zip(&polls).all(is_on_time) && polls.len() == 3).then_some(())
    });
}

#[test]
fn a_group_with_periods_under_a_millisecond_gets_its_share() {
    let period = Duration::from_micros(200);
    let time_for_ten_sleeps = || {
        let timed = TimedGate::new();
        timed.add_group("team", None, 1, period);
        for _ in 0..=10 {
            block_on(timed.gate.admit("team", 1)).unwrap().report(1).unwrap();
        }
        let time = timed.earliest.elapsed();
        assert!(time >= period * 10, "a sleeper woke early");
        time
    };
    assert!((0..500).any(|_| time_for_ten_sleeps() < period * 15));
}

#[test]
fn threads_that_race_leave_a_siblings_reserve_whole() {
    let admit_all = |gate: &Gate, group: &str, expected_micros: u64| {
        let is_admitted = |_: &u32| {
            let mut context = Context::from_waker(Waker::noop());
            pin!(gate.admit(group, expected_micros)).poll(&mut context).is_ready()
        };
        (0..100).filter(is_admitted).count()
    };
    let admitted = on_time(|| {
        let timed = TimedGate::new();
        timed.add_group("company", None, 50_000, HALF_SECOND);
        timed.add_group("big", Some("company"), 1_000_000, HALF_SECOND);
        timed.add_group("small", Some("company"), 1_000_000, HALF_SECOND);
        timed.gate.set_reserve("small", 20_000).unwrap();
        if timed.earliest.elapsed() >= HALF_SECOND {
            return None;
        }

        timed.sleep_until(HALF_SECOND);
        let big: usize = thread::scope(|scope| {
            let workers = [(); 32].map(|()| scope.spawn(|| admit_all(&timed.gate, "big", 1000)));
            workers.into_iter().map(|worker| worker.join().unwrap()).sum()
        });
        let small = admit_all(&timed.gate, "small", 2000);
        (timed.earliest.elapsed() < HALF_SECOND * 2).then_some([big, small])
    });
    assert_eq!(admitted, [30, 10]);
}
