//! Runs two teams' workers for two seconds, and prints the share of time that each team got.

use std::thread;
use std::time::{Duration, Instant};
use workgate::{block_on, Error, Gate, Share};

const RUN_TIME: Duration = Duration::from_secs(2);
const PERIOD_MICROS: u64 = 100_000;

fn per_period(quota_micros: u64) -> Share {
    Share { quota_micros, period_micros: PERIOD_MICROS }
}

/// Works until the run is over, and returns the time that its units took.
async fn worker(gate: &Gate, group: &str, start: Instant) -> Result<Duration, Error> {
    let mut total = Duration::ZERO;
    loop {
        let permit = gate.admit(group, 2000).await?;
        if start.elapsed() >= RUN_TIME {
            permit.report(0)?;
            return Ok(total);
        }

        let began = Instant::now();
        thread::sleep(Duration::from_micros(2500)); // The work takes longer than expected.
        let took = began.elapsed();
        permit.report(took.as_micros().try_into().expect("a unit takes under 500,000 years"))?;
        total += took;
    }
}

fn main() -> Result<(), Error> {
    let start = Instant::now();
    let gate = &Gate::new()?;
    gate.add_group("company", None, per_period(50_000))?;
    gate.add_group("search", Some("company"), per_period(30_000))?;
    gate.add_group("indexing", Some("search"), per_period(80_000))?;
    gate.add_group("ads", Some("company"), per_period(10_000))?;

    thread::scope(|scope| {
        let teams = ["indexing", "ads"].map(|group| {
            (group, [(); 3].map(|()| scope.spawn(move || block_on(worker(gate, group, start)))))
        });
        for (group, workers) in teams {
            let mut total = Duration::ZERO;
            for worker in workers {
                total += worker.join().expect("a worker panicked")?;
            }
            println!("{group}: {:.0} ms in each 100 ms", 100.0 * total.div_duration_f64(RUN_TIME));
        }
        Ok(())
    })
}
