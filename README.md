# workgate

A gate that a Rust worker awaits before each unit of work. Groups are nested, and each has a quota of time in every period, such as 30 ms in each 100 ms. A worker is admitted at once if its group and all of that group's ancestors have quota left, and otherwise it sleeps until the limiting one's next period. Groups can be added and removed, and quotas changed, while workers run. NOTES.md has the exact rules.

## Using it
Build the library, and try the example, in which two teams share a company's quota:

    stet release --lib rust workgate.stet -o dist/rust
    cargo run --manifest-path hosts/rust/Cargo.toml --example batch

Then add `workgate = { path = "…/hosts/rust" }` to your dependencies. All times are in microseconds.

```rust
use workgate::{block_on, Error, Gate, Share};

fn main() -> Result<(), Error> {
    let gate = Gate::new()?; // Clone it for each worker, or share a reference.
    gate.add_group("company", None, Share { quota_micros: 50_000, period_micros: 100_000 })?;
    gate.add_group("search", Some("company"), Share { quota_micros: 30_000, period_micros: 100_000 })?;

    // Any executor will do in place of block_on.
    block_on(async {
        for _ in 0..10 {
            let permit = gate.admit("search", 10_000).await?;
            // Do the unit of work here, and time it.
            permit.report(12_000)?;
        }
        Ok(())
    })
}
```

A `Gate` also has `set_quota`, `remove_group` and `usable_micros`. Dropping an `admit` future charges nothing.

A permit that's reported costs what was reported. One that's dropped without a report, as when a job times out, panics or returns an error, costs the larger of its estimate and the time since it was admitted. So **a worker that finds nothing to do should report 0**, and not just drop its permit.

- Admitting and reporting a unit that needn't wait took about 0.4 µs, three groups deep. It grows with the depth.
- On an idle machine a sleeper wakes about 0.2 ms after the period starts. Use periods well above that.
- Only memory limits how many workers can sleep. One thread, which the first sleeper starts, wakes them all. Each sleeper asks again in every period, so a large backlog with a short period keeps your executor busy.

## What's proved
These hold for any tree of groups, at any time:
- Usable time is the smallest remaining quota among a group and its ancestors. A unit is admitted exactly when none of them is spent, and is then charged once to each of them, and to no other group.
- Leaving out the newest unit, the expected costs that a group has admitted in a period are below its quota at the time. The part of a unit that goes past the quota becomes debt.
- A worker that has to wait is told to sleep until the latest next period among the spent groups. Time alone gives its group nothing to use before then.
- A report adds its overrun to the next period of each group in the unit's chain that still exists, leaves their current period alone, and uses up the unit's ticket. If the unit finished early, its unused time comes off their debt when the period ends, whichever unit made that debt.
- A unit that the gate is told to abandon is settled as if it had then reported the larger of its estimate and the time since its admission. Each group in its chain that still exists is charged exactly that, and nothing for a wait before the admission.
- Each new period pays as much of what's owed as its quota covers, and carries the rest on. That comes to the same whether or not the group is used in between.
- A new quota applies from the period under way, and those that have ended are settled at the old one. It creates no debt, and only pays off as much as it has room for.
- Removing a group changes no other group's budget, usable time or chain of ancestors, and no link leads to a removed group. A removed group's unit credits no one with its unused time.
- No call changes an existing group's name, parent or period. A new ticket is never one that's in use, and no call touches another unit's ticket.
- Each of the gate's methods calls the ledger with its own arguments. Where the time matters, it reads the clock in that call, and counts from when the gate was made.

The proofs stop at the Stet library. They say nothing of a call that panics, or of the sleep and the permit, which are in the Rust crate.

## What's only tested
- That the gate's methods do nothing more to its ledger, and that each refusal gives the right reason.
- Long runs of calls on the gate, which are compared with a slow model, and that neither wrong estimates nor long units that fail get a team more than its share over time.
- The Rust crate, on real threads and the real clock:
  - Its locking, and that a sleeper holds nobody up.
  - That a permit costs exactly what was reported, and that dropping one, even in a panic, has the gate abandon its unit. That's so whether or not the worker slept first.
  - That a new quota reaches the gate exactly as it was given.
  - At every step of waits of up to 150 sleeps: that the worker asks with its own group and estimate, sleeps for the gate's wait, and asks once after each sleep. It's charged once, for the permit that it gets, and not at all if it's refused or gives up.
  - That a sleeper doesn't wake early. From a first sleep and from a second, it also has to wake within 10 ms of the period's start in one of up to 20 tries, since a busy machine can make any one late.
  - That 100,000 sleepers stop nobody else and are all admitted, and that a sleeper holds no thread, file or memory mapping of its own.
  - That a sleeper is woken even if its waker changes, or another's panics, and that those who have waited longest are woken first.

## What's checked at run time
An argument that's out of range is refused. Overflow of a group's totals, and a monotonic clock that goes back past the gate's making, would abort the call and may close the gate, as may running out of memory. Overflow would take 2^63 of the largest reports. If the system refuses the thread that wakes sleepers, `admit` panics.

The gate trusts what workers report, and can't stop a unit once it's admitted. A permit that's never reported or dropped, because its job hangs or leaks it, has only paid its estimate.

## Files
| File | What it has |
|-|-|
| budget.stet | One group's quota, debt and periods |
| ledger.stet | The tree of groups, admissions and reports |
| harms.stet | Proofs that take several calls of the ledger |
| workgate.stet | The exports and the clock |
| hosts/rust/ | The crate that programs use, which does the locking and sleeping, with its example and tests |
| tests/model.tests | The slow model |
| test/hosts.sh | Builds the library, and runs the Rust tests and the example |
