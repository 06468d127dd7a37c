# workgate

A gate that a Rust worker awaits before each unit of work. Groups are nested, and each has a quota of time in every period, such as 30 ms in each 100 ms. A worker is admitted at once if its group and all of that group's ancestors have quota left, and otherwise it sleeps until the limiting one's next period. Groups can be added and removed, and quotas changed, while workers run. A team can also reserve part of its parent's quota. NOTES.md has the exact rules.

## Using it
Build the library, and try the example, in which two teams share a company's quota:

    stet release --lib rust workgate.stet -o dist/rust
    cargo run --manifest-path hosts/rust/Cargo.toml --example batch

Then add `workgate = { path = "…/hosts/rust" }` to your dependencies. All times are in microseconds.

```rust
use workgate::{block_on, Error, Gate, Share};

fn main() -> Result<(), Error> {
    let gate = Gate::new()?; // Clone it for each worker, or share a reference.
    gate.add_group("company", None, Share { quota_micros: 50_000, period_micros: 100_000 })?;
    gate.add_group("search", Some("company"), Share { quota_micros: 30_000, period_micros: 100_000 })?;

    // Any executor will do in place of block_on.
    block_on(async {
        for _ in 0..10 {
            let permit = gate.admit("search", 10_000).await?;
            // Do the unit of work here, and time it.
            permit.report(12_000)?;
        }
        Ok(())
    })
}
```

A `Gate` also has `set_quota`, `remove_group` and `usable_micros`. Dropping an `admit` future charges nothing.

A permit that's reported costs what was reported. One that's dropped without a report, as when a job times out, panics or returns an error, costs the larger of its estimate and the time since it was admitted. So **a worker that finds nothing to do should report 0**, and not just drop its permit.

- Admitting and reporting a unit that needn't wait took about 0.7 µs, three groups deep. It grows with the depth, and not with the number of siblings that have reserves. Pausing or resuming a group visits each of its children's reserves, which took 20 ms for a million.

## When sleepers wake
On an idle machine a sleeper wakes about 0.2 ms after the period starts. Use periods well above that, since a worker that sleeps through a period loses its quota.

Only memory limits how many workers can sleep. Each sleeper asks again in every period, so a large backlog with a short period keeps your executor busy.

**A crowd in one group doesn't delay another.** Groups whose sleepers are due take turns, and wake one each. Within a group, those who have waited longest are woken first, and the last of a crowd waits for the rest.

**A crowd that's spread over very many groups does.** A sleeper may wait for one wake in every other group that's due, in any gate, and each takes about 0.5 µs. So it woke 1 ms late when 1,000 groups were due at the same moment, 6 ms late with 10,000, and 40 ms late with 100,000. Keep a large backlog in a few groups, or give its groups a long period so that this is rare.

**It doesn't matter who slept before.** Sleepers are woken by a thread with their own priority and cores. The first sleeper with each such setting starts one, which lasts as long as the process. If a group's sleepers differ, the highest priority among them wakes them all.

**On a busy machine, use each gate from threads that all have the same priority and cores.** The system can stop a background thread while it holds a lock, and nothing makes it resume sooner. Everyone in that gate then waits for it, and so may other gates' sleepers if it shares a group with a normal worker. That's rare unless its units are tiny: beside 16 spinning threads, a worker at nice 19 with empty units cost a team 30 of 100 periods if they shared a gate, and none if they didn't. Outside Linux one thread wakes everybody, so there the rule is for the whole process.

**After a fork, make a new gate in the child.** One that was made before the fork may hang there, and so may its sleepers and permits, even as they're dropped. The parent carries on as before.

## What finishing early gives back
When a unit reports less than its estimate, its group and each ancestor get the difference back at once. So a careful estimate only holds time while the unit runs. A report of 0 gives back the whole estimate.

- The time goes back to the part that paid, whether that's a reserve or the common part, and clears that part's debt first. It never comes off an overrun that's reported in the same period.
- The next worker to ask can use it. A worker that's already asleep sleeps on until the next period, and what nobody has used by then is lost.
- A unit that's reported in a later period than the one that admitted it still clears debt, and frees the time that debt took from the period under way. It never lets that period admit more than its quota.
- A dropped permit gives nothing back, and neither does a unit whose group has been removed.

**That time is only used if someone asks after the report, in the same period.** A team with 30 ms, whose units expect 10 ms and take 2, gets 15 of them in a period if each worker asks again as soon as it has reported. With one task for each job of a backlog it gets 3, because the rest all ask while those three run, and go back to sleep.

So start a few workers that last, and have each take its jobs from a shared queue:

```rust
while let Some(job) = jobs.next() {
    let permit = gate.admit("search", 10_000).await?;
    let took_micros = job.run().await;
    permit.report(took_micros)?;
}
```

If each job has to be its own task, have it take one of a few places in a semaphore before it asks, and keep that until it has reported. Three workers or places are enough here, since the quota only admits three estimates at once. If units outlast a period, only closer estimates help.

## Protecting a small team
A quota is only a ceiling, so a team with many workers can use up its company's time before a sibling asks. A reserve keeps part of each of the parent's periods for one child:

```rust
let per_100_ms = |quota_micros| Share { quota_micros, period_micros: 100_000 };
gate.add_group("company", None, per_100_ms(50_000))?;
gate.add_group("big", Some("company"), per_100_ms(50_000))?;
gate.add_group("small", Some("company"), per_100_ms(50_000))?;

gate.set_reserve("small", 20_000)?; // It applies from company's next period.
assert_eq!(gate.reserve_micros("small")?, 20_000);
```

Company's quota now has two parts: 20 ms that only small can use, and a common 30 ms for big, for company's own workers, and for small once its reserve is spent. Each part pays its own debts, so big's overruns never come out of small's 20 ms. What small doesn't use is lost, and not lent to big, so reserve no more than it needs.

A raise that would take the reserves past the parent's quota is refused, and so is a quota below their total, except for 0. To end a reserve, set it to 0 or remove its group. When the parent's next period starts, its time and its debt pass to the common part.

**The common part's debt waits for as long as reserves take the whole quota.** Nothing is left for it to pay with, so it's still owed when the common part next has time, however much later that is.

**What can still cut a reserve short:**
- **Every sibling's crossing unit,** however small or exact, and those of the parent's own workers. See below.
- **The team's own debt,** from its overruns, its dropped permits, and its units that crossed the reserve.
- **The team's own quota,** and that of any group between it and the worker.
- **The ancestors above its parent.** A reserve only protects a team from its siblings, so give the parent a reserve too if it has busy siblings of its own.
- **An admin** who pauses the parent, or lowers its quota partway through a period.

**How much crossing units can take.** In each period, one unit can cross each sibling's reserve, and one more the common part. Each can go past by almost its whole estimate, and all of that counts against the parent's quota. So together they can take up to **the sum of the largest estimates, one for each sibling with a reserve and one for the common part**, and that can be the whole reserve.
- One large unit is enough. If big is admitted a unit that expects 45 ms, company has at most 5 ms left in that period, for anyone, until that unit reports less.
- So are many small ones. Say 21 teams each reserve 20 ms, which is all of the company's quota, and 20 of them run exact units of 3 ms. Each of those gets to 21 ms, which leaves nothing for the last team if it asks after them. On real threads it averaged 9 ms a period.

A crossing unit takes nothing from the reserve in later periods, but new ones can cross in each. So it's the sum that has to be small beside the reserve, and not each estimate. More common time doesn't help, since busy siblings use that too. What does help is to raise the parent's quota by the sum, and reserve that for a child that has no workers.

## What's proved
These hold for any tree of groups, at any time. A group's *chain* is itself and its ancestors. Its quota is split into *parts*: each child's reserve, and the common part, which is all the rest.

**Admission**
- Usable time is the smallest remaining quota in the chain, and a unit is admitted exactly when that's above 0.
- A remaining quota is what's left of the common part and of the reserve that the unit comes through, but never more than the quota less what the period has admitted. What's left of a part is its size less its charges, or less its admissions in this period if those are more.
- An admitted unit's estimate is charged once to each group in its chain, and to no other. At each, the reserve pays all of it if it has time left, and otherwise the common part does. What doesn't fit becomes that part's debt.
- A unit is only admitted while the period's admissions are below the quota, so only the newest can cross it. Admissions are estimates, less what those units have given back, so an overrun doesn't count in them.
- A worker that has to wait is told to sleep until every spent group in its chain has started a new period. It would have nothing to use before then, unless a report or an admin frees some time.

**Reports**
- A unit can be reported only once, and that changes only the groups in its chain that still exist. At each, only the part that paid changes. If that was a reserve that has ended, or whose group was removed, the common part takes its place.
- An overrun is charged to the next period.
- Unused time comes off the part's charges at once, debt first, and never off an overrun that's reported in the same period. If the unit's group has been removed, nobody gets it.
- That time also comes off the period's admissions, but only if this period admitted the unit. So a late report never makes room for more than the quota, or than a part's size.
- A report takes no time from anyone in the period under way, and gives nobody more than the unit's estimate less what it reported.
- Finishing early in the period that admitted the unit leaves every part as an exact estimate would have, if no other call comes in between.
- A unit that's abandoned, which is what dropping a permit asks for, costs the larger of its estimate and the time since its admission. Its wait costs nothing.

**Periods and reserves**
- In each new period, a part pays as much of its debt as its size covers, and carries the rest on. An idle group pays just as a busy one does.
- Unless the parent is paused, each of its periods starts with every reserve whole, less only what that reserve owes. That doesn't mean that the team gets to use it all: see "What can still cut a reserve short".
- A new reserve reads back at once, and changes no part until the parent's next period.
- Resizing a reserve, ending it or removing its group leaves the next period owing the same in all, if no other call comes first. The debt stays with the reserve unless that has ended, and no sibling's reserve changes.

**Changing groups**
- Reserves and quotas are refused exactly when NOTES.md says, and a refusal changes nothing.
- A new quota applies from the period under way, and earlier periods are settled at the old one. It adds nothing to any part's charges in this period, and each part pays off only as much debt as it has room for. No reserve changes size, but a quota of 0 pauses every part.
- Removing a group changes no other group's chain, or its usable time in the parent's period under way. If it has no reserve, later periods don't change either. But its running units no longer give time back.
- No call changes an existing group's name, parent or period.

Each call is proved to apply these rules to its own arguments, at the time that it reads from the clock. The proofs stop at the Stet library. They say nothing of a call that panics, or of the sleep and the permit, which are in the Rust crate.

## What's only tested
- That a call does nothing more than apply its rule, and that each refusal gives the right reason.
- That pausing and resuming a parent never charges the debt of a removed child's reserve twice.
- That a new group starts with no reserve, even if it takes a removed one's name.
- That a team with one worker gets its whole reserve beside 32 workers that overrun, and that admission is no slower beside 100,000 reserves, within a factor of 5 that allows for a busy machine.
- How much of a reserve its siblings' crossing units can take together, and that an idle child's reserve makes up for it.
- Long runs of calls on the gate, which are compared with a slow model, and that neither wrong estimates nor long units that fail get a team more than its share over time.
- That workers with careful estimates share their whole quota if they ask again after each report, that a task for each job doesn't, and that what's given back wakes no sleeper.
- The Rust crate, on real threads and the real clock:
  - Its locking, and that a sleeper holds nobody up.
  - That a permit costs exactly what was reported, and that dropping one, even in a panic, has the gate abandon its unit. That's so whether or not the worker slept first.
  - That a new quota or reserve reaches the gate exactly as it was given.
  - At every step of waits of up to 150 sleeps: that the worker asks with its own group and estimate, sleeps for the gate's wait, and asks once after each sleep. It's charged once, for the permit that it gets, and not at all if it's refused or gives up.
  - That a sleeper doesn't wake early. From a first sleep and from a second, it also has to wake within 10 ms of the period's start in one of up to 20 tries, since a busy machine can make any one late.
  - That 100,000 sleepers stop nobody else and are all admitted, and that a sleeper holds no thread, file or memory mapping of its own.
  - That a team wakes for every period, usually within 5 ms, beside a million sleepers in one group, and that at most three of a crowd are woken ahead of it.
  - On Linux, that a team wakes for every period on a busy machine after a worker at nice 19 slept first, and that the thread that wakes it takes on no earlier sleeper's niceness, policy, cores or timer slack.
  - That a new gate works in a forked child or grandchild, even if other threads were sleeping and waking at the fork.
  - That siblings take turns, even while a crowd is being woken, and that sleepers in 100,000 gates are all admitted.
  - That a sleeper is woken even if its waker changes, or another's panics, and that those who have waited longest are woken first.

## What's checked at run time
An argument that's out of range is refused. Overflow of a group's totals, and a monotonic clock that goes back past the gate's making, would abort the call and may close the gate, as may running out of memory. Overflow would take 2^63 of the largest reports. A report would abort too if it took a period's admissions below 0, which only a bug could cause. If the system refuses a thread that wakes sleepers, `admit` panics.

The gate trusts what workers report, and can't stop a unit once it's admitted. A permit that's never reported or dropped, because its job hangs or leaks it, has only paid its estimate.

## Files
| File | What it has |
|-|-|
| budget.stet | One part of a quota, and its debt |
| account.stet | One group's quota, periods and reserves |
| ledger.stet | The tree of groups, admissions and reports |
| harms.stet | Proofs that take several calls |
| workgate.stet | The exports and the clock |
| hosts/rust/ | The crate that programs use, which does the locking and sleeping, with its example and tests |
| tests/model.tests | The slow model |
| tests/reserves.tests | Worked cases of reserves |
| tests/giving_back.tests | Worked cases of finishing early |
| test/hosts.sh | Builds the library, and runs the Rust tests and the example |
| slow/waking.sh | Runs the Rust tests optimized, with the timed ones at full length |
