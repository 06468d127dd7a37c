# workgate

Workgate is a Rust library that shares out working time among the teams of a batch system. Each team gets a quota of time in every period, such as 30 ms in each 100 ms. Before each piece of work, a worker awaits the gate. The call returns at once if the team has time left, and otherwise it sleeps until a later period.

The accounting is written in Stet, whose compiler proves its rules. The sleeping and locking are written in Rust, and are only tested.

## Getting started
Run these from this folder. The first builds the library, and the second runs an example in which two teams share a company's quota for two seconds.

```sh
stet release --lib rust workgate.stet -o dist/rust
cargo run --manifest-path hosts/rust/Cargo.toml --example batch
```

To use the gate in your own program, add `workgate = { path = "…/hosts/rust" }` to its dependencies, with the path to this folder in place of the dots. Here is a whole program. All times in the API are in microseconds.

```rust
use std::time::{Duration, Instant};
use workgate::{block_on, Error, Gate, Share};

fn main() -> Result<(), Error> {
    let per_100_ms = |quota_micros| Share { quota_micros, period_micros: 100_000 };
    let start = Instant::now();
    let gate = Gate::new()?; // Clone it for each worker, or share a reference.
    gate.add_group("company", None, per_100_ms(50_000))?;
    gate.add_group("search", Some("company"), per_100_ms(30_000))?;

    // If your program has an executor, use that in place of block_on.
    block_on(async {
        for job in 1..=9 {
            let permit = gate.admit("search", 10_000).await?; // It expects to take 10 ms.
            println!("job {job} starts at {} ms", start.elapsed().as_millis());

            let began = Instant::now();
            std::thread::sleep(Duration::from_millis(10)); // This stands for the work.
            permit.report(began.elapsed().as_micros() as u64)?;
        }
        Ok(())
    })
}
```

Search's quota has room for three of these jobs in a period, so they start at about 0, 10 and 20 ms, then at 100, 110 and 120, and then at 200, 210 and 220.

## Everyday use
### Groups and quotas
A *group* is a team, a company or anything else that has a quota and a period. Groups are nested, and work counts against its own group and each of that group's ancestors. A group's *usable time* is the smallest remaining quota among all of those, so a child's quota may be larger than its parent's, but the parent still limits it. Quota that a period leaves unused is lost.

You can call `add_group`, `remove_group`, `set_quota` and `usable_micros` while workers run. A new quota applies at once, and a quota of 0 *pauses* a group.

### Running a unit of work
A *unit* is one piece of work. A worker calls `admit` with its group and an *estimate*, which is how long it expects the unit to take. If the group has any usable time, the unit is admitted, its estimate is charged, and the worker gets a *permit*. Otherwise the worker sleeps until each group whose quota is spent has started a new period, and then asks again. Dropping the `admit` future gives up the wait, and charges nothing.

The last unit that a period admits may expect more than the time that's left. That one is called a *crossing unit*. Whatever doesn't fit becomes *debt*, which later periods pay from their quota before they admit anything.

When the work is done, the worker reports how long it took, and that's what the unit costs.
- If it took longer than its estimate, the difference is an *overrun*. That's charged to the period after the report, and what that period can't pay is carried on as debt.
- If it finished early, its group and each ancestor get the difference back at once, and it clears their debt first. So a careful estimate only holds time while the unit runs.
- If the permit is dropped without a report, as when a job times out, panics or returns an error, the unit costs the larger of its estimate and the time since it was admitted. So a worker that's admitted and then finds nothing to do should report 0, which gives back the whole estimate.

### Arranging your workers
Start a few workers that last, and have each take its jobs from a shared queue. A worker should get its job first, then await `admit`, do the work and report, and then go straight on to its next job. That way, someone is awake to use the time that early finishes give back.

### Protecting a small team
A quota is only a ceiling, so a team with many workers can use up its company's time before a sibling asks. A *reserve* keeps some of each of the parent's periods for one child.

```rust
use workgate::{Error, Gate, Share};

fn main() -> Result<(), Error> {
    let per_100_ms = |quota_micros| Share { quota_micros, period_micros: 100_000 };
    let gate = Gate::new()?;
    gate.add_group("company", None, per_100_ms(50_000))?;
    gate.add_group("big", Some("company"), per_100_ms(50_000))?;
    gate.add_group("small", Some("company"), per_100_ms(50_000))?;

    gate.set_reserve("small", 20_000)?; // It applies from company's next period.
    assert_eq!(gate.reserve_micros("small")?, 20_000);
    Ok(())
}
```

Company's quota now has two *parts*. The reserve is 20 ms that only small can use. The *common part* is the other 30 ms, which is for big, for company's own workers, and for small once its reserve is spent. One part pays for the whole of a unit, and gets back what that unit doesn't use. Each part also pays its own debts, so big's overruns never come out of small's 20 ms.

A raise that would take the reserves past the parent's quota is refused, and so is a quota below their total, except for 0. To end a reserve, set it to 0 or remove its group. When the parent's next period starts, its time and its debt pass to the common part.

## Limits
### Estimates and reports
**The gate trusts what workers report,** and can't stop a unit once it's admitted. A permit that's never reported or dropped, because its job hangs or leaks it, has only paid its estimate.

**Units that expect 0 are admitted without limit while any time is left.** What they report is only charged from the next period, so give each unit a real estimate.

**Time that's given back is only used if someone asks after the report, in the same period.** A worker that's already asleep sleeps on until the next period, and what nobody has used by then is lost. Say a team has 30 ms, and its units expect 10 ms and take 2. It gets 15 of them in a period if each worker asks again as soon as it has reported. With one task for each job of a backlog it gets 3, because the rest all ask while those three run, and go back to sleep. So use a few workers that last. If each job has to be its own task, have it take one of a few places in a semaphore before it asks, and keep that until it has reported. Three workers or places are enough here, since the quota only admits three estimates at once.

**A late report can't give back as much.** A report is *late* if an earlier period admitted its unit. It still clears debt, and frees the time that debt took from the period under way, but it never lets that period admit more than its quota. If units outlast a period, only closer estimates help.

**An idle loop that asks and reports 0 never yields,** since it's always admitted at once, so it keeps its executor's thread. A large estimate there can also halve a sibling's time, because a sibling that asks while that estimate is held may be sent to sleep. Beside such a loop, a sibling got about 22 ms of the company's 50 when the estimate was 30 ms, and 49 when it was 2 ms. Wait for a job before you ask the gate.

### Changing groups
**Raising a quota, even for a moment, pays off debt for good.** The extra time goes to the debt at once, and putting the quota back doesn't restore it. Only raise a quota as far as you're willing to forgive.

**Removing a group leaves its running units' estimates, and its reserve's debt, for its siblings to wait out.** Its units no longer give anything back. So if one expects 10 s, in a company with 50 ms in each 100, the siblings have nothing for 20 s, however soon it finishes. Let a group's units report, and its reserve pay off its debt, before you remove it.

**A sleeper only sees a change when it wakes.** If you resume a group or raise its quota, its sleepers still wait for the next period.

### Reserves
**An unused reserve is lost,** and isn't lent to a sibling, so reserve no more than a team needs.

**A reserve's debt is paid only by that reserve, so a small reserve lets a large overrun all but escape the parent's quota.** If a team reserves 1 ms of its company's 50, and one of its units overruns by 100 ms, the company pays that off at 1 ms a period. The other 49 ms stay open, even to that team. The overrun still counts in full against the team's own quota, so keep that close to what the team should get.

**The common part's debt waits for as long as reserves take the whole quota.** Nothing is left for it to pay with, so it's still owed when the common part next has time, however much later that is.

**A reserve can still be cut short,** in five ways.
- Any crossing unit of a sibling, or of the parent's own workers, can take from it, however small or exact that unit is. The next limit says how much.
- The reserve has to pay the team's own debt, from its overruns, its dropped permits, and its units that crossed the reserve.
- The team's own quota still applies, and so does that of any group between it and the worker.
- The ancestors above its parent still limit it. A reserve only protects a team from its siblings, so give the parent a reserve too if it has busy siblings of its own.
- An admin may pause the parent, or lower its quota partway through a period.

**Crossing units can together take a whole reserve.** In each period, one unit can cross each sibling's reserve, and one more the common part. Each can go past by almost its whole estimate, and all of that counts against the parent's quota. So together they can take up to the sum of the largest estimates, one for each sibling with a reserve and one for the common part.
- One large unit is enough. If big is admitted a unit that expects 45 ms, company has at most 5 ms left in that period, for anyone, until that unit reports less.
- So are many small ones. Say 21 teams each reserve 20 ms, which is all of the company's quota, and 20 of them run exact units of 3 ms. Each of those gets to 21 ms, which leaves nothing for the last team if it asks after them. On real threads it averaged 9 ms a period.

A crossing unit takes nothing from the reserve in later periods, but new ones can cross in each. So it's the sum that has to be small beside the reserve, and not each estimate. More common time doesn't help, since busy siblings use that too. What does help is to raise the parent's quota by the sum, and reserve that for a child that has no workers.

### Waking and speed
**A sleeper wakes about 0.2 ms after the period starts,** on an idle machine. Use periods well above that, since a worker that sleeps through a period loses its quota.

**Each sleeper asks again in every period.** Only memory limits how many workers can sleep, but a large backlog with a short period keeps your executor busy.

**A crowd of sleepers that's spread over very many groups delays others.** A crowd in one group doesn't, because groups whose sleepers are due take turns, and wake one each. Within a group, those who have waited longest are woken first, and the last of a crowd waits for the rest. So a sleeper may wait for one wake in every other group that's due, in any gate, and each takes about 0.5 µs. It woke 1 ms late when 1,000 groups were due at the same moment, 6 ms late with 10,000, and 40 ms late with 100,000. Keep a large backlog in a few groups, or give its groups a long period so that this is rare.

**An executor that polls a task inside `wake` works, but that task's work delays other sleepers.** The work then runs on the thread that wakes them, which all gates share. Use an executor whose `wake` only queues the task or signals its thread, as `block_on`'s does.

**On a busy machine, use each gate from threads that all have the same priority and cores.** The system can stop a background thread while it holds a lock, and nothing makes it resume sooner. Everyone in that gate then waits for it, and so may other gates' sleepers if it shares a group with a normal worker. That's rare unless its units are tiny: beside 16 spinning threads, a worker at nice 19 with empty units cost a team 30 of 100 periods if they shared a gate, and none if they didn't. Outside Linux one thread wakes everybody, so there the rule is for the whole process.

**Each priority and set of cores that a sleeper has had costs a thread,** which lasts as long as the process. On Linux, sleepers are woken by a thread with their own priority and cores, so it doesn't matter who slept before. If a group's sleepers differ, the highest priority among them wakes them all. If the system refuses such a thread, `admit` panics.

**After a fork, make a new gate in the child.** One that was made before the fork may hang there, and so may its sleepers and permits, even as they're dropped. The parent carries on as before.

**Admission gets slower as groups are nested deeper.** Admitting and reporting a unit that needn't wait took about 0.7 µs, three groups deep. It doesn't grow with the number of siblings that have reserves. Pausing or resuming a group does visit each of its children's reserves, which took 20 ms for a million.

## What's proved
These hold for any tree of groups, at any time. A group's *chain* is itself and its ancestors. A period's *admissions* are the estimates of the units that it has admitted, less what those have given back.

**Admission**
- Usable time is the smallest remaining quota in the chain, and a unit is admitted exactly when that's above 0.
- A remaining quota is what's left of the common part and of the reserve that the unit comes through, but never more than the quota less what the period has admitted. What's left of a part is its size less its charges, or less its admissions in this period if those are more.
- An admitted unit's estimate is charged once to each group in its chain, and to no other. At each, the reserve pays all of it if it has time left, and otherwise the common part does. What doesn't fit becomes that part's debt.
- A unit is only admitted while the period's admissions are below the quota, so only the newest can cross it. An overrun doesn't count in the admissions.
- A worker that has to wait is told to sleep until every spent group in its chain has started a new period. It would have nothing to use before then, unless a report or an admin frees some time.

**Reports**
- A unit can be reported only once, and that changes only the groups in its chain that still exist. At each, only the part that paid changes. If that was a reserve that has ended, or whose group was removed, the common part takes its place.
- An overrun is charged to the next period.
- Unused time comes off the part's charges at once, debt first, and never off an overrun that's reported in the same period. If the unit's group has been removed, nobody gets it.
- That time also comes off the period's admissions, but only if this period admitted the unit. So a late report never makes room for more than the quota, or than a part's size.
- A report takes no time from anyone in the period under way, and gives nobody more than the unit's estimate less what it reported.
- Finishing early in the period that admitted the unit leaves every part as an exact estimate would have, if no other call comes in between.
- A unit that's abandoned, which is what dropping a permit asks for, costs the larger of its estimate and the time since its admission. Its wait costs nothing.

**Periods and reserves**
- In each new period, a part pays as much of its debt as its size covers, and carries the rest on. An idle group pays just as a busy one does.
- Unless the parent is paused, each of its periods starts with every reserve whole, less only what that reserve owes. That doesn't mean that the team gets to use it all: see "A reserve can still be cut short".
- A new reserve reads back at once, and changes no part until the parent's next period.
- Resizing a reserve, ending it or removing its group leaves the next period owing the same in all, if no other call comes first. The debt stays with the reserve unless that has ended, and no sibling's reserve changes.

**Changing groups**
- A reserve is refused exactly when its group is unknown or has no parent, or it's a raise that would take the reserves past the parent's quota. A quota is refused exactly when its group is unknown, or it's above 0 and below the reserves' total. A refusal changes nothing.
- A new quota applies from the period under way, and earlier periods are settled at the old one. It adds nothing to any part's charges in this period, and each part pays off only as much debt as it has room for. No reserve changes size, but a quota of 0 pauses every part.
- Removing a group changes no other group's chain, or its usable time in the parent's period under way. If it has no reserve, later periods don't change either. But its running units no longer give time back.
- No call changes an existing group's name, parent or period.

Each call is proved to apply these rules to its own arguments, at the time that it reads from the clock. The proofs stop at the Stet library. They say nothing of a call that panics, or of the sleep and the permit, which are in the Rust crate.

## What's only tested
Tests check the following, and no proof does.
- That a call does nothing more than apply its rule, and that each refusal gives the right reason.
- That pausing and resuming a parent never charges the debt of a removed child's reserve twice.
- That a new group starts with no reserve, even if it takes a removed one's name.
- That a team with one worker gets its whole reserve beside 32 workers that overrun, and that admission is no slower beside 100,000 reserves, within a factor of 5 that allows for a busy machine.
- How much of a reserve its siblings' crossing units can take together, and that an idle child's reserve makes up for it.
- The limits above on units that expect 0, a raised quota, a small reserve's debt and the common part's waiting debt, each by a worked case.
- That long runs of calls on the gate agree with a slow model, and that neither wrong estimates nor long units that fail get a team more than its share over time.
- That workers with careful estimates share their whole quota if they ask again after each report, that a task for each job doesn't, and that what's given back wakes no sleeper.
- That the Rust crate works, on real threads and the real clock:
  - That threads can share a gate, and that a sleeper holds nobody up.
  - That a permit costs exactly what was reported, and that dropping one, even in a panic, has the gate abandon its unit. That's so whether or not the worker slept first.
  - That a new quota or reserve reaches the gate exactly as it was given.
  - At every step of waits of up to 150 sleeps: that the worker asks with its own group and estimate, sleeps for the gate's wait, and asks once after each sleep. It's charged once, for the permit that it gets, and not at all if it's refused or gives up.
  - That a sleeper doesn't wake early. From a first sleep and from a second, it also has to wake within 10 ms of the period's start in one of up to 20 tries, since a busy machine can make any one late.
  - That sleeps of up to 1.5 s, at lengths about 25 ms apart, end within 10 ms of the period's start and never early, in a process where nobody else is asleep. The worker is woken just once for each, and a late run gets up to 20 tries.
  - That 100,000 sleepers stop nobody else and are all admitted, and that a sleeper holds no thread, file or memory mapping of its own. On Linux, that 200,000 groups and sleepers that come and go leave under 1 MB behind.
  - That a team wakes for every period, usually within 5 ms, beside a million sleepers in one group, and that at most three of a crowd are woken ahead of it.
  - On Linux, that a team wakes for every period on a busy machine after a worker at nice 19 slept first, and that the thread that wakes it takes on no earlier sleeper's niceness, policy, cores or timer slack. A thread that changes its cores is next woken from those.
  - That a new gate works in a forked child or grandchild, even if other threads were sleeping and waking at the fork.
  - That siblings take turns, even while a crowd is being woken, and that sleepers in 100,000 gates are all admitted.
  - That a sleeper is woken even if its waker changes, or another's panics, and that those who have waited longest are woken first.
  - That a task that's polled inside `wake` is admitted on time, and so is the worker of a new group whose name an old sleeper still waits on.
  - That the two programs in this file run.

A Rust test waits at most 30 s for a worker to be woken, so a lost wakeup fails it. The two programs in this file and the example have no such limit.

## What's checked at run time
An argument that's out of range is refused. Overflow of a group's totals, and a monotonic clock that goes back past the gate's making, would abort the call and may close the gate, as may running out of memory. Overflow would take 2^63 of the largest reports. A report would abort too if it took a period's admissions below 0, which only a bug could cause.

## Files
To check a change, run `stet prove --thorough` and then `stet test --thorough --scripts`.

| File | What it has |
|-|-|
| SPEC.md | The owner's brief |
| NOTES.md | The rules that must always hold, and the finer ones that this file leaves out |
| budget.stet | One part of a quota, and its debt |
| reserve.stet | One child's reserve |
| account.stet | One group's quota and periods, and which of its parts pays |
| ledger.stet | The tree of groups, admissions and reports |
| harms.stet | Proofs that take several calls |
| workgate.stet | The exports and the clock |
| *.tests | The tests of the module with the same name |
| proofs/found/ | What the prover saved from its longer searches |
| tests/helpers.tests | What the tests of the whole gate share |
| tests/model.tests | The slow model |
| tests/reserves.tests | Worked cases of reserves |
| tests/giving_back.tests | Worked cases of finishing early |
| tests/limits.tests | Worked cases of the limits on quotas and debts |
| hosts/rust/src/ | The crate that programs use, with the gate and the permit in lib.rs |
| hosts/rust/src/waking/ | Sleeping and waking, which its mod.rs explains |
| hosts/rust/tests/ | The crate's tests, with a file for each subject and their helpers in common/ |
| hosts/rust/examples/batch.rs | The example of two teams |
| test/hosts.sh | Builds the library, and runs the Rust tests and the examples |
| slow/waking.sh | Runs the Rust tests optimized, with the timed ones at full length |
