# Reviews

## 2027-01-07, of commit 50c1dea
One bug, in how sleepers are woken. I found none in the accounting.

### What I tried
All of it was from Rust, on a release build and a machine with 4 cores.
- 60,000 random runs of 500 calls, on a clock that I set, against a separate model of NOTES.md. They mixed late reports, dropped permits, pauses, removals and reserves, with amounts up to the largest u64. Every answer agreed.
- Names that are empty, hold a NUL or take 50 MB. Periods of 0, 1 and 2^60. Small stacks, and a permit that's dropped as its thread ends.
- A million siblings with reserves, a chain 200,000 deep, 200,000 gates, and 8 threads that add, run and remove groups at once.
- Crowds of sleepers beside another worker, and the gaps that README.md and NOTES.md name.

### Bug: a crowd of sleepers makes other workers wake late, and lose whole periods
**Input.**
1. Add "crowd", with no parent, a quota of 0 and a period of 1 s. Start 1,000,000 tasks that await `admit("crowd", 1000)`, on an executor with one thread.
2. Add "team", with no parent and 30,000 µs in each 100,000. On a thread of its own, repeat `block_on(gate.admit("team", 30_000))` and `report(30_000)` for 10 s.

**The right answer.** Team is admitted at the start of every period, as it is with no crowd. It shares no ancestor and no executor with the crowd. Rule 6 says that sleeping workers, however many, hold up no other worker, and SPEC.md and rule 3 say that a sleeper wakes at the start of the period.

**What it did.** Team slept through about a fifth of its periods, whose quota is lost. That happens even if it's in a different `Gate`, as it was in each row but the two marked "same gate".

| Sleepers | Their period | Team's period | Team's admissions in 10 s | Its latest wake |
|-|-|-|-|-|
| 0 | | 100 ms | 101 | 0.2 ms late |
| 100,000, same gate | 100 ms | 100 ms | 101 | 24 ms late (median 19) |
| 1,000,000, same gate | 1 s | 100 ms | 81 | 285 ms late |
| 1,000,000 | 1 s | 100 ms | 81 | 292 ms late |
| 0 | | 10 ms | 1,001 | 0.3 ms late |
| 100,000 | 100 ms | 10 ms | 851 | 23 ms late |

Team's quota was 30% of its period in each. It isn't just a busy machine or executor. With the crowd polled once, by wakers that do nothing, team still woke 20 ms late beside 100,000 sleepers, and about 200 ms late beside a million. A plain `thread::sleep` until the same moment was 0.1 ms late.

### For the owner to decide
These follow NOTES.md, but could hurt a user. Periods are 100 ms, unless it says otherwise. "Company" has 50 ms, and so does each of its children, "big" and "small".
1. **A sibling's high estimates can take most of a reserve in every period, at no cost to the sibling.** Small reserves 20 ms, and its one worker's units expect and take 2 ms. Big's one worker takes 3 ms a unit. With estimates of 3 ms, small got 24 ms a period. With 30 ms it got 12, with 45 ms it got 4, and with 50 ms it got 1, while big got its 30. The time comes back 3 ms later, but small is asleep by then, and big is left with no debt.
2. **With one task for each job, careful estimates are still punished.** A team has 30 ms and a backlog of 500 jobs, each of which asks once and takes 2 ms. With estimates of 2 ms, 15 ran in each period. With 10 ms, about 3 did, since everyone who could use the time was asleep. That's the loss that the ticket set out to end.
3. **So are those of units that outlast a period** (the first open question). A team has 1,000 ms in each period, and its units take 150 ms. It got all 1,000 with exact estimates, and 300 with estimates of 500 ms.
4. **Removing a group can stop its siblings for a long time.**
   - Big is admitted a unit that expects 10 s, and reports 1 ms. Small then has 49 ms. If big is removed before the report, small has nothing for 20 s, to pay for work that was never done (the second open question).
   - Big has a reserve of 10 ms that owes 5 s, and small has 40 ms a period. Once big is removed, small has nothing for about 10 s.
5. **Ways past a quota.** One period admitted 100,000 units that expected 0. A job that had hung for 10 periods had cost only its estimate. Raising company's quota to the largest u64, and at once putting it back, wiped out a debt of almost 5 s.
6. **Sleepers miss an admin's changes.** A group with 3 s periods was resumed after 50 ms, and its sleeper slept for the full 3 s. Another sleeper's group was removed and its name reused under a different parent, which then paid for its unit.
7. **An old debt can fall on a team that didn't run it up.** Big overran by 200 ms, and small then reserved the whole quota for 20 periods. When small ended its reserve, it had nothing for 4 periods.

## 2027-01-07, of commit cc3dad8
One more bug in how sleepers are woken. The code hasn't changed since the review above, so its bug is still open.

### What I tried
All of it was from Rust, on a release build, the real clock and a Linux machine with 4 cores. I read the accounting, and found nothing wrong in it.
- A long life: over 2^32 units on one gate, whose charges added up exactly.
- Leaks: millions of refusals, dropped waits, gates, and nested teams with reserves that come and go. Memory stayed flat.
- Threads: 8,000 at once, 200,000 that each run one job, and permits and gates that end on another thread.
- An admin and a running worker beside 100,000 sleepers. Neither waited over 4 ms.
- A reserve beside 200 threads that keep every core busy. Its worker woke late, but about as late as when they all used plain sleeps.
- Workers with a low priority or pinned to a core, a fork, an executor that polls as it's woken, and many siblings with reserves.

### Bug: if the first worker to sleep has a low priority, other workers wake late from then on
**Input.**
1. On a new thread, lower that thread's own priority to nice 19, as a background job might. Use up a group's quota there, so that its `admit` is the first in the process to sleep. Let the thread end, and drop its gate.
2. Start 8 threads that spin, at normal priority, and never call a gate.
3. On a new gate, add "team" with 3,000 µs in each 10,000. At normal priority, repeat `block_on(gate.admit("team", 3_000))` and `report(3_000)` for 10 s.

**The right answer.** Team wakes for every period, as it does if a normal worker happened to sleep before step 1. SPEC.md and rule 3 say that a sleeper wakes at the start of the period, and rule 6 that a sleeper holds up no other worker. This one has ended, and shared no gate with team.

**What it did.** Team slept through whole periods, whose quota is lost, and once woke over a second late. In each pair of rows, only the worker that slept first differs.

| First to sleep | Spinning threads | Team's period | Team's wakes in 10 s | Its latest wake | Runs |
|-|-|-|-|-|-|
| normal | 8 | 10 ms | 1,000 | 9 ms late | 4 |
| nice 19 | 8 | 10 ms | 702 to 968 | 232 ms late | 4 |
| normal | 16 | 100 ms | 100 | 15 ms late | 3 |
| nice 19 | 16 | 100 ms | 95 to 97 | 574 ms late | 3 |
| normal | 8 | 100 ms | 100 | 4 ms late | 1 |
| SCHED_IDLE | 8 | 100 ms | 88 to 95 | 1,206 ms late | 3 |

Team's quota was 30% of its period in each. A plain `thread::sleep` to the same moments, in the same runs, was never over 8 ms late. With no spinning threads, team was on time.

### For the owner to decide
These are in addition to the seven above. Periods are 100 ms.

8. **Many siblings' small, exact units can take half of a reserve.** This follows rule 1, but README.md blames only an "oversized" unit, and advises keeping estimates small. Each team reserves 20 ms, and the reserves add up to the company's quota. "Small" has one worker, with units of 2 ms. Each sibling has four, whose units expect and report 3 ms. Small averaged 20 ms beside 1 sibling, 13 beside 10, and 9 beside 20, where it had about 4 ms in two periods of every three. The siblings all got their 20. Each crosses its own reserve by a little, and those amounts add up. With 100 ms of common time added, small still got only 11.
9. **A small reserve lets a large overrun all but escape the parent's quota.** Company has 50 ms, and each of its ten teams runs one unit that expects 1 ms and takes 1 s. With no reserves, company then has nothing until the 10 s is paid. If each team reserves 1 ms, company has 40 ms in the very next period, which those same teams can use.
10. **A worker with nothing to do can halve its sibling's time.** It asks with an estimate of 30 ms, reports 0 as README.md advises, and asks again. A sibling with units of 2 ms got about 22 ms of the company's 50, and 49 if that estimate was 2 ms. Such a loop also never yields, so it would keep an executor's thread: it ran almost 5 million times in 2 s.
11. **After a fork, a sleeper may never wake.** If any worker had slept before the fork, the child's 100 ms wait on a new gate was still going when I ended it at 10 s. Otherwise it woke on time. README.md doesn't warn of this.
12. **"Any executor will do" has an exception.** If an executor polls a task inside `wake`, that task's work holds up every sleeper in the process. Beside one such worker, with units of 500 ms, a team in another gate was admitted 27 times in 5 s, and not 51.
