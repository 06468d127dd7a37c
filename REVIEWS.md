# Reviews

## 2027-01-07, of commit 50c1dea
One bug, in how sleepers are woken. I found none in the accounting.

### What I tried
All of it was from Rust, on a release build and a machine with 4 cores.
- 60,000 random runs of 500 calls, on a clock that I set, against a separate model of NOTES.md. They mixed late reports, dropped permits, pauses, removals and reserves, with amounts up to the largest u64. Every answer agreed.
- Names that are empty, hold a NUL or take 50 MB. Periods of 0, 1 and 2^60. Small stacks, and a permit that's dropped as its thread ends.
- A million siblings with reserves, a chain 200,000 deep, 200,000 gates, and 8 threads that add, run and remove groups at once.
- Crowds of sleepers beside another worker, and the gaps that README.md and NOTES.md name.

### Bug: a crowd of sleepers makes other workers wake late, and lose whole periods
**Input.**
1. Add "crowd", with no parent, a quota of 0 and a period of 1 s. Start 1,000,000 tasks that await `admit("crowd", 1000)`, on an executor with one thread.
2. Add "team", with no parent and 30,000 µs in each 100,000. On a thread of its own, repeat `block_on(gate.admit("team", 30_000))` and `report(30_000)` for 10 s.

**The right answer.** Team is admitted at the start of every period, as it is with no crowd. It shares no ancestor and no executor with the crowd. Rule 6 says that sleeping workers, however many, hold up no other worker, and SPEC.md and rule 3 say that a sleeper wakes at the start of the period.

**What it did.** Team slept through about a fifth of its periods, whose quota is lost. That happens even if it's in a different `Gate`, as it was in each row but the two marked "same gate".

| Sleepers | Their period | Team's period | Team's admissions in 10 s | Its latest wake |
|-|-|-|-|-|
| 0 | | 100 ms | 101 | 0.2 ms late |
| 100,000, same gate | 100 ms | 100 ms | 101 | 24 ms late (median 19) |
| 1,000,000, same gate | 1 s | 100 ms | 81 | 285 ms late |
| 1,000,000 | 1 s | 100 ms | 81 | 292 ms late |
| 0 | | 10 ms | 1,001 | 0.3 ms late |
| 100,000 | 100 ms | 10 ms | 851 | 23 ms late |

Team's quota was 30% of its period in each. It isn't just a busy machine or executor. With the crowd polled once, by wakers that do nothing, team still woke 20 ms late beside 100,000 sleepers, and about 200 ms late beside a million. A plain `thread::sleep` until the same moment was 0.1 ms late.

### For the owner to decide
These follow NOTES.md, but could hurt a user. Periods are 100 ms, unless it says otherwise. "Company" has 50 ms, and so does each of its children, "big" and "small".
1. **A sibling's high estimates can take most of a reserve in every period, at no cost to the sibling.** Small reserves 20 ms, and its one worker's units expect and take 2 ms. Big's one worker takes 3 ms a unit. With estimates of 3 ms, small got 24 ms a period. With 30 ms it got 12, with 45 ms it got 4, and with 50 ms it got 1, while big got its 30. The time comes back 3 ms later, but small is asleep by then, and big is left with no debt.
2. **With one task for each job, careful estimates are still punished.** A team has 30 ms and a backlog of 500 jobs, each of which asks once and takes 2 ms. With estimates of 2 ms, 15 ran in each period. With 10 ms, about 3 did, since everyone who could use the time was asleep. That's the loss that the ticket set out to end.
3. **So are those of units that outlast a period** (the first open question). A team has 1,000 ms in each period, and its units take 150 ms. It got all 1,000 with exact estimates, and 300 with estimates of 500 ms.
4. **Removing a group can stop its siblings for a long time.**
   - Big is admitted a unit that expects 10 s, and reports 1 ms. Small then has 49 ms. If big is removed before the report, small has nothing for 20 s, to pay for work that was never done (the second open question).
   - Big has a reserve of 10 ms that owes 5 s, and small has 40 ms a period. Once big is removed, small has nothing for about 10 s.
5. **Ways past a quota.** One period admitted 100,000 units that expected 0. A job that had hung for 10 periods had cost only its estimate. Raising company's quota to the largest u64, and at once putting it back, wiped out a debt of almost 5 s.
6. **Sleepers miss an admin's changes.** A group with 3 s periods was resumed after 50 ms, and its sleeper slept for the full 3 s. Another sleeper's group was removed and its name reused under a different parent, which then paid for its unit.
7. **An old debt can fall on a team that didn't run it up.** Big overran by 200 ms, and small then reserved the whole quota for 20 periods. When small ended its reserve, it had nothing for 4 periods.
