# Notes

## Open questions
None.

## Rules that must always hold
1. A group's usable time is the smallest remaining quota among itself and its ancestors, and a worker is admitted at once exactly when that's above zero. A remaining quota is what's left of the parts that could pay for the unit, added together, but never more than the whole quota less the expected costs admitted against it in this period. A unit that this period admitted counts there, and in rule 2, as its estimate less what it has given back.
2. Within a period, no group is admitted past its quota, except by the single unit that crossed it, however many reserves it has.
3. However many times a worker has to sleep, it wakes each time at the start of the limiting ancestor's next period, never earlier.
4. An overrun is charged once, against the next period of the group and of each ancestor.
5. Removing a group gives nobody any time in the period under way, returns no charge, and leaves every other group's ancestors as they were.
6. Sleeping workers, however many, hold up no other worker and no admin. However many sleep on one group, another group's sleeper wakes at the start of its period.
7. A unit that's never reported pays for all the time that it held its permit, and never less than its estimate.
8. Time spent waiting for admission is charged to nobody.
9. Unless the parent is paused, each of its periods starts with every reserve whole, less only what that reserve's own units owe.
10. Changing or ending a reserve never forgives a debt, or charges one twice.
11. Admission doesn't get slower as more siblings have reserves.
12. A unit gets back no more than its estimate less what it reported, and gets that only once.
13. Time goes back only to the part that paid, so finishing early never moves time between a reserve and the common part within a period.
14. Within a group, those who have waited longest are woken first, and only memory limits how many can sleep.
15. How promptly a worker wakes doesn't depend on who slept before it. README.md gives the one case that the system leaves.
16. A gate that's made in a forked child works as it does anywhere else, and a fork changes nothing for the parent.

## Other rules
- A group has a name that's unique in its gate, and there can be several groups with no parent.
- Each group has its own period, which never changes. All periods are counted from when the gate was made, so groups with the same period roll over together, and a new group has its whole quota for what's left of the current one.
- A child's quota may be larger than its parent's. The parent still limits it.
- A group with children can't be removed.
- Quota that a period leaves unused is lost.
- The part of a crossing unit that's past the quota is carried on as debt, less what's given back in that period.
- A unit that reports less than its estimate gives the difference back at once, at its group and each ancestor. It comes off what the part that paid has been charged in the period under way, debt first, and never takes that below 0. A report of 0 gives back the whole estimate, and a dropped permit gives nothing back.
- The difference also comes off the period's admissions, if this period admitted the unit. Each group in the chain goes by its own periods.
- A late report, of a unit that an earlier period admitted, leaves the period's admissions as they are, and no part ever has more left than its size less what it has admitted in the period. So a late report clears debt, and frees time that went to earlier periods' debts, but makes no room for more than the quota.
- Time that's given back never comes off an overrun that's reported in the same period, and is lost if nobody uses it before the period ends. It goes to the next worker to ask, and wakes no sleeper.
- Each part of a group's quota has its own debt and overruns, and the rules here for a group's apply to each part. The time that any unit gives back to a part may pay off that part's debt.
- If several groups in a chain are spent, the limiting one is the one whose next period starts last.
- An overrun's "next period" is the one after the report. If it's more than that period's quota, the rest is carried on until it's paid.
- An overrun never counts against the period under way, even for a unit that was expected to cost 0.
- A new quota is exactly what the admin gave, and applies at once, to the period under way. Lowering it creates no debt, and raising it pays off carried debt first. Sleepers see it when they wake.
- Debt that a raised quota has paid stays paid when the quota is lowered.
- A quota of 0 pauses a group at once, with all its parts, and their debts wait too. Any other quota is refused if it's below the total of the children's reserves, as last set.
- A unit that's expected to cost 0 waits like any other.
- A worker asks with its own group and estimate, sleeps for the gate's wait, asks once after each sleep, and is charged once, for the permit that it gets. A unit costs the same whether or not it slept first.
- Groups whose sleepers are due together take turns, starting with the one whose sleeper has waited longest. No order of admission is promised, and no share to a child without a reserve.
- A group's sleepers that are due within 1 ms of each other count as waiting for the same period, so one may wait that long for an older one. A worker that's held up for longer than that, between asking and falling asleep, loses its place for that period.
- A sleeper whose group was removed gets an error when it wakes. If a new group has taken that name, the sleeper joins it.
- A running unit of a removed group can still be reported. Its overrun is charged to the ancestors that remain, and it gives nothing back, to them or to anyone.
- A permit that's dropped without a report costs the larger of its estimate and the time that it was held, from admission to the drop, in whole microseconds. Dropping is the same as reporting that cost at that moment, so until then only the estimate is charged.
- A permit that's reported costs what was reported, however long it was held.
- A group's reserve is in microseconds per period of its parent. It starts as 0, which means none, and reads back as it was last set. A change applies from the parent's next period.
- A group with no parent can't be given a reserve, even of 0, and its reserve reads as 0.
- A raise is refused if it would take the siblings' reserves, as last set, past the parent's quota. So under a paused parent, a reserve can be kept or lowered, but not raised. A removed group's reserve doesn't count here, or against a new quota.
- A group's quota is split into parts: each child's reserve, and the common part, which is whatever is left, if anything. A new quota changes the common part. An unused reserve is lost, and never lent.
- Reserves may take the whole quota while the common part is in debt. That debt is kept, and waits until the common part has time again.
- A reserve pays off debt at its size for the period, even if it has been lowered since and its paused parent is resumed with a quota below that size.
- At each ancestor, one part pays for the whole unit: the reserve of the child that the unit comes through, if it has time left, and otherwise the common part. A group's own workers use its common part.
- A report or a dropped permit is settled with the part that paid.
- Every unit that crosses a sibling's reserve or the common part can cut a reserve short in the period that admits it, but never in a later one, and those amounts add up. What such a unit gives back in the same period restores the reserve. A group's own quota, and the ancestors above its parent, still limit it.
- A reserve ends when the parent's next period starts, even a paused one, if it was last set to 0 or its group was removed. Its time and whatever it owes then pass to the common part. So do later reports of its units, even if the group has a new reserve by then: from then on, the common part counts as the part that paid.
- Until it ends, a removed group's reserve is open to nobody, even a new group of that name. It still pays off its own debt if the parent is resumed.
