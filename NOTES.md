# Notes

## Open questions
- Should a reserve pay off debt at its full size in a period whose quota is smaller? That happens if a reserve is lowered, and its paused parent is resumed in the same period with a quota below the old size. For now it does, since a new quota only changes the common part. It's the same as resuming with a larger quota and then lowering it.
- Should reserves be allowed to take the whole quota while the common part is in debt? For now they are. That debt is kept, but nothing pays it until the common part has time again.

## Rules that must always hold
1. A group's usable time is the smallest remaining quota among itself and its ancestors, and a worker is admitted at once exactly when that's above zero. A remaining quota is what's left of the parts that could pay for the unit, added together, but never more than the whole quota less the expected costs admitted against it in this period.
2. Within a period, no group is admitted past its quota, except by the single unit that crossed it, however many reserves it has.
3. However many times a worker has to sleep, it wakes each time at the start of the limiting ancestor's next period, never earlier.
4. An overrun is charged once, against the next period of the group and of each ancestor.
5. Removing a group gives nobody any time in the period under way, returns no charge, and leaves every other group's ancestors as they were.
6. Sleeping workers, however many, hold up no other worker and no admin.
7. A unit that's never reported pays for all the time that it held its permit, and never less than its estimate.
8. Time spent waiting for admission is charged to nobody.
9. Unless the parent is paused, each of its periods starts with every reserve whole, less only what that reserve's own units owe.
10. Changing or ending a reserve never forgives a debt, or charges one twice.
11. Admission doesn't get slower as more siblings have reserves.

## Other rules
- A group has a name that's unique in its gate, and there can be several groups with no parent.
- Each group has its own period, which never changes. All periods are counted from when the gate was made, so groups with the same period roll over together, and a new group has its whole quota for what's left of the current one.
- A child's quota may be larger than its parent's. The parent still limits it.
- A group with children can't be removed.
- Quota that a period leaves unused is lost.
- The part of a crossing unit that's past the quota is carried on as debt.
- Finishing early gives no refund in the period under way. The unused time only comes off the debt that the group has in the period of the report, and not off an overrun that's reported in that same period.
- Each part of a group's quota has its own debt, overruns and unused time, and the rules here for a group's apply to each part. The unused time of any unit that a part paid for may pay off that part's debt.
- If several groups in a chain are spent, the limiting one is the one whose next period starts last.
- An overrun's "next period" is the one after the report. If it's more than that period's quota, the rest is carried on until it's paid.
- An overrun never counts against the period under way, even for a unit that was expected to cost 0.
- A new quota is exactly what the admin gave, and applies at once, to the period under way. Lowering it creates no debt, and raising it pays off carried debt first. Sleepers see it when they wake.
- Debt that a raised quota has paid stays paid when the quota is lowered.
- A quota of 0 pauses a group at once, with all its parts, and their debts wait too. Any other quota is refused if it's below the total of the children's reserves, as last set.
- A unit that's expected to cost 0 waits like any other.
- A worker asks with its own group and estimate, sleeps for the gate's wait, asks once after each sleep, and is charged once, for the permit that it gets. A unit costs the same whether or not it slept first.
- No order is promised among sleepers, and no share to a child without a reserve.
- A sleeper whose group was removed gets an error when it wakes. If a new group has taken that name, the sleeper joins it.
- A running unit of a removed group can still be reported. Its overrun is charged to the ancestors that remain, and its unused time goes to no one.
- A permit that's dropped without a report costs the larger of its estimate and the time that it was held, from admission to the drop, in whole microseconds. Dropping is the same as reporting that cost at that moment, so until then only the estimate is charged.
- A permit that's reported costs what was reported, however long it was held.
- A group's reserve is in microseconds per period of its parent. It starts as 0, which means none, and reads back as it was last set. A change applies from the parent's next period.
- A group with no parent can't be given a reserve, even of 0, and its reserve reads as 0.
- A raise is refused if it would take the siblings' reserves, as last set, past the parent's quota. So under a paused parent, a reserve can be kept or lowered, but not raised. A removed group's reserve doesn't count here, or against a new quota.
- A group's quota is split into parts: each child's reserve, and the common part, which is whatever is left, if anything. A new quota changes the common part. An unused reserve is lost, and never lent.
- At each ancestor, one part pays for the whole unit: the reserve of the child that the unit comes through, if it has time left, and otherwise the common part. A group's own workers use its common part.
- A report or a dropped permit is settled with the part that paid.
- A sibling's oversized unit can cut a reserve short in the period that admits it, but never in a later one. A group's own quota, and the ancestors above its parent, still limit it.
- A reserve ends when the parent's next period starts, even a paused one, if it was last set to 0 or its group was removed. Its time and whatever it owes then pass to the common part. So do later reports of its units, even if the group has a new reserve by then.
- Until it ends, a removed group's reserve is open to nobody, even a new group of that name. It still pays off its own debt if the parent is resumed.
