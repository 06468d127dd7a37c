# Notes

## Rules that must always hold
1. A group's usable time is the smallest remaining quota among itself and its ancestors, and a worker is admitted at once exactly when that's above zero.
2. Within a period, no group is admitted past its quota, except by the single unit that crossed it.
3. However many times a worker has to sleep, it wakes each time at the start of the limiting ancestor's next period, never earlier.
4. An overrun is charged once, against the next period of the group and of each ancestor.
5. Removing a group gives nobody any time, and leaves every other group's ancestors as they were.
6. Sleeping workers, however many, hold up no other worker and no admin.
7. A unit that's never reported pays for all the time that it held its permit, and never less than its estimate.
8. Time spent waiting for admission is charged to nobody.

## Other rules
- A group has a name that's unique in its gate, and there can be several groups with no parent.
- Each group has its own period, which never changes. All periods are counted from when the gate was made, so groups with the same period roll over together, and a new group has its whole quota for what's left of the current one.
- A child's quota may be larger than its parent's. The parent still limits it.
- A group with children can't be removed.
- Quota that a period leaves unused is lost.
- The part of a crossing unit that's past the quota is carried on as debt.
- Finishing early gives no refund in the period under way. The unused time only comes off the debt that the group has in the period of the report, and not off an overrun that's reported in that same period.
- A group has one debt, and any of its units' unused time may pay it off.
- If several groups in a chain are spent, the limiting one is the one whose next period starts last.
- An overrun's "next period" is the one after the report. If it's more than that period's quota, the rest is carried on until it's paid.
- An overrun never counts against the period under way, even for a unit that was expected to cost 0.
- A new quota is exactly what the admin gave, and applies at once, to the period under way. Lowering it creates no debt, and raising it pays off carried debt first. Sleepers see it when they wake.
- Debt that a raised quota has paid stays paid when the quota is lowered.
- A quota of 0 pauses a group, and its debt waits too.
- A unit that's expected to cost 0 waits like any other.
- A worker asks with its own group and estimate, sleeps for the gate's wait, asks once after each sleep, and is charged once, for the permit that it gets. A unit costs the same whether or not it slept first.
- No order is promised among sleepers, and no share to a child of a spent parent.
- A sleeper whose group was removed gets an error when it wakes. If a new group has taken that name, the sleeper joins it.
- A running unit of a removed group can still be reported. Its overrun is charged to the ancestors that remain, and its unused time goes to no one.
- A permit that's dropped without a report costs the larger of its estimate and the time that it was held, from admission to the drop, in whole microseconds. Dropping is the same as reporting that cost at that moment, so until then only the estimate is charged.
- A permit that's reported costs what was reported, however long it was held.
