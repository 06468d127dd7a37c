# Notes

## Open questions
None.

## Rules that must always hold
1. A group's usable time is the smallest remaining quota among itself and its ancestors, and a worker is admitted at once exactly when that's above zero. A remaining quota is what's left of the parts that could pay for the unit, added together, but never more than the whole quota less the period's admissions. Those are the estimates of the units that this period admitted, less what they've given back.
2. Within a period, no group's admissions go past its quota, except by the single unit that crossed it, however many reserves it has.
3. However many times a worker has to sleep, and for however long, it wakes each time at the start of the limiting ancestor's next period, never earlier.
4. An overrun is charged once, against the next period of the group and of each ancestor.
5. Removing a group gives nobody any time in the period under way, returns no charge, and leaves every other group's ancestors as they were.
6. A unit that's never reported pays for all the time that it held its permit, and never less than its estimate. Time spent waiting for admission is charged to nobody.
7. A unit gives back no more than its estimate less what it reported, only once, and only to the part that paid. So finishing early never moves time between a reserve and the common part within a period.
8. Unless the parent is paused, each of its periods starts with every reserve whole, less only what that reserve's own units owe.
9. Changing or ending a reserve never forgives a debt, or charges one twice.
10. Admission doesn't get slower as more siblings have reserves.
11. Only memory limits how many workers can sleep, and they hold up no other worker and no admin. However many sleep on one group, another group's sleeper wakes at the start of its period.
12. Within a group, those who have waited longest are woken first.
13. How promptly a worker wakes doesn't depend on who slept before it. README.md's limits give the one case that the system leaves.
14. A gate that's made in a forked child works as it does anywhere else, and a fork changes nothing for the parent.

## Other rules
**Groups and quotas**
- A group has a name that's unique in its gate, and there can be several groups with no parent. A group with children can't be removed.
- Each group has its own period, which never changes. All periods are counted from when the gate was made, so groups with the same period roll over together, and a new group has its whole quota for what's left of the current one.
- A new quota changes the common part, and lowering it creates no debt. While a group is paused, the debts of all its parts wait.

**Units and reports**
- A unit that's expected to cost 0 waits like any other.
- Unused time comes off what the part that paid has been charged in the period under way, and never takes that below 0. Each group in the chain goes by its own periods, so a report can be late for one of them and not for another.
- Dropping a permit is the same as reporting its cost at that moment, in whole microseconds. Until then only the estimate is charged.

**Reserves**
- A group with no parent can't be given a reserve, even of 0, and its reserve reads as 0.
- Whether a new quota or a raised reserve is refused goes by the reserves as they were last set, and a removed group's doesn't count. Under a paused parent, a reserve can be kept or lowered, but not raised.
- A reserve pays off debt at its size for the period, even if it has been lowered since and its paused parent is resumed with a quota below that size.
- A reserve ends when the parent's next period starts, even a paused one, if it was last set to 0 or its group was removed. From then on the common part counts as the part that paid for its units, even if the group has a new reserve.
- Until it ends, a removed group's reserve is open to nobody, even a new group of that name. It still pays off its own debt if the parent is resumed.

**Sleepers**
- Groups whose sleepers are due together take turns, starting with the one whose sleeper has waited longest. No order of admission is promised, and no share to a child without a reserve.
- A group's sleepers that are due within 1 ms of each other count as waiting for the same period, so one may wait that long for an older one. A worker that's held up for longer than that, between asking and falling asleep, loses its place for that period.
- A sleeper whose group was removed gets an error when it wakes. If a new group has taken that name, the sleeper joins it.
