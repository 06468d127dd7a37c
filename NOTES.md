# Notes

## Open questions
- **What happens to the groups under one that's removed?** Moving them up would change their chains and lift a limit from them, so removing a group that has children is refused. Remove the children first.
- **Is the part of a crossing unit that went past the quota an overrun too?** It's taken to be, and later periods pay for it. Otherwise a team could take any share it liked by declaring large units.
- **Does a unit that finishes early get a refund?** Not in the current period, which could then admit several units past its quota. The unused time only comes off the debt that the group has in the period of the report, and not off an overrun that's reported in that same period.
- **Should one unit's unused time pay off another's debt?** It does, since a group has just one debt. So an early finish that's reported a period late can cancel another unit's overrun, and a team can save up quota by holding permits and then reporting 0. It still gets no more than its share over time. The alternative is that unused time only cancels the debt that its own unit made.
- **Should a brief raise of a quota wipe out debt?** It does. Raising a quota pays off debt at once, and lowering it again, even in the same period, doesn't bring that back. The alternative is to settle debt only when the period ends, at the quota that it then has.
- **Should an overrun count against the period under way?** The spec says the next one, so a group whose units are expected to cost 0 is admitted without limit until its period ends, and pays later. Its ancestors pay too, which stops its siblings meanwhile.
- **Should sleepers be served in order?** The spec gives no order, so none is promised. Those that wake together are woken longest-waiting first, but each then asks again, a newcomer may get there before them, and the ones that miss out sleep for another period. Under a parent that's spent, no child is promised a share. It helps to give the children the parent's period, and quotas that add up to less than its own, but one child's long unit still stops the others until the parent has paid for it.

## Rules that must always hold
1. A group's usable time is the smallest remaining quota among itself and its ancestors, and a worker is admitted at once exactly when that's above zero.
2. Within a period, no group is admitted past its quota, except by the single unit that crossed it.
3. A sleeping worker wakes at the start of the limiting ancestor's next period, never earlier.
4. An overrun is charged once, against the next period of the group and of each ancestor.
5. Removing a group gives nobody any time, and leaves every other group's ancestors as they were.
6. Sleeping workers, however many, hold up no other worker and no admin.

## Other rules
- A group has a name that's unique in its gate, and there can be several groups with no parent.
- Each group has its own period, which never changes. All periods are counted from when the gate was made, so groups with the same period roll over together, and a new group has its whole quota for what's left of the current one.
- A child's quota may be larger than its parent's. The parent still limits it.
- Quota that a period leaves unused is lost.
- If several groups in a chain are spent, the limiting one is the one whose next period starts last.
- An overrun's "next period" is the one after the report. If it's more than that period's quota, the rest is carried on until it's paid.
- A new quota applies at once, to the period under way. Lowering it creates no debt, and raising it pays off carried debt first. Sleepers see it when they wake.
- A quota of 0 pauses a group, and its debt waits too.
- A unit that's expected to cost 0 waits like any other.
- A sleeper whose group was removed gets an error when it wakes, unless a new group has taken that name.
- A running unit of a removed group can still be reported. Its overrun is charged to the ancestors that remain, and its unused time goes to no one.
