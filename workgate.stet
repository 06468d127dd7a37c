// A gate that holds nested groups to their quotas. It tells a worker how long to wait, and the Rust
// crate does the sleeping.

import ./budget { Instant, Micros, Share }
import ./ledger { Decision, Ledger, Refusal, Ticket }

// A call that waits holds a stack, and a process only has room for so many. So nothing here sleeps.
claim never uses Timer
claim never uses tasks

// All of a program's groups.
pub type Gate {
  ledger: Ledger,
  // The monotonic clock's reading when the gate was made, which is when every first period starts.
  origin: Instant,
}
  claim every method { @origin == old @origin }

export fn Gate.new() -> Gate {
  claim last Clock.monotonic_micros returned reading and result.origin == reading

  Gate { ledger: Ledger(), origin: Clock.monotonic_micros() }
}

fn Gate.now(self) -> Instant { Clock.monotonic_micros() - @origin }

// True if this call has read the clock, and `now` is the time from the gate's making until then.
spec fn Gate.is_now(self, now: Int) -> Bool {
  last Clock.monotonic_micros returned reading and now == reading - @origin
}

// Adds a group under `parent`, or at the top if that's none.
export fn Gate.add_group(edit self, name: Str, parent: Str?, share: Share) fails Refusal {
  claim Ledger.add_group.calls.size == 1 and succeeds == (Ledger.add_group returned _)
  claim before Ledger.add_group(_, group, above, its_share) {
    group == name and above == parent and its_share == share
  }

  @ledger.add_group(name, parent, share)
}

// Removes a group that has no children.
export fn Gate.remove_group(edit self, name: Str) fails Refusal {
  claim Ledger.remove_group.calls.size == 1 and succeeds == (Ledger.remove_group returned _)
  claim before Ledger.remove_group(_, group, now) { group == name and (old self).is_now(now) }

  @ledger.remove_group(name, @now())
}

// Changes a group's quota, starting with the period that's under way.
export fn Gate.set_quota(edit self, name: Str, quota_micros: Micros) fails Refusal {
  claim Ledger.set_quota.calls.size == 1 and succeeds == (Ledger.set_quota returned _)
  claim before Ledger.set_quota(_, group, quota, now) {
    group == name and quota == quota_micros and (old self).is_now(now)
  }

  @ledger.set_quota(name, quota_micros, @now())
}

// Sets how much of each of its parent's periods is kept for a group, starting with the next one.
export fn Gate.set_reserve(edit self, name: Str, reserve_micros: Micros) fails Refusal {
  claim Ledger.set_reserve.calls.size == 1 and succeeds == (Ledger.set_reserve returned _)
  claim before Ledger.set_reserve(_, group, size, now) {
    group == name and size == reserve_micros and (old self).is_now(now)
  }

  @ledger.set_reserve(name, reserve_micros, @now())
}

// Returns a group's reserve as it was last set, in microseconds.
export fn Gate.reserve_micros(self, name: Str) -> Micros fails Refusal {
  claim if succeeds {
    last Ledger.reserve_size returned result
  } else {
    Ledger.reserve_size failed _
  }

  claim before Ledger.reserve_size(_, group) { group == name }

  @ledger.reserve_size(name)
}

// Returns the smallest remaining quota among a group and its ancestors, in microseconds.
export fn Gate.usable_micros(self, name: Str) -> Micros fails Refusal {
  claim if succeeds { last Ledger.usable returned result } else { Ledger.usable failed _ }
  claim before Ledger.usable(_, group, now) { group == name and @is_now(now) }

  @ledger.usable(name, @now())
}

// Admits a unit if its group has usable time, or else says how long to wait.
export fn Gate.try_admit(edit self, group: Str, expected_micros: Micros) -> Decision fails Refusal {
  claim Ledger.try_admit.calls.size == 1
  claim if succeeds { last Ledger.try_admit returned result } else { Ledger.try_admit failed _ }
  claim before Ledger.try_admit(_, name, expected, now) {
    name == group and expected == expected_micros and (old self).is_now(now)
  }

  @ledger.try_admit(group, expected_micros, @now())
}

// Reports how long an admitted unit took.
export fn Gate.report(edit self, ticket: Ticket, actual_micros: Micros) fails Refusal {
  claim Ledger.report.calls.size == 1 and succeeds == (Ledger.report returned _)
  claim before Ledger.report(_, reported, actual, now) {
    reported == ticket and actual == actual_micros and (old self).is_now(now)
  }

  @ledger.report(ticket, actual_micros, @now())
}

// Ends a unit that has no report. It costs its estimate, or the time since its admission if that's
// more.
export fn Gate.abandon(edit self, ticket: Ticket) fails Refusal {
  claim Ledger.abandon.calls.size == 1 and succeeds == (Ledger.abandon returned _)
  claim before Ledger.abandon(_, abandoned, now) { abandoned == ticket and (old self).is_now(now) }

  @ledger.abandon(ticket, @now())
}
