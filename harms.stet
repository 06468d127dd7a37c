// Harms that must never happen, each proved of several calls of the real functions.

part of ledger

// An account is only brought up to date when it's used. How often that happens makes no difference,
// so an idle group isn't let off its debt, and a busy one doesn't pay twice.
pub proof fn idle_and_busy_groups_owe_the_same(account: Account, between: Instant, now: Instant) {
  require between <= now

  claim identical(account.as_of(between).as_of(now), account.as_of(now))
}

// While the ledger is left alone, a worker never sleeps through time that it could have used.
pub fn a_wait_is_never_too_long(
  take ledger: Ledger,
  name: Str,
  expected: Micros,
  now: Instant,
  later: Instant,
) -> Bool {
  claim succeeds and result

  decision = ledger.try_admit(name, expected, now) catch _ { return true }
  :wait(wait) = decision else return true
  if later < now or later - now >= Int(wait) { return true }

  // The group that set the wait is still in the same period, so it's still spent.
  chain = ledger.chain(ledger.find(name))
  for at, id in chain {
    invariant every seen in 0..at {
      not (ledger.is_spent(chain, seen, now)
        and wait == ledger.groups.at(chain[seen]).account.time_to_next_period(now))
    }

    if ledger.remaining(chain, at, now) == 0
        and ledger.groups.at(id).account.time_to_next_period(now) == wait {
      return ledger.remaining(chain, at, later) == 0 and ledger.usable(name, later) == 0
    }
  }

  false
}

// Removing a group changes no other group's chain of ancestors, or its usable time at any moment.
pub fn a_removal_changes_no_other_group(
  before: Ledger,
  removed: Str,
  other: Str,
  now: Instant,
) -> Bool {
  claim succeeds and result

  if other == removed { return true }
  group = before.groups.find(other) else return true
  var after = copy before
  after.remove_group(removed, now) catch _ { return true }

  chain = before.chain(group)
  chain_after = after.chain(group)
  for at, id in chain {
    invariant at <= chain_after.size and chain_after.get(at) == chain.get(at)
    invariant every i in 0..at { chain_after[i] == chain[i] }
    invariant every done in 0..at {
      after.remaining(chain, done, now) == before.remaining(chain, done, now)
    }

    if chain_after[at] != id
        or after.remaining(chain, at, now) != before.remaining(chain, at, now) {
      return false
    }
  }

  chain_after == chain and after.usable(other, now) == before.usable(other, now)
}

// A unit that's never reported pays for all the time from its admission, and no less than its
// estimate. It pays no more than that, however long it had waited. That holds for each `payer` in
// its group's chain.
pub fn an_abandoned_unit_pays_for_its_time_and_not_its_wait(
  before: Ledger,
  name: Str,
  payer: Str,
  expected: Micros,
  told_to_wait: Instant?,
  admitted: Instant,
  abandoned: Instant,
) -> Bool {
  claim succeeds and result

  group = before.groups.find(name) else return true
  id = before.groups.find(payer) else return true
  if not before.chain(group).has(id) { return true }

  var ledger = copy before
  if told_to_wait is some(time) and ledger.try_admit(name, expected, time) is not :wait(_) {
    return true
  }

  :admitted(ticket) = ledger.try_admit(name, expected, admitted) else return true
  was = before.account(id, admitted).common
  running = ledger.groups.at(id).account.common
  paid_at_once = (running.debt + running.used) - (was.debt + was.used)

  overrun_before = ledger.account(id, abandoned).common.overrun
  ledger.abandon(ticket, abandoned)
  paid_later = ledger.groups.at(id).account.common.overrun - overrun_before

  paid_at_once + paid_later == max(i128(expected), i128(abandoned - admitted))
}
