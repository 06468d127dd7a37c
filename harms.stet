// Harms that must never happen, each proved of several calls of the real functions.
//
// A claim can't make a call that edits its argument. So a rule about such calls is a function that
// makes them, for any arguments, and claims to return true. It returns early in the cases that the
// rule isn't about, and its last expression is the rule. Each returns a `ProofOnly<Bool>`, which
// lets the rule use spec functions. A rule that needs no edits is a `proof fn`. Nothing here runs.

part of ledger

// An account is only brought up to date when it's used. How often that happens makes no difference,
// so an idle group isn't let off its debt, and a busy one doesn't pay twice.
pub proof fn idle_and_busy_groups_owe_the_same(account: Account, between: Instant, now: Instant) {
  require between <= now

  claim identical(account.as_of(between).as_of(now), account.as_of(now))
}

// While the ledger is left alone, a worker never sleeps through time that it could have used.
pub fn a_wait_is_never_too_long(
  take ledger: Ledger,
  name: Str,
  expected: Micros,
  now: Instant,
  later: Instant,
) -> ProofOnly<Bool> {
  claim succeeds and result

  decision = ledger.try_admit(name, expected, now) catch _ { return proof_only(true) }
  :wait(wait) = decision else return proof_only(true)
  if later < now or later - now >= Int(wait) { return proof_only(true) }

  chain = ledger.chain(ledger.find(name))
  usable = ledger.usable(name, later)

  // A group whose next period starts as the wait ends is still in the same one.
  prove every id in chain {
    account = ledger.groups.at(id).account
    wait != account.time_to_next_period(now) or identical(account.as_of(later), account.as_of(now))
  } by {
    a_period_does_not_reopen_by_itself(ledger.groups.at(id).account, now, later)
  }

  spec limiting_group_stays_spent = every at in 0..chain.size {
    if ledger.is_spent(chain, at, now)
        and wait == ledger.groups.at(chain[at]).account.time_to_next_period(now) {
      ledger.is_spent(chain, at, later)
    }
  }

  proof_only(limiting_group_stays_spent and usable == 0)
}

proof fn a_period_does_not_reopen_by_itself(account: Account, now: Instant, later: Instant) {
  claim if now <= later < now + account.time_to_next_period(now) {
    identical(account.as_of(later), account.as_of(now))
  }
}

// Removing a group changes no other group's chain of ancestors. Nor does it change their usable
// time, except as the removed group's reserve passes to the common part.
pub fn a_removal_changes_no_other_group(
  before: Ledger,
  removed: Str,
  other: Str,
  removed_at: Instant,
  now: Instant,
) -> ProofOnly<Bool> {
  claim succeeds and result

  if other == removed { return proof_only(true) }
  group = before.groups.find(other) else return proof_only(true)
  var after = copy before
  after.remove_group(removed, removed_at) catch _ { return proof_only(true) }

  gone = before.find(removed)
  spec keeps_time = if before.parents.owner_of(gone) is some(parent) {
    passes_nothing_on(before.groups.at(parent).account, as_child(gone), removed_at, now)
  } else {
    true
  }

  // The loop only leads the prover along the chain, one group at a time.
  chain = before.chain(group)
  chain_after = after.chain(group)
  for at, id in chain {
    invariant at <= chain_after.size and chain_after.get(at) == chain.get(at)
    invariant every done in 0..at {
      if keeps_time {
        after.remaining(chain, done, now) == before.remaining(chain, done, now)
      }
    }

    proof passing_nothing_on_changes_nothing(
      before.groups.at(id).account,
      after.groups.at(id).account,
      as_child(gone),
      child_below(chain, at),
      removed_at,
      now,
    )
  }

  usable = after.usable(other, now)
  was_usable = before.usable(other, now)
  proof_only(chain_after == chain and if keeps_time { usable == was_usable })
}

// True if removing a child can have passed no time or debt to its parent's common part by `now`.
spec fn passes_nothing_on(
  account: Account,
  gone: Child,
  removed_at: Instant,
  now: Instant,
) -> Bool {
  // A group that never had a reserve leaves its parent's account untouched.
  if not account.has_had_reserve(gone) { return true }

  // A reserve passes nothing on until the parent's period ends.
  if now / Int(account.period) == removed_at / Int(account.period) { return true }

  // One that had already ended has nothing more to pass on. The removal still brings the account
  // up to date, so this says nothing of earlier periods.
  reserve = account.as_of(removed_at).reserve(gone)
  reserve.size == 0 and reserve.next_size == 0 and removed_at <= now
}

proof fn passing_nothing_on_changes_nothing(
  before: Account,
  after: Account,
  gone: Child,
  child: Child?,
  removed_at: Instant,
  now: Instant,
) {
  claim if after.has_closed(gone, before, removed_at)
      and passes_nothing_on(before, gone, removed_at, now)
      and child != gone {
    after.as_of(now).left(child) == before.as_of(now).left(child)
  }

  idle_and_busy_groups_owe_the_same(before, min(removed_at, now), now)
}

// A unit that's never reported pays for all the time from its admission, and no less than its
// estimate. It pays no more than that, however long it had waited. That holds at each position in
// its group's chain.
pub fn an_abandoned_unit_pays_for_its_time_and_not_its_wait(
  before: Ledger,
  name: Str,
  at: Int,
  expected: Micros,
  told_to_wait: Instant?,
  admitted: Instant,
  abandoned: Instant,
) -> ProofOnly<Bool> {
  claim succeeds and result

  group = before.groups.find(name) else return proof_only(true)
  chain = before.chain(group)
  id = chain.get(at) else return proof_only(true)
  child = child_below(chain, at)

  // The worker may be told to wait first. It's then admitted, and later abandons its unit.
  var running = copy before
  if told_to_wait is some(time) and running.try_admit(name, expected, time) is not :wait(_) {
    return proof_only(true)
  }

  :admitted(ticket) = running.try_admit(name, expected, admitted) else return proof_only(true)
  var after = copy running
  after.abandon(ticket, abandoned)

  // These are the group's account before and after each of those two calls.
  spec uncharged = before.groups.at(id).account.as_of(admitted)
  spec charged = running.groups.at(id).account
  spec unsettled = charged.as_of(abandoned)
  spec settled = after.groups.at(id).account
  spec paid_at_once = charges_of_payers(charged, child) - charges_of_payers(uncharged, child)
  spec paid_later = overruns_of_payers(settled, child) - overruns_of_payers(unsettled, child)

  // Admission charges the estimate.
  prove paid_at_once == expected

  // Abandoning settles the unit at this group, which makes the rest of its time an overrun.
  prove paid_later == max(abandoned - admitted - expected, 0) by {
    if running.unit(ticket) is some(unit) {
      cost = unit.cost_if_abandoned(abandoned)
      payer = payer_at(unit.payers, at)
      prove after.has_settled_group(at, unit, cost, running, abandoned)
      settling_adds_just_the_overrun(unsettled, settled, child, payer, expected, cost, admitted)
    }
  }

  proof_only(paid_at_once + paid_later == max(expected, abandoned - admitted))
}

// Returns the total charged to the parts that could pay for a unit that comes through `child`.
spec fn charges_of_payers(account: Account, child: Child?) -> Int {
  in_reserve = if child is some(owner) { account.reserve(owner).budget.charged() } else { 0 }
  account.common.charged() + in_reserve
}

// Returns the total of the overruns that have been reported to those parts in this period.
spec fn overruns_of_payers(account: Account, child: Child?) -> Int {
  in_reserve = if child is some(owner) { account.reserve(owner).budget.overrun } else { 0 }
  account.common.overrun + in_reserve
}

proof fn settling_adds_just_the_overrun(
  before: Account,
  after: Account,
  child: Child?,
  payer: Payer,
  expected: Micros,
  actual: Micros,
  admitted: Instant,
) {
  claim if after.has_settled_part(child, payer, expected, actual, admitted, before) {
    overruns_of_payers(after, child)
      == overruns_of_payers(before, child) + max(actual - expected, 0)
  }
}

// At each group in a unit's chain, a report takes no time from anyone, and gives nobody more than
// the unit's estimate less what it took. A second report is refused, and changes nothing.
pub fn a_unit_gives_back_no_more_than_it_left_and_only_once(
  before: Ledger,
  ticket: Ticket,
  at: Int,
  asker: Child?,
  actual: Micros,
  again: Micros,
  now: Instant,
  later: Instant,
) -> ProofOnly<Bool> {
  claim succeeds and result

  unit = before.unit(ticket) else return proof_only(true)
  id = unit.chain.get(at) else return proof_only(true)
  if not before.groups.has(id) { return proof_only(true) }

  var ledger = copy before
  ledger.report(ticket, actual, now)
  var is_refused = false
  ledger.report(ticket, again, later) catch _ { is_refused = true }

  left = ledger.groups.at(id).account.remaining(asker, now)
  spec gain = left - before.groups.at(id).account.remaining(asker, now)
  proof_only(is_refused and 0 <= gain <= max(unit.expected - actual, 0))
}

// A unit that finishes early, in the period that admitted it, leaves every part charged as it would
// have been with an exact estimate. So no time has moved between the common part and any reserve.
pub fn finishing_early_costs_each_part_what_an_exact_estimate_would(
  before: Account,
  child: Child?,
  any_child: Child,
  expected: Micros,
  actual: Micros,
  admitted: Instant,
  reported: Instant,
) -> ProofOnly<Bool> {
  claim succeeds and result

  var exact = before.as_of(admitted)
  if actual > expected
      or exact.remaining(child, admitted) == 0
      or admitted / Int(exact.period) != exact.common.period_number
      or reported / Int(exact.period) != exact.common.period_number {
    return proof_only(true)
  }

  var early = copy exact
  _ = exact.charge(child, actual)
  payer = early.charge(child, expected)
  early.catch_up(reported)
  early.report(child, payer, expected, actual, admitted)

  proof_only(
    early.admitted == exact.admitted
      and identical(early.common, exact.common)
      and identical(early.reserve(any_child), exact.reserve(any_child)),
  )
}

// A late report makes no room for more than the quota, in the whole group or in any of its parts.
pub fn a_late_report_never_reopens_what_this_period_admitted(
  before: Account,
  child: Child?,
  payer: Payer,
  asker: Child,
  expected: Micros,
  actual: Micros,
  admitted: Instant,
) -> ProofOnly<Bool> {
  claim succeeds and result

  if admitted / Int(before.period) >= before.common.period_number { return proof_only(true) }

  var after = copy before
  after.report(child, payer, expected, actual, admitted)

  spec reserve = before.reserve(asker)
  spec in_common = max(before.common.quota - before.common.admitted, 0)
  spec in_reserve = max(reserve.size - reserve.budget.admitted, 0)
  proof_only(
    after.left(none) <= in_common
      and after.left(asker) <= in_common + in_reserve
      and after.left(asker) <= max(before.quota - before.admitted, 0),
  )
}

// Unless its parent is paused, each period starts with a group's reserve whole, less what the
// reserve itself owes. That's so whatever the common part and the other reserves owe.
pub fn a_period_starts_with_each_reserve_whole(
  ledger: Ledger,
  name: Str,
  now: Instant,
) -> ProofOnly<Bool> {
  claim succeeds and result

  group = ledger.groups.find(name) else return proof_only(true)
  parent = ledger.parents.owner_of(group) else return proof_only(true)
  account = ledger.groups.at(parent).account
  size = ledger.reserve_size(name)
  usable = ledger.remaining([group, parent], 1, now)

  // Nothing has used the parent yet in this period, and any periods in between were idle.
  spec idle_periods = now / Int(account.period) - account.common.period_number - 1
  spec owed = max(account.reserve(as_child(group)).budget.owed_spec() - idle_periods * size, 0)
  proof_only(account.quota == 0 or idle_periods < 0 or usable >= size - owed)
}

// Whether a reserve is kept, resized, set to 0 or closed by a removal, the next period starts
// owing the same. The debt stays with the reserve unless that has ended, and no sibling's changes.
pub fn a_changed_reserve_leaves_the_same_debt(
  before: Account,
  child: Child,
  sibling: Child,
  change: ReserveChange,
  now: Instant,
  later: Instant,
) -> ProofOnly<Bool> {
  claim succeeds and result

  current = before.as_of(now)
  if later / Int(current.period) != current.common.period_number + 1 { return proof_only(true) }

  var after = copy current
  match change {
    :resize(size) => if after.allows_reserve(child, size) { after.set_reserve(child, size) }
    :remove => after.remove_child(child, now)
  }

  next = after.as_of(later)
  unchanged = current.as_of(later)
  spec reserve = next.reserve(child)
  spec is_same_total = next.common.charged() + reserve.budget.charged()
    == unchanged.common.charged() + unchanged.reserve(child).budget.charged()
  spec is_kept =
    reserve.size == 0 or reserve.budget.charged() == current.reserve(child).budget.owed_spec()
  spec spares_sibling =
    sibling == child or identical(next.reserve(sibling), unchanged.reserve(sibling))

  // The next period starts with all that these parts owed, however the change has divided it.
  prove owed_with(after, child) == owed_with(current, child) by { cases change }
  proof the_next_period_is_charged_what_is_owed(after, child, later)
  proof the_next_period_is_charged_what_is_owed(current, child, later)
  prove is_same_total
  prove is_kept
  prove spares_sibling
  proof_only(is_same_total and is_kept and spares_sibling)
}

pub type ReserveChange = resize(Micros) | remove

// Returns what the common part and one child's reserve will owe between them as the period ends.
spec fn owed_with(account: Account, child: Child) -> Int {
  reserve = account.reserve(child)
  kept = if reserve.next_size > 0 { reserve.budget.owed_spec() } else { 0 }
  account.common.owed_spec() + account.owed_by_ending + account.owed_by_removed + kept
}

proof fn the_next_period_is_charged_what_is_owed(account: Account, child: Child, later: Instant) {
  spec next = account.as_of(later)

  claim if later / Int(account.period) == account.common.period_number + 1 {
    next.common.charged() + next.reserve(child).budget.charged() == owed_with(account, child)
  }
}
