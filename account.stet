// One group's quota, split into parts: each child's reserve, and the common part that's left.
// A reserve is brought up to date when it's next used, so only pausing and resuming visit them all.

import ./budget { Budget, Instant, Micros, Period, PeriodNumber, Share, Total }
import ./reserve { Reserve }

// Tells one of a group's children from any other that it has ever had.
pub type Child = distinct u64

// The part that paid for a unit. A reserve is known by its `began_after`, in case it ends and the
// child is given another.
pub type Payer = common | reserve(PeriodNumber)

// What one group has spent and owes, in its common part and in each child's reserve.
//
// A reserve that ends passes its debt to the common part as the next period starts. Starting a
// period mustn't visit every reserve, so the `owed_by_` totals keep that debt ready. The `where`
// makes their sum overflow as it's stored, if ever, and not when a later period is read.
pub type Account {
  pub readonly quota: Micros,
  pub readonly period: Period,
  // Its period is the one that the whole account describes, and only moves when that's next used.
  pub readonly common: Budget,
  // The expected costs of the units that this period has admitted, whichever part paid, less what
  // they've given back.
  pub readonly admitted: Total = 0,
  reserves: Map<Child, Reserve> = Map(),
  // The total of the reserves in this period, and as last set.
  pub readonly reserved: Micros = 0,
  pub readonly next_reserved: Micros = 0,
  // What's owed by the reserves that were last set to 0. They're still in `reserves`, and can be
  // used or set again until the period ends, so this follows each change to one.
  pub readonly owed_by_ending: Total = 0,
  // What's owed by the reserves of the children that were removed in this period. Those leave
  // `reserves` at once, so that they take no memory, and only this total is kept.
  pub readonly owed_by_removed: Total = 0,
  // What that total becomes if a pause ends in this period. Each reserve would pay as much as its
  // own size has room for, which a total can't tell, so this is worked out as each is removed.
  pub readonly owed_by_removed_if_resumed: Total = 0,
} where common.debt + common.overrun <= i128.max_value() - owed_by_ending - owed_by_removed
  claim @owed_by_ending
    == @reserves.values().sum(reserve => reserve.passed_on_spec(@common.period_number))
  claim @next_reserved == @reserves.values().sum(reserve => reserve.next_size)
  claim @quota == 0 or @next_reserved <= @quota
  claim @common.quota == max(@quota - @reserved, 0)
  claim every _, reserve in @reserves { reserve.fits(@common.period_number, @quota, @reserved) }
  claim @quota == 0 or @owed_by_removed == @owed_by_removed_if_resumed
  // With no reserves, the common part is the whole account.
  claim @reserved > 0 or @admitted == @common.admitted

pub fn Account.new(share: Share) -> Account {
  claim result.quota == share.quota_micros and result.period == share.period_micros
  claim identical(result.common, Budget(share.quota_micros))
  claim result.admitted == 0 and result.reserved == 0 and result.next_reserved == 0
  claim result.owed_by_ending == 0 and result.owed_by_removed == 0

  Account {
    quota: share.quota_micros,
    period: share.period_micros,
    common: Budget(share.quota_micros),
  }
}

// Returns how long it is from `now` until the next period starts.
pub fn Account.time_to_next_period(self, now: Instant) -> Period {
  claim result <= @period and (now + result) % @period == 0

  @period - u64(now) % @period
}

fn common_quota(quota: Micros, reserved: Micros) -> Micros {
  if reserved < quota { quota - reserved } else { 0 }
}

fn Account.period_number_at(self, now: Instant) -> PeriodNumber {
  max(now / Int(@period), @common.period_number)
}

fn Account.common_in(self, period_number: PeriodNumber) -> Budget {
  @common.in_period(
    period_number,
    common_quota(@quota, @next_reserved),
    @owed_by_ending + @owed_by_removed,
  )
}

fn Account.reserve_in(self, child: Child, period_number: PeriodNumber) -> Reserve {
  (@reserves.get(child) else Reserve()).in_period(period_number, @quota == 0)
}

// Returns a child's reserve as it stands in the account's period. Its size is 0 if there's none.
pub fn Account.reserve(self, child: Child) -> Reserve { @reserve_in(child, @common.period_number) }

// Stores a reserve that's up to date, and keeps the totals in step.
fn Account.put(edit self, child: Child, reserve: Reserve) {
  proved require reserve.budget.period_number == @common.period_number
  proved require reserve.fits(@common.period_number, @quota, @reserved)
  proved require @quota == 0 or @next_reserved - @next_size(child) + reserve.next_size <= @quota
  claim identical(@reserve(child), reserve) and @keeps_all_but(child, old self)
  claim identical(@common, old @common) and @admitted == old @admitted
  claim @next_reserved == old @next_reserved - (old self).next_size(child) + reserve.next_size

  was = @reserves.put(child, reserve) else Reserve()
  @next_reserved = @next_reserved - was.next_size + reserve.next_size
  @owed_by_ending += reserve.passed_on(@common.period_number) - was.passed_on(@common.period_number)
}

// True if the quota, and every reserve but that of `child`, are as they were in this same period.
spec fn Account.keeps_all_but(self, child: Child?, was: Account) -> Bool {
  @quota == was.quota
    and @period == was.period
    and @reserved == was.reserved
    and @owed_by_removed == was.owed_by_removed
    and @owed_by_removed_if_resumed == was.owed_by_removed_if_resumed
    and @keeps_other_reserves(child, was)
}

spec fn Account.keeps_other_reserves(self, child: Child?, was: Account) -> Bool {
  every other: Child {
    other == child or identical(@reserve(other), was.reserve(other))
  }
}

// True if only the common part's budget and the period's admissions can have changed.
spec fn Account.only_touches_common(self, was: Account) -> Bool {
  @keeps_all_but(none, was) and @next_reserved == was.next_reserved
}

// True if only this reserve's budget and the period's admissions can have changed.
spec fn Account.only_touches_reserve(self, child: Child, was: Account) -> Bool {
  @keeps_all_but(child, was)
    and @next_reserved == was.next_reserved
    and identical(@common, was.common)
    and @reserve(child).is_same_share(was.reserve(child))
}

// Settles any periods that have ended since the account was used.
pub fn Account.catch_up(edit self, now: Instant) {
  period_number = @period_number_at(now)
  if period_number == @common.period_number { return }

  @common = @common_in(period_number)
  @admitted = 0
  @reserved = @next_reserved
  @owed_by_ending = 0
  @owed_by_removed = 0
  @owed_by_removed_if_resumed = 0
}

// Returns the account as it stands at `now`. It makes a copy, so it's only for claims.
pub fn Account.as_of(self, now: Instant) -> Account {
  spec period_number = now / Int(@period)

  claim result.quota == @quota and result.period == @period
  claim result.next_reserved == @next_reserved
  claim if period_number <= @common.period_number { identical(result, self) }
  claim if period_number > @common.period_number {
    result.admitted == 0
      and result.reserved == @next_reserved
      and result.owed_by_ending == 0
      and result.owed_by_removed == 0
      and identical(
        result.common,
        @common.in_period(period_number, result.common.quota, @owed_by_ending + @owed_by_removed),
      )
  }

  claim every child: Child {
    identical(result.reserve(child), @reserve(child).in_period(period_number, @quota == 0))
  }

  var account = copy self
  account.catch_up(now)
  account
}

// The remaining quota for a unit that comes through `child`, or is the group's own if that's none.
pub spec fn Account.left(self, child: Child?) -> Int {
  in_reserve = if child is some(owner) { @reserve(owner).budget.remaining() } else { 0 }
  min(@common.remaining() + in_reserve, max(@quota - @admitted, 0))
}

pub fn Account.remaining(self, child: Child?, now: Instant) -> Micros {
  claim result == @as_of(now).left(child)
  claim if @as_of(now).reserved == 0 {
    result == max(@quota - max(@as_of(now).common.charged(), @as_of(now).admitted), 0)
  }

  period_number = @period_number_at(now)
  in_common = @common_in(period_number).remaining()
  if @reserved == 0 and @next_reserved == 0 { return in_common }

  var in_parts = i128(in_common)
  if child is some(owner) {
    in_parts += @reserve_in(owner, period_number).budget.remaining()
  }

  admitted = if period_number == @common.period_number { @admitted } else { 0 }
  u64(min(in_parts, max(i128(@quota) - admitted, 0)))
}

// Charges the whole of an admitted unit to one part.
pub fn Account.charge(edit self, child: Child?, expected: Micros) -> Payer {
  proved require @left(child) > 0
  claim @has_charged_part(child, expected, result, old self)

  // Without this unit, the period's admissions are still below the quota.
  claim @admitted - expected < @quota

  if @reserved > 0 and child is some(owner) {
    var reserve = @reserve(owner)
    if reserve.budget.remaining() > 0 {
      reserve.charge(expected)
      @put(owner, reserve)
      @admitted += expected
      return :reserve(reserve.began_after)
    }
  }

  @common.charge(expected)
  @admitted += expected
  :common
}

// True if the right part has been charged `expected` more than it `was`, and nothing else has.
pub spec fn Account.has_charged_part(
  self,
  child: Child?,
  expected: Micros,
  payer: Payer,
  was: Account,
) -> Bool {
  @admitted == was.admitted + expected
    and if child is some(owner) and was.reserve(owner).budget.remaining() > 0 {
      payer == :reserve(was.reserve(owner).began_after)
        and @reserve(owner).budget.is_charged(expected, was.reserve(owner).budget)
        and @only_touches_reserve(owner, was)
    } else {
      payer == :common and @common.is_charged(expected, was.common) and @only_touches_common(was)
    }
}

// True if `payer` is the reserve that the child has now.
fn Account.is_paying(self, child: Child, payer: Payer) -> Bool {
  claim result == (payer == :reserve(@reserve(child).began_after) and @reserve(child).size > 0)

  payer is :reserve(number) and @reserve(child).size > 0 and @reserve(child).began_after == number
}

// Settles what a unit really took with the part that paid. If that was a reserve that has ended, or
// whose child has been removed, the common part settles it.
pub fn Account.report(
  edit self,
  child: Child?,
  payer: Payer,
  expected: Micros,
  actual: Micros,
  admitted_at: Instant,
) {
  claim @has_settled_part(child, payer, expected, actual, admitted_at, old self)

  is_late = admitted_at / Int(@period) != @common.period_number
  if child is some(owner) and @is_paying(owner, payer) {
    var reserve = @reserve(owner)
    reserve.report(expected, actual, is_late)
    @put(owner, reserve)
  } else {
    @common.report(expected, actual, is_late)
  }

  if actual < expected and not is_late { @admitted -= expected - actual }
}

// True if just one part has changed since it `was`, by settling the unit. The unused time comes off
// the period's admissions too, but only if the unit was one of them.
pub spec fn Account.has_settled_part(
  self,
  child: Child?,
  payer: Payer,
  expected: Micros,
  actual: Micros,
  admitted_at: Instant,
  was: Account,
) -> Bool {
  is_late = admitted_at / Int(was.period) != was.common.period_number
  @admitted == was.admitted - (if is_late { 0 } else { max(expected - actual, 0) })
    and if child is some(owner) and was.is_paying(owner, payer) {
      @reserve(owner).budget.is_settled(expected, actual, is_late, was.reserve(owner).budget)
        and @only_touches_reserve(owner, was)
    } else {
      @common.is_settled(expected, actual, is_late, was.common) and @only_touches_common(was)
    }
}

pub fn Account.allows_quota(self, quota: Micros) -> Bool { quota == 0 or quota >= @next_reserved }

// Changes the quota, for this period too.
pub fn Account.set_quota(edit self, quota: Micros) {
  proved require @allows_quota(quota)
  claim @has_new_quota(quota, old self)

  was_paused = @quota == 0
  if was_paused != (quota == 0) {
    @owed_by_ending = pause_or_resume(edit @reserves, @common.period_number, was_paused)
    if was_paused { @owed_by_removed = @owed_by_removed_if_resumed }
  }

  @quota = quota
  @common.set_quota(common_quota(quota, @reserved))
}

// Pauses every reserve, or resumes them all if they were paused. Returns what the ending ones owe.
fn pause_or_resume(
  edit reserves: Map<Child, Reserve>,
  period_number: PeriodNumber,
  was_paused: Bool,
) -> Total {
  claim every child: Child {
    reserves.has(child) == (old reserves).has(child)
      and if reserves.has(child) {
        reserves[child].is_switched(
          (old reserves)[child].in_period(period_number, was_paused),
          was_paused,
        )
      }
  }

  claim reserves.values().sum(reserve => reserve.next_size)
    == (old reserves).values().sum(reserve => reserve.next_size)
  claim result == reserves.values().sum(reserve => reserve.passed_on_spec(period_number))

  var owed_by_ending: Total = 0
  for at in 0..reserves.size {
    invariant reserves.keys() == (old reserves).keys()
    invariant every i in 0..at {
      reserves.value_at(i)
        .is_switched((old reserves).value_at(i).in_period(period_number, was_paused), was_paused)
    }

    invariant every i in at..reserves.size {
      identical(reserves.value_at(i), (old reserves).value_at(i))
    }

    invariant reserves.values().sum(reserve => reserve.next_size)
      == (old reserves).values().sum(reserve => reserve.next_size)
    invariant owed_by_ending
      == reserves.values()[..at].sum(reserve => reserve.passed_on_spec(period_number))

    var reserve = reserves.value_at(at).in_period(period_number, was_paused)
    reserve.switch(was_paused)
    owed_by_ending += reserve.passed_on(period_number)
    reserves.value_at(at) = reserve
  }

  owed_by_ending
}

// True if the account has this quota, and has only paid as much debt as that has room for.
pub spec fn Account.has_new_quota(self, quota: Micros, was: Account) -> Bool {
  @quota == quota
    and @period == was.period
    and @admitted == was.admitted
    and @reserved == was.reserved
    and @next_reserved == was.next_reserved
    and @owed_by_removed
      == (if quota == 0 { was.owed_by_removed } else { was.owed_by_removed_if_resumed })
    and @owed_by_removed_if_resumed == was.owed_by_removed_if_resumed
    and @common.has_new_quota(@common.quota, was.common)
    and every child: Child {
      reserve = @reserve(child)
      reserve.is_same_share(was.reserve(child))
        and reserve.budget.has_new_quota(
          if quota == 0 { 0 } else { reserve.size },
          was.reserve(child).budget,
        )
    }
}

// Returns the size that a child's reserve was last set to.
pub fn Account.next_size(self, child: Child) -> Micros { @reserves.get(child)?.next_size else 0 }

pub fn Account.allows_reserve(self, child: Child, size: Micros) -> Bool {
  others = @next_reserved - @next_size(child)
  size <= @next_size(child) or i128(others) + size <= @quota
}

// Changes a child's reserve, from the next period.
pub fn Account.set_reserve(edit self, child: Child, size: Micros) {
  proved require @allows_reserve(child, size)
  claim @has_new_reserve(child, size, old self)

  var reserve = @reserve(child)
  reserve.set_next_size(size)
  @put(child, reserve)
}

// True if the child's reserve was last set to `size`, and every part's budget is as it `was`.
pub spec fn Account.has_new_reserve(self, child: Child, size: Micros, was: Account) -> Bool {
  @reserve(child).has_next_size(size, was.reserve(child))
    and identical(@common, was.common)
    and @admitted == was.admitted
    and @keeps_all_but(child, was)
}

pub fn Account.has_had_reserve(self, child: Child) -> Bool { @reserves.has(child) }

// Closes the reserve of a child that has been removed. Its time stays out of the common part until
// the period ends.
pub fn Account.remove_child(edit self, child: Child, now: Instant) {
  claim @has_closed(child, old self, now)

  if not @has_had_reserve(child) { return }

  @catch_up(now)
  reserve = @reserve(child)
  @reserves.swap_remove(child)
  @next_reserved -= reserve.next_size
  @owed_by_ending -= reserve.passed_on(@common.period_number)

  @owed_by_removed += reserve.budget.owed()
  @owed_by_removed_if_resumed += reserve.owed_if_resumed()
}

// True if the child has no reserve, what it owed is kept for the common part, and every other part
// is as it was `before`.
pub spec fn Account.has_closed(self, child: Child, before: Account, now: Instant) -> Bool {
  if not before.has_had_reserve(child) { return identical(self, before) }

  was = before.as_of(now)
  closed = was.reserve(child)
  resumed_debt = min(closed.budget.debt, max(closed.budget.charged() - closed.size, 0))
  not @has_had_reserve(child)
    and @owed_by_removed == was.owed_by_removed + closed.budget.owed_spec()
    and @owed_by_removed_if_resumed
      == was.owed_by_removed_if_resumed + resumed_debt + closed.budget.overrun
    and @owed_by_ending == was.owed_by_ending - closed.passed_on_spec(was.common.period_number)
    and @next_reserved == was.next_reserved - closed.next_size
    and @quota == was.quota
    and @period == was.period
    and @reserved == was.reserved
    and @admitted == was.admitted
    and identical(@common, was.common)
    and @keeps_other_reserves(child, was)
}
