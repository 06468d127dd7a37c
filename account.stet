// One group's quota and periods, and the budget that pays for its units.

import ./budget { Budget, Instant, Micros, Period, Share }

// Tells one of a group's children from any other that it has ever had.
pub type Child = distinct u64

type Reserve {
  // The size that was last set, which applies from the next period.
  next_size: Micros = 0,
}

pub type Account {
  pub readonly quota: Micros,
  pub readonly period: Period,
  // Its period is the one that the whole account describes, and only moves when that's next used.
  pub readonly common: Budget,
  reserves: Map<Child, Reserve> = Map(),
  // The total of the reserves, as last set.
  pub readonly next_reserved: Micros = 0,
}
  claim @next_reserved == @reserves.values().sum(reserve => reserve.next_size)
  claim @quota == 0 or @next_reserved <= @quota
  claim @common.quota == @quota

pub fn Account.new(share: Share) -> Account {
  claim result.quota == share.quota_micros and result.period == share.period_micros
  claim identical(result.common, Budget(share.quota_micros))

  Account {
    quota: share.quota_micros,
    period: share.period_micros,
    common: Budget(share.quota_micros),
  }
}

// Returns how long it is from `now` until the next period starts.
pub fn Account.time_to_next_period(self, now: Instant) -> Period {
  claim result <= @period and (now + result) % @period == 0

  @period - u64(now) % @period
}

fn Account.common_at(self, now: Instant) -> Budget { @common.in_period(now / Int(@period), @quota) }

// Settles any periods that have ended since the account was used.
pub fn Account.catch_up(edit self, now: Instant) { @common = @common_at(now) }

// Returns the account as it stands at `now`. It makes a copy, so it's only for claims.
pub fn Account.as_of(self, now: Instant) -> Account {
  claim result.quota == @quota and result.period == @period
  claim identical(result.common, @common.in_period(now / Int(@period), @quota))

  var account = copy self
  account.catch_up(now)
  account
}

pub spec fn Account.left(self) -> Int { @common.remaining() }

pub fn Account.remaining(self, now: Instant) -> Micros {
  claim result == @as_of(now).left()

  @common_at(now).remaining()
}

// Charges an admitted unit.
pub fn Account.charge(edit self, expected: Micros) {
  proved require @left() > 0
  claim @is_charged(expected, old self)

  @common.charge(expected)
}

// True if the account has been charged `expected` more than it `was`, and nothing else.
pub spec fn Account.is_charged(self, expected: Micros, was: Account) -> Bool {
  @common.is_charged(expected, was.common) and identical(self, Account { ..was, common: @common })
}

// Records how long a unit really took, for the next period to settle.
pub fn Account.report(edit self, expected: Micros, actual: Micros) {
  claim @is_settled(expected, actual, old self)

  @common.report(expected, actual)
}

// True if the current period is as it `was`, and the next one has the unit's overrun.
pub spec fn Account.is_settled(self, expected: Micros, actual: Micros, was: Account) -> Bool {
  @common.is_settled(expected, actual, was.common)
    and identical(self, Account { ..was, common: @common })
}

pub fn Account.allows_quota(self, quota: Micros) -> Bool { quota == 0 or quota >= @next_reserved }

// Changes the quota, for this period too.
pub fn Account.set_quota(edit self, quota: Micros) {
  proved require @allows_quota(quota)
  claim @has_new_quota(quota, old self)

  @quota = quota
  @common.set_quota(quota)
}

// True if the account has this quota, and has only paid as much debt as that has room for.
pub spec fn Account.has_new_quota(self, quota: Micros, was: Account) -> Bool {
  @quota == quota and @period == was.period and @common.has_new_quota(quota, was.common)
}

// Returns the size that a child's reserve was last set to.
pub fn Account.next_size(self, child: Child) -> Micros { @reserves.get(child)?.next_size else 0 }

pub fn Account.allows_reserve(self, child: Child, size: Micros) -> Bool {
  others = @next_reserved - @next_size(child)
  size <= @next_size(child) or i128(others) + size <= @quota
}

// Changes a child's reserve, from the next period.
pub fn Account.set_reserve(edit self, child: Child, size: Micros) {
  proved require @allows_reserve(child, size)

  @next_reserved = @next_reserved - @next_size(child) + size
  @reserves[child] = Reserve { next_size: size }
}

// Ends the reserve of a child that has been removed.
pub fn Account.remove_child(edit self, child: Child) {
  reserve = @reserves.swap_remove(child) else return
  @next_reserved -= reserve.next_size
}
