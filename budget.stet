// A quota in each period: how much of this period's is spent, and what later periods owe.
// Every time is in microseconds.

// A length of time in microseconds.
pub type Micros = u64

// The length of a period in microseconds. The upper limit is over 36,000 years.
pub type Period = u64 where 1 <= it <= 1 << 60

// A time since the gate was made. The upper limit is the monotonic clock's.
pub type Instant = Int where 0 <= it <= 1 << 53

// Which of a group's periods it is, counting from 0. None is shorter than a microsecond.
pub type PeriodNumber = Int where 0 <= it <= 1 << 53

// A sum of Micros. It would take 2^63 of the largest to overflow it.
pub type Total = i128 where it >= 0

// A group's share of time, such as 30,000 microseconds in every 100,000.
pub data Share { quota_micros: Micros, period_micros: Period }

pub type Budget {
  pub readonly quota: Micros,
  // The period that the fields below describe. It only moves when the budget is next used.
  pub readonly period_number: PeriodNumber = 0,
  // What this period's quota has paid for. It's above the quota only if that was lowered since.
  pub readonly used: Micros = 0,
  // What has been charged, but didn't fit in the quota.
  pub readonly debt: Total = 0,
  // How much longer than expected the units reported in this period were. It's kept apart until the
  // period ends, so that it never closes this one, and nothing that's given back comes off it.
  pub readonly overrun: Total = 0,
  // The expected costs of the units that this period has admitted, less what they've given back.
  // It's only above `used + debt` after a late report, which comes off those and not off this.
  pub readonly admitted: Total = 0,
} where debt <= i128.max_value() - overrun  // So working out what it owes can't overflow.
  // A group that's in debt has nothing left to spend.
  claim @debt == 0 or @used >= @quota

pub fn Budget.new(quota: Micros) -> Budget {
  claim result.quota == quota and result.remaining() == quota
  claim result.period_number == 0 and result.charged() == 0
  claim result.overrun == 0 and result.admitted == 0

  Budget { quota }
}

// Everything that counts against this period: the debt that it began with, and its own units.
pub spec fn Budget.charged(self) -> Int { @used + @debt }

// Returns what the next period will be charged before it admits anything.
pub fn Budget.owed(self) -> Total {
  claim result == @owed_spec()

  @debt + @overrun
}

pub spec fn Budget.owed_spec(self) -> Int { @debt + @overrun }

// How far this period's charges go past its quota.
pub spec fn Budget.excess(self) -> Int { max(@charged() - @quota, 0) }

// Returns what's left to admit. Whatever late reports give back, a period only admits its quota.
pub fn Budget.remaining(self) -> Micros {
  claim result == max(@quota - max(@charged(), @admitted), 0)

  u64(max(i128(@quota) - max(i128(@used), @admitted), 0))
}

// Returns the budget as it stands in a period, if each one since it was used has had `quota`.
// The first of those is also charged `inherited`.
pub fn Budget.in_period(
  self,
  period_number: PeriodNumber,
  quota: Micros,
  inherited: Total = 0,
) -> Budget {
  spec ended = period_number - @period_number

  claim if ended <= 0 { identical(result, self) }
  claim if ended > 0 {
    result.period_number == period_number
      and result.quota == quota
      and result.charged() == max(@owed_spec() + inherited - (ended - 1) * quota, 0)
      and result.debt == result.excess()
      and result.overrun == 0
      and result.admitted == 0
  }

  if period_number <= @period_number { return self }

  // Each period in between admitted nothing, so its whole quota went to the debt.
  idle_periods = period_number - @period_number - 1
  owed = max(@owed() + inherited - i128(idle_periods) * i128(quota), 0)
  used = u64(min(owed, i128(quota)))
  Budget { quota, period_number, used, debt: owed - used }
}

// Charges an admitted unit. If it crosses the quota, the part that doesn't fit becomes debt.
pub fn Budget.charge(edit self, expected: Micros) {
  proved require @remaining() > 0
  claim @is_charged(expected, old self)

  // Without this unit, the period's admissions are still below the quota.
  claim @admitted - expected < @quota

  paid = min(expected, @quota - @used)
  @used += paid
  @debt = expected - paid
  @admitted += expected
}

// True if the budget has been charged `expected` more than it `was`, and nothing else.
pub spec fn Budget.is_charged(self, expected: Micros, was: Budget) -> Bool {
  @charged() == was.charged() + expected
    and @debt == @excess()
    and @admitted == was.admitted + expected
    and @quota == was.quota
    and @period_number == was.period_number
    and @overrun == was.overrun
}

// Records how long a unit really took. The next period pays for an overrun, and unused time comes
// back at once. A report is late if an earlier period admitted the unit.
pub fn Budget.report(edit self, expected: Micros, actual: Micros, is_late: Bool) {
  claim @is_settled(expected, actual, is_late, old self)

  if actual >= expected {
    @overrun += actual - expected
    return
  }

  unused = expected - actual
  cleared = u64(min(@debt, i128(unused)))
  @debt -= cleared
  @used -= min(unused - cleared, @used)
  if not is_late { @admitted -= unused }
}

// True if the unit's unused time has come off what the budget `was` charged, debt first, and the
// next period has its overrun.
pub spec fn Budget.is_settled(
  self,
  expected: Micros,
  actual: Micros,
  is_late: Bool,
  was: Budget,
) -> Bool {
  unused = max(expected - actual, 0)
  @charged() == max(was.charged() - unused, 0)
    and @debt == max(was.debt - unused, 0)
    and @admitted == was.admitted - (if is_late { 0 } else { unused })
    and @overrun == was.overrun + max(actual - expected, 0)
    and @quota == was.quota
    and @period_number == was.period_number
}

// Changes the quota, for this period too. Any room that this makes goes to the debt first.
pub fn Budget.set_quota(edit self, quota: Micros) {
  claim @has_new_quota(quota, old self)

  room = if @used < quota { quota - @used } else { 0 }
  paid = u64(min(@debt, i128(room)))
  @quota = quota
  @used += paid
  @debt -= paid
}

// True if the budget has this quota, and has only paid as much debt as that has room for.
pub spec fn Budget.has_new_quota(self, quota: Micros, was: Budget) -> Bool {
  @charged() == was.charged()
    and @debt == min(was.debt, @excess())
    and identical(self, Budget { ..was, quota, used: @used, debt: @debt })
}
