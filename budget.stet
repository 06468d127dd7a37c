// One group's account: how much of this period's quota is spent, and what later periods owe.
// Every time is in microseconds, and `now` counts from the start of period 0.

// A length of time in microseconds.
pub type Micros = u64

// The length of a period in microseconds. The upper limit is over 36,000 years.
pub type Period = u64 where 1 <= it <= 1 << 60

// A time since the gate was made. The upper limit is the monotonic clock's.
pub type Instant = Int where 0 <= it <= 1 << 53

// A sum of Micros. It would take 2^63 of the largest to overflow it.
type Total = i128 where it >= 0

pub spec data Sum { micros: Int }

// A group's share of time, such as 30,000 microseconds in every 100,000.
pub data Share { quota_micros: Micros, period_micros: Period }

pub type Budget {
  pub readonly quota: Micros,
  pub readonly period: Period,
  // The period that the fields below describe. It only moves when the budget is next used.
  pub readonly period_number: Instant = 0,
  // What this period's quota has paid for. It's above the quota only if that was lowered since.
  pub readonly used: Micros = 0,
  // What has been charged, but didn't fit in the quota.
  pub readonly debt: Total = 0,
  // How much longer, and how much shorter, than expected the units reported in this period were.
  // They're kept apart until the period ends, so that a report never reopens or closes it.
  pub readonly overrun: Total = 0,
  pub readonly unused: Total = 0,
  // The expected costs of all the units that this period has admitted.
  pub readonly admitted: ProofOnly<Sum> = proof_only(Sum { micros: 0 }),
}
  // Nothing that was admitted in this period is forgotten before it ends.
  claim 0 <= @admitted.micros <= @used + @debt
  // A group that's in debt has nothing left to spend.
  claim @debt == 0 or @used >= @quota

pub fn Budget.new(share: Share) -> Budget {
  claim result.quota == share.quota_micros and result.period == share.period_micros
  claim result.remaining() == share.quota_micros
  claim result.period_number == 0 and result.charged() == 0
  claim result.overrun == 0 and result.unused == 0

  Budget { quota: share.quota_micros, period: share.period_micros }
}

// Everything that counts against this period: the debt that it began with, and its own units.
pub spec fn Budget.charged(self) -> Int { @used + @debt }

// What the next period will be charged before it admits anything.
pub spec fn Budget.carried(self) -> Int { max(@debt - @unused, 0) + @overrun }

// How far this period's charges go past its quota.
pub spec fn Budget.excess(self) -> Int { max(@charged() - @quota, 0) }

pub fn Budget.remaining(self) -> Micros {
  claim result == max(@quota - @charged(), 0)

  if @used < @quota { @quota - @used } else { 0 }
}

// Returns how long it is from `now` until the next period starts.
pub fn Budget.time_to_next_period(self, now: Instant) -> Period {
  claim result <= @period and (now + result) % @period == 0

  @period - u64(now) % @period
}

// Returns the budget as it stands at `now`, after any periods that have ended since it was used.
pub fn Budget.as_of(self, now: Instant) -> Budget {
  spec ended = now / @period - @period_number

  claim result.quota == @quota and result.period == @period
  claim if ended <= 0 { identical(result, self) }
  claim if ended > 0 {
    result.period_number == now / @period
      and result.charged() == max(@carried() - (ended - 1) * @quota, 0)
      and result.debt == result.excess()
      and result.overrun == 0
      and result.unused == 0
      and result.admitted.micros == 0
  }

  period_number = now / Int(@period)
  if period_number <= @period_number { return self }

  // Each period in between admitted nothing, so its whole quota went to the debt.
  idle_periods = period_number - @period_number - 1
  carried = max(@debt - @unused, 0) + @overrun
  owed = max(carried - i128(idle_periods) * i128(@quota), 0)
  used = u64(min(owed, i128(@quota)))
  Budget { quota: @quota, period: @period, period_number, used, debt: owed - used }
}

// Charges an admitted unit. If it crosses the quota, the part that doesn't fit becomes debt.
pub fn Budget.charge(edit self, expected: Micros) {
  proved require @remaining() > 0
  claim @charged() == (old self).charged() + expected and @debt == @excess()
  claim @admitted.micros == old @admitted.micros + expected
  claim identical(self, Budget { ..old self, used: @used, debt: @debt, admitted: @admitted })

  // Without this unit, the period's admissions are still below the quota.
  claim @admitted.micros - expected < @quota

  paid = min(expected, @remaining())
  @used += paid
  @debt = expected - paid
  @admitted = proof_only(Sum { micros: @admitted.micros + expected })
}

// Records how long a unit really took, for the next period to settle.
pub fn Budget.report(edit self, expected: Micros, actual: Micros) {
  claim @overrun == old @overrun + max(actual - expected, 0)
  claim @unused == old @unused + max(expected - actual, 0)
  claim identical(self, Budget { ..old self, overrun: @overrun, unused: @unused })

  if actual > expected { @overrun += actual - expected } else { @unused += expected - actual }
}

// Changes the quota, for this period too. Any room that this makes goes to the debt first.
pub fn Budget.set_quota(edit self, quota: Micros) {
  claim @charged() == (old self).charged() and @debt == min(old @debt, @excess())
  claim identical(self, Budget { ..old self, quota, used: @used, debt: @debt })

  room = if @used < quota { quota - @used } else { 0 }
  paid = u64(min(@debt, i128(room)))
  @quota = quota
  @used += paid
  @debt -= paid
}
