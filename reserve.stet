// The part of each of its parent's periods that's kept for one child. Its periods are the parent's.

import ./budget { Budget, Micros, PeriodNumber, Total }

// A size of 0 means that the child has no reserve.
pub type Reserve {
  // Its size in the period that its budget describes. That's the budget's quota, except in a pause.
  pub readonly size: Micros = 0,
  // The size that was last set, which applies from the next period.
  pub readonly next_size: Micros = 0,
  // The last period in which the child had no reserve.
  pub readonly began_after: PeriodNumber = 0,
  pub readonly budget: Budget = Budget(0),
}
  claim @budget.quota <= @size and @began_after <= @budget.period_number
  claim @size > 0 or (@budget.charged() == 0 and @budget.overrun == 0)

// Returns the reserve of a child that has never had one.
pub fn Reserve.new() -> Reserve { Reserve {} }

// Returns the reserve as it stands in one of its parent's periods.
pub fn Reserve.in_period(self, period_number: PeriodNumber, is_paused: Bool) -> Reserve {
  claim if period_number <= @budget.period_number { identical(result, self) }
  claim if period_number > @budget.period_number {
    result.size == @next_size
      and result.next_size == @next_size
      and result.budget.period_number == period_number
      and if @next_size == 0 {
        result.began_after > @began_after and result.budget.charged() == 0
      } else {
        result.began_after == @began_after
          and identical(
            result.budget,
            @budget.in_period(period_number, if is_paused { 0 } else { @next_size }),
          )
      }
  }

  if period_number <= @budget.period_number { return self }

  // It has ended, and the common part has taken over what it owed.
  if @next_size == 0 {
    return Reserve { began_after: period_number, budget: Budget(0).in_period(period_number, 0) }
  }

  budget = @budget.in_period(period_number, if is_paused { 0 } else { @next_size })
  Reserve { ..self, size: @next_size, budget }
}

// Returns what the reserve will pass to the common part when this period ends.
pub fn Reserve.passed_on(self, period_number: PeriodNumber) -> Total {
  claim result == @passed_on_spec(period_number)

  if @next_size == 0 and @budget.period_number == period_number { @budget.owed() } else { 0 }
}

pub spec fn Reserve.passed_on_spec(self, period_number: PeriodNumber) -> Int {
  if @next_size == 0 and @budget.period_number == period_number { @budget.owed_spec() } else { 0 }
}

// True if a reserve isn't ahead of its parent's period, is paused just when its parent is, and is
// no larger in that period than the total of the reserves.
pub spec fn Reserve.fits(
  self,
  period_number: PeriodNumber,
  quota: Micros,
  reserved: Micros,
) -> Bool {
  @budget.period_number <= period_number
    and @budget.quota == (if quota == 0 { 0 } else { @size })
    and (if @budget.period_number == period_number { @size } else { @next_size }) <= reserved
}

pub fn Reserve.charge(edit self, expected: Micros) {
  proved require @budget.remaining() > 0

  @budget.charge(expected)
}

pub fn Reserve.report(edit self, expected: Micros, actual: Micros, is_late: Bool) {
  proved require @size > 0

  @budget.report(expected, actual, is_late)
}

// True if only its budget can have changed since it `was`.
pub spec fn Reserve.is_same_share(self, was: Reserve) -> Bool {
  @size == was.size and @next_size == was.next_size and @began_after == was.began_after
}

pub fn Reserve.set_next_size(edit self, size: Micros) { @next_size = size }

// True if it was last set to `size`, and is otherwise as it `was`.
pub spec fn Reserve.has_next_size(self, size: Micros, was: Reserve) -> Bool {
  identical(self, Reserve { ..was, next_size: size })
}

// Pauses the reserve, or resumes it if it was paused.
pub fn Reserve.switch(edit self, was_paused: Bool) {
  @budget.set_quota(if was_paused { @size } else { 0 })
}

// True if it has been paused or resumed since it `was`, and has only paid the debt that fits.
pub spec fn Reserve.is_switched(self, was: Reserve, was_paused: Bool) -> Bool {
  @is_same_share(was) and @budget.has_new_quota(if was_paused { @size } else { 0 }, was.budget)
}

// Returns what it would owe if a pause ended now. Outside a pause, that's just what it owes.
pub fn Reserve.owed_if_resumed(self) -> Total {
  var budget = @budget
  budget.set_quota(@size)
  budget.owed()
}
