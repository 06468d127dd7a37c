// Returns what's left at the start of each of the periods 1 to 4.
fn next_periods(budget: Budget) -> List<Micros> {
  [1, 2, 3, 4].map(number => budget.in_period(number, budget.quota).remaining())
}

test "the quota comes back when the period ends, and doesn't pile up" {
  var budget = Budget(30)
  budget.charge(20)
  expect budget.in_period(0, 30).remaining() == 10
  expect next_periods(budget) == [30, 30, 30, 30]
}

test "later periods pay for the unit that crossed the quota" {
  var budget = Budget(30)
  budget.charge(100)
  expect budget.remaining() == 0
  expect next_periods(budget) == [0, 0, 20, 30]
}

test "an overrun is charged against the next period, and not this one" {
  var budget = Budget(30)
  budget.charge(10)
  budget.report(10, 45, is_late: false)
  expect budget.remaining() == 20
  expect next_periods(budget) == [0, 25, 30, 30]
}

test "finishing early cancels debt, and reopens the period" {
  var budget = Budget(30)
  budget.charge(1000)
  budget.report(1000, 1, is_late: false)
  expect budget.remaining() == 29
  expect next_periods(budget) == [30, 30, 30, 30]
}

test "one unit's unused time doesn't hide another's overrun" {
  var budget = Budget(30)
  budget.charge(10)
  budget.charge(10)
  budget.report(10, 0, is_late: false)
  budget.report(10, 15, is_late: false)
  expect next_periods(budget) == [25, 30, 30, 30]
}

test "lowering the quota creates no debt, and raising it again forgets nothing" {
  var budget = Budget(30)
  budget.charge(20)
  budget.set_quota(5)
  expect budget.remaining() == 0
  expect next_periods(budget) == [5, 5, 5, 5]

  budget.set_quota(30)
  expect budget.remaining() == 10
}

test "raising the quota pays the debt first" {
  var budget = Budget(30)
  budget.charge(50)
  budget.set_quota(60)
  expect budget.remaining() == 10
  expect next_periods(budget) == [60, 60, 60, 60]
}

test "a paused group keeps its debt" {
  var budget = Budget(30)
  budget.charge(50)
  budget.set_quota(0)
  budget = budget.in_period(10_000, 0)
  budget.set_quota(30)
  expect budget.remaining() == 10
}

test "the largest numbers don't overflow" {
  most = u64.max_value()
  var budget = Budget(most)
  budget.charge(most - 1)
  budget.charge(most)
  budget.report(0, most, is_late: false)
  budget.report(0, most, is_late: false)
  expect [1, 2, 3, 1 << 53].map(number => budget.in_period(number, most).remaining())
    == [0, 0, 1, most]
}
