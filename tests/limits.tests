// Works through the limits of quotas and debts that README.md warns of.

import ./helpers { all_usable, company, next_period, run, run_exact, usable_next }

test "the common part's debt waits for as long as a reserve takes the whole quota" {
  var gate = company()
  run(edit gate, "big", 10_000, 90_000)
  gate.set_reserve("small", 50_000)
  for _ in 1..=3 { expect usable_next(gate) == [0, 0, 50_000] }

  gate.set_reserve("small", 0)
  expect usable_next(gate) == [0, 0, 0]
  expect usable_next(gate) == [20_000, 20_000, 20_000]
  expect usable_next(gate) == [50_000, 50_000, 50_000]
}

test "a small reserve keeps a large overrun from the parent's quota, until its group is removed" {
  var gate = company()
  gate.set_reserve("small", 1000)
  next_period()
  run(edit gate, "small", 1000, 101_000)
  for _ in 2..=3 { expect usable_next(gate) == [49_000, 49_000, 49_000] }

  gate.remove_group("small")
  expect gate.usable_micros("big") == 49_000
  for usable in [0, 2000, 50_000] {
    next_period()
    expect gate.usable_micros("big") == u64(usable)
  }
}

test "raising a quota, even for a moment, pays off debt for good" {
  var gate = company()
  run_exact(edit gate, "big", 200_000)
  gate.set_quota("company", 170_000)
  gate.set_quota("company", 50_000)
  expect all_usable(gate) == [0, 0, 0]
  expect usable_next(gate) == [20_000, 20_000, 20_000]
  expect usable_next(gate) == [50_000, 50_000, 50_000]
}

test "units that expect 0 are admitted without limit while any time is left" {
  var gate = company()
  run_exact(edit gate, "big", 49_999)
  for _ in 0..1000 { run(edit gate, "small", 0, 20) }
  expect all_usable(gate) == [1, 1, 1]
  expect usable_next(gate) == [30_000, 30_000, 30_000]
  expect usable_next(gate) == [50_000, 50_000, 50_000]
}
