// Tests what finishing early gives back, through the gate's own methods, on the simulated clock.

import tasks
import ../budget { Share }
import ../workgate { Gate }
import ./helpers { admit, all_usable, company, next_period, per_half_second, run, usable_next }

// Returns a gate in period 0, in which small's own quota is below the company's.
fn with_low_quota() -> Gate { company(small_quota: 30_000) }

// Returns that gate in period 1, in which small has a reserve of 20,000.
fn with_low_quota_and_reserve() -> Gate {
  var gate = with_low_quota()
  gate.set_reserve("small", 20_000)
  next_period()
  gate
}

test "unused time comes back at once, to the group and its ancestors" {
  var gate = with_low_quota()
  ticket = admit(edit gate, "small", 10_000)
  expect all_usable(gate) == [40_000, 40_000, 20_000]
  gate.report(ticket, 2000)
  expect all_usable(gate) == [48_000, 48_000, 28_000]
  run(edit gate, "small", 5000, 0)
  expect all_usable(gate) == [48_000, 48_000, 28_000]
  expect usable_next(gate) == [50_000, 50_000, 30_000]
}

test "a worker with careful estimates gets its whole quota" {
  var gate = with_low_quota()
  for _ in 0..15 { run(edit gate, "small", 10_000, 2000) }
  expect gate.try_admit("small", 10_000) == :wait(500_000)
  expect usable_next(gate) == [50_000, 50_000, 30_000]
}

test "unused time clears debt first" {
  var gate = with_low_quota()
  first = admit(edit gate, "small", 25_000)
  second = admit(edit gate, "small", 20_000)
  expect all_usable(gate) == [5000, 5000, 0]
  gate.report(first, 15_000)
  expect all_usable(gate) == [15_000, 15_000, 0]
  gate.report(second, 8000)
  expect all_usable(gate) == [27_000, 27_000, 7000]
  expect usable_next(gate) == [50_000, 50_000, 30_000]
}

test "unused time never comes off an overrun that's reported in the same period" {
  var gate = with_low_quota()
  run(edit gate, "small", 5000, 15_000)
  run(edit gate, "small", 10_000, 1000)
  expect all_usable(gate) == [44_000, 44_000, 24_000]
  _ = tasks.sleep(499ms)
  expect all_usable(gate) == [44_000, 44_000, 24_000]
  _ = tasks.sleep(1ms)
  expect all_usable(gate) == [40_000, 40_000, 20_000]
}

test "under a lowered quota, only what's below the new one can be used again" {
  var gate = with_low_quota()
  ticket = admit(edit gate, "small", 30_000)
  gate.set_quota("small", 10_000)
  (actual, usable) = each((4000, 6000), (15_000, 0))
  gate.report(ticket, u64(actual))
  expect gate.usable_micros("small") == u64(usable)
  next_period()
  expect gate.usable_micros("small") == 10_000
}

test "a reserve's unused time goes back to the reserve" {
  var gate = with_low_quota_and_reserve()
  run(edit gate, "small", 15_000, 5000)
  expect all_usable(gate) == [30_000, 30_000, 25_000]
  run(edit gate, "big", 30_000, 30_000)
  expect all_usable(gate) == [0, 0, 15_000]
}

test "an oversized unit that turns out to be short restores the reserve that it cut short" {
  var gate = with_low_quota_and_reserve()
  ticket = admit(edit gate, "big", 100_000)
  expect all_usable(gate) == [0, 0, 0]
  gate.report(ticket, 10_000)
  expect all_usable(gate) == [20_000, 20_000, 30_000]
  expect usable_next(gate) == [30_000, 30_000, 30_000]
}

test "a dropped permit gives nothing back" {
  var gate = with_low_quota()
  gate.abandon(admit(edit gate, "small", 10_000))
  expect all_usable(gate) == [40_000, 40_000, 20_000]
  _ = tasks.sleep(499ms)
  expect all_usable(gate) == [40_000, 40_000, 20_000]
}

test "what the common part paid goes back to it, even if the unit's group has a reserve" {
  var gate = with_low_quota_and_reserve()
  run(edit gate, "small", 20_000, 20_000)
  run(edit gate, "small", 8000, 1000)
  expect all_usable(gate) == [29_000, 29_000, 9000]
  run(edit gate, "big", 29_000, 29_000)
  expect all_usable(gate) == [0, 0, 0]
}

test "a unit only gives back once" {
  var gate = with_low_quota()
  run(edit gate, "small", 15_000, 15_000)
  ticket = admit(edit gate, "small", 10_000)
  gate.report(ticket, 2000)
  expect gate.report(ticket, 0) fails :unknown_ticket
  expect all_usable(gate) == [33_000, 33_000, 13_000]
}

test "a removed group's unit gives nothing back" {
  var gate = with_low_quota()
  ticket = admit(edit gate, "big", 40_000)
  gate.remove_group("big")
  gate.add_group("big", "company", per_half_second(1_000_000))
  gate.report(ticket, 0)
  expect all_usable(gate) == [10_000, 10_000, 10_000]
}

test "a late report gives back at once what its unit's debt took from this period" {
  var gate = with_low_quota()
  ticket = admit(edit gate, "small", 100_000)
  expect usable_next(gate) == [0, 0, 0]
  gate.report(ticket, 55_000)
  expect all_usable(gate) == [45_000, 45_000, 5000]
  expect usable_next(gate) == [50_000, 50_000, 30_000]
}

test "a late report never gives a period more than its quota" {
  var gate = with_low_quota()
  ticket = admit(edit gate, "small", 25_000)
  next_period()
  gate.report(ticket, 0)
  expect all_usable(gate) == [50_000, 50_000, 30_000]
  run(edit gate, "small", 40_000, 40_000)
  expect usable_next(gate) == [50_000, 50_000, 20_000]
}

test "permits that are held over never let a period admit more than its quota" {
  var gate = with_low_quota()
  held = List.filled_by(4, _ => {
    ticket = admit(edit gate, "small", 30_000)
    next_period()
    ticket
  })

  run(edit gate, "small", 30_000, 30_000)
  for ticket in held {
    gate.report(ticket, 0)
    expect gate.try_admit("small", 30_000) == :wait(500_000)
  }

  expect all_usable(gate) == [20_000, 20_000, 0]
}

test "a late report clears the debt of this period's crossing unit, but doesn't reopen it" {
  var gate = with_low_quota()
  ticket = admit(edit gate, "small", 25_000)
  next_period()
  run(edit gate, "small", 45_000, 45_000)
  gate.report(ticket, 0)
  expect all_usable(gate) == [5000, 5000, 0]
  gate.set_quota("small", 46_000)
  expect gate.usable_micros("small") == 1000
  gate.set_quota("small", 30_000)
  expect usable_next(gate) == [50_000, 50_000, 30_000]
}

test "a late report and a prompt one may together give back more than the period was charged" {
  var gate = with_low_quota()
  late = admit(edit gate, "small", 25_000)
  next_period()
  prompt = admit(edit gate, "small", 10_000)
  gate.report(late, 0)
  expect all_usable(gate) == [40_000, 40_000, 20_000]
  gate.report(prompt, 1000)
  expect all_usable(gate) == [49_000, 49_000, 29_000]
}

test "a late report never lets the common part spend a reserve, or a reserve the common part" {
  var gate = with_low_quota_and_reserve()
  gate.set_quota("small", 1_000_000)
  of_big = admit(edit gate, "big", 10_000)
  next_period()
  run(edit gate, "big", 30_000, 30_000)
  gate.report(of_big, 0)
  expect all_usable(gate) == [0, 0, 20_000]

  of_small = admit(edit gate, "small", 10_000)
  next_period()
  run(edit gate, "small", 20_000, 20_000)
  gate.report(of_small, 0)
  run(edit gate, "small", 10_000, 10_000)
  run(edit gate, "big", 20_000, 20_000)
  expect usable_next(gate) == [30_000, 30_000, 50_000]
}

test "a report can be late for one group in its chain, and not for another" {
  var gate = with_low_quota()
  gate.add_group("job", "small", Share { quota_micros: 12_000, period_micros: 100_000 })
  ticket = admit(edit gate, "job", 10_000)
  _ = tasks.sleep(100ms)
  run(edit gate, "job", 5000, 5000)
  gate.report(ticket, 2000)
  expect gate.usable_micros("job") == 7000
  expect all_usable(gate) == [43_000, 43_000, 23_000]
}

test "a late report clears the debt that its ended reserve passed to the common part" {
  var gate = with_low_quota_and_reserve()
  ticket = admit(edit gate, "small", 45_000)
  gate.set_reserve("small", 0)
  expect usable_next(gate) == [25_000, 25_000, 15_000]
  gate.report(ticket, 25_000)
  expect all_usable(gate) == [45_000, 45_000, 30_000]
}

test "time that's given back in a pause clears debt, and opens nothing" {
  var gate = with_low_quota()
  ticket = admit(edit gate, "small", 50_000)
  gate.set_quota("small", 0)
  if each(true, false) { next_period() }
  gate.report(ticket, 0)
  expect all_usable(gate) == [50_000, 50_000, 0]
  gate.set_quota("small", 30_000)
  expect all_usable(gate) == [50_000, 50_000, 30_000]
}

test "a late report counts against a crossing unit that comes later in its period" {
  var gate = with_low_quota()
  ticket = admit(edit gate, "small", 15_000)
  next_period()
  run(edit gate, "small", 20_000, 20_000)
  gate.report(ticket, 0)
  run(edit gate, "small", 30_000, 30_000)
  expect usable_next(gate) == [50_000, 50_000, 25_000]
}
