// Tests what finishing early gives back, through the gate's own methods, on the simulated clock.

import tasks
import ../budget { Micros, Share }
import ../ledger { Ticket }
import ../workgate { Gate }

fn per_half_second(quota: Micros) -> Share { Share { quota_micros: quota, period_micros: 500_000 } }

fn company() -> Gate {
  var gate = Gate()
  gate.add_group("company", none, per_half_second(50_000))
  gate.add_group("search", "company", per_half_second(30_000))
  gate.add_group("ads", "company", per_half_second(1_000_000))
  gate
}

fn next_period() { _ = tasks.sleep(500ms) }

// Returns a gate in period 1, in which search has a reserve of 20,000.
fn company_with_reserve() -> Gate {
  var gate = company()
  gate.set_reserve("search", 20_000)
  next_period()
  gate
}

// Returns the usable time of company, search and ads.
fn all_usable(gate: Gate) -> List<Micros> {
  ["company", "search", "ads"].map(name => gate.usable_micros(name))
}

// Moves on to the next period, and returns the usable time of company, search and ads in it.
fn usable_next(gate: Gate) -> List<Micros> {
  next_period()
  all_usable(gate)
}

fn admit(edit gate: Gate, name: Str, expected: Micros) -> Ticket {
  :admitted(ticket) = gate.try_admit(name, expected) else panic("{name} should have time left")
  ticket
}

fn run(edit gate: Gate, name: Str, expected: Micros, actual: Micros) {
  gate.report(admit(edit gate, name, expected), actual)
}

test "unused time comes back at once, to the group and its ancestors" {
  var gate = company()
  ticket = admit(edit gate, "search", 10_000)
  expect all_usable(gate) == [40_000, 20_000, 40_000]
  gate.report(ticket, 2000)
  expect all_usable(gate) == [48_000, 28_000, 48_000]
  run(edit gate, "search", 5000, 0)
  expect all_usable(gate) == [48_000, 28_000, 48_000]
  expect usable_next(gate) == [50_000, 30_000, 50_000]
}

test "a worker with careful estimates gets its whole quota" {
  var gate = company()
  for _ in 0..15 { run(edit gate, "search", 10_000, 2000) }
  expect gate.try_admit("search", 10_000) == :wait(500_000)
  expect usable_next(gate) == [50_000, 30_000, 50_000]
}

test "unused time clears debt first" {
  var gate = company()
  first = admit(edit gate, "search", 25_000)
  second = admit(edit gate, "search", 20_000)
  expect all_usable(gate) == [5000, 0, 5000]
  gate.report(first, 15_000)
  expect all_usable(gate) == [15_000, 0, 15_000]
  gate.report(second, 8000)
  expect all_usable(gate) == [27_000, 7000, 27_000]
  expect usable_next(gate) == [50_000, 30_000, 50_000]
}

test "unused time never comes off an overrun that's reported in the same period" {
  var gate = company()
  run(edit gate, "search", 5000, 15_000)
  run(edit gate, "search", 10_000, 1000)
  expect all_usable(gate) == [44_000, 24_000, 44_000]
  _ = tasks.sleep(499ms)
  expect all_usable(gate) == [44_000, 24_000, 44_000]
  _ = tasks.sleep(1ms)
  expect all_usable(gate) == [40_000, 20_000, 40_000]
}

test "under a lowered quota, only what's below the new one can be used again" {
  var gate = company()
  ticket = admit(edit gate, "search", 30_000)
  gate.set_quota("search", 10_000)
  (actual, usable) = each((4000, 6000), (15_000, 0))
  gate.report(ticket, u64(actual))
  expect gate.usable_micros("search") == u64(usable)
  next_period()
  expect gate.usable_micros("search") == 10_000
}

test "a reserve's unused time goes back to the reserve" {
  var gate = company_with_reserve()
  run(edit gate, "search", 15_000, 5000)
  expect all_usable(gate) == [30_000, 25_000, 30_000]
  run(edit gate, "ads", 30_000, 30_000)
  expect all_usable(gate) == [0, 15_000, 0]
}

test "an oversized unit that turns out to be short restores the reserve that it cut short" {
  var gate = company_with_reserve()
  ticket = admit(edit gate, "ads", 100_000)
  expect all_usable(gate) == [0, 0, 0]
  gate.report(ticket, 10_000)
  expect all_usable(gate) == [20_000, 30_000, 20_000]
  expect usable_next(gate) == [30_000, 30_000, 30_000]
}

test "a dropped permit gives nothing back" {
  var gate = company()
  gate.abandon(admit(edit gate, "search", 10_000))
  expect all_usable(gate) == [40_000, 20_000, 40_000]
  _ = tasks.sleep(499ms)
  expect all_usable(gate) == [40_000, 20_000, 40_000]
}

test "what the common part paid goes back to it, even if the unit's group has a reserve" {
  var gate = company_with_reserve()
  run(edit gate, "search", 20_000, 20_000)
  run(edit gate, "search", 8000, 1000)
  expect all_usable(gate) == [29_000, 9000, 29_000]
  run(edit gate, "ads", 29_000, 29_000)
  expect all_usable(gate) == [0, 0, 0]
}

test "a unit only gives back once" {
  var gate = company()
  run(edit gate, "search", 15_000, 15_000)
  ticket = admit(edit gate, "search", 10_000)
  gate.report(ticket, 2000)
  expect gate.report(ticket, 0) fails :unknown_ticket
  expect all_usable(gate) == [33_000, 13_000, 33_000]
}

test "a removed group's unit gives nothing back" {
  var gate = company()
  ticket = admit(edit gate, "ads", 40_000)
  gate.remove_group("ads")
  gate.add_group("ads", "company", per_half_second(1_000_000))
  gate.report(ticket, 0)
  expect all_usable(gate) == [10_000, 10_000, 10_000]
}

test "a late report gives back at once what its unit's debt took from this period" {
  var gate = company()
  ticket = admit(edit gate, "search", 100_000)
  expect usable_next(gate) == [0, 0, 0]
  gate.report(ticket, 55_000)
  expect all_usable(gate) == [45_000, 5000, 45_000]
  expect usable_next(gate) == [50_000, 30_000, 50_000]
}

test "a late report never gives a period more than its quota" {
  var gate = company()
  ticket = admit(edit gate, "search", 25_000)
  next_period()
  gate.report(ticket, 0)
  expect all_usable(gate) == [50_000, 30_000, 50_000]
  run(edit gate, "search", 40_000, 40_000)
  expect usable_next(gate) == [50_000, 20_000, 50_000]
}

test "permits that are held over never let a period admit more than its quota" {
  var gate = company()
  held = List.filled_by(4, _ => {
    ticket = admit(edit gate, "search", 30_000)
    next_period()
    ticket
  })

  run(edit gate, "search", 30_000, 30_000)
  for ticket in held {
    gate.report(ticket, 0)
    expect gate.try_admit("search", 30_000) == :wait(500_000)
  }

  expect all_usable(gate) == [20_000, 0, 20_000]
}

test "a late report clears the debt of this period's crossing unit, but doesn't reopen it" {
  var gate = company()
  ticket = admit(edit gate, "search", 25_000)
  next_period()
  run(edit gate, "search", 45_000, 45_000)
  gate.report(ticket, 0)
  expect all_usable(gate) == [5000, 0, 5000]
  gate.set_quota("search", 46_000)
  expect gate.usable_micros("search") == 1000
  gate.set_quota("search", 30_000)
  expect usable_next(gate) == [50_000, 30_000, 50_000]
}

test "a late report and a prompt one may together give back more than the period was charged" {
  var gate = company()
  late = admit(edit gate, "search", 25_000)
  next_period()
  prompt = admit(edit gate, "search", 10_000)
  gate.report(late, 0)
  expect all_usable(gate) == [40_000, 20_000, 40_000]
  gate.report(prompt, 1000)
  expect all_usable(gate) == [49_000, 29_000, 49_000]
}

test "a late report never lets the common part spend a reserve, or a reserve the common part" {
  var gate = company_with_reserve()
  gate.set_quota("search", 1_000_000)
  of_ads = admit(edit gate, "ads", 10_000)
  next_period()
  run(edit gate, "ads", 30_000, 30_000)
  gate.report(of_ads, 0)
  expect all_usable(gate) == [0, 20_000, 0]

  of_search = admit(edit gate, "search", 10_000)
  next_period()
  run(edit gate, "search", 20_000, 20_000)
  gate.report(of_search, 0)
  run(edit gate, "search", 10_000, 10_000)
  run(edit gate, "ads", 20_000, 20_000)
  expect usable_next(gate) == [30_000, 50_000, 30_000]
}

test "a report can be late for one group in its chain, and not for another" {
  var gate = company()
  gate.add_group("job", "search", Share { quota_micros: 12_000, period_micros: 100_000 })
  ticket = admit(edit gate, "job", 10_000)
  _ = tasks.sleep(100ms)
  run(edit gate, "job", 5000, 5000)
  gate.report(ticket, 2000)
  expect gate.usable_micros("job") == 7000
  expect all_usable(gate) == [43_000, 23_000, 43_000]
}

test "a late report clears the debt that its ended reserve passed to the common part" {
  var gate = company_with_reserve()
  ticket = admit(edit gate, "search", 45_000)
  gate.set_reserve("search", 0)
  expect usable_next(gate) == [25_000, 15_000, 25_000]
  gate.report(ticket, 25_000)
  expect all_usable(gate) == [45_000, 30_000, 45_000]
}

test "time that's given back in a pause clears debt, and opens nothing" {
  var gate = company()
  ticket = admit(edit gate, "search", 50_000)
  gate.set_quota("search", 0)
  if each(true, false) { next_period() }
  gate.report(ticket, 0)
  expect all_usable(gate) == [50_000, 0, 50_000]
  gate.set_quota("search", 30_000)
  expect all_usable(gate) == [50_000, 30_000, 50_000]
}

test "a late report counts against a crossing unit that comes later in its period" {
  var gate = company()
  ticket = admit(edit gate, "search", 15_000)
  next_period()
  run(edit gate, "search", 20_000, 20_000)
  gate.report(ticket, 0)
  run(edit gate, "search", 30_000, 30_000)
  expect usable_next(gate) == [50_000, 25_000, 50_000]
}
