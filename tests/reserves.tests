// Tests reserves through the gate's own methods, on the simulated clock.

import sim
import tasks
import ../budget { Micros, Share }
import ../workgate { Gate }
import ./helpers {
  Host, SharedGate, admit, all_usable, company, next_period, per_half_second, run_exact,
  usable_next,
}

// Returns a gate in period 0, in which small's reserve has just been set.
fn with_new_reserve() -> Gate {
  var gate = company()
  gate.set_reserve("small", 20_000)
  gate
}

fn all_reserves(gate: Gate) -> List<Micros> {
  ["company", "big", "small"].map(name => gate.reserve_micros(name))
}

test "a reserve reads back at once, but changes nothing in the period under way" {
  gate = with_new_reserve()
  expect all_reserves(gate) == [0, 0, 20_000]
  expect all_usable(gate) == [50_000, 50_000, 50_000]
}

test "each refusal has its own reason, and changes nothing" {
  var gate = with_new_reserve()
  expect gate.set_reserve("nobody", 1) fails :unknown_group("nobody")
  expect gate.reserve_micros("nobody") fails :unknown_group("nobody")
  expect gate.set_reserve("company", each(0, 1)) fails :no_parent("company")
  expect gate.set_reserve("big", 30_001) fails :reserves_past_quota("big")
  expect gate.set_reserve("big", u64.max_value()) fails :reserves_past_quota("big")
  expect gate.set_reserve("small", 50_001) fails :reserves_past_quota("small")
  expect all_reserves(gate) == [0, 0, 20_000]

  gate.set_reserve("big", 30_000)
  expect gate.set_quota("company", 49_999) fails :quota_below_reserves("company")
  expect all_reserves(gate) == [0, 30_000, 20_000]
  expect all_usable(gate) == [50_000, 50_000, 50_000]
}

test "under a paused parent, a reserve can be kept or lowered but not raised" {
  var gate = with_new_reserve()
  gate.set_quota("company", 0)
  gate.set_reserve("small", 20_000)
  gate.set_reserve("small", 10_000)
  expect gate.set_reserve("small", 10_001) fails :reserves_past_quota("small")
  expect gate.set_quota("company", 9999) fails :quota_below_reserves("company")
  gate.set_quota("company", 10_000)
}

test "a removed group's reserve doesn't count against its siblings, or pass to its name" {
  var gate = with_new_reserve()
  gate.remove_group("small")
  gate.add_group("small", "company", per_half_second(1_000_000))
  gate.set_reserve("big", 50_000)
  expect all_reserves(gate) == [0, 50_000, 0]
}

test "a reserve is kept for its group, and those under it" {
  var gate = with_new_reserve()
  expect usable_next(gate) == [30_000, 30_000, 50_000]
  for _ in 0..3 { run_exact(edit gate, "big", 10_000) }
  expect gate.try_admit("big", 10_000) == :wait(500_000)
  expect all_usable(gate) == [0, 0, 20_000]

  gate.add_group("job", "small", Share { quota_micros: 25_000, period_micros: 3_600_000_000 })
  expect gate.usable_micros("job") == 20_000
  run_exact(edit gate, "job", 8000)
  expect gate.usable_micros("job") == 12_000
  expect all_usable(gate) == [0, 0, 12_000]
}

test "a reserve with time left pays for the whole unit" {
  var gate = with_new_reserve()
  next_period()
  run_exact(edit gate, "small", 15_000)
  run_exact(edit gate, "small", 10_000)
  expect all_usable(gate) == [25_000, 25_000, 25_000]
  expect usable_next(gate) == [30_000, 30_000, 45_000]
}

test "the common part pays once the reserve is spent, and is settled with" {
  var gate = with_new_reserve()
  next_period()
  run_exact(edit gate, "small", 20_000)
  ticket = admit(edit gate, "small", 1000)
  expect all_usable(gate) == [29_000, 29_000, 29_000]
  next_period()
  gate.report(ticket, 41_000)
  expect usable_next(gate) == [0, 0, 20_000]
}

test "a sibling's oversized unit only cuts a reserve short in the period that admits it" {
  var gate = with_new_reserve()
  next_period()
  run_exact(edit gate, "big", 100_000)
  expect all_usable(gate) == [0, 0, 0]
  expect gate.try_admit("small", 1) == :wait(500_000)
  expect usable_next(gate) == [0, 0, 20_000]
  expect usable_next(gate) == [0, 0, 20_000]
  expect usable_next(gate) == [20_000, 20_000, 40_000]
}

// Returns a gate in period 1, in which a unit of small has just overrun by 30,000.
fn after_an_overrun() -> Gate {
  var gate = with_new_reserve()
  next_period()
  gate.report(admit(edit gate, "small", 5000), 35_000)
  gate
}

test "a reserve pays for its own overruns" {
  gate = after_an_overrun()
  expect all_usable(gate) == [30_000, 30_000, 45_000]
  expect usable_next(gate) == [30_000, 30_000, 30_000]
  expect usable_next(gate) == [30_000, 30_000, 40_000]
}

test "a reserve pays for its own dropped permits" {
  var gate = with_new_reserve()
  next_period()
  ticket = admit(edit gate, "small", 5000)
  _ = tasks.sleep(15ms)
  gate.abandon(ticket)
  expect usable_next(gate) == [30_000, 30_000, 40_000]
}

test "a pause stops every part, and their debts wait" {
  var gate = after_an_overrun()
  gate.set_quota("company", 0)
  expect all_usable(gate) == [0, 0, 0]
  expect usable_next(gate) == [0, 0, 0]
  expect usable_next(gate) == [0, 0, 0]
  gate.set_quota("company", 50_000)
  expect all_usable(gate) == [30_000, 30_000, 30_000]
  expect usable_next(gate) == [30_000, 30_000, 40_000]
}

test "reserves may take the whole quota" {
  var gate = with_new_reserve()
  gate.set_reserve("big", 30_000)
  expect usable_next(gate) == [0, 30_000, 20_000]
}

test "a quota below this period's reserves still limits the whole group" {
  var gate = with_new_reserve()
  next_period()
  gate.set_reserve("small", 1000)
  gate.set_quota("company", 5000)
  expect all_usable(gate) == [0, 0, 5000]
  run_exact(edit gate, "small", 5000)
  expect all_usable(gate) == [0, 0, 0]
  expect usable_next(gate) == [4000, 4000, 5000]
}

fn end_reserve(edit gate: Gate, is_removed: Bool) {
  if is_removed { gate.remove_group("small") } else { gate.set_reserve("small", 0) }
}

// Returns big's usable time in this period and the next two.
fn usable_of_big(gate: Gate) -> List<Micros> {
  List.filled_by(3, later => {
    if later > 0 { next_period() }
    gate.usable_micros("big")
  })
}

test "a reserve's time and debt pass to the common part when the next period starts" {
  var gate = after_an_overrun()
  end_reserve(edit gate, each(true, false))
  expect usable_of_big(gate) == [30_000, 20_000, 50_000]
}

test "a report in a reserve's last period is passed on too" {
  var gate = with_new_reserve()
  next_period()
  ticket = admit(edit gate, "small", 5000)
  end_reserve(edit gate, each(true, false))
  gate.report(ticket, 35_000)
  expect usable_of_big(gate) == [30_000, 20_000, 50_000]
}

test "the common part's unused time doesn't pay an ending reserve's debt" {
  var gate = with_new_reserve()
  next_period()
  ticket = admit(edit gate, "big", 10_000)
  run_exact(edit gate, "small", 25_000)
  end_reserve(edit gate, each(true, false))
  gate.report(ticket, 0)
  expect usable_of_big(gate) == [25_000, 45_000, 50_000]
}

test "an ending reserve pays its debt once when a pause ends" {
  var gate = after_an_overrun()
  gate.set_quota("company", 0)
  next_period()
  end_reserve(edit gate, each(true, false))
  for quota in [50_000, 0, 50_000] { gate.set_quota("company", u64(quota)) }
  expect usable_of_big(gate) == [30_000, 40_000, 50_000]
}

test "a reserve that ends in a pause passes on all of its debt" {
  var gate = after_an_overrun()
  gate.set_quota("company", 0)
  next_period()
  end_reserve(edit gate, each(true, false))
  next_period()
  gate.set_quota("company", 50_000)
  expect usable_of_big(gate) == [20_000, 50_000, 50_000]
}

test "a reserve that's set to 0 and back in one period keeps its debt" {
  var gate = after_an_overrun()
  gate.set_reserve("small", 0)
  gate.set_reserve("small", 25_000)
  expect usable_next(gate) == [25_000, 25_000, 25_000]
  expect usable_next(gate) == [25_000, 25_000, 45_000]
}

test "an ended reserve's late report goes to the common part, and not to a new reserve" {
  var gate = with_new_reserve()
  next_period()
  ticket = admit(edit gate, "small", 5000)
  gate.set_reserve("small", 0)
  next_period()
  gate.set_reserve("small", 20_000)
  if each(true, false) { next_period() }
  gate.report(ticket, 15_000)
  expect usable_next(gate) == [20_000, 20_000, 40_000]
}

test "a removed group's reserve is open to nobody, even a new group of that name" {
  var gate = with_new_reserve()
  next_period()
  gate.remove_group("small")
  gate.add_group("small", "company", per_half_second(1_000_000))
  expect all_usable(gate) == [30_000, 30_000, 30_000]
  expect usable_next(gate) == [50_000, 50_000, 50_000]
}

test "debts of the largest size pass to the common part without overflow" {
  most = u64.max_value()
  var gate = with_new_reserve()
  gate.set_quota("company", most)
  gate.set_quota("small", most)
  gate.set_reserve("small", most)
  next_period()
  for _ in 0..2 { gate.report(admit(edit gate, "small", 0), most) }
  run_exact(edit gate, "small", most - 1)
  run_exact(edit gate, "small", most)
  end_reserve(edit gate, each(true, false))
  expect usable_of_big(gate) == [0, 0, 0]
  next_period()
  expect gate.usable_micros("big") == 1
}

test "a team with one worker keeps its reserve beside 32 workers that overrun"
    with SharedGate = Host { gate: with_new_reserve() } {
  simulate(only: [], () => {
    sim.set_max_delay(0s)
    start = Clock.monotonic()
    next_period()

    // Each worker returns the period of each unit that it was admitted.
    periods = tasks.map_index(33, worker => {
      is_small = worker == 0
      if is_small { _ = tasks.sleep(100ms) }
      name = if is_small { "small" } else { "big" }
      expected: Micros = if is_small { 2000 } else { 1000 }
      actual: Micros = if is_small { 2000 } else { 10_000 }
      var admitted = List<Int>()
      while Clock.monotonic() - start < 2500ms {
        match SharedGate.try_admit(name, expected) {
          :wait(micros) => _ = tasks.sleep(Int(micros) * 1us)
          :admitted(ticket) => {
            admitted.push((Clock.monotonic() - start) / 500ms)
            _ = tasks.sleep(Int(actual) * 1us)
            SharedGate.report(ticket, actual)
          }
        }
      }

      admitted
    })

    expect [1, 2, 3, 4].map(number => periods[0].count(period => period == number))
      == [10, 10, 10, 10]
    expect periods[1..].sum(admitted => admitted.size) == 30
  })
}

// Runs exact units until the group is told to wait, and returns the time that they took.
fn run_until_spent(edit gate: Gate, name: Str, expected: Micros) -> Micros {
  var taken: Micros = 0
  while gate.try_admit(name, expected) is :admitted(ticket) {
    gate.report(ticket, expected)
    taken += expected
  }

  taken
}

fn add_team(edit gate: Gate, name: Str, reserve: Micros) {
  gate.add_group(name, "company", per_half_second(1_000_000))
  gate.set_reserve(name, reserve)
}

// Returns what a team with a reserve of 20 ms gets in three periods, if it asks after 20 siblings
// with the same reserve. An idle child reserves `spare`, and there's no common part.
fn taken_after_siblings(siblings_unit: Micros, spare: Micros) -> List<Micros> {
  var gate = Gate()
  gate.add_group("company", none, per_half_second(420_000 + spare))
  for team in 0..=20 { add_team(edit gate, "{team}", 20_000) }
  add_team(edit gate, "spare", spare)
  List.filled_by(3, _ => {
    next_period()
    for team in 1..=20 { _ = run_until_spent(edit gate, "{team}", siblings_unit) }
    run_until_spent(edit gate, "0", 2000)
  })
}

test "many siblings' small crossing units can together take a whole reserve" {
  expect taken_after_siblings(3000, 0) == [0, 0, 20_000]
}

test "a reserve stays whole if its siblings' units fit theirs, or an idle child keeps room" {
  expect taken_after_siblings(2000, 0) == [20_000, 20_000, 20_000]
  expect taken_after_siblings(3000, 60_000) == [20_000, 20_000, 20_000]
}

type PartSize = u64 where it <= 30
type Estimate = u64 where 1 <= it <= 10
data Sibling { reserve: PartSize, estimate: Estimate }

test "crossing units take at most one estimate for each other part, less any spare reserve" (
  siblings: [Sibling; 5],
  common: PartSize,
  spare: PartSize,
) {
  var gate = Gate()
  quota = 60 + siblings.sum(sibling => Int(sibling.reserve)) + Int(common) + Int(spare)
  gate.add_group("company", none, per_half_second(u64(quota)))
  add_team(edit gate, "small", 60)
  add_team(edit gate, "spare", spare)
  var past_parts = 0, past_common = 0
  for at, sibling in siblings {
    add_team(edit gate, "{at}", sibling.reserve)
    if sibling.reserve > 0 { past_parts += Int(sibling.estimate) - 1 }
    if common > 0 { past_common = max(past_common, Int(sibling.estimate) - 1) }
  }

  for _ in 0..4 {
    next_period()
    for at, sibling in siblings { _ = run_until_spent(edit gate, "{at}", sibling.estimate) }
    lost = 60 - Int(gate.usable_micros("small"))
    expect lost <= max(past_parts + past_common - Int(spare), 0)
  }
}
