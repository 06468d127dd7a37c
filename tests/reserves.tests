// Tests reserves through the gate's own methods, on the simulated clock.

import ../budget { Micros, Share }
import ../workgate { Gate }

fn per_half_second(quota: Micros) -> Share { Share { quota_micros: quota, period_micros: 500_000 } }

// Returns a gate in period 0, in which small's reserve has just been set.
fn company() -> Gate {
  var gate = Gate()
  gate.add_group("company", none, per_half_second(50_000))
  gate.add_group("big", "company", per_half_second(1_000_000))
  gate.add_group("small", "company", per_half_second(1_000_000))
  gate.set_reserve("small", 20_000)
  gate
}

// Returns the usable time of company, big and small.
fn all_usable(gate: Gate) -> List<Micros> {
  ["company", "big", "small"].map(name => gate.usable_micros(name))
}

fn all_reserves(gate: Gate) -> List<Micros> {
  ["company", "big", "small"].map(name => gate.reserve_micros(name))
}

test "a reserve reads back at once, but changes nothing in the period under way" {
  gate = company()
  expect all_reserves(gate) == [0, 0, 20_000]
  expect all_usable(gate) == [50_000, 50_000, 50_000]
}

test "each refusal has its own reason, and changes nothing" {
  var gate = company()
  expect gate.set_reserve("nobody", 1) fails :unknown_group("nobody")
  expect gate.reserve_micros("nobody") fails :unknown_group("nobody")
  expect gate.set_reserve("company", each(0, 1)) fails :no_parent("company")
  expect gate.set_reserve("big", 30_001) fails :reserves_past_quota("big")
  expect gate.set_reserve("big", u64.max_value()) fails :reserves_past_quota("big")
  expect gate.set_reserve("small", 50_001) fails :reserves_past_quota("small")
  expect all_reserves(gate) == [0, 0, 20_000]

  gate.set_reserve("big", 30_000)
  expect gate.set_quota("company", 49_999) fails :quota_below_reserves("company")
  expect all_reserves(gate) == [0, 30_000, 20_000]
  expect all_usable(gate) == [50_000, 50_000, 50_000]
}

test "under a paused parent, a reserve can be kept or lowered but not raised" {
  var gate = company()
  gate.set_quota("company", 0)
  gate.set_reserve("small", 20_000)
  gate.set_reserve("small", 10_000)
  expect gate.set_reserve("small", 10_001) fails :reserves_past_quota("small")
  expect gate.set_quota("company", 9999) fails :quota_below_reserves("company")
  gate.set_quota("company", 10_000)
}

test "a removed group's reserve doesn't count against its siblings, or pass to its name" {
  var gate = company()
  gate.remove_group("small")
  gate.add_group("small", "company", per_half_second(1_000_000))
  gate.set_reserve("big", 50_000)
  expect all_reserves(gate) == [0, 50_000, 0]
}
