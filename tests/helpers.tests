// What the tests of the whole gate share. They run on the simulated clock.

import tasks
import ../budget { Micros, Share }
import ../ledger { Decision, Refusal, Ticket }
import ../workgate { Gate }

pub fn per_half_second(quota: Micros) -> Share {
  Share { quota_micros: quota, period_micros: 500_000 }
}

// Returns a gate in period 0, in which the teams big and small share a company's quota.
pub fn company(small_quota: Micros = 1_000_000) -> Gate {
  var gate = Gate()
  gate.add_group("company", none, per_half_second(50_000))
  gate.add_group("big", "company", per_half_second(1_000_000))
  gate.add_group("small", "company", per_half_second(small_quota))
  gate
}

// Returns the usable time of company, big and small.
pub fn all_usable(gate: Gate) -> List<Micros> {
  ["company", "big", "small"].map(name => gate.usable_micros(name))
}

pub fn next_period() { _ = tasks.sleep(500ms) }

// Moves on to the next period, and returns the usable time of company, big and small in it.
pub fn usable_next(gate: Gate) -> List<Micros> {
  next_period()
  all_usable(gate)
}

// Starts a unit, which has to be admitted at once.
pub fn admit(edit gate: Gate, name: Str, expected: Micros) -> Ticket {
  :admitted(ticket) = gate.try_admit(name, expected) else panic("{name} should have time left")
  ticket
}

// Starts a unit, and reports it with no time passing.
pub fn run(edit gate: Gate, name: Str, expected: Micros, actual: Micros) {
  gate.report(admit(edit gate, name, expected), actual)
}

pub fn run_exact(edit gate: Gate, name: Str, micros: Micros) {
  run(edit gate, name, micros, micros)
}

// These stand in for the Rust crate, which keeps one Gate for all of its workers.
pub port SharedGate {
  try_admit(name: Str, expected: Micros) -> Decision fails Refusal
  report(ticket: Ticket, actual: Micros) fails Refusal
}

pub shared type Host { pub gate: Gate }

pub Host is SharedGate {
  fn try_admit(edit self, name: Str, expected: Micros) -> Decision fails Refusal {
    @gate.try_admit(name, expected)
  }

  fn report(edit self, ticket: Ticket, actual: Micros) fails Refusal {
    @gate.report(ticket, actual)
  }
}

pub fn Host.abandon(edit self, ticket: Ticket) fails Refusal { @gate.abandon(ticket) }

pub fn Host.set_quota(edit self, name: Str, quota: Micros) fails Refusal {
  @gate.set_quota(name, quota)
}

pub fn Host.remove_group(edit self, name: Str) fails Refusal { @gate.remove_group(name) }

// Starts a unit, after sleeping as often as the gate says.
pub fn await_admission(name: Str, expected: Micros) -> Ticket fails Refusal {
  loop {
    match SharedGate.try_admit(name, expected) {
      :admitted(ticket) => return ticket
      :wait(micros) => _ = Timer.sleep(Int(micros) * 1us)
    }
  }
}
