// Compares the gate with a slow model that lives through every microsecond.

import ../budget { Share }
import ../ledger { Decision, Ledger, Refusal, Ticket }
import ../workgate { Gate }

// The simulated clock can only be moved by whole milliseconds.
shared type HandClock { micros: Int }

HandClock is Clock {
  forward now, monotonic

  fn monotonic_micros(self) -> Int { @micros }
}

fn HandClock.tick(edit self) { @micros += 1 }

// No period divides this, so it would show if periods were counted from the clock's own zero.
with Clock = HandClock { micros: 1001 }

// With few names and small times, generated steps often meet in one group and one period.
type Name = a | b | c | d | e
type Time = Int where 0 <= it <= 12
type Length = Int where 1 <= it <= 6

type Step =
  | add(Name, Name?, Time, Length)
  | remove(Name)
  | set_quota(Name, Time)
  | admit(Name, Time)
  | report(u8, Time)
  | report_again(u8, Time)
  | abandon(u8)
  | abandon_again(u8)
  | pass(Time)

// A group stays in the model's list after it's removed, so a position always means one group.
type Team {
  name: Name?,
  parent: Int?,
  quota: Int,
  period: Int,
  charged: Int = 0,
  // The most of `charged` that a quota has covered at any time in this period.
  covered: Int = 0,
  overrun: Int = 0,
  unused: Int = 0,
}

type Running { ticket: Ticket, team: Int, expected: Int, held: Int = 0 }

type Model {
  now: Int = 0,
  teams: List<Team> = [],
  running: List<Running> = [],
  reported: List<Ticket> = [],
}

fn Model.find(self, name: Name) -> Int? { @teams.find_where(team => team.name == name) }

fn Model.chain(self, team: Int) -> List<Int> {
  var chain: List<Int> = [team]
  while @teams[chain[chain.size - 1]].parent is some(parent) { chain.push(parent) }
  chain
}

fn Model.left(self, team: Int) -> Int { max(@teams[team].quota - @teams[team].charged, 0) }

fn Model.cover(edit self) {
  for edit team in @teams {
    team.covered = max(team.covered, min(team.charged, team.quota))
  }
}

fn Model.tick(edit self) {
  @now += 1
  for edit unit in @running { unit.held += 1 }
  for edit team in @teams {
    if @now % team.period != 0 { continue }
    charged = max(team.charged - team.covered - team.unused, 0) + team.overrun
    team = Team { ..team, charged, covered: 0, overrun: 0, unused: 0 }
  }

  @cover()
}

// Counts the microseconds until every spent group in the chain has started a new period.
fn Model.wait(self, team: Int) -> Int {
  var spent = @chain(team).filter(each => @left(each) == 0), wait = 0
  while not spent.is_empty() {
    wait += 1
    spent.retain(each => (@now + wait) % @teams[each].period != 0)
  }

  wait
}

fn Model.settle(edit self, unit: Running, actual: Int) {
  @reported.push(unit.ticket)
  for each in @chain(unit.team) {
    @teams[each].overrun += max(actual - unit.expected, 0)
    if @teams[unit.team].name is not none { @teams[each].unused += max(unit.expected - actual, 0) }
  }
}

// Takes a step in both, and expects the same answer.
fn Model.step(edit self, edit gate: Gate, step: Step) {
  match step {
    :add(name, under, quota, period) => {
      share = Share { quota_micros: u64(quota), period_micros: u64(period) }
      parent = if under is some(above) { @find(above) } else { none }
      if under is some(above) and parent is none {
        expect gate.add_group(name.name, above.name, share) fails :unknown_group(_)
      } else if @find(name) is not none {
        expect gate.add_group(name.name, under?.name, share) fails :name_taken(_)
      } else {
        gate.add_group(name.name, under?.name, share)
        @teams.push(Team { name, parent, quota, period })
      }
    }
    :remove(name) => {
      team = @find(name) else {
        expect gate.remove_group(name.name) fails :unknown_group(_)
        return
      }

      if @teams.any(child => child.name is not none and child.parent == team) {
        expect gate.remove_group(name.name) fails :has_children(_)
      } else {
        gate.remove_group(name.name)
        @teams[team].name = none
      }
    }
    :set_quota(name, quota) => {
      team = @find(name) else {
        expect gate.set_quota(name.name, u64(quota)) fails :unknown_group(_)
        return
      }

      gate.set_quota(name.name, u64(quota))
      @teams[team].quota = quota
    }
    :admit(name, expected) => {
      team = @find(name) else {
        expect gate.try_admit(name.name, u64(expected)) fails :unknown_group(_)
        return
      }

      match gate.try_admit(name.name, u64(expected)) {
        :wait(wait) => expect Int(wait) == @wait(team)
        :admitted(ticket) => {
          expect @wait(team) == 0
          for each in @chain(team) { @teams[each].charged += expected }
          @running.push(Running { ticket, team, expected })
        }
      }
    }
    :report(which, actual) => {
      if @running.is_empty() { return }
      unit = @running.remove(Int(which) % @running.size)
      gate.report(unit.ticket, u64(actual))
      @settle(unit, actual)
    }
    :report_again(which, actual) => {
      if @reported.is_empty() { return }
      ticket = @reported[Int(which) % @reported.size]
      expect gate.report(ticket, u64(actual)) fails :unknown_ticket
    }
    :abandon(which) => {
      if @running.is_empty() { return }
      unit = @running.remove(Int(which) % @running.size)
      gate.abandon(unit.ticket)
      @settle(unit, max(unit.expected, unit.held))
    }
    :abandon_again(which) => {
      if @reported.is_empty() { return }
      expect gate.abandon(@reported[Int(which) % @reported.size]) fails :unknown_ticket
    }
    :pass(time) => for _ in 0..time {
      @tick()
      Clock.tick()
    }
  }

  @cover()
}

test "the gate agrees with the model" (steps: List<Step>) {
  var gate = Gate(), model = Model {}
  start: List<Step> = [
    :add(:a, none, 9, 6),
    :add(:b, :a, 5, 4),
    :add(:c, :b, 7, 6),
    :add(:d, :a, 3, 5),
  ]

  // The last steps bring out any difference in what later periods owe.
  for step in start + steps + List<Step>.filled(12, :pass(2)) {
    model.step(edit gate, step)
    for name in Name.all {
      if model.find(name) is some(team) {
        expect Int(gate.usable_micros(name.name))
          == model.chain(team).map(each => model.left(each)).min()
      } else {
        expect gate.usable_micros(name.name) fails :unknown_group(_)
      }
    }
  }
}

// This doesn't depend on how the model reads the rules. It only adds up the time that was taken.
test "no estimate gets a team more than its share" (units: List<(Time, Time)>, quota: Length) {
  var ledger = Ledger(), now = 0, taken = 0
  ledger.add_group("team", none, Share { quota_micros: u64(quota), period_micros: 20 })
  ledger.add_group("job", "team", Share { quota_micros: 1000, period_micros: 7 })

  var taken_in_earlier_periods = 0, period = 0
  for (expected, actual) in units {
    loop {
      if now / 20 > period {
        period = now / 20
        taken_in_earlier_periods = taken
      }

      match ledger.try_admit("job", u64(expected), now) {
        :wait(wait) => now += Int(wait)
        :admitted(ticket) => {
          expect taken_in_earlier_periods < (period + 1) * quota
          ledger.report(ticket, u64(actual), now)
          taken += actual
          now += actual
          break
        }
      }
    }
  }
}
