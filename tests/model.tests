// Compares the gate with a slow model that lives through every microsecond.

import random
import ../budget { Share }
import ../ledger { Decision, Ledger, Refusal, Ticket }
import ../workgate { Gate }

// The simulated clock can only be moved by whole milliseconds.
shared type HandClock { micros: Int }

HandClock is Clock {
  forward now, monotonic

  fn monotonic_micros(self) -> Int { @micros }
}

fn HandClock.tick(edit self) { @micros += 1 }

// No period divides this, so it would show if periods were counted from the clock's own zero.
with Clock = HandClock { micros: 1001 }

// With few names and small times, generated steps often meet in one group and one period.
type Name = a | b | c | d | e
type Time = Int where 0 <= it <= 12
type Length = Int where 1 <= it <= 6

type Step =
  | add(Name, Name?, Time, Length)
  | remove(Name)
  | set_quota(Name, Time)
  | set_reserve(Name, Time)
  | admit(Name, Time)
  | report(u8, Time)
  | report_again(u8, Time)
  | abandon(u8)
  | abandon_again(u8)
  | pass(Time)

// A group stays in the model's list after it's removed, so a position always means one group.
type Team {
  name: Name?,
  parent: Int?,
  quota: Int,
  period: Int,
  // Its reserve, as last set.
  reserve: Int = 0,
  admitted: Int = 0,
}

// A team's common part, or the reserve that it keeps for a child. One that has ended stays in the
// model's list too.
type Part {
  team: Int,
  child: Int?,
  size: Int = 0,
  has_ended: Bool = false,
  charged: Int = 0,
  admitted: Int = 0,
  // The most of `charged` that a quota has covered at any time in this period.
  covered: Int = 0,
  overrun: Int = 0,
}

type Running {
  ticket: Ticket,
  team: Int,
  parts: List<Int>,
  expected: Int,
  held: Int = 0,
  // The teams that have started a period since it was admitted.
  late_at: Set<Int> = Set(),
}

type Model {
  now: Int = 0,
  teams: List<Team> = [],
  parts: List<Part> = [],
  running: List<Running> = [],
  reported: List<Ticket> = [],
}

fn Model.find(self, name: Name) -> Int? { @teams.find_where(team => team.name == name) }

fn Model.chain(self, team: Int) -> List<Int> {
  var chain: List<Int> = [team]
  while @teams[chain[chain.size - 1]].parent is some(parent) { chain.push(parent) }
  chain
}

fn Model.find_part(self, team: Int, child: Int?) -> Int? {
  @parts.find_where(part => part.team == team and part.child == child and not part.has_ended)
}

fn Model.common(self, team: Int) -> Int {
  @find_part(team, none) else panic("every team has a common part")
}

fn Model.quota_of(self, part: Part) -> Int {
  quota = @teams[part.team].quota
  if quota == 0 { return 0 }
  if part.child is not none { return part.size }
  max(
    quota - @parts
      .filter(other => other.team == part.team and not other.has_ended)
      .sum(other => other.size),
    0,
  )
}

fn Model.left_in(self, at: Int) -> Int {
  part = @parts[at]
  max(@quota_of(part) - max(part.charged, part.admitted), 0)
}

// Returns the parts of `team` that could pay for a unit of `worker`, with any reserve first.
fn Model.payers(self, team: Int, worker: Int) -> List<Int> {
  child = @chain(worker).first_where(each => @teams[each].parent == team)
  if child is not none and @find_part(team, child) is some(reserve) {
    return [reserve, @common(team)]
  }

  [@common(team)]
}

fn Model.left(self, team: Int, worker: Int) -> Int {
  in_parts = @payers(team, worker).sum(part => @left_in(part))
  min(in_parts, max(@teams[team].quota - @teams[team].admitted, 0))
}

fn Model.total_reserves(self, team: Int) -> Int {
  @teams.filter(child => child.parent == team).sum(child => child.reserve)
}

fn Model.cover(edit self) {
  for at in 0..@parts.size {
    @parts[at].covered = max(@parts[at].covered, min(@parts[at].charged, @quota_of(@parts[at])))
  }
}

fn Model.start_period(edit self, team: Int) {
  @teams[team].admitted = 0
  for edit unit in @running { unit.late_at.add(team) }
  for edit part in @parts {
    if part.team != team { continue }
    charged = part.charged - part.covered + part.overrun
    part = Part { ..part, charged, admitted: 0, covered: 0, overrun: 0 }
  }

  for child in 0..@teams.size {
    if @teams[child].parent != team { continue }
    size = @teams[child].reserve
    at = @find_part(team, child) else {
      if size > 0 { @parts.push(Part { team, child, size }) }
      continue
    }

    @parts[at].size = size
    if size == 0 {
      common = @common(team)
      @parts[common].charged += @parts[at].charged
      @parts[at].has_ended = true
    }
  }
}

fn Model.tick(edit self) {
  @now += 1
  for edit unit in @running { unit.held += 1 }
  for team in 0..@teams.size {
    if @now % @teams[team].period == 0 { @start_period(team) }
  }

  @cover()
}

// Counts the microseconds until every spent group in the chain has started a new period.
fn Model.wait(self, team: Int) -> Int {
  var spent = @chain(team).filter(each => @left(each, team) == 0), wait = 0
  while not spent.is_empty() {
    wait += 1
    spent.retain(each => (@now + wait) % @teams[each].period != 0)
  }

  wait
}

fn Model.settle(edit self, unit: Running, actual: Int) {
  @reported.push(unit.ticket)
  for paid in unit.parts {
    at = if @parts[paid].has_ended { @common(@parts[paid].team) } else { paid }
    @parts[at].overrun += max(actual - unit.expected, 0)
    if @teams[unit.team].name is none { continue }

    unused = max(unit.expected - actual, 0)
    edit part = @parts[at]
    part.charged = max(part.charged - unused, 0)
    part.covered = min(part.covered, part.charged)
    if unit.late_at.has(part.team) { continue }

    part.admitted -= unused
    @teams[part.team].admitted -= unused
  }
}

// Takes a step in both, and expects the same answer.
fn Model.step(edit self, edit gate: Gate, step: Step) {
  match step {
    :add(name, under, quota, period) => {
      share = Share { quota_micros: u64(quota), period_micros: u64(period) }
      parent = if under is some(above) { @find(above) } else { none }
      if under is some(above) and parent is none {
        expect gate.add_group(name.name, above.name, share) fails :unknown_group(_)
      } else if @find(name) is not none {
        expect gate.add_group(name.name, under?.name, share) fails :name_taken(_)
      } else {
        gate.add_group(name.name, under?.name, share)
        @parts.push(Part { team: @teams.size, child: none })
        @teams.push(Team { name, parent, quota, period })
      }
    }
    :remove(name) => {
      team = @find(name) else {
        expect gate.remove_group(name.name) fails :unknown_group(_)
        return
      }

      if @teams.any(child => child.name is not none and child.parent == team) {
        expect gate.remove_group(name.name) fails :has_children(_)
      } else {
        gate.remove_group(name.name)
        @teams[team].name = none
        @teams[team].reserve = 0
      }
    }
    :set_quota(name, quota) => {
      team = @find(name) else {
        expect gate.set_quota(name.name, u64(quota)) fails :unknown_group(_)
        return
      }

      if 0 < quota < @total_reserves(team) {
        expect gate.set_quota(name.name, u64(quota)) fails :quota_below_reserves(_)
      } else {
        gate.set_quota(name.name, u64(quota))
        @teams[team].quota = quota
      }
    }
    :set_reserve(name, size) => {
      team = @find(name) else {
        expect gate.set_reserve(name.name, u64(size)) fails :unknown_group(_)
        return
      }

      parent = @teams[team].parent else {
        expect gate.set_reserve(name.name, u64(size)) fails :no_parent(_)
        return
      }

      raise = size - @teams[team].reserve
      if raise > 0 and @total_reserves(parent) + raise > @teams[parent].quota {
        expect gate.set_reserve(name.name, u64(size)) fails :reserves_past_quota(_)
      } else {
        gate.set_reserve(name.name, u64(size))
        @teams[team].reserve = size
      }
    }
    :admit(name, expected) => {
      team = @find(name) else {
        expect gate.try_admit(name.name, u64(expected)) fails :unknown_group(_)
        return
      }

      match gate.try_admit(name.name, u64(expected)) {
        :wait(wait) => expect Int(wait) == @wait(team)
        :admitted(ticket) => {
          expect @wait(team) == 0
          parts = @chain(team).map(each => {
            @payers(each, team).first_where(part => @left_in(part) > 0)
              else panic("no part can pay")
          })

          for part in parts {
            @parts[part].charged += expected
            @parts[part].admitted += expected
            @teams[@parts[part].team].admitted += expected
          }

          @running.push(Running { ticket, team, parts, expected })
        }
      }
    }
    :report(which, actual) => {
      if @running.is_empty() { return }
      unit = @running.remove(Int(which) % @running.size)
      gate.report(unit.ticket, u64(actual))
      @settle(unit, actual)
    }
    :report_again(which, actual) => {
      if @reported.is_empty() { return }
      ticket = @reported[Int(which) % @reported.size]
      expect gate.report(ticket, u64(actual)) fails :unknown_ticket
    }
    :abandon(which) => {
      if @running.is_empty() { return }
      unit = @running.remove(Int(which) % @running.size)
      gate.abandon(unit.ticket)
      @settle(unit, max(unit.expected, unit.held))
    }
    :abandon_again(which) => {
      if @reported.is_empty() { return }
      expect gate.abandon(@reported[Int(which) % @reported.size]) fails :unknown_ticket
    }
    :pass(time) => for _ in 0..time {
      @tick()
      Clock.tick()
    }
  }

  @cover()
}

fn compare(steps: List<Step>) {
  var gate = Gate(), model = Model {}
  start: List<Step> = [
    :add(:a, none, 9, 6),
    :add(:b, :a, 5, 4),
    :add(:c, :b, 7, 6),
    :add(:d, :a, 3, 5),
  ]

  // The last steps bring out any difference in what later periods owe.
  for step in start + steps + List<Step>.filled(12, :pass(2)) {
    model.step(edit gate, step)
    for name in Name.all {
      if model.find(name) is some(team) {
        expect Int(gate.usable_micros(name.name))
          == model.chain(team).map(each => model.left(each, team)).min()
        expect Int(gate.reserve_micros(name.name)) == model.teams[team].reserve
      } else {
        expect gate.usable_micros(name.name) fails :unknown_group(_)
        expect gate.reserve_micros(name.name) fails :unknown_group(_)
      }
    }
  }
}

test "the gate agrees with the model" (steps: List<Step>) { compare(steps) }

// Favors the steps that take a reserve through debts, pauses and its end, which generated lists
// are seldom long enough to do.
fn busy_step(edit rng: random.Rng) -> Step {
  name = Name.all[rng.below(5)]
  time = rng.below(13)
  match rng.below(20) {
    0 | 1 => :add(name, Name.all[rng.below(2)], 12, rng.below(6) + 1)
    2 => :remove(name)
    3 => :set_quota(Name.all[rng.below(2)], 0)
    4 | 5 => :set_quota(Name.all[rng.below(2)], 12)
    6 => :set_quota(name, time)
    7 => :set_reserve(name, 0)
    8..=10 => :set_reserve(name, time / 2)
    11..=14 => :admit(name, time)
    15 | 16 => :report(u8(rng.below(256)), time)
    17 => :abandon(u8(rng.below(256)))
    else => :pass(time / 2)
  }
}

test "the gate agrees with the model over long runs with reserves" {
  set_time_limit(120s)
  var rng = random.new(each(0..200))
  compare(List.filled_by(400, _ => busy_step(edit rng)))
}

// This doesn't depend on how the model reads the rules. It only adds up the time that was taken.
test "no estimate gets a team more than its share" (units: List<(Time, Time)>, quota: Length) {
  var ledger = Ledger(), now = 0, taken = 0
  ledger.add_group("team", none, Share { quota_micros: u64(quota), period_micros: 20 })
  ledger.add_group("job", "team", Share { quota_micros: 1000, period_micros: 7 })

  var taken_in_earlier_periods = 0, period = 0
  for (expected, actual) in units {
    loop {
      if now / 20 > period {
        period = now / 20
        taken_in_earlier_periods = taken
      }

      match ledger.try_admit("job", u64(expected), now) {
        :wait(wait) => now += Int(wait)
        :admitted(ticket) => {
          expect taken_in_earlier_periods < (period + 1) * quota
          ledger.report(ticket, u64(actual), now)
          taken += actual
          now += actual
          break
        }
      }
    }
  }
}

// Nor does this. It adds up what each period's own units may really take, while permits are held.
test "no order of reports lets a period admit past its quota" {
  var rng = random.new(each(0..100))
  var ledger = Ledger(), now = 0, held = List<(Ticket, Int)>()
  ledger.add_group("team", none, Share { quota_micros: 20, period_micros: 10 })
  ledger.add_group("job", "team", Share { quota_micros: 1000, period_micros: 7 })
  ledger.set_reserve("job", u64(rng.below(3) * 10), now)

  // The period that admitted each unit, and its estimate until it reports less.
  var units = List<(Int, Int)>()
  for _ in 0..400 {
    now += rng.below(2)
    time = rng.below(13)
    if held.size > rng.below(12) {
      (ticket, at) = held.remove(rng.below(held.size))
      ledger.report(ticket, u64(time / 2), now)
      units[at].1 = min(units[at].1, time / 2)
    } else if ledger.try_admit(["team", "job"][rng.below(2)], u64(time), now) is :admitted(ticket) {
      expect units.sum(((period, cost)) => if period == now / 10 { cost } else { 0 }) < 20
      held.push((ticket, units.size))
      units.push((now / 10, time))
    }
  }
}
