// The tree of groups and their accounts. It takes the time as an argument, and never waits.

part harms

import idmap { Groups, Id, IdMap, NamedIdMap }
import ./account { Account, Child, Payer }
import ./budget { Instant, Micros, Period, Share }

// Why a call was refused. A call that's refused changes nothing.
pub type Refusal =
  | unknown_group(Text)
  | name_taken(Text)
  | has_children(Text)
  | unknown_ticket
  | no_parent(Text)
  | reserves_past_quota(Text)
  | quota_below_reserves(Text)

Refusal is Shown {
  fn text(self) -> Text {
    match self {
      :unknown_group(name) => "there's no group named {name}"
      :name_taken(name) => "there's already a group named {name}"
      :has_children(name) => "{name} can't be removed while there are groups under it"
      :unknown_ticket => "that unit wasn't admitted, or has already been reported"
      :no_parent(name) => "{name} has no parent to reserve time from"
      :reserves_past_quota(name) =>
        "{name}'s reserve and its siblings' would pass their parent's quota"
      :quota_below_reserves(name) => "{name}'s quota would be below its children's reserves"
    }
  }
}

// Stands for an admitted unit until it's reported or abandoned.
pub type Ticket = distinct u64

// A unit is either admitted, or told how many microseconds to wait before it asks again.
pub type Decision = admitted(Ticket) | wait(Period)

type Group {
  account: Account,
  // How many ancestors it has. A parent has fewer, which is why the links can't form a cycle.
  depth: Size,
}

fn as_child(group: Id<Group>) -> Child { Child(group.number()) }

// Returns the child that a unit comes through to reach a group in its chain, or none for its own.
fn child_below(chain: [Id<Group>], at: Int) -> Child? {
  claim result == chain.get(at - 1).map(below => as_child(below))

  if at == 0 { none } else { as_child(chain[at - 1]) }
}

// A unit that has been admitted and not yet reported. It keeps its own copy of its group's chain,
// so that the ancestors can still be charged if the group is removed.
type Unit {
  chain: List<Id<Group>>,
  // The part that paid at each group in the chain. It stops at the last reserve, so a unit that
  // uses none allocates nothing for it.
  payers: List<Payer>,
  expected: Micros,
  admitted_at: Instant,
}
  claim @chain.size > 0 and is_distinct(@chain)

fn payer_at(payers: [Payer], at: Int) -> Payer { payers.get(at) else :common }

spec fn is_distinct(ids: [Id<Group>]) -> Bool {
  every j in 0..ids.size {
    every i in 0..j { ids[i] != ids[j] }
  }
}

pub type Ledger {
  groups: NamedIdMap<Text, Group> = NamedIdMap.new(),
  parents: Groups<Group, Group> = Groups.new(),
  running: IdMap<Unit> = IdMap.new(),
}
  // No link leads to a group that has been removed.
  claim @parents.joins(@groups.by_id, @groups.by_id)
  claim every child: Id<Group> {
    if @parents.owner_of(child) is some(parent) {
      @groups.at(parent).depth < @groups.at(child).depth
    }
  }
  // For as long as a group exists, no call changes its parent or its period.
  claim every pub method {
    every id: Id<Group> {
      if (old @groups).has(id) and @groups.has(id) {
        @parents.owner_of(id) == (old @parents).owner_of(id)
          and @groups.at(id).account.period == (old @groups).at(id).account.period
      }
    }
  }
  // The methods that are left out of these two claim that they change just one name or ticket.
  claim every pub method except [add_group, remove_group] {
    every name: Text { @groups.find(name) == (old @groups).find(name) }
  }
  claim every pub method except [try_admit, report, abandon] { identical(@running, old @running) }

pub fn Ledger.new() -> Ledger {
  claim every name: Text { not result.has(name) }
  claim every ticket: Ticket { result.unit(ticket) is none }

  Ledger {}
}

spec fn Ledger.has(self, name: Str) -> Bool { @groups.find(name) is not none }

spec fn Ledger.parent_of(self, name: Str) -> Id<Group>? {
  @parents.owner_of(try @groups.find(name))
}

// True if a group has the same account and the same parent as it had `before`.
spec fn Ledger.keeps(self, id: Id<Group>, before: Ledger) -> Bool {
  identical(@groups.get(id), before.groups.get(id))
    and @parents.owner_of(id) == before.parents.owner_of(id)
}

// True if the same groups stand at the same depths as `before`, and all but these are unchanged.
spec fn Ledger.only_touches(self, touched: [Id<Group>], before: Ledger) -> Bool {
  every id: Id<Group> {
    @groups.has(id) == before.groups.has(id)
      and (not @groups.has(id) or @groups.at(id).depth == before.groups.at(id).depth)
      and (touched.has(id) or @keeps(id, before))
  }
}

// True if every name but this one stands for the same group as it did `before`, or still for none.
spec fn Ledger.keeps_other_names(self, name: Str, before: Ledger) -> Bool {
  every other: Text {
    other == name or @groups.find(other) == before.groups.find(other)
  }
}

// True if every ticket but this one stands for the same unit as it did `before`, or still for none.
spec fn Ledger.keeps_other_tickets(self, ticket: Ticket, before: Ledger) -> Bool {
  every other: Ticket {
    other == ticket or identical(@unit(other), before.unit(other))
  }
}

fn Ledger.find(self, name: Str) -> Id<Group> fails Refusal {
  claim if succeeds { @groups.find(name) == result } else { not @has(name) }

  @groups.find(name) else fail :unknown_group(name)
}

// Returns a group, its parent, and so on up to the top.
fn Ledger.chain(self, group: Id<Group>) -> List<Id<Group>> {
  proved require @groups.has(group)
  claim result.first() == group
  claim every i in 0..result.size { @parents.owner_of(result[i]) == result.get(i + 1) }
  claim every id in result { @groups.has(id) }
  claim is_distinct(result)
  claim terminates

  var chain: List<Id<Group>> = [group], top = group
  while @parents.owner_of(top) is some(parent) {
    invariant chain.first() == group and chain.last() == top
    invariant every i in 0..chain.size - 1 { @parents.owner_of(chain[i]) == chain[i + 1] }

    decreases @groups.at(top).depth

    chain.push(parent)
    top = parent
  }

  chain
}

// Adds a group under `parent`, or at the top if that's none.
pub fn Ledger.add_group(edit self, name: Str, parent: Str?, share: Share) fails Refusal {
  claim succeeds
    == (not (old self).has(name) and (parent is none or (parent is some(p) and (old self).has(p))))
  claim if fails { identical(self, old self) }
  claim if succeeds {
    @groups.find(name) is some(added)
      and identical(@groups.at(added).account, Account(share))
      and @parents.owner_of(added) == (if parent is some(p) { (old @groups).find(p) } else { none })
  }

  claim @keeps_other_names(name, old self)
  claim every id: Id<Group> {
    if (old @groups).has(id) { @keeps(id, old self) }
  }

  owner: Id<Group>? = if parent is some(parent_name) { @find(parent_name) } else { none }
  depth = if owner is some(above) { @groups.at(above).depth + 1 } else { 0 }
  group = @groups.add(name, Group { account: Account(share), depth }) else fail :name_taken(name)
  if owner is some(above) { @parents.put(above, group) }
}

// Removes a group that has no children. Its ancestors keep all that it was charged.
pub fn Ledger.remove_group(edit self, name: Str, now: Instant) fails Refusal {
  spec target = old @groups.find(name)
  spec parent = (old self).parent_of(name)

  claim succeeds == (target is some(id) and (old @parents).members_of(id).is_empty())
  claim if fails { identical(self, old self) } else { not @has(name) }
  claim @keeps_other_names(name, old self)
  claim if succeeds and target is some(id) and parent is some(above) {
    @groups.at(above).account.has_closed(as_child(id), (old @groups).at(above).account, now)
  }

  claim every id: Id<Group> {
    if (old @groups).has(id) and id != target and id != parent { @keeps(id, old self) }
  }

  group = @find(name)
  if not @parents.members_of(group).is_empty() { fail :has_children(name) }
  if @parents.remove_member(group) is some(owner) {
    @groups.at(owner).account.remove_child(as_child(group), now)
  }

  _ = @groups.remove(group)
}

pub fn Ledger.set_quota(edit self, name: Str, quota: Micros, now: Instant) fails Refusal {
  spec target = old @groups.find(name)

  claim succeeds
    == (target is some(id) and (quota == 0 or quota >= (old @groups).at(id).account.next_reserved))
  claim if fails { identical(self, old self) }
  claim if succeeds and target is some(id) {
    @groups.at(id).account.has_new_quota(quota, (old self).account(id, now))
  }

  claim every id: Id<Group> {
    if (old @groups).has(id) and id != target { @keeps(id, old self) }
  }

  edit group = @groups.at(@find(name))
  if not group.account.allows_quota(quota) { fail :quota_below_reserves(name) }

  // The periods that have already ended are settled at the old quota.
  group.account.catch_up(now)
  group.account.set_quota(quota)
}

// Sets how much of each of its parent's periods is kept for a group, starting with the next one.
pub fn Ledger.set_reserve(edit self, name: Str, size: Micros, now: Instant) fails Refusal {
  spec target = old @groups.find(name)
  spec parent = (old self).parent_of(name)

  claim succeeds
    == (target is some(id) and parent is some(above) and (old self).has_room(above, id, size))
  claim if fails { identical(self, old self) }
  claim if succeeds and target is some(id) and parent is some(above) {
    @groups.at(above).account.has_new_reserve(as_child(id), size, (old self).account(above, now))
  }

  claim every id: Id<Group> {
    if (old @groups).has(id) and id != parent { @keeps(id, old self) }
  }

  group = @find(name)
  edit owner = @groups.at(@parents.owner_of(group) else fail :no_parent(name))
  if not owner.account.allows_reserve(as_child(group), size) { fail :reserves_past_quota(name) }

  owner.account.catch_up(now)
  owner.account.set_reserve(as_child(group), size)
}

// True unless `size` is a raise that would take the parent's reserves past its quota.
spec fn Ledger.has_room(self, parent: Id<Group>, child: Id<Group>, size: Micros) -> Bool {
  account = @groups.at(parent).account
  raise = size - account.reserve(as_child(child)).next_size
  raise <= 0 or account.next_reserved + raise <= account.quota
}

// Returns a group's reserve, as it was last set.
pub fn Ledger.reserve_size(self, name: Str) -> Micros fails Refusal {
  claim succeeds == @has(name)
  claim if succeeds and @groups.find(name) is some(id) {
    result
      == if @parent_of(name) is some(above) {
        @groups.at(above).account.reserve(as_child(id)).next_size
      } else {
        0
      }
  }

  group = @find(name)
  parent = @parents.owner_of(group) else return 0
  @groups.at(parent).account.next_size(as_child(group))
}

fn Ledger.account(self, group: Id<Group>, now: Instant) -> Account {
  proved require @groups.has(group)

  // The ledger's other claims are stated through this function, so it needs one of its own.
  claim identical(result, @groups.at(group).account.as_of(now))

  @groups.at(group).account.as_of(now)
}

// Returns the remaining quota of one of the groups in a chain, for a unit of the first.
fn Ledger.remaining(self, chain: [Id<Group>], at: Int, now: Instant) -> Micros {
  proved require 0 <= at < chain.size and @groups.has(chain[at])
  claim result == @account(chain[at], now).left(child_below(chain, at))

  @groups.at(chain[at]).account.remaining(child_below(chain, at), now)
}

// Returns the smallest remaining quota among a group and its ancestors.
pub fn Ledger.usable(self, name: Str, now: Instant) -> Micros fails Refusal {
  claim succeeds == @has(name)
  claim if @groups.find(name) is some(group) {
    groups = @chain(group)
    succeeds
      and (every at in 0..groups.size { result <= @remaining(groups, at, now) })
      and any at in 0..groups.size { result == @remaining(groups, at, now) }
  }

  chain = @chain(@find(name))
  var least = @remaining(chain, 0, now)
  for at in 1..chain.size { least = min(least, @remaining(chain, at, now)) }

  least
}

// Returns how long it is until the last of the spent groups in `chain` starts its next period, or
// none if they all have quota left.
fn Ledger.time_to_wait(self, chain: [Id<Group>], now: Instant) -> Period? {
  proved require every id in chain { @groups.has(id) }
  claim (result is none) == every at in 0..chain.size { not @is_spent(chain, at, now) }
  claim if result is some(wait) { @is_limiting_wait(wait, chain, chain.size, now) }

  var longest: Period? = none
  for at, id in chain {
    invariant (longest is none) == every seen in 0..at { not @is_spent(chain, seen, now) }
    invariant if longest is some(wait) { @is_limiting_wait(wait, chain, at, now) }

    if @remaining(chain, at, now) > 0 { continue }
    wait = @groups.at(id).account.time_to_next_period(now)
    longest = if longest is some(other) { max(other, wait) } else { wait }
  }

  longest
}

spec fn Ledger.is_spent(self, chain: [Id<Group>], at: Int, now: Instant) -> Bool {
  @account(chain[at], now).left(child_below(chain, at)) == 0
}

// True if `wait` ends as a spent group's next period starts, and no spent group's starts later,
// among the first `count` groups in `chain`.
spec fn Ledger.is_limiting_wait(
  self,
  wait: Int,
  chain: [Id<Group>],
  count: Int,
  now: Instant,
) -> Bool {
  (any at in 0..count {
    @is_spent(chain, at, now) and wait == @groups.at(chain[at]).account.time_to_next_period(now)
  })
    and every at in 0..count {
      if @is_spent(chain, at, now) {
        wait >= @groups.at(chain[at]).account.time_to_next_period(now)
      }
    }
}

// Admits a unit if its group has usable time, and charges the group and each of its ancestors.
pub fn Ledger.try_admit(edit self, name: Str, expected: Micros, now: Instant) -> Decision
    fails Refusal {
  spec before = old self
  spec groups = if before.groups.find(name) is some(group) { before.chain(group) } else { [] }

  claim succeeds == before.has(name)
  claim if fails or result is :wait(_) { identical(self, before) }
  claim if succeeds and result is :wait(wait) {
    before.is_limiting_wait(wait, groups, groups.size, now)
  }

  claim if succeeds and result is :admitted(ticket) {
    @unit(ticket) is some(unit)
      and unit.chain == groups
      and unit.expected == expected
      and unit.admitted_at == now
  }

  claim if succeeds and result is :admitted(ticket) {
    before.unit(ticket) is none and @keeps_other_tickets(ticket, before)
  }

  claim if succeeds and result is :admitted(ticket) and @unit(ticket) is some(unit) {
    every at in 0..groups.size {
      not before.is_spent(groups, at, now)
        and @has_charged_group(groups, at, expected, payer_at(unit.payers, at), before, now)
    }
  }

  // Only the newest unit can have taken a group's admissions for the period past its quota.
  claim if succeeds and result is :admitted(_) {
    every id in groups {
      account = @groups.at(id).account
      account.admitted - expected < account.quota
    }
  }

  claim every id: Id<Group> {
    if not groups.has(id) { @keeps(id, before) }
  }

  chain = @chain(@find(name))
  if @time_to_wait(chain, now) is some(wait) { return :wait(wait) }

  var payers = List<Payer>()
  for at, id in chain {
    invariant @only_touches(chain[..at], before)
    invariant payers.size <= at
    invariant every done in 0..at {
      @has_charged_group(chain, done, expected, payer_at(payers, done), before, now)
    }

    edit group = @groups.at(id)
    group.account.catch_up(now)
    payer = group.account.charge(child_below(chain, at), expected)
    if payer is :reserve(_) {
      payers.grow_to(at, :common)
      payers.push(payer)
    }
  }

  :admitted(Ticket(@running.add(Unit { chain, payers, expected, admitted_at: now }).number()))
}

// True if a group has been charged `expected` more than it had `before`, and nothing else.
spec fn Ledger.has_charged_group(
  self,
  chain: [Id<Group>],
  at: Int,
  expected: Micros,
  payer: Payer,
  before: Ledger,
  now: Instant,
) -> Bool {
  was = before.account(chain[at], now)
  @groups.at(chain[at]).account.has_charged_part(child_below(chain, at), expected, payer, was)
}

fn Ledger.unit(self, ticket: Ticket) -> read Unit? { @running.get(Id.from_number(u64(ticket))) }

// Ends a unit. Each group in its chain gets back its unused time, or owes its overrun next period.
pub fn Ledger.report(edit self, ticket: Ticket, actual: Micros, now: Instant) fails Refusal {
  spec before = old self

  claim succeeds == (before.unit(ticket) is not none) and @unit(ticket) is none
  claim if fails { identical(self, before) }
  claim @keeps_other_tickets(ticket, before)
  claim if before.unit(ticket) is some(unit) { @has_settled_chain(unit, actual, before, now) }

  unit = @running.remove(Id.from_number(u64(ticket))) else fail :unknown_ticket

  // What a removed group was charged and didn't use is returned to no one.
  is_removed = not @groups.has(unit.chain[0])
  taken = if is_removed { max(actual, unit.expected) } else { actual }
  for at, id in unit.chain {
    invariant @only_touches(unit.chain[..at], before)
    invariant every done in 0..at {
      if before.groups.has(unit.chain[done]) { @has_settled_group(done, unit, actual, before, now) }
    }

    edit group = @groups.get(id) else continue
    group.account.catch_up(now)
    group.account.report(
      child_below(unit.chain, at),
      payer_at(unit.payers, at),
      unit.expected,
      taken,
      unit.admitted_at,
    )
  }
}

// Returns the larger of a unit's estimate and the time since it was admitted.
fn Unit.cost_if_abandoned(self, now: Instant) -> Micros {
  claim result >= @expected and result >= now - @admitted_at
  claim result == @expected or result == now - @admitted_at

  u64(max(i128(@expected), i128(now - @admitted_at)))
}

// Ends a unit that will never be reported, as if it had reported what that costs.
pub fn Ledger.abandon(edit self, ticket: Ticket, now: Instant) fails Refusal {
  spec before = old self

  claim succeeds == (before.unit(ticket) is not none) and @unit(ticket) is none
  claim if fails { identical(self, before) }
  claim @keeps_other_tickets(ticket, before)
  claim if before.unit(ticket) is some(unit) {
    @has_settled_chain(unit, unit.cost_if_abandoned(now), before, now)
  }

  unit = @unit(ticket) else fail :unknown_ticket
  cost = unit.cost_if_abandoned(now)
  @report(ticket, cost, now)
}

// True if the unit is settled with each group in its chain that remains, and with no other.
spec fn Ledger.has_settled_chain(
  self,
  unit: Unit,
  actual: Micros,
  before: Ledger,
  now: Instant,
) -> Bool {
  (every at in 0..unit.chain.size {
    if before.groups.has(unit.chain[at]) { @has_settled_group(at, unit, actual, before, now) }
  })
    and every id: Id<Group> {
      if not (unit.chain.has(id) and before.groups.has(id)) { @keeps(id, before) }
    }
}

// True if a group has settled what the unit took, and is otherwise as it was `before`.
spec fn Ledger.has_settled_group(
  self,
  at: Int,
  unit: Unit,
  actual: Micros,
  before: Ledger,
  now: Instant,
) -> Bool {
  taken = if before.groups.has(unit.chain[0]) { actual } else { max(actual, unit.expected) }
  account = @groups.at(unit.chain[at]).account
  was = before.account(unit.chain[at], now)
  account.has_settled_part(
    child_below(unit.chain, at),
    payer_at(unit.payers, at),
    unit.expected,
    taken,
    unit.admitted_at,
    was,
  )
}
