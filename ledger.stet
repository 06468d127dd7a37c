// The tree of groups and their budgets. It takes the time as an argument, and never waits.

import idmap { Groups, Id, NamedIdMap }
import ./budget { Budget, Instant, Micros, Share }

// Why a call was refused. A call that's refused changes nothing.
pub type Refusal = unknown_group(Text) | name_taken(Text) | has_children(Text)

Refusal is Shown {
  fn text(self) -> Text {
    match self {
      :unknown_group(name) => "there's no group named {name}"
      :name_taken(name) => "there's already a group named {name}"
      :has_children(name) => "{name} can't be removed while there are groups under it"
    }
  }
}

type Group {
  budget: Budget,
  // How many ancestors it has. A parent has fewer, which is why the links can't form a cycle.
  depth: Size,
}

pub type Ledger {
  groups: NamedIdMap<Text, Group> = NamedIdMap.new(),
  parents: Groups<Group, Group> = Groups.new(),
}
  // No link leads to a group that has been removed.
  claim @parents.joins(@groups.by_id, @groups.by_id)
  claim every child: Id<Group> {
    if @parents.owner_of(child) is some(parent) {
      @groups.at(parent).depth < @groups.at(child).depth
    }
  }

pub fn Ledger.new() -> Ledger { Ledger {} }

spec fn Ledger.has(self, name: Str) -> Bool { @groups.find(name) is not none }

// True if a group has the same budget and the same parent as it had `before`.
spec fn Ledger.keeps(self, id: Id<Group>, before: Ledger) -> Bool {
  identical(@groups.get(id), before.groups.get(id))
    and @parents.owner_of(id) == before.parents.owner_of(id)
}

fn Ledger.find(self, name: Str) -> Id<Group> fails Refusal {
  @groups.find(name) else fail :unknown_group(name)
}

// Returns a group, its parent, and so on up to the top.
fn Ledger.chain(self, group: Id<Group>) -> List<Id<Group>> {
  proved require @groups.has(group)
  claim result.first() == group
  claim every i in 0..result.size { @parents.owner_of(result[i]) == result.get(i + 1) }
  claim every id in result { @groups.has(id) }
  claim every j in 0..result.size {
    every i in 0..j { result[i] != result[j] }
  }

  var chain: List<Id<Group>> = [group], top = group
  while @parents.owner_of(top) is some(parent) {
    invariant chain.first() == group and chain.last() == top
    invariant every i in 0..chain.size - 1 { @parents.owner_of(chain[i]) == chain[i + 1] }
    invariant every id in chain {
      @groups.has(id) and @groups.at(id).depth >= @groups.at(top).depth
    }

    invariant every j in 0..chain.size {
      every i in 0..j { chain[i] != chain[j] }
    }

    decreases @groups.at(top).depth

    chain.push(parent)
    top = parent
  }

  chain
}

// Adds a group under `parent`, or at the top if that's none.
pub fn Ledger.add_group(edit self, name: Str, parent: Str?, share: Share) fails Refusal {
  claim succeeds
    == (not (old self).has(name) and (parent is none or (parent is some(p) and (old self).has(p))))
  claim if fails { identical(self, old self) }
  claim if succeeds {
    @groups.find(name) is some(added)
      and identical(@groups.at(added).budget, Budget(share))
      and @parents.owner_of(added) == (if parent is some(p) { (old @groups).find(p) } else { none })
  }

  claim every id: Id<Group> {
    if (old @groups).has(id) { @keeps(id, old self) }
  }

  owner: Id<Group>? = if parent is some(parent_name) { @find(parent_name) } else { none }
  depth = if owner is some(above) { @groups.at(above).depth + 1 } else { 0 }
  group = @groups.add(name, Group { budget: Budget(share), depth }) else fail :name_taken(name)
  if owner is some(above) { @parents.put(above, group) }
}

// Removes a group that has no children. Its ancestors keep all that it was charged.
pub fn Ledger.remove_group(edit self, name: Str) fails Refusal {
  spec target = old @groups.find(name)

  claim succeeds == (target is some(id) and (old @parents).members_of(id).is_empty())
  claim if fails { identical(self, old self) } else { not @has(name) }
  claim every id: Id<Group> {
    if (old @groups).has(id) and id != target { @keeps(id, old self) }
  }

  group = @find(name)
  if not @parents.members_of(group).is_empty() { fail :has_children(name) }
  _ = @parents.remove_member(group)
  _ = @groups.remove(group)
}

pub fn Ledger.set_quota(edit self, name: Str, quota: Micros, now: Instant) fails Refusal {
  spec target = old @groups.find(name)

  claim succeeds == (target is not none)
  claim if fails { identical(self, old self) }
  claim if target is some(id) {
    @groups.at(id).budget.quota == quota
      and @groups.at(id).budget.charged() == (old self).budget(id, now).charged()
  }

  claim every id: Id<Group> {
    if (old @groups).has(id) and id != target { @keeps(id, old self) }
  }

  // The periods that have already ended are settled at the old quota.
  edit group = @groups.at(@find(name))
  group.budget = group.budget.as_of(now)
  group.budget.set_quota(quota)
}

fn Ledger.budget(self, group: Id<Group>, now: Instant) -> Budget {
  proved require @groups.has(group)

  @groups.at(group).budget.as_of(now)
}

// Returns the smallest remaining quota among a group and its ancestors.
pub fn Ledger.usable(self, name: Str, now: Instant) -> Micros fails Refusal {
  claim succeeds == @has(name)
  claim if @groups.find(name) is some(group) {
    succeeds
      and @chain(group).all(id => result <= @budget(id, now).remaining())
      and @chain(group).any(id => result == @budget(id, now).remaining())
  }

  chain = @chain(@find(name))
  var least = @budget(chain[0], now).remaining()
  for i in 1..chain.size {
    invariant every j in 0..i { least <= @budget(chain[j], now).remaining() }
    invariant any j in 0..i { least == @budget(chain[j], now).remaining() }

    least = min(least, @budget(chain[i], now).remaining())
  }

  least
}
