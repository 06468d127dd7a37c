fn per_hundred(quota: Micros) -> Share { Share { quota_micros: quota, period_micros: 100 } }

// The company has two teams, and the search team has a group of its own.
fn company() -> Ledger {
  var ledger = Ledger()
  ledger.add_group("company", none, per_hundred(50))
  ledger.add_group("ads", "company", per_hundred(80))
  ledger.add_group("search", "company", per_hundred(30))
  ledger.add_group("indexing", "search", per_hundred(40))
  ledger
}

// Returns the usable time of company, ads, search and indexing.
fn Ledger.all_usable(self, now: Instant) -> List<Micros> {
  ["company", "ads", "search", "indexing"].map(name => @usable(name, now))
}

test "usable time is the smallest quota in the chain" {
  var ledger = company()
  expect ledger.all_usable(0) == [50, 50, 30, 30]

  ledger.set_quota("company", 35, 0)
  ledger.set_quota("search", 90, 0)
  ledger.set_quota("indexing", 5, 0)
  expect ledger.all_usable(0) == [35, 35, 35, 5]
}

test "groups at the top don't limit each other" {
  var ledger = company()
  ledger.add_group("other", none, per_hundred(70))
  expect ledger.usable("other", 0) == 70
}

test "a name has to be new, and a parent has to exist" {
  var ledger = company()
  expect ledger.add_group("ads", "search", per_hundred(1)) fails :name_taken("ads")
  expect ledger.add_group("loop", "loop", per_hundred(1)) fails :unknown_group("loop")
  expect ledger.usable("loop", 0) fails :unknown_group("loop")
  expect ledger.set_quota("loop", 1, 0) fails :unknown_group("loop")
  expect ledger.remove_group("loop", 0) fails :unknown_group("loop")
  expect ledger.all_usable(0) == [50, 50, 30, 30]
}

test "a group can be removed once its children are" {
  var ledger = company()
  expect ledger.remove_group("search", 0) fails :has_children("search")
  ledger.remove_group("indexing", 0)
  ledger.remove_group("search", 0)
  expect ledger.usable("search", 0) fails :unknown_group("search")
  expect ledger.usable("ads", 0) == 50
}

test "a group that takes a removed one's place inherits none of its links" {
  var ledger = company()
  ledger.remove_group("ads", 0)
  ledger.add_group("ads", none, per_hundred(80))
  expect ledger.all_usable(0) == [50, 80, 30, 30]
}

fn Ledger.admit(edit self, name: Str, expected: Micros, now: Instant) -> Ticket {
  :admitted(ticket) = @try_admit(name, expected, now) else panic("{name} should have time left")
  ticket
}

test "a unit is charged to its group and each ancestor, and to no one else" {
  var ledger = company()
  _ = ledger.admit("search", 15, 0)
  expect ledger.all_usable(0) == [35, 35, 15, 15]

  ledger.set_quota("company", 500, 0)
  ledger.set_quota("search", 500, 0)
  expect ledger.all_usable(0) == [485, 80, 485, 40]
}

test "one unit may cross the quota, and the next has to wait" {
  var ledger = company()
  _ = ledger.admit("search", 29, 10)
  _ = ledger.admit("search", 10, 20)
  expect ledger.try_admit("search", 0, 30) == :wait(70)
  expect ledger.try_admit("indexing", 1, 99) == :wait(1)
  expect ledger.all_usable(99) == [11, 11, 0, 0]
  expect ledger.all_usable(100) == [50, 50, 21, 21]
}

test "a spent parent stops a child that has used nothing" {
  var ledger = company()
  _ = ledger.admit("ads", 50, 0)
  expect ledger.try_admit("indexing", 1, 40) == :wait(60)
  expect ledger.try_admit("nobody", 1, 40) fails :unknown_group("nobody")
}

test "of several spent groups, the wait is for the one whose period ends last" {
  var ledger = Ledger()
  ledger.add_group("top", none, Share { quota_micros: 1000, period_micros: 5000 })
  ledger.add_group("middle", "top", Share { quota_micros: 0, period_micros: 70 })
  ledger.add_group("bottom", "middle", Share { quota_micros: 0, period_micros: 100 })
  expect ledger.try_admit("bottom", 1, 10) == :wait(90)
  expect ledger.try_admit("bottom", 1, 80) == :wait(60)
  expect ledger.try_admit("bottom", 1, 690) == :wait(10)
}

test "periods that ended before a quota changed are settled at the old quota" {
  var ledger = company()
  _ = ledger.admit("ads", 100, 0)
  ledger.set_quota("company", 1, 250)
  expect ledger.usable("company", 250) == 1
}

test "an overrun is charged against the next period of the whole chain" {
  var ledger = company()
  ledger.report(ledger.admit("indexing", 10, 0), 35, 35)
  expect ledger.all_usable(99) == [40, 40, 20, 20]
  expect ledger.all_usable(100) == [25, 25, 5, 5]
  expect ledger.all_usable(200) == [50, 50, 30, 30]
}

test "a late report is charged against the period after it" {
  var ledger = company()
  ledger.report(ledger.admit("ads", 10, 90), 30, 520)
  expect [520, 600, 700].map(now => ledger.usable("ads", now)) == [50, 30, 50]
}

test "a unit can only be reported once" {
  var ledger = company()
  ticket = ledger.admit("ads", 10, 0)
  ledger.report(ticket, 20, 20)
  _ = ledger.admit("ads", 10, 30)
  expect ledger.report(ticket, 20, 40) fails :unknown_ticket
  expect ledger.report(Ticket(12345), 20, 40) fails :unknown_ticket
  expect ledger.usable("ads", 100) == 40
}

test "removing a group returns its unused charges to no one" {
  var ledger = company()
  ticket = ledger.admit("ads", 70, 0)
  ledger.remove_group("ads", 0)
  expect ledger.usable("company", 1) == 0

  ledger.report(ticket, 1, 2)
  expect [2, 100, 200].map(now => ledger.usable("company", now)) == [0, 30, 50]
}

test "a removed group's overrun goes to its ancestors, and not to a group that took its name" {
  var ledger = company()
  ticket = ledger.admit("ads", 10, 0)
  ledger.remove_group("ads", 0)
  ledger.add_group("ads", none, per_hundred(80))
  ledger.report(ticket, 45, 45)
  expect ledger.all_usable(100) == [15, 80, 15, 15]
}

// Returns the usable time of team in the first three periods, after a unit that's admitted at 1000
// and abandoned `held` later. Its company has to have the same.
fn usable_after_abandoning(expected: Micros, held: Int) -> List<Micros> {
  share = Share { quota_micros: 1_000_000, period_micros: 500_000 }
  var ledger = Ledger()
  ledger.add_group("company", none, share)
  ledger.add_group("team", "company", share)
  ledger.abandon(ledger.admit("team", expected, 1000), 1000 + held)

  [499_999, 500_000, 1_000_000].map(now => {
    expect ledger.usable("company", now) == ledger.usable("team", now)
    ledger.usable("team", now)
  })
}

test "an abandoned unit costs the time that it was held, if that's more than its estimate" {
  expect usable_after_abandoning(2000, 50_000) == [998_000, 952_000, 1_000_000]
  expect usable_after_abandoning(2000, 2001) == [998_000, 999_999, 1_000_000]
  expect usable_after_abandoning(0, 1) == [1_000_000, 999_999, 1_000_000]
}

test "an abandoned unit never costs less than its estimate" {
  expect usable_after_abandoning(2000, each(0, 1999, 2000)) == [998_000, 1_000_000, 1_000_000]
  expect usable_after_abandoning(1_600_000, 0) == [0, 400_000, 1_000_000]
  expect usable_after_abandoning(u64.max_value(), 50_000) == [0, 0, 0]
}

test "a unit that's abandoned periods later is charged against the periods after that" {
  var ledger = company()
  ledger.abandon(ledger.admit("ads", 10, 90), 220)
  expect [220, 300, 400, 500, 600].map(now => ledger.usable("ads", now)) == [50, 0, 0, 30, 50]
}

test "a removed group's abandoned unit is charged to the ancestors that remain" {
  var ledger = company()
  ticket = ledger.admit("ads", 10, 0)
  ledger.remove_group("ads", 0)
  ledger.add_group("ads", none, per_hundred(80))
  ledger.abandon(ticket, 45)
  expect ledger.all_usable(100) == [15, 80, 15, 15]
}
