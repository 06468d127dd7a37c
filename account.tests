fn company() -> Account { Account(Share { quota_micros: 30, period_micros: 100 }) }

test "the next period starts at a multiple of the period" {
  account = company()
  expect [0, 1, 99, 100, 250].map(now => account.time_to_next_period(now)) == [100, 99, 1, 100, 50]
}

test "the quota comes back just as the period ends" {
  var account = company()
  _ = account.charge(none, 20)
  expect [0, 99, 100].map(now => account.remaining(none, now)) == [10, 10, 30]
}
