import sim
import tasks
import ./tests/helpers { Host, SharedGate, await_admission }

fn share(quota: Duration, period: Duration) -> Share {
  Share { quota_micros: u64(quota.micros()), period_micros: u64(period.micros()) }
}

fn new_host() -> Host {
  var gate = Gate()
  gate.add_group("company", none, share(100ms, 250ms))
  gate.add_group("ads", "company", share(200ms, 100ms))
  gate.add_group("search", "company", share(30ms, 100ms))
  Host { gate }
}

with SharedGate = new_host()

fn elapsed() -> Duration { SharedGate.gate.now() * 1us }

// Returns the time at which the unit was admitted.
fn admitted_at(group: Str, expected: Duration) -> Duration {
  _ = await_admission(group, u64(expected.micros()))
  elapsed()
}

test "a worker returns at once while there's quota, and then sleeps until the next period" {
  _ = tasks.sleep(40ms)
  expect List.filled_by(4, _ => admitted_at("search", 10ms)) == [40ms, 40ms, 40ms, 100ms]
}

test "a worker sleeps once, until the limiting ancestor's next period" {
  expect admitted_at("ads", 100ms) == 0s
  expect admitted_at("search", 1ms) == 250ms
  expect Timer.sleep.calls.size == 1
}

test "a worker sleeps on through a period that an overrun has used up" {
  ticket = await_admission("search", 30_000)
  SharedGate.report(ticket, 70_000)
  expect admitted_at("search", 1ms) == 200ms
  expect SharedGate.gate.usable_micros("search") == 19_000
}

test "the overrun of a unit that ran for several periods is charged to the one after its report" {
  ticket = await_admission("search", 10_000)
  _ = tasks.sleep(520ms)
  SharedGate.report(ticket, 35_000)
  expect SharedGate.gate.usable_micros("search") == 30_000
  _ = tasks.sleep(80ms)
  expect SharedGate.gate.usable_micros("search") == 5000
  _ = tasks.sleep(100ms)
  expect SharedGate.gate.usable_micros("search") == 30_000
}

test "a new quota doesn't reach back to periods that have ended" {
  // Periods 0 to 2 pay for 90 ms of this unit, which leaves 5 ms for period 3.
  _ = await_admission("search", 95_000)
  _ = tasks.sleep(310ms)
  SharedGate.set_quota("search", 8000)
  expect SharedGate.gate.usable_micros("search") == 3000
}

test "periods are counted from when the gate was made, even for a group that's added later" {
  _ = tasks.sleep(37ms)
  var gate = Gate()
  _ = tasks.sleep(120ms)
  gate.add_group("paused", none, share(0s, 100ms))
  expect gate.try_admit("paused", 1) == :wait(80_000)
}

test "a sleeper holds nobody up, and sees a raised quota only when it wakes" {
  _ = await_admission("search", 30_000)
  times = tasks.map_index(2, task => {
    if task == 0 { return admitted_at("search", 1ms) }
    _ = tasks.sleep(10ms)
    SharedGate.set_quota("search", 90_000)
    admitted_at("search", 1ms)
  })

  expect times == [100ms, 10ms]
}

test "a sleeper whose group is removed is told when it wakes" {
  _ = await_admission("search", 30_000)
  tasks.map_index(2, task => {
    if task == 0 {
      expect await_admission("search", 1) fails :unknown_group("search")
      expect elapsed() == 100ms
    } else {
      _ = tasks.sleep(10ms)
      SharedGate.remove_group("search")
    }
  })
}

test "a wait that's given up charges nothing" {
  _ = await_admission("search", 30_000)
  expect SharedGate.try_admit("search", 5000) == :wait(100_000)
  _ = tasks.sleep(100ms)
  expect SharedGate.gate.usable_micros("search") == 30_000
}

test "workers that race are all admitted, and never past a quota" {
  simulate(only: [], () => {
    sim.set_max_delay(0s)
    times = tasks.map_index(24, n => admitted_at(if n < 12 { "search" } else { "ads" }, 10ms))
    for time in times[..12] {
      expect times[..12].count(other => other / 100ms == time / 100ms) <= 3
    }

    for time in times {
      expect times.count(other => other / 250ms == time / 250ms) <= 10
    }

    expect times.count(time => time == 0s) == 10
  })
}

test "a team whose long units fail gets no more than its share" {
  taken = tasks.map_index(4, _ => {
    var total = 0s, units = 0
    while elapsed() < 20s {
      ticket = await_admission("search", 2000)
      units += 1
      has_failed = units % 10 == 0
      time = if has_failed { 50ms } else { 2ms }
      _ = tasks.sleep(time)
      total += time
      if has_failed { SharedGate.abandon(ticket) } else { SharedGate.report(ticket, 2000) }
    }

    total.ms()
  })

  // Each worker's last failure may still be unpaid.
  share_ms = (elapsed() / 100ms + 1) * 30
  expect 6000 <= taken.sum() <= share_ms + 4 * 50
}

test "time that's given back goes to the next worker to ask, and wakes no sleeper" {
  ticket = await_admission("search", 30_000)
  times = tasks.map_index(2, task => {
    if task == 0 { return admitted_at("search", 1ms) }
    _ = tasks.sleep(10ms)
    SharedGate.report(ticket, 10_000)
    admitted_at("search", 1ms)
  })

  expect times == [100ms, 10ms]
}

// Returns how many jobs are admitted in each of the first two periods. Each expects 10 ms and takes
// 2, and a worker asks for its next as soon as it has reported.
fn jobs_admitted(workers: Size, jobs_each: Size) -> List<Int> {
  periods = tasks.map_index(workers, _ => List.filled_by(jobs_each, _ => {
    ticket = await_admission("search", 10_000)
    period = elapsed() / 100ms
    _ = tasks.sleep(2ms)
    SharedGate.report(ticket, 2000)
    period
  }))

  all = periods.flat_map(admitted => admitted)
  [0, 1].map(number => all.count(period => period == number))
}

test "with a task for each job, everyone who could use what's given back is asleep" {
  expect jobs_admitted(workers: 60, jobs_each: 1) == [3, 3]
}

test "workers that ask again after each report use what's given back" {
  workers = each(1, 2, 4)
  expect jobs_admitted(workers, jobs_each: 60 / workers) == [15, 15]
}

test "workers with careful estimates share their whole quota, and no more" {
  simulate(only: [], () => {
    sim.set_max_delay(0s)

    // In some orders one worker gets nearly every turn, so none of them may run out of jobs.
    expect jobs_admitted(workers: 4, jobs_each: 32) == [15, 15]
  })
}
