// Checks the capacity that README.md advises for fixed priorities, by running a change's jobs on a
// processor that always works on the one with the shortest period.
import modechange { Controller, Coordinator, Mode, Percent, Task }
import random

// The bound for tasks that come and go is 2 - √2, or 58.6% (Abdelzaher, Sharma and Lu, 2004).
const advised_percent: Percent = 58

data Job { period: Duration, deadline: Duration, left: Duration }

// Does the jobs' work from `from` to `to`, and returns false if one misses its deadline.
fn work(edit jobs: List<Job>, from: Duration, to: Duration) -> Bool {
  var now = from
  jobs.sort_by(job => job.period)
  for edit job in jobs {
    spent = min(job.left, to - now)
    now += spent
    job.left -= spent
    if now > job.deadline { return false }
  }

  jobs.retain(job => job.left > 0s)
  true
}

// Starts in `before`, and changes to `after` as soon as its tasks have been released.
fn meets_deadlines(before: Mode, after: Mode, percent: Percent) -> Bool {
  var lead = Coordinator(Controller([], [before, after], percent))
  var jobs = List<Job>(), worked_until = 0s, is_on_time = true
  lead.request(before.name)
  lead.advance(
    1s,
    (edit cycle) => {
      if not work(edit jobs, worked_until, cycle.at) { is_on_time = false }
      worked_until = cycle.at
      mode = if cycle.mode == before.name { before } else { after }
      task = mode.tasks.first_where(task => task.name == cycle.task) else panic("its mode has it")
      jobs.push(Job { period: cycle.period, deadline: cycle.at + cycle.period, left: task.cost })
      cycle.request(after.name)
    },
    (_, _, _) => {},
  )

  is_on_time
}

// The hardest kind of change for a slow task that carries on. Each of the others takes its share
// of the processor twice within that task's cycle: once in the old mode, and again at full length
// in the new one, back to back. The slow task has the rest of the capacity.
fn survives_squeeze(shares: [Int], percent: Percent) -> Bool {
  slow = Task { name: "slow", period: 101ms, cost: 1010us * (percent - shares.sum()) }
  var before = Mode { name: "before", tasks: [slow] }, after = Mode { name: "after", tasks: [slow] }
  for i, share in shares {
    period = (100 - shares[i..].sum()) * 1ms
    before.tasks.push(Task { name: "t{i}", period, cost: period * share / 100 })
    after.tasks.push(Task { name: "t{i}", period: 100ms, cost: share * 1ms })
  }

  meets_deadlines(before, after, percent)
}

test "with the advised capacity, a slow task meets its deadline while two others change" {
  share = (advised_percent - 9) / 2
  expect survives_squeeze([share, share], advised_percent)
}

test "with the advised capacity, no deadline is missed however the load is divided" (seed: u32) {
  var rng = random.new(seed), shares = List<Int>(), left = advised_percent - 1 - rng.below(30)
  largest = 1 + rng.below(left)
  while left > 0 {
    share = 1 + rng.below(min(largest, left))
    shares.push(share)
    left -= share
  }

  expect survives_squeeze(shares, advised_percent)
}

test "a capacity of 60% is already too much" { expect not survives_squeeze(List.filled(59, 1), 60) }
