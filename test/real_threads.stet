// Checks what simulated threads can't: that tasks really run side by side, that there may be more
// tasks than threads, and that a real panic or a driver that spins leaves the other outputs safe.
// It also tries a route, and a chain of time limits, that are too long for an ordinary test.
import tasks
import ../modechange { Controller, Mode, Output, Task, TimeLimit }
import ../threads { Request }

type Bench {
  arrived: Int = 0,
  values: Map<Text, List<Int>> = Map(),
  calls: List<MonotonicTime> = [],
}

fn Bench.arrive(edit self) { @arrived += 1 }
fn Bench.arrivals(self) -> Int { @arrived }
fn Bench.write(edit self, output: Str, value: Int) { @values.get_or_insert(output, []).push(value) }
fn Bench.history(self, output: Str) -> List<Int> { @values.get(output) else [] }
fn Bench.note_call(edit self, at: MonotonicTime) { @calls.push(at) }
fn Bench.call_times(self) -> List<MonotonicTime> { @calls }

locked port Probe = Bench { arrive, arrivals, write, history, note_call, call_times }

// In mode b, each task takes over its neighbor's output.
fn ring(count: Size) -> Controller {
  modes = [("a", 0), ("b", 1)].map(((name, shift)) => Mode {
    name,
    tasks: List.filled_by(count, i => Task {
      name: "{i}",
      period: 10ms,
      cost: 10us,
      outputs: ["{(i + shift) % count}"],
    }),
  })

  Controller(List.filled_by(count, i => Output { name: "{i}", safe: -1 }), modes)
}

// The functions that `threads.run` is given.
type Hook = step | write | report

// Each task writes its own number to its output. Each hook also calls `meddle`.
fn run_ring(count: Size, meddle: concurrent fn(Hook, Duration)) {
  threads.run(
    ring(count),
    [Request { at: 0ms, mode: "a" }, Request { at: 505ms, mode: "b" }],
    1s,
    name => name.to_int() else panic("tasks are named by numbers"),
    (edit index, edit cycle) => {
      meddle(:step, cycle.at)
      cycle.set("{(index + Int(cycle.mode == "b")) % count}", index)
    },
    (at, output, value) => {
      Probe.write(output, value)
      meddle(:write, at)
    },
    ended => meddle(:report, ended.ended_at),
  )
}

// This never yields, so it only ends if each task has a thread of its own.
fn spin_until_all_arrive(count: Int) {
  deadline = Clock.monotonic() + 30s
  Probe.arrive()
  while Probe.arrivals() < count {
    if Clock.monotonic() > deadline { panic("the tasks didn't run side by side") }
  }
}

fn check_handovers(count: Size) {
  for i in 0..count {
    if Probe.history("{i}") != [-1, i, (i + count - 1) % count, -1] {
      panic("an output wasn't handed straight over")
    }
  }
}

// The faulty hook panics at each call from the handover on, when outputs are being driven.
fn check_panic(faulty: Hook) {
  run_ring(3, (hook, at) => if hook == faulty and at >= 510ms {
    panic("this one is meant to happen")
  }) catch tasks.StopReport(_) {
    for i in 0..3 {
      // A write that panics is the last before the halt, and a report comes after all the writes.
      // The first write is task 0's, which has taken over output 1.
      is_handed_over = faulty == :report or (faulty == :write and i == 1)
      expected: List<Int> = if is_handed_over { [-1, i, (i + 2) % 3, -1] } else { [-1, i, -1] }
      if Probe.history("{i}") != expected { panic("an output wasn't left safe") }
    }

    return
  }

  panic("a panic went unreported")
}

// What a driver does once there's been a fault.
type Driver = spins | retries | waits | panics | answers

const limit = 500ms

// Each gives up after 20s, so that this script ends whatever happens.
fn Driver.write(self, output: Str, value: Int) {
  deadline = Clock.monotonic() + 20s
  match self {
    :spins => while Clock.monotonic() < deadline {}
    // allow(failure-dropped): this driver is meant to ignore its timeout.
    :retries => while Clock.monotonic() < deadline { _ = tasks.sleep(1s) }
    :waits => { _ = tasks.sleep(20s) }
    :panics => panic("this one is meant to happen")
    :answers => Probe.write(output, value)
  }
}

data Fault {}

// A step fails on a ring that has one output for each of the drivers.
fn check_drivers(drivers: [Driver]) {
  outputs = List.filled_by(drivers.size, i => "{i}")
  by_output = Map.of_pairs(List.filled_by(drivers.size, i => (copy outputs[i], drivers[i])))
  broken = outputs.filter(output => by_output[output] != :answers)
  threads.run(
    ring(drivers.size),
    [Request { at: 0ms, mode: "a" }],
    1s,
    _ => 0,
    (edit _state, edit cycle) => if cycle.at == 0ms {
      cycle.set(cycle.task, 60)
    } else {
      fail Fault {}
    },
    (at, output, value) => if at == 0ms {
      Probe.write(output, value)
    } else {
      Probe.note_call(Clock.monotonic())
      by_output[output].write(output, value)
    },
    ended => if ended.outcome is :halted and ended.unconfirmed == broken {
      Probe.note_call(Clock.monotonic())
    },
    safe_write_limit: limit,
  ) catch Fault(_) {
    calls = Probe.call_times()
    if calls.size != outputs.size + 1 { panic("a write or the right timeline is missing") }
    for i, output in outputs {
      // A driver may wait for its limit, and compute for as long again. The 3s are for a busy
      // machine.
      if calls[i + 1] - calls[i] > 2 * limit + 3s { panic("a driver overran its limit") }
      if not broken.has(output) and Probe.history(output) != [-1, 60, -1] {
        panic("an output wasn't left safe")
      }
    }

    return
  }

  panic("a failure went unreported")
}

// Each mode lists just the next, and has a stay. A task asks for the last one at every release.
fn check_long_route(count: Size) {
  poll = Task { name: "poll", period: 5ms, cost: 10us }
  modes = List.filled_by(count, i => Mode {
    name: "{i}",
    tasks: [poll],
    followed_by: ["{(i + 1) % count}"],
    least_stay: 1ms,
  })

  threads.run(
    Controller([], modes),
    [Request { at: 0ms, mode: "0" }],
    count * 1ms,
    _ => 0,
    (edit _state, edit cycle) => cycle.request("{count - 1}"),
    (_, _, _) => {},
    ended => if ended.outcome is :completed and ended.to is some(mode) {
      Probe.write(mode, ended.ended_at.ms())
    },
  )

  for i in 0..count {
    if Probe.history("{i}") != [i] { panic("a mode wasn't entered just once, and on time") }
  }
}

// Each mode's limit leads to the next. Every other one is twice as long, with a stay to match, and
// a task keeps asking for whichever mode it's in.
fn check_long_chain(count: Size) {
  poll = Task { name: "poll", period: 1ms, cost: 10us }
  modes = List.filled_by(count, i => Mode {
    name: "{i}",
    tasks: [poll],
    least_stay: i % 2 * 2ms,
    time_limit: TimeLimit { time: (1 + i % 2) * 1ms, then: "{(i + 1) % count}" },
  })

  threads.run(
    Controller([], modes),
    [Request { at: 0ms, mode: "0" }],
    count / 2 * 3ms,
    _ => 0,
    (edit _state, edit cycle) => cycle.request(cycle.mode),
    (_, _, _) => {},
    ended => if ended.outcome is :completed and ended.to is some(mode) {
      Probe.write(mode, ended.ended_at.ms())
    },
  )

  for i in 0..count {
    if Probe.history("{i}") != [i + i / 2] {
      panic("a limit didn't move on just once, and on time")
    }
  }
}

fn main() {
  with Probe = Bench {} { check_long_route(100_000) }
  with Probe = Bench {} { check_long_chain(100_000) }

  with Probe = Bench {} {
    run_ring(6, (hook, at) => if hook == :step and at == 0ms { spin_until_all_arrive(6) })
    check_handovers(6)
  }

  with Probe = Bench {} {
    run_ring(600, (_, _) => {})
    check_handovers(600)
  }

  for faulty in Hook.all {
    with Probe = Bench {} { check_panic(faulty) }
  }

  // Each kind of driver takes a turn in each place.
  kinds = Driver.all.size
  for turn in 0..kinds {
    with Probe = Bench {} {
      check_drivers(List.filled_by(kinds, i => Driver.all[(i + turn) % kinds]))
    }
  }
}
