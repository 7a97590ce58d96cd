// Checks what simulated threads can't: that tasks really run side by side, that there may be more
// tasks than threads, and that a real panic or a driver that spins leaves the other outputs safe.
import tasks
import ../modechange { Controller, Mode, Output, Task }
import ../threads { Request }

type Bench { arrived: Int = 0, values: Map<Text, List<Int>> = Map() }

fn Bench.arrive(edit self) { @arrived += 1 }
fn Bench.arrivals(self) -> Int { @arrived }
fn Bench.write(edit self, output: Str, value: Int) { @values.get_or_insert(output, []).push(value) }
fn Bench.history(self, output: Str) -> List<Int> { @values.get(output) else [] }

locked port Probe = Bench { arrive, arrivals, write, history }

// In mode b, each task takes over its neighbor's output.
fn ring(count: Size) -> Controller {
  modes = [("a", 0), ("b", 1)].map(((name, shift)) => Mode {
    name,
    tasks: List.filled_by(count, i => Task {
      name: "{i}",
      period: 10ms,
      cost: 10us,
      outputs: ["{(i + shift) % count}"],
    }),
  })

  Controller(List.filled_by(count, i => Output { name: "{i}", safe: -1 }), modes)
}

// The functions that `threads.run` is given.
type Hook = step | write | report

// Each task writes its own number to its output. Each hook also calls `meddle`.
fn run_ring(count: Size, meddle: concurrent fn(Hook, Duration)) {
  threads.run(
    ring(count),
    [Request { at: 0ms, mode: "a" }, Request { at: 505ms, mode: "b" }],
    1s,
    name => name.to_int() else panic("tasks are named by numbers"),
    (edit index, edit cycle) => {
      meddle(:step, cycle.at)
      cycle.set("{(index + Int(cycle.mode == "b")) % count}", index)
    },
    (at, output, value) => {
      Probe.write(output, value)
      meddle(:write, at)
    },
    ended => meddle(:report, ended.ended_at),
  )
}

// This never yields, so it only ends if each task has a thread of its own.
fn spin_until_all_arrive(count: Int) {
  deadline = Clock.monotonic() + 30s
  Probe.arrive()
  while Probe.arrivals() < count {
    if Clock.monotonic() > deadline { panic("the tasks didn't run side by side") }
  }
}

fn check_handovers(count: Size) {
  for i in 0..count {
    if Probe.history("{i}") != [-1, i, (i + count - 1) % count, -1] {
      panic("an output wasn't handed straight over")
    }
  }
}

// The faulty hook panics at each call from the handover on, when outputs are being driven.
fn check_panic(faulty: Hook) {
  run_ring(3, (hook, at) => if hook == faulty and at >= 510ms {
    panic("this one is meant to happen")
  }) catch tasks.StopReport(_) {
    for i in 0..3 {
      // A write that panics is the last before the halt, and a report comes after all the writes.
      is_handed_over = faulty == :report or (faulty == :write and i == 0)
      expected: List<Int> = if is_handed_over { [-1, i, (i + 2) % 3, -1] } else { [-1, i, -1] }
      if Probe.history("{i}") != expected { panic("an output wasn't left safe") }
    }

    return
  }

  panic("a panic went unreported")
}

// The ways in which a driver can fail to answer.
type Hang = waits | spins | retries

// It gives up after 20s, so that this script ends whatever happens.
fn hang(how: Hang) {
  deadline = Clock.monotonic() + 20s
  match how {
    :waits => { _ = tasks.sleep(20s) }
    :retries => while Clock.monotonic() < deadline { _ = tasks.sleep(1s) }
    :spins => while Clock.monotonic() < deadline {}
  }
}

data Fault {}

// A step fails, and then the first output's driver hangs. That may hold up the others by its limit,
// and the rest of the 4s is for a busy machine.
fn check_hang(how: Hang) {
  started = Clock.monotonic()
  threads.run(
    ring(3),
    [Request { at: 0ms, mode: "a" }],
    1s,
    _ => 0,
    (edit _state, edit cycle) => if cycle.at == 0ms {
      cycle.set(cycle.task, 60)
    } else {
      fail Fault {}
    },
    (at, output, value) => if at > 0ms and output == "0" {
      hang(how)
    } else {
      Probe.write(output, value)
    },
    ended => if ended.unconfirmed == ["0"] { Probe.arrive() },
    safe_write_limit: 1s,
  ) catch Fault(_) {
    if Clock.monotonic() - started > 4s { panic("a driver that hung overran its limit") }
    if ["1", "2"].any(output => Probe.history(output) != [-1, 60, -1]) {
      panic("an output wasn't left safe")
    }

    if Probe.arrivals() != 1 { panic("the timeline didn't name the output that hung") }
    return
  }

  panic("a failure went unreported")
}

fn main() {
  with Probe = Bench {} {
    run_ring(6, (hook, at) => if hook == :step and at == 0ms { spin_until_all_arrive(6) })
    check_handovers(6)
  }

  with Probe = Bench {} {
    run_ring(600, (_, _) => {})
    check_handovers(600)
  }

  for faulty in Hook.all {
    with Probe = Bench {} { check_panic(faulty) }
  }

  for how in Hang.all {
    with Probe = Bench {} { check_hang(how) }
  }
}
