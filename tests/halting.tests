// Runs controllers on threads until something goes wrong, with drivers and logs that take their
// time, and looks at what reached the outside.
import modechange { Controller, Mode, Output, Task, Timeline }
import random { Rng }
import sim
import tasks
import ../threads { Request }

// A step or a report that hangs won't be interrupted, and a deadline comes in the meantime.
type Trouble =
  | step_fails
  | step_panics
  | write_panics
  | report_panics
  | deadline
  | step_hangs
  | report_hangs

// What's wrong with a driver. One that's late won't be interrupted, and does its write in the end.
type Defect = stuck | panics | late

data Fault {}

// A call of `write` or `report`. One that isn't whole had no effect.
data Call {
  message: Message,
  is_after_fault: Bool,
  is_whole: Bool,
  began: MonotonicTime,
  took: Duration,
}

type Message = write(output: Text, value: Int) | report(Timeline)

fn Call.ended(self) -> MonotonicTime { @began + @took }

type Journal { has_fault: Bool = false, calls: List<Call> = [] }

fn Journal.note_fault(edit self) { @has_fault = true }
fn Journal.is_after_fault(self) -> Bool { @has_fault }
fn Journal.add(edit self, take call: Call) { @calls.push(call) }
fn Journal.all(self) -> List<Call> { @calls }

locked port Outside = Journal { note_fault, is_after_fault, add, all }

with Outside = Journal {}

const safe = -1
const run_time = 60ms
const stuck_for = 24h

fn hang() { _ = tasks.uncanceled(forever, () => tasks.sleep(1h)) }

// A deadline is in real time, and may also come while other trouble is being dealt with. That comes
// once, when the simulated clock has reached `trouble_at`. After either, the `defects` set in.
data Scenario {
  write_times: Map<Text, Duration>,
  report_time: Duration,
  limit: Duration,
  requests: List<Request>,
  trouble: Trouble,
  trouble_at: Duration,
  deadline: Duration,
  defects: Map<Text, Defect>,
}

// A delay is either nothing, for a call that never waits, or under the limit for that call.
fn draw_delay(edit rng: Rng, limit: Duration) -> Duration {
  limit * max(0, rng.below(6000) - 1500) / 5000
}

fn Scenario.new(edit rng: Rng) -> Scenario {
  var outputs = List.filled_by(2 + rng.below(8), i => "o{i}")
  rng.shuffle(edit outputs)
  health = 1 + rng.below(8)
  limit = [500ms, 5s, 20s][rng.below(3)]
  trouble = Trouble.all[rng.below(Trouble.all.size)]
  Scenario {
    write_times: Map.of(outputs, name => (copy name, draw_delay(edit rng, limit))),
    report_time: draw_delay(edit rng, 5s),
    limit,
    requests: [Request { at: 0ms, mode: "m0" }] + List.filled_by(12, _ => Request {
      at: rng.below(12) * 5ms,
      mode: "m{rng.below(3)}",
      midway: if rng.below(2) == 0 { :queue } else { :redirect },
    }),
    trouble,
    trouble_at: rng.below(40) * 1ms,
    deadline: if trouble is :deadline | :step_hangs | :report_hangs or rng.below(4) == 0 {
      rng.below(60_000) * 1ms
    } else {
      forever
    },
    defects: Map.of(
      outputs.filter(_ => rng.below(health) == 0),
      name => (copy name, Defect.all[rng.below(Defect.all.size)]),
    ),
  }
}

// Each mode has a task that drives a third of the outputs, and all of them share a watch.
fn Scenario.controller(self) -> Controller {
  outputs = @write_times.keys()
  Controller(
    outputs.map(name => Output { name, safe }),
    List.filled_by(3, i => Mode {
      name: "m{i}",
      tasks: [
        Task { name: "watch", period: 5ms, cost: 1ms },
        Task {
          name: "t{i}",
          period: 10ms,
          cost: 1ms,
          outputs: outputs.filter(name => name.bytes[name.size - 1] % 3 == i),
        },
      ],
    }),
  )
}

fn Scenario.strikes(self, trouble: Trouble, at: Duration) -> Bool {
  if trouble != @trouble or at < @trouble_at or Outside.is_after_fault() { return false }
  Outside.note_fault()
  true
}

fn Scenario.deliver(
  self,
  take message: Message,
  delay: Duration,
  trouble: Trouble,
  at: Duration,
  defect: Defect? = none,
) {
  (is_after_fault, began) = (Outside.is_after_fault(), Clock.monotonic())
  if message is :report(_) and @strikes(:report_hangs, at) { hang() }
  is_panic = @strikes(trouble, at) or defect == :panics
  is_whole = not is_panic and (delay == 0s or tasks.sleep(delay) is :woke)
  if not is_whole { Outside.note_fault() }
  Outside.add(Call { message, is_after_fault, is_whole, began, took: Clock.monotonic() - began })
  if is_panic { panic("a bug in a driver or a log") }
}

fn Scenario.write(self, started: MonotonicTime, at: Duration, output: Str, value: Int) {
  // A safe write may begin before the report that the deadline cut short has noted it.
  if Clock.monotonic() >= started + @deadline { Outside.note_fault() }
  defect: Defect? = if Outside.is_after_fault() { @defects.get(output) } else { none }
  delay = match defect {
    some(:stuck) => stuck_for
    some(:late) => @limit + 1s
    else => @write_times[output]
  }

  if defect == :late {
    tasks.uncanceled(forever, () => @deliver(:write(output, value), delay, :write_panics, at))
  } else {
    @deliver(:write(output, value), delay, :write_panics, at, defect)
  }
}

// Returns the calls that were made, once the run has ended.
fn Scenario.play(self) -> List<Call> {
  sim.allow_panics(
    Int(@trouble is :step_panics | :write_panics | :report_panics)
      + @defects.count((_, defect) => defect is :panics)
  )
  started = Clock.monotonic()
  var has_failed = false
  tasks.limit_waits(
    @deadline,
    () => threads.run(
      @controller(),
      @requests,
      run_time,
      _ => 0,
      (edit _state, edit cycle) => {
        for name, _ in @write_times {
          if cycle.owns(name) { cycle.set(name, cycle.number) }
        }

        if @strikes(:step_fails, cycle.at) { fail Fault {} }
        if @strikes(:step_panics, cycle.at) { panic("a bug in a task") }
        if @strikes(:step_hangs, cycle.at) { hang() }
      },
      (at, output, value) => @write(started, at, output, value),
      ended => @deliver(:report(ended), @report_time, :report_panics, ended.ended_at),
      safe_write_limit: @limit,
    ),
  ) catch _ {
    has_failed = true
  }

  expect has_failed or not Outside.is_after_fault()
  expect Clock.monotonic() - started < stuck_for

  // A run that fails has halted once, and any other hasn't.
  calls = Outside.all()
  expect reported(calls).count(ended => ended.outcome is :halted) == Int(has_failed)
  calls
}

// The value that each output's driver took last.
fn last_values(calls: [Call]) -> Map<Text, Int> {
  var values = Map<Text, Int>()
  for call in calls {
    if call.is_whole and call.message is :write(output, value) { values[output] = value }
  }

  values
}

fn reported(calls: [Call]) -> List<Timeline> {
  calls.filter_map(call => if call.message is :report(ended) { some(ended) } else { none })
}

fn Scenario.expect_safe(self, calls: [Call]) {
  values = last_values(calls)
  for name, _ in @write_times {
    expect @defects.get(name) is some(:stuck | :panics) or values.get(name) == safe
  }
}

test "however a run ends, each output whose driver answers is left safe" (seed: u32) {
  var rng = random.new(seed)
  scenario = Scenario(edit rng)
  scenario.expect_safe(scenario.play())
}

test "that holds if the first safe write begins before a report has heard of the deadline" {
  // Setting o3 twice takes 2s, so the first report is under way at the deadline.
  scenario = Scenario {
    write_times: Map.of_pairs([("o0", 0s), ("o3", 1s)]),
    report_time: 4s,
    limit: 5s,
    requests: [Request { at: 0ms, mode: "m0" }],
    trouble: :deadline,
    trouble_at: 0ms,
    deadline: 3s,
    defects: Map(),
  }

  calls = scenario.play()
  scenario.expect_safe(calls)

  // Calls are listed as they end, and o0 was safe before the report that was cut short had ended.
  cut_short = calls.find_where(call => not call.is_whole) else panic("the deadline cuts one short")
  expect calls[cut_short].message is :report(_)
  expect calls[cut_short - 1].message == :write("o0", safe) and calls[cut_short - 1].is_after_fault
}

test "whatever a step or a report is doing, a cancel starts the safe writes at once" (seed: u32) {
  var rng = random.new(seed)
  scenario = Scenario {
    ..Scenario(edit rng),
    trouble: each(Trouble.all),
    deadline: rng.below(60_000) * 1ms,
  }

  cancel = Clock.monotonic() + scenario.deadline
  calls = scenario.play()
  writes = calls.filter(call => call.message is :write(_, _))
  for i, call in writes {
    // After the cancel, a write waits for nothing but the one before it.
    ready = if i == 0 { cancel } else { max(cancel, writes[i - 1].ended()) }
    expect call.began <= ready + 100ms
  }

  scenario.expect_safe(calls)
}

test "no two calls overlap, except that a cancel's safe writes don't wait for a report" (
  seed: u32,
) {
  var rng = random.new(seed)
  scenario = Scenario {
    ..Scenario(edit rng),
    trouble: each(Trouble.all),
    deadline: rng.below(60_000) * 1ms,
  }

  cancel = Clock.monotonic() + scenario.deadline
  calls = scenario.play()
  for i, later in calls {
    for earlier in calls[..i].filter(call => call.ended() > later.began) {
      (write, report) = if earlier.message is :report(_) {
        (later, earlier)
      } else {
        (earlier, later)
      }

      expect report.message is :report(_)
        and write.message is :write(_, halting.safe)
        and write.began >= cancel
    }
  }
}

test "thousands of outputs are all left safe" {
  scenario = Scenario {
    write_times: Map.of_pairs(List.filled_by(2500, i => ("o{i}", 10ms))),
    report_time: 10ms,
    limit: 5s,
    requests: [Request { at: 0ms, mode: "m0" }],
    trouble: each(:step_fails, :deadline),
    trouble_at: 10ms,
    deadline: 40s,
    defects: Map(),
  }

  scenario.expect_safe(scenario.play())
}

test "once something has gone wrong, only safe values are written" (seed: u32) {
  var rng = random.new(seed)
  for call in Scenario(edit rng).play() {
    if call.is_after_fault and call.message is :write(_, value) { expect value == safe }
  }
}

test "once something has gone wrong, the timelines wait for the outputs, and none is lost" (
  seed: u32,
) {
  var rng = random.new(seed)
  calls = Scenario(edit rng).play()
  late = calls.filter(call => call.is_after_fault)
  expect late.map(call => call.message is :report(_)).is_sorted()
  expect late.all(call => call.is_whole or call.message is :write(_, _))

  numbers = reported(calls).map(ended => ended.number)
  expect numbers.sorted() == List.filled_by(numbers.size, i => i + 1)
}

test "a halted timeline names just the outputs whose safe write didn't return in time" (seed: u32) {
  var rng = random.new(seed)
  scenario = Scenario(edit rng)
  calls = scenario.play()
  outputs = scenario.write_times.keys()
  for ended in reported(calls) {
    if ended.outcome is not :halted {
      expect ended.unconfirmed.is_empty()
      continue
    }

    // The last writes are the halt's own, one for each output in the order that they were declared.
    writes = calls.filter(call => call.message is :write(_, _))
    var unconfirmed = List<Text>()
    for i, call in writes.last_items(outputs.size) {
      expect call.message == :write(outputs[i], safe)
      if not call.is_whole or call.took > scenario.limit { unconfirmed.push(outputs[i]) }
    }

    expect ended.unconfirmed == unconfirmed
    expect "{ended}".ends_with(
      if unconfirmed.is_empty() {
        "  halted, with every output safe"
      } else {
        "  halted, not confirmed safe: {unconfirmed.join(", ")}"
      }
    )
  }
}
