// What an operator reads after a fault on a small line, with a pump and a heater.
import modechange { Controller, Coordinator, Cycle, Mode, Output, Task, Timeline }
import sim
import tasks
import ../threads { Request }

data Fault {}

data Record {
  values: Map<Text, Int> = Map(),
  timelines: List<Timeline> = [],
  has_fault: Bool = false,
}

fn Record.write(edit self, output: Str, value: Int) { @values[output] = value }
fn Record.report(edit self, ended: Timeline) { @timelines.push(ended) }
fn Record.note_fault(edit self) { @has_fault = true }
fn Record.all(self) -> Record { self }

locked port Seen = Record { write, report, note_fault, all }

with Seen = Record {}

// Watch fails at `fails_at`. From then on, some outputs' drivers panic and some never answer.
data Line {
  fails_at: Duration,
  panicking: List<Text> = [],
  stuck: List<Text> = [],
  valves: List<Text> = [],  // These are declared before the pump.
  limit: Duration = 5s,
}

fn Line.controller(self) -> Controller {
  watch = Task { name: "watch", period: 10ms, cost: 2ms }
  fill = Task { name: "fill", period: 20ms, cost: 4ms, outputs: ["pump", "heater"] }
  flush = Task { name: "flush", period: 25ms, cost: 10ms, outputs: ["pump"] }
  Controller((@valves + ["pump", "heater"]).map(name => Output { name, safe: 0 }), [
    Mode { name: "production", tasks: [watch, fill] },
    Mode { name: "cleaning", tasks: [watch, flush] },
  ])
}

fn Line.step(self, edit cycle: Cycle) {
  if cycle.task == "fill" {
    cycle.set("pump", 60)
    cycle.set("heater", 60)
  } else if cycle.task == "flush" {
    cycle.set("pump", 90)
  } else if cycle.at == @fails_at {
    Seen.note_fault()
    fail Fault {}
  }
}

fn Line.write(self, output: Str, value: Int) {
  if Seen.all().has_fault {
    if @panicking.has(output) { panic("a bug in a driver") }
    if @stuck.has(output) and tasks.sleep(forever) is not :woke { return }
  }

  Seen.write(output, value)
}

const requests: List<Request> = [
  Request { at: 0ms, mode: "production" },
  Request { at: 45ms, mode: "cleaning" },
]

fn Line.run(self) {
  sim.set_max_delay(0ms)
  sim.allow_panics(2 * @panicking.size)  // One may start the halt, and another come in it.
  threads.run(
    @controller(),
    requests,
    100ms,
    _ => 0,
    (edit _state, edit cycle) => @step(edit cycle),
    (_, output, value) => @write(output, value),
    ended => Seen.report(ended),
    safe_write_limit: @limit,
  )
}

fn expect_last(number: Int, ending: Str) {
  timelines = Seen.all().timelines
  expect timelines.size == number and timelines[number - 1].number == number
  expect "{timelines[number - 1]}".lines().last()?.trim() == ending
}

test "a pump whose driver panics or never answers isn't called safe" {
  line =
    each(Line { fails_at: 50ms, panicking: ["pump"] }, Line { fails_at: 50ms, stuck: ["pump"] })
  expect line.run() fails Fault {}
  expect Seen.all().values == Map.of_pairs([("pump", 60), ("heater", 0)])
  expect_last(2, "50ms  halted, not confirmed safe: pump")
  expect Seen.all().timelines[1].unconfirmed == ["pump"]
}

test "with healthy drivers, a halt says that every output is safe" {
  expect Line { fails_at: 50ms }.run() fails Fault {}
  expect Seen.all().values == Map.of_pairs([("pump", 0), ("heater", 0)])
  expect_last(2, "50ms  halted, with every output safe")
}

test "a halt in a settled mode gets a timeline of its own" {
  (line, ending) = each(
    (Line { fails_at: 30ms, panicking: ["pump"] }, "halted, not confirmed safe: pump"),
    (Line { fails_at: 30ms }, "halted, with every output safe"),
  )

  expect line.run() fails Fault {}
  expect Seen.all().timelines[1..].map(ended => "{ended}").join("\n") == """
    transition 2: production -> (stopped)
          30ms  requested
          30ms  {ending}
    """
}

test "a halt just as a change completes is reported after it" {
  sim.allow_panics(1)
  line = Line { fails_at: forever }
  expect threads.run(
    line.controller(),
    requests,
    100ms,
    _ => 0,
    (edit _state, edit cycle) => line.step(edit cycle),
    (_, output, value) => if value == 90 {
      panic("a bug in a driver")
    } else {
      Seen.write(output, value)
    },
    ended => Seen.report(ended),
  ) fails tasks.StopReport { .. }

  expect Seen.all().values == Map.of_pairs([("pump", 0), ("heater", 0)])
  expect "{Seen.all().timelines[1]}".ends_with("60ms  completed in 15ms")
  expect_last(3, "60ms  halted, with every output safe")
  expect "{Seen.all().timelines[2]}".starts_with("transition 3: cleaning -> (stopped)\n")
}

test "a halt under `advance` gets a timeline too, which takes the next number" {
  line = Line { fails_at: 30ms }
  var lead = Coordinator(line.controller())
  lead.request("production")
  expect lead.advance(40ms, (edit cycle) => line.step(edit cycle), (_, _, _) => {}) fails Fault {}

  timelines = lead.take_timelines()
  expect timelines.map(ended => (ended.number, ended.outcome)) == [(1, :completed), (2, :halted)]
  expect timelines[1] == Timeline {
    number: 2,
    from: "production",
    to: none,
    requested_at: 30ms,
    ended_at: 30ms,
    outcome: :halted,
    plan: modechange.Plan { begins_at: 30ms, continuing: [], retiring: [], newcomers: [] },
    events: [],
    unconfirmed: [],
  }

  expect lead.request("production") == 3
}

test "a halt before any mode was entered goes from stopped to stopped" {
  line = Line { fails_at: forever, panicking: ["pump"] }
  Seen.note_fault()
  expect line.run() fails tasks.StopReport { .. }
  expect Seen.all().timelines.map(ended => "{ended}").join("\n") == """
    transition 1: (stopped) -> (stopped)
            0s  requested
            0s  halted, not confirmed safe: pump
    """
}

test "each driver that never answers gets the limit" {
  line = Line { fails_at: 50ms, stuck: ["pump", "heater"], limit: 100ms }
  started = Clock.monotonic()
  expect line.run() fails Fault {}
  expect Clock.monotonic() - started == 200ms
  expect_last(2, "50ms  halted, not confirmed safe: pump, heater")
}

const valves: List<Text> = ["v1", "v2", "v3", "v4"]

test "dead valves delay the heater by the limit each" {
  (limit, delay) = each((100ms, 400ms), (1m, 4m))
  started = Clock.monotonic()
  expect Line { fails_at: 30ms, stuck: valves, valves, limit }.run() fails Fault {}
  expect Seen.all().values["heater"] == 0 and Clock.monotonic() - started == delay
  expect_last(2, "30ms  halted, not confirmed safe: v1, v2, v3, v4")
}

test "the limit is 5s if it's left out" {
  sim.set_max_delay(0ms)
  line = Line { fails_at: 30ms, stuck: valves, valves }
  started = Clock.monotonic()
  expect threads.run(
    line.controller(),
    requests,
    100ms,
    _ => 0,
    (edit _state, edit cycle) => line.step(edit cycle),
    (_, output, value) => line.write(output, value),
    _ => {},
  ) fails Fault {}
  expect Seen.all().values["heater"] == 0 and Clock.monotonic() - started == 20s
}

test "a limit that isn't above zero is refused before anything is written" {
  limit = each(0s, -1us)
  expect Line { fails_at: 30ms, limit }.run() fails threads.BadLimit { limit }
  expect Seen.all() == Record {}
}

test "healthy drivers are confirmed under the least limit, and the greatest" {
  expect Line { fails_at: 30ms, limit: each(1us, forever) }.run() fails Fault {}
  expect_last(2, "30ms  halted, with every output safe")
}
