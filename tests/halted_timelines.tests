// What an operator reads after a fault on a small line, with a pump and a heater.
import modechange { Controller, Coordinator, Cycle, Mode, Output, Task, Timeline }
import sim
import tasks
import ../record { Record, Seen }
import ../rig { texts }
import ../threads
import ./pump_line { Fault, drive_pump, fill, flush, into_cleaning, run_on_threads, watch }

type Latch { is_raised: Bool = false }

fn Latch.raise(edit self) { @is_raised = true }
fn Latch.has_gone_off(self) -> Bool { @is_raised }

locked port Alarm = Latch { raise, has_gone_off }

with Seen = Record {}, Alarm = Latch {}

// Watch fails at `fails_at`. From then on, some outputs' drivers panic and some never answer.
data Trouble {
  fails_at: Duration,
  panicking: List<Text> = [],
  stuck: List<Text> = [],
  valves: List<Text> = [],  // These are declared before the pump.
  limit: Duration = 5s,
}

fn Trouble.controller(self) -> Controller {
  warm_fill = Task { ..fill, outputs: ["pump", "heater"] }
  Controller((@valves + ["pump", "heater"]).map(name => Output { name, safe: 0 }), [
    Mode { name: "production", tasks: [watch, warm_fill] },
    Mode { name: "cleaning", tasks: [watch, flush] },
  ])
}

fn Trouble.step(self, edit cycle: Cycle) {
  drive_pump(edit cycle)
  if cycle.task == "fill" { cycle.set("heater", 60) }
  if cycle.task == "watch" and cycle.at == @fails_at {
    Alarm.raise()
    fail Fault {}
  }
}

fn Trouble.write(self, at: Duration, output: Str, value: Int) {
  if Alarm.has_gone_off() {
    if @panicking.has(output) { panic("a bug in a driver") }
    if @stuck.has(output) and tasks.sleep(forever) is not :woke { return }
  }

  Seen.write(at, output, value)
}

fn Trouble.run(self) {
  sim.set_max_delay(0ms)
  sim.allow_panics(2 * @panicking.size)  // One may start the halt, and another come in it.
  run_on_threads(
    @controller(),
    step: (edit cycle) => @step(edit cycle),
    write: (at, output, value) => @write(at, output, value),
    safe_write_limit: @limit,
  )
}

fn expect_last(number: Int, ending: Str) {
  timelines = Seen.reported()
  expect timelines.size == number and timelines[number - 1].number == number
  expect "{timelines[number - 1]}".lines().last()?.trim() == ending
}

test "a pump whose driver panics or never answers isn't called safe" {
  trouble = each(
    Trouble { fails_at: 50ms, panicking: ["pump"] },
    Trouble { fails_at: 50ms, stuck: ["pump"] },
  )
  expect trouble.run() fails Fault {}
  expect Seen.last_values() == Map.of_pairs([("pump", 60), ("heater", 0)])
  expect_last(2, "50ms  halted, not confirmed safe: pump")
  expect Seen.reported()[1].unconfirmed == ["pump"]
}

test "with healthy drivers, a halt says that every output is safe" {
  expect Trouble { fails_at: 50ms }.run() fails Fault {}
  expect Seen.last_values() == Map.of_pairs([("pump", 0), ("heater", 0)])
  expect_last(2, "50ms  halted, with every output safe")
}

test "a halt in a settled mode gets a timeline of its own" {
  (trouble, ending) = each(
    (Trouble { fails_at: 30ms, panicking: ["pump"] }, "halted, not confirmed safe: pump"),
    (Trouble { fails_at: 30ms }, "halted, with every output safe"),
  )

  expect trouble.run() fails Fault {}
  expect texts(Seen.reported()[1..]) == """
    transition 2: production -> (stopped)
          30ms  requested
          30ms  {ending}
    """
}

test "a halt just as a change completes is reported after it" {
  sim.allow_panics(1)
  trouble = Trouble { fails_at: forever }
  expect run_on_threads(
    trouble.controller(),
    step: (edit cycle) => trouble.step(edit cycle),
    write: (at, output, value) => if value == 90 {
      panic("a bug in a driver")
    } else {
      Seen.write(at, output, value)
    },
  ) fails tasks.StopReport { .. }

  expect Seen.last_values() == Map.of_pairs([("pump", 0), ("heater", 0)])
  expect "{Seen.reported()[1]}".ends_with("60ms  completed in 15ms")
  expect_last(3, "60ms  halted, with every output safe")
  expect "{Seen.reported()[2]}".starts_with("transition 3: cleaning -> (stopped)\n")
}

test "a halt under `advance` gets a timeline too, which takes the next number" {
  trouble = Trouble { fails_at: 30ms }
  var lead = Coordinator(trouble.controller())
  lead.request("production")
  expect lead.advance(
    40ms,
    (edit cycle) => trouble.step(edit cycle),
    (_, _, _) => {},
  ) fails Fault {}

  timelines = lead.take_timelines()
  expect timelines.map(ended => (ended.number, ended.outcome)) == [(1, :completed), (2, :halted)]
  expect timelines[1] == Timeline {
    number: 2,
    from: "production",
    to: none,
    requested_at: 30ms,
    ended_at: 30ms,
    outcome: :halted,
    plan: modechange.Plan { begins_at: 30ms, continuing: [], retiring: [], newcomers: [] },
    events: [],
    unconfirmed: [],
  }

  expect lead.request("production") == 3
}

test "a halt before any mode was entered goes from stopped to stopped" {
  trouble = Trouble { fails_at: forever, panicking: ["pump"] }
  Alarm.raise()
  expect trouble.run() fails tasks.StopReport { .. }
  expect texts(Seen.reported()) == """
    transition 1: (stopped) -> (stopped)
            0s  requested
            0s  halted, not confirmed safe: pump
    """
}

test "each driver that never answers gets the limit" {
  trouble = Trouble { fails_at: 50ms, stuck: ["pump", "heater"], limit: 100ms }
  started = Clock.monotonic()
  expect trouble.run() fails Fault {}
  expect Clock.monotonic() - started == 200ms
  expect_last(2, "50ms  halted, not confirmed safe: pump, heater")
}

const valves: List<Text> = ["v1", "v2", "v3", "v4"]

test "dead valves delay the heater by the limit each" {
  (limit, delay) = each((100ms, 400ms), (1m, 4m))
  started = Clock.monotonic()
  expect Trouble { fails_at: 30ms, stuck: valves, valves, limit }.run() fails Fault {}
  expect Seen.last_values()["heater"] == 0 and Clock.monotonic() - started == delay
  expect_last(2, "30ms  halted, not confirmed safe: v1, v2, v3, v4")
}

test "the limit is 5s if it's left out" {
  sim.set_max_delay(0ms)
  trouble = Trouble { fails_at: 30ms, stuck: valves, valves }
  started = Clock.monotonic()
  expect threads.run(
    trouble.controller(),
    into_cleaning,
    until: 100ms,
    new_state: _ => 0,
    step: (edit _state, edit cycle) => trouble.step(edit cycle),
    write: (at, output, value) => trouble.write(at, output, value),
    report: _ => {},
  ) fails Fault {}
  expect Seen.last_values()["heater"] == 0 and Clock.monotonic() - started == 20s
}

test "a limit that isn't above zero is refused before anything is written" {
  limit = each(0s, -1us)
  expect Trouble { fails_at: 30ms, limit }.run() fails threads.BadLimit { limit }
  expect Seen.all() == Record {} and not Alarm.has_gone_off()
}

test "healthy drivers are confirmed under the least limit, and the greatest" {
  expect Trouble { fails_at: 30ms, limit: each(1us, forever) }.run() fails Fault {}
  expect_last(2, "30ms  halted, with every output safe")
}
