// The line in README.md, which fills, is cleaned and is rinsed with one pump.
import modechange {
  Controller, Cycle, Mode, NotOwner, Outcome, Output, Task, TimeLimit, Timeline, UnknownMode,
}
import tasks { CancelReason, StopReport }
import ../record { Seen, note_write }
import ../rig { Rig }
import ../threads { BadLimit, OutsideRun, Request }

pub const watch = Task { name: "watch", period: 10ms, cost: 2ms }
pub const fill = Task { name: "fill", period: 20ms, cost: 4ms, outputs: ["pump"] }
pub const flush = Task { name: "flush", period: 25ms, cost: 10ms, outputs: ["pump"] }
pub const water = Task { name: "water", period: 30ms, cost: 3ms, outputs: ["pump"] }

pub const production = Mode { name: "production", tasks: [watch, fill], followed_by: ["cleaning"] }

pub const cleaning = Mode {
  name: "cleaning",
  tasks: [watch, flush],
  followed_by: ["rinse"],
  least_stay: 100ms,
}

pub const rinse = Mode { name: "rinse", tasks: [watch, water], least_stay: 50ms }

pub fn limited(mode: Mode, time: Duration, then: Str) -> Mode {
  Mode { ..mode, time_limit: TimeLimit { time, then } }
}

pub const timed_cleaning = limited(cleaning, 200ms, "rinse")
pub const timed_rinse = limited(rinse, 100ms, "production")

pub const pump = Output { name: "pump", safe: 0 }

pub fn declare(modes: [Mode]) -> Controller { Controller([pump], modes) }

pub fn refusal(modes: [Mode], outputs: [Output] = [pump]) -> Text {
  _ = Controller(outputs, modes) catch invalid { return "{invalid}" }
  "accepted"
}

pub fn drive_pump(edit cycle: Cycle) fails NotOwner {
  match cycle.task {
    "fill" => cycle.set("pump", 60)
    "flush" => cycle.set("pump", 90)
    "water" => cycle.set("pump", 30)
    else => {}
  }
}

pub fn stopped_line(modes: [Mode]) -> Rig { Rig(declare(modes), drive_pump) }

// With these, transition 2 completes at 60ms.
pub const into_cleaning: List<Request> = [
  Request { at: 0ms, mode: "production" },
  Request { at: 45ms, mode: "cleaning" },
]

pub fn cleaning_line(modes: [Mode]) -> Rig {
  var line = stopped_line(modes)
  for request in into_cleaning { line.request_at(request.at, request.mode) }
  line
}

// Runs tasks that keep no state. Unless `write` is given, all that comes out goes to `Seen`.
pub fn run_on_threads<E: Copy>(
  plant: Controller,
  requests: [Request] = into_cleaning,
  until: Duration = 100ms,
  step: concurrent fn(edit Cycle) fails E = drive_pump,
  write: concurrent fn(Duration, Str, Int) = note_write,
  safe_write_limit: Duration = 5s,
) fails E | UnknownMode | OutsideRun | BadLimit | StopReport | CancelReason {
  threads.run(
    plant,
    requests,
    until,
    new_state: _ => 0,
    step: (edit _state, edit cycle) => step(edit cycle),
    write: write,
    report: Seen.report,
    safe_write_limit: safe_write_limit,
  )
}

// Where each transition after the first two to end was going, how it ended, and when it began and
// ended.
pub fn spans(timelines: [Timeline]) -> List<(Int, Text, Outcome, Int, Int)> {
  timelines[2..].map(
    one => (one.number, one.to else "", one.outcome, one.plan.begins_at.ms(), one.ended_at.ms())
  )
}

// What a step fails with, to halt the line.
pub data Fault {}
