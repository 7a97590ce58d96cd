// The words in which a declaration or a run is refused, and which of several faults is named.
import modechange { Cycle, Mode, NotOwner, Task }
import ../record { Record, Seen }
import ../threads { Request }
import ./pump_line {
  declare, drive_pump, fill, flush, limited, pump, refusal, run_on_threads, watch,
}

with Seen = Record {}

fn production_of(tasks: [Task]) -> Mode { Mode { name: "production", tasks } }

const production = production_of([watch, fill])

test "a declaration is refused in words that name the fault" {
  expect refusal([production], [pump, pump]) == "output pump is declared twice"
  expect refusal([production, production]) == "mode production is declared twice"
  expect refusal([production_of([watch, watch])]) == "mode production has task watch twice"
  expect refusal([production_of([Task { ..fill, cost: 0s }])])
    == "in mode production, task fill needs 0 < cost <= period"
  expect refusal([production_of([fill])], [])
    == "mode production assigns pump, which isn't declared"
  expect refusal([production_of([fill, flush])]) == "mode production assigns pump twice"
  expect refusal([production_of([watch, Task { ..fill, cost: 17ms }])])
    == "mode production needs more of the processor than the capacity allows"
}

test "each mode's stay and tasks are checked first, then all the lists, and then all the limits" {
  (a, b) = (Mode { name: "a", tasks: [] }, Mode { name: "b", tasks: [] })
  expect declare([Mode { ..a, least_stay: -1ms, tasks: [fill, flush] }]) fails :negative_stay("a")
  expect declare([
    Mode { ..a, tasks: [fill, flush] },
    Mode { ..b, least_stay: -1ms },
  ]) fails :contested_output("a", "pump")
  expect declare([
    Mode { ..a, followed_by: ["z"] },
    Mode { ..b, least_stay: -1ms },
  ]) fails :negative_stay("b")
  expect declare([limited(a, 0s, "z"), Mode { ..b, followed_by: ["z"] }]) fails :unknown_follower(
    "b",
    "z",
  )
  expect declare([limited(a, 0s, "z"), Mode { ..b, followed_by: [] }]) fails :unreachable("a", "b")
  expect declare([limited(a, 0s, "z"), b]) fails :bad_time_limit("a")
}

// Production is run until 100ms.
fn failure_of(
  requests: [Request],
  step: concurrent fn(edit Cycle) fails NotOwner = drive_pump,
  safe_write_limit: Duration = 5s,
) -> Text {
  run_on_threads(
    declare([production]),
    requests,
    100ms,
    step,
    safe_write_limit: safe_write_limit,
  ) catch failure {
    return "{failure}"
  }

  "succeeded"
}

test "a run fails in words that name the fault" {
  start = Request { at: 0ms, mode: "production" }
  expect failure_of([Request { ..start, mode: "rince" }]) == "there's no mode called rince"
  expect failure_of([Request { ..start, at: 100ms }]) == "a request at 100ms is outside the run"
  expect failure_of([start], safe_write_limit: 0s)
    == "the limit for a safe write must be above zero, and not 0s"
  expect failure_of([start], (edit cycle) => cycle.set("pump", 60))
    == "task watch doesn't own an output called pump"
}
