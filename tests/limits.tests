// A line that must not go on cleaning all night.
import modechange { Controller, Mode, Output, Task, TimeLimit }

const watch = Task { name: "watch", period: 10ms, cost: 2ms }

fn pumping(name: Str, period: Duration, cost: Duration) -> List<Task> {
  [watch, Task { name, period, cost, outputs: ["pump"] }]
}

const production = Mode {
  name: "production",
  tasks: pumping("fill", 20ms, 4ms),
  followed_by: ["cleaning"],
}

const cleaning = Mode {
  name: "cleaning",
  tasks: pumping("flush", 25ms, 10ms),
  followed_by: ["rinse"],
  least_stay: 100ms,
  time_limit: TimeLimit { time: 200ms, then: "rinse" },
}

const rinse = Mode {
  name: "rinse",
  tasks: pumping("water", 30ms, 3ms),
  least_stay: 50ms,
  time_limit: TimeLimit { time: 100ms, then: "production" },
}

fn declare(modes: [Mode]) -> Controller { Controller([Output { name: "pump", safe: 0 }], modes) }

// The three modes, with another limit on cleaning.
fn cleaning_for(time: Duration, then: Str = "rinse") -> List<Mode> {
  [production, Mode { ..cleaning, time_limit: TimeLimit { time, then } }, rinse]
}

fn refusal(modes: [Mode]) -> Text {
  _ = declare(modes) catch invalid { return "{invalid}" }
  "accepted"
}

test "a limit has to be above zero" {
  modes = cleaning_for(each(0ms, -1ms))
  expect declare(modes) fails :bad_time_limit("cleaning")
  expect refusal(modes) == "mode cleaning has a time limit that isn't above zero"
  expect declare(cleaning_for(1us)) succeeds
}

test "a limit can't name an unknown mode" {
  modes = cleaning_for(200ms, "rince")
  expect declare(modes) fails :limit_to_unknown("cleaning", "rince")
  expect refusal(modes) == "mode cleaning moves on to rince, which isn't declared"
}

test "a limit can't name its own mode" {
  modes = cleaning_for(200ms, "cleaning")
  expect declare(modes) fails :limit_to_itself("cleaning")
  expect refusal(modes) == "mode cleaning moves on to itself"
}

test "a limit doesn't make a mode reachable" {
  trap = Mode { ..rinse, followed_by: ["cleaning"] }
  expect declare([production, cleaning, trap]) fails :unreachable("production", "cleaning")
}
