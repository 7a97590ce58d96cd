// A line that must never go from cleaning to production without a full rinse.
import modechange { Controller, Coordinator, Mode, Output, Task }

const watch = Task { name: "watch", period: 10ms, cost: 2ms }

fn pumping(name: Str, period: Duration, cost: Duration) -> List<Task> {
  [watch, Task { name, period, cost, outputs: ["pump"] }]
}

const production = Mode {
  name: "production",
  tasks: pumping("fill", 20ms, 4ms),
  followed_by: ["cleaning"],
}

const cleaning = Mode {
  name: "cleaning",
  tasks: pumping("flush", 25ms, 10ms),
  followed_by: ["rinse"],
}

const rinse = Mode { name: "rinse", tasks: pumping("water", 30ms, 3ms) }

fn declare(modes: [Mode]) -> Controller { Controller([Output { name: "pump", safe: 0 }], modes) }

fn refusal(modes: [Mode]) -> Text {
  _ = declare(modes) catch invalid { return "{invalid}" }
  "accepted"
}

test "a list can't name an unknown mode" {
  modes = [production, Mode { ..cleaning, followed_by: ["rince"] }, rinse]
  expect declare(modes) fails :unknown_follower("cleaning", "rince")
  expect refusal(modes) == "mode cleaning lists rince, which isn't declared"
}

test "every mode has to be reachable from every other, whichever is declared first" {
  expect declare([production, cleaning, rinse]) succeeds

  trap = Mode { ..rinse, followed_by: ["cleaning"] }
  modes = each([production, cleaning, trap], [cleaning, trap, production])
  expect declare(modes) fails :unreachable("production", "cleaning")
  expect refusal(modes) == "mode production can't be reached from mode cleaning"
}

test "an empty list lets no other mode follow" {
  dead_end = Mode { ..rinse, followed_by: [] }
  expect declare([production, cleaning, dead_end]) fails :unreachable("production", "cleaning")
  expect declare([dead_end]) succeeds
}

test "of two routes that are as short, the one through the mode that was declared first is taken" {
  others = ["b", "c", "d"].map(name => Mode { name, tasks: [] })
  first = Mode { name: "a", tasks: [], followed_by: ["c", "b"] }
  var lead = Coordinator(declare([first] + others))
  lead.request("a")
  expect lead.route("d") == ["b", "d"]
}
