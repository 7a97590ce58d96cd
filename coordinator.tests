import ./controller { Mode, Output, Task }
import ./cycle { NotOwner }
import ./samples { abc, task, three_outputs }

// A coordinator, and all that has come out of it.
type Rig {
  coordinator: Coordinator,
  releases: List<(Text, Duration)> = [],
  writes: List<Text> = [],
}

// Starts in mode a.
fn Rig.new(a: [Task], b: [Task], c: [Task] = []) -> Rig {
  var rig = Rig { coordinator: Coordinator(abc(a, b, c)) }
  rig.request_at(0ms, "a")
  rig.writes.clear()
  rig
}

// Each task sets its outputs to its period in milliseconds.
fn Rig.run_until(edit self, until: Duration) {
  @coordinator.advance(
    until - @coordinator.now,
    (edit cycle) => {
      @releases.push((cycle.task, cycle.at))
      for output in three_outputs {
        if cycle.owns(output.name) { cycle.set(output.name, cycle.period.ms()) }
      }
    },
    (at, output, value) => @writes.push("{at} {output}={value}"),
  )
}

fn Rig.request_at(edit self, at: Duration, mode: Str) {
  @run_until(at)
  @coordinator.request(mode)
}

fn Rig.times(self, name: Str) -> List<Int> {
  @releases.filter(release => release.0 == name).map(release => release.1.ms())
}

const dose = task("dose", 20ms, 2ms, ["valve", "pump"])
const rinse = task("rinse", 10ms, 2ms, ["valve"])
const watch = task("watch", 7ms, 1ms)

test "every output is written safe before any task runs" {
  var rig = Rig { coordinator: Coordinator(abc([rinse], [])) }
  rig.coordinator.request("a")
  rig.run_until(1ms)
  expect rig.writes == ["0s heater=0", "0s valve=-1", "0s pump=-2", "0s valve=10"]
}

test "a common task keeps its rhythm, while another finishes its cycle and hands over" {
  var rig = Rig([watch, dose], [watch, rinse])
  rig.request_at(25ms, "b")
  rig.run_until(40ms)
  expect rig.coordinator.owner("valve") == "dose" and rig.coordinator.mode() == "b"
  rig.run_until(55ms)
  expect rig.times("watch") == [0, 7, 14, 21, 28, 35, 42, 49]
  expect rig.times("dose") == [0, 20] and rig.times("rinse") == [40, 50]
  expect rig.writes[2..] == ["40ms pump=-2", "40ms valve=10"]
  expect rig.coordinator.owner("pump") is none and rig.coordinator.value("pump") == -2
}

test "an output is held safe while its next owner waits for budget" {
  var rig = Rig([dose, task("log", 50ms, 40ms)], [task("rinse", 10ms, 5ms, ["valve"])])
  rig.run_until(1ms)
  expect rig.coordinator.preview("b").newcomers[0].starts_at == 50ms
  rig.request_at(1ms, "b")
  rig.run_until(60ms)
  expect rig.writes[2..] == ["20ms valve=-1", "20ms pump=-2", "50ms valve=10"]
}

test "a newcomer doesn't inherit the last owner's value" {
  var rig = Rig([dose], [rinse])
  rig.request_at(1ms, "b")
  rig.coordinator.advance(20ms, (edit _cycle) => {}, (_, _, _) => {})
  expect rig.coordinator.owner("valve") == "rinse" and rig.coordinator.value("valve") == -1
}

test "a request just as a cycle ends doesn't wait for another" {
  var rig = Rig([dose], [rinse])
  rig.request_at(20ms, "b")
  rig.run_until(21ms)
  expect rig.times("dose") == [0] and rig.times("rinse") == [20]
}

test "stopping lets cycles finish, and leaves every output safe" {
  var rig = Rig([dose], [])
  rig.run_until(5ms)
  rig.coordinator.stop()
  rig.run_until(1h)
  expect rig.writes[2..] == ["20ms valve=-1", "20ms pump=-2"] and rig.coordinator.mode() is none
}

test "a request for an unknown mode changes nothing" {
  var rig = Rig([dose], [])
  expect rig.coordinator.request("z") fails UnknownMode { name: "z" }
  expect rig.coordinator.mode() == "a"
}

test "a task that sets another's output fails, and everything is made safe at once" {
  var rig = Rig([watch, dose], [])
  rig.run_until(1ms)
  var writes = List<Text>()
  expect rig.coordinator.advance(
    1s,
    (edit cycle) => cycle.set("valve", 99),
    (at, output, value) => writes.push("{at} {output}={value}"),
  ) fails NotOwner { task: "watch", output: "valve" }
  expect writes == ["7ms heater=0", "7ms valve=-1", "7ms pump=-2"]
    and rig.coordinator.mode() is none

  rig.request_at(30ms, "a")
  rig.run_until(31ms)
  expect rig.times("dose") == [0, 30]
}

fn Rig.outcomes(edit self) -> List<(Int, Outcome)> {
  @coordinator.take_timelines().map(ended => (ended.number, ended.outcome))
}

test "a timeline says what happened, and why each newcomer waited" {
  var rig =
    Rig([watch, dose, task("log", 50ms, 30ms)], [watch, rinse, task("drain", 10ms, 5ms, ["pump"])])
  rig.request_at(5ms, "b")
  rig.run_until(50ms)
  expect rig.coordinator.is_changing() and rig.outcomes() == [(1, :completed)]
  rig.run_until(51ms)
  expect "{rig.coordinator.take_timelines()[0]}" == """
    transition 2: a -> b
           5ms  requested
           5ms  watch carries on, every 7ms from 7ms
          20ms  dose retires
          20ms  rinse starts, waited 15ms for dose to retire
          20ms  valve goes to rinse
          20ms  pump is held safe
          50ms  log retires
          50ms  drain starts, waited 15ms for dose to retire, waited 30ms for budget
          50ms  pump goes to drain
          50ms  completed in 45ms
    """
}

test "turning back midway reprieves a retiring task, and lets a newcomer finish its cycle" {
  var rig = Rig([dose], [rinse, watch])
  rig.request_at(2ms, "b")
  rig.request_at(4ms, "a")
  rig.run_until(41ms)
  expect rig.times("dose") == [0, 20, 40] and rig.times("watch") == [2]
  expect rig.times("rinse").is_empty() and rig.writes.size == 2
  expect rig.coordinator.timelines[2].events == [TimedEvent { at: 9ms, event: :retired("watch") }]
  expect rig.outcomes() == [(1, :completed), (2, :superseded(3)), (3, :completed)]
}

test "a repeated request joins the transition that serves it" {
  var rig = Rig([dose], [rinse])
  rig.request_at(2ms, "b")
  rig.run_until(each(3ms, 30ms))
  expect rig.coordinator.request("b") == 2
  rig.run_until(40ms)
  expect rig.outcomes() == [(1, :completed), (2, :completed)]
}

test "a change between modes with the same tasks completes at once" {
  var rig = Rig([dose], [dose])
  rig.request_at(2ms, "b")
  expect rig.outcomes() == [(1, :completed), (2, :completed)]
}

test "queued requests take turns, and each mode's tasks get at least one cycle" {
  var rig = Rig([dose], [rinse], [watch])
  rig.request_at(2ms, "b")
  expect rig.coordinator.request("c", :queue) == 3
  expect rig.coordinator.request("c", :queue) == 3
  expect rig.coordinator.request("a", :queue) == 4
  rig.run_until(40ms)
  expect rig.times("rinse") == [20] and rig.times("watch") == [20, 27]
  expect rig.times("dose") == [0, 30]
  expect "{rig.coordinator.timelines[2]}".contains("2ms  requested\n      20ms  leaves the queue")
  expect rig.outcomes() == [(1, :completed), (2, :completed), (3, :completed), (4, :completed)]
}

test "an output doesn't dip to its safe value when a queued change takes it in the same instant" {
  var rig = Rig([dose], [], [rinse])
  rig.request_at(2ms, "b")
  rig.coordinator.request("c", :queue)
  rig.run_until(21ms)
  expect rig.writes[2..] == ["20ms pump=-2", "20ms valve=10"]
}

test "nor does it dip when a task's own request hands it over in the same instant" {
  tick = task("tick", 5ms, 1ms)
  var rig = Rig([dose], [tick], [tick, rinse])
  rig.request_at(5ms, "b")
  rig.run_until(20ms)
  rig.coordinator.advance(
    3ms,
    (edit cycle) => if cycle.task == "tick" { cycle.request("c") } else { cycle.set("valve", 10) },
    (at, output, value) => rig.writes.push("{at} {output}={value}"),
  )

  expect rig.writes[2..] == ["20ms pump=-2", "20ms valve=10"]
}

test "a redirect drops the queue, even if it's for the mode that's being entered" {
  var rig = Rig([dose], [rinse], [watch])
  rig.request_at(2ms, "b")
  rig.coordinator.request("c", :queue)
  rig.request_at(3ms, "b")
  rig.run_until(1s)
  expect rig.times("watch").is_empty()
  expect rig.outcomes() == [(1, :completed), (3, :dropped), (2, :completed)]
}

test "timelines say who took over, what was dropped, and how long a queued change took" {
  var rig = Rig([dose], [rinse], [watch])
  rig.request_at(2ms, "b")
  rig.coordinator.request("c", :queue)
  rig.request_at(3ms, "a")
  rig.coordinator.request("b")
  rig.coordinator.request("c", :queue)
  rig.run_until(1s)
  texts = rig.coordinator.take_timelines().map(ended => "{ended}")
  expect texts[1..3].join("\n") == """
    transition 3: b -> c
           2ms  requested
           3ms  dropped from the queue
    transition 2: a -> b
           2ms  requested
           3ms  superseded by transition 4
    """
  expect texts[5].ends_with("30ms  completed in 10ms")
}

test "a fault midway ends the transition and the queue, each with a timeline" {
  var rig = Rig([watch, dose], [watch, rinse])
  rig.request_at(2ms, "b")
  rig.coordinator.request("c", :queue)
  expect rig.coordinator.advance(
    1s,
    (edit cycle) => cycle.request("z"),
    (_, _, _) => {},
  ) fails UnknownMode { name: "z" }
  expect rig.outcomes() == [(1, :completed), (2, :halted), (3, :dropped)]
}

test "tasks that keep asking for each other's modes can't stop the clock" {
  var rig = Rig([dose], [watch])
  rig.coordinator.advance(
    30ms,
    (edit cycle) => {
      rig.releases.push((cycle.task, cycle.at))
      cycle.request(if cycle.mode == "a" { "b" } else { "a" })
    },
    (_, _, _) => {},
  )

  expect rig.times("dose") == [0, 20] and rig.times("watch") == [0, 20]
}

test "of tasks that ask together, a stop wins, or else the last declared" {
  stops = each(false, true)
  var rig = Rig([watch, dose], [], [])
  rig.coordinator.advance(
    1s,
    (edit cycle) => {
      if cycle.task == "dose" {
        cycle.request("c")
      } else if stops {
        cycle.stop()
      } else {
        cycle.request("b")
      }
    },
    (_, _, _) => {},
  )

  expect (rig.coordinator.mode() else "stopped") == if stops { "stopped" } else { "c" }
}

test "a task owns just its own outputs, whether it has few or many" {
  names = List.filled_by(each(2, 8, 10, 41), i => "o{i}")
  own = List.filled_by(names.size / 2, i => names[2 * i + 1])
  only = Mode {
    name: "a",
    tasks: [Task { name: "x", period: 9ms, cost: 1ms, outputs: own.reversed() }],
  }

  var lead = Coordinator(Controller(names.map(name => Output { name, safe: 0 }), [only]))
  var owned = List<Text>()
  lead.request("a")
  lead.advance(
    1ms,
    (edit cycle) => { owned = (names + ["fan"]).filter(name => cycle.owns(name)) },
    (_, _, _) => {},
  )
  expect owned == own
}

// Starts in mode a. Only b may follow a, and only c may follow b.
fn Rig.in_order() -> Rig {
  var rig = Rig {
    coordinator: Coordinator(Controller(three_outputs, [
      Mode { name: "a", tasks: [dose], followed_by: ["b"] },
      Mode { name: "b", tasks: [rinse], followed_by: ["c"] },
      Mode { name: "c", tasks: [watch] },
    ])),
  }

  rig.request_at(0ms, "a")
  rig.run_until(2ms)
  rig
}

test "each change on a route is a transition, and repeating the redirect changes nothing" {
  var rig = Rig.in_order()
  expect rig.coordinator.route("c") == ["b", "c"] and rig.coordinator.route("a").is_empty()
  for ms in 2..40 {
    rig.run_until(ms * 1ms)
    expect rig.coordinator.request("c") == 3
  }

  expect rig.times("rinse") == [20] and rig.times("watch")[0] == 20
  expect rig.outcomes() == [(1, :completed), (2, :completed), (3, :completed)]
}

test "a redirect is routed from the mode that's being entered, and its first change takes over" {
  var rig = Rig.in_order()
  rig.coordinator.request("b")
  expect rig.coordinator.request("a") == 4 and rig.coordinator.mode() == "c"
  rig.run_until(1s)
  expect rig.outcomes() == [(1, :completed), (2, :superseded(3)), (3, :completed), (4, :completed)]
}

test "a queued request is routed from where the queue ends" {
  var rig = Rig.in_order()
  rig.coordinator.request("c")
  expect rig.coordinator.request("a", :queue) == 4 and rig.coordinator.request("c", :queue) == 6
  rig.run_until(1s)
  expect rig.coordinator.take_timelines().map(ended => ended.to else "").join("") == "abcabc"
}

test "a redirect is only a repeat if nothing was queued since" {
  var rig = Rig.in_order()
  rig.coordinator.request("c")
  rig.coordinator.request("c", :queue)
  expect rig.coordinator.request("c") == 3

  rig.coordinator.request("a", :queue)
  rig.coordinator.request("c", :queue)
  expect rig.coordinator.request("c") == 7
}

test "a stop or a halt is no way around the order" {
  var rig = Rig.in_order()
  if each(true, false) {
    rig.coordinator.stop()
  } else {
    expect rig.coordinator.advance(1s, (edit cycle) => cycle.set("fan", 1), (_, _, _) => {}) fails _
  }

  expect rig.coordinator.route("a") == ["a"] and rig.coordinator.route("c") == ["b", "c"]
  expect rig.coordinator.request("c", each(Midway.all)) == 4
}

test "a new coordinator may begin with any mode" {
  lead = Coordinator(Rig.in_order().coordinator.plant.value)
  expect lead.route("c") == ["c"]
  expect lead.route("z") fails UnknownMode { name: "z" }
}
