import ./controller { Mode, Output, Task }
import ./cycle { NotOwner }
import ./rig { Rig, texts }
import ./samples { abc, task, three_outputs }

// Each task sets its outputs to its period in milliseconds.
fn set_to_period(edit cycle: Cycle) fails NotOwner {
  for output in three_outputs {
    if cycle.owns(output.name) { cycle.set(output.name, cycle.period.ms()) }
  }
}

// Starts in mode a.
fn abc_rig(a: [Task], b: [Task], c: [Task] = []) -> Rig {
  var rig = Rig(abc(a, b, c), set_to_period)
  rig.request_at(0ms, "a")
  rig.writes.clear()
  rig
}

const dose = task("dose", 20ms, 2ms, ["valve", "pump"])
const rinse = task("rinse", 10ms, 2ms, ["valve"])
const watch = task("watch", 7ms, 1ms)

test "every output is written safe before any task runs" {
  var rig = Rig(abc([rinse], []), set_to_period)
  rig.lead.request("a")
  rig.run_until(1ms)
  expect rig.writes == ["0s heater=0", "0s valve=-1", "0s pump=-2", "0s valve=10"]
}

test "a common task keeps its rhythm, while another finishes its cycle and hands over" {
  var rig = abc_rig([watch, dose], [watch, rinse])
  rig.request_at(25ms, "b")
  rig.run_until(40ms)
  expect rig.lead.owner("valve") == "dose" and rig.lead.mode() == "b"
  rig.run_until(55ms)
  expect rig.times("watch") == [0, 7, 14, 21, 28, 35, 42, 49]
  expect rig.times("dose") == [0, 20] and rig.times("rinse") == [40, 50]
  expect rig.writes[2..] == ["40ms pump=-2", "40ms valve=10"]
  expect rig.lead.owner("pump") is none and rig.lead.value("pump") == -2
}

test "an output is held safe while its next owner waits for budget" {
  var rig = abc_rig([dose, task("log", 50ms, 40ms)], [task("rinse", 10ms, 5ms, ["valve"])])
  rig.run_until(1ms)
  expect rig.lead.preview("b").newcomers[0].starts_at == 50ms
  rig.request_at(1ms, "b")
  rig.run_until(60ms)
  expect rig.writes[2..] == ["20ms valve=-1", "20ms pump=-2", "50ms valve=10"]
}

test "a newcomer doesn't inherit the last owner's value" {
  var rig = abc_rig([dose], [rinse])
  rig.request_at(1ms, "b")
  rig.advance(20ms, (edit _cycle) => {})
  expect rig.lead.owner("valve") == "rinse" and rig.lead.value("valve") == -1
}

test "a request just as a cycle ends doesn't wait for another" {
  var rig = abc_rig([dose], [rinse])
  rig.request_at(20ms, "b")
  rig.run_until(21ms)
  expect rig.times("dose") == [0] and rig.times("rinse") == [20]
}

test "stopping lets cycles finish, and leaves every output safe" {
  var rig = abc_rig([dose], [])
  rig.stop_at(5ms)
  rig.run_until(1h)
  expect rig.writes[2..] == ["20ms valve=-1", "20ms pump=-2"] and rig.lead.mode() is none
}

test "a request for an unknown mode changes nothing" {
  var rig = abc_rig([dose], [])
  expect rig.lead.request("z") fails UnknownMode { name: "z" }
  expect rig.lead.mode() == "a"
}

test "a task that sets another's output fails, and everything is made safe at once" {
  var rig = abc_rig([watch, dose], [])
  rig.run_until(1ms)
  rig.writes.clear()
  expect rig.advance(1s, (edit cycle) => cycle.set("valve", 99)) fails NotOwner {
    task: "watch",
    output: "valve",
  }

  expect rig.writes == ["7ms heater=0", "7ms valve=-1", "7ms pump=-2"] and rig.lead.mode() is none

  rig.request_at(30ms, "a")
  rig.run_until(31ms)
  expect rig.times("dose") == [0, 30]
}

test "a timeline says what happened, and why each newcomer waited" {
  var rig = abc_rig(
    [watch, dose, task("log", 50ms, 30ms)],
    [watch, rinse, task("drain", 10ms, 5ms, ["pump"])],
  )
  rig.request_at(5ms, "b")
  rig.run_until(50ms)
  expect rig.lead.is_changing() and rig.outcomes() == [(1, :completed)]
  rig.run_until(51ms)
  expect "{rig.timelines()[1]}" == """
    transition 2: a -> b
           5ms  requested
           5ms  watch carries on, every 7ms from 7ms
          20ms  dose retires
          20ms  rinse starts, waited 15ms for dose to retire
          20ms  valve goes to rinse
          20ms  pump is held safe
          50ms  log retires
          50ms  drain starts, waited 15ms for dose to retire, waited 30ms for budget
          50ms  pump goes to drain
          50ms  completed in 45ms
    """
}

test "turning back midway reprieves a retiring task, and lets a newcomer finish its cycle" {
  var rig = abc_rig([dose], [rinse, watch])
  rig.request_at(2ms, "b")
  rig.request_at(4ms, "a")
  rig.run_until(41ms)
  expect rig.times("dose") == [0, 20, 40] and rig.times("watch") == [2]
  expect rig.times("rinse").is_empty() and rig.writes.size == 2
  expect rig.timelines()[2].events == [TimedEvent { at: 9ms, event: :retired("watch") }]
  expect rig.outcomes() == [(1, :completed), (2, :superseded(3)), (3, :completed)]
}

test "a repeated request joins the transition that serves it" {
  var rig = abc_rig([dose], [rinse])
  rig.request_at(2ms, "b")
  rig.run_until(each(3ms, 30ms))
  expect rig.lead.request("b") == 2
  rig.run_until(40ms)
  expect rig.outcomes() == [(1, :completed), (2, :completed)]
}

test "a change between modes with the same tasks completes at once" {
  var rig = abc_rig([dose], [dose])
  rig.request_at(2ms, "b")
  expect rig.outcomes() == [(1, :completed), (2, :completed)]
}

test "queued requests take turns, and each mode's tasks get at least one cycle" {
  var rig = abc_rig([dose], [rinse], [watch])
  rig.request_at(2ms, "b")
  expect rig.lead.request("c", :queue) == 3
  expect rig.lead.request("c", :queue) == 3
  expect rig.lead.request("a", :queue) == 4
  rig.run_until(40ms)
  expect rig.times("rinse") == [20] and rig.times("watch") == [20, 27]
  expect rig.times("dose") == [0, 30]
  expect "{rig.timelines()[2]}".contains("2ms  requested\n      20ms  leaves the queue")
  expect rig.outcomes() == [(1, :completed), (2, :completed), (3, :completed), (4, :completed)]
}

test "an output doesn't dip to its safe value when a queued change takes it in the same instant" {
  var rig = abc_rig([dose], [], [rinse])
  rig.request_at(2ms, "b")
  rig.lead.request("c", :queue)
  rig.run_until(21ms)
  expect rig.writes[2..] == ["20ms pump=-2", "20ms valve=10"]
}

test "nor does it dip when a task's own request hands it over in the same instant" {
  tick = task("tick", 5ms, 1ms)
  var rig = abc_rig([dose], [tick], [tick, rinse])
  rig.request_at(5ms, "b")
  rig.run_until(20ms)
  rig.advance(3ms, (edit cycle) => if cycle.task == "tick" {
    cycle.request("c")
  } else {
    cycle.set("valve", 10)
  })

  expect rig.writes[2..] == ["20ms pump=-2", "20ms valve=10"]
}

test "a redirect drops the queue, even if it's for the mode that's being entered" {
  var rig = abc_rig([dose], [rinse], [watch])
  rig.request_at(2ms, "b")
  rig.lead.request("c", :queue)
  rig.request_at(3ms, "b")
  rig.run_until(1s)
  expect rig.times("watch").is_empty()
  expect rig.outcomes() == [(1, :completed), (3, :dropped), (2, :completed)]
}

test "timelines say who took over, what was dropped, and how long a queued change took" {
  var rig = abc_rig([dose], [rinse], [watch])
  rig.request_at(2ms, "b")
  rig.lead.request("c", :queue)
  rig.request_at(3ms, "a")
  rig.lead.request("b")
  rig.lead.request("c", :queue)
  rig.run_until(1s)
  expect texts(rig.timelines()[1..3]) == """
    transition 3: b -> c
           2ms  requested
           3ms  dropped from the queue
    transition 2: a -> b
           2ms  requested
           3ms  superseded by transition 4
    """
  expect "{rig.timelines()[5]}".ends_with("30ms  completed in 10ms")
}

test "a fault midway ends the transition and the queue, each with a timeline" {
  var rig = abc_rig([watch, dose], [watch, rinse])
  rig.request_at(2ms, "b")
  rig.lead.request("c", :queue)
  expect rig.advance(1s, (edit cycle) => cycle.request("z")) fails UnknownMode { name: "z" }
  expect rig.outcomes() == [(1, :completed), (2, :halted), (3, :dropped)]
}

test "tasks that keep asking for each other's modes can't stop the clock" {
  var rig = abc_rig([dose], [watch])
  rig.advance(30ms, (edit cycle) => cycle.request(if cycle.mode == "a" { "b" } else { "a" }))
  expect rig.times("dose") == [0, 20] and rig.times("watch") == [0, 20]
}

test "of tasks that ask together, a stop wins, or else the last declared" {
  stops = each(false, true)
  var rig = abc_rig([watch, dose], [], [])
  rig.advance(1s, (edit cycle) => {
    if cycle.task == "dose" {
      cycle.request("c")
    } else if stops {
      cycle.stop()
    } else {
      cycle.request("b")
    }
  })

  expect (rig.lead.mode() else "stopped") == if stops { "stopped" } else { "c" }
}

test "a task owns just its own outputs, whether it has few or many" {
  names = List.filled_by(each(2, 8, 10, 41), i => "o{i}")
  own = List.filled_by(names.size / 2, i => names[2 * i + 1])
  only = Mode {
    name: "a",
    tasks: [Task { name: "x", period: 9ms, cost: 1ms, outputs: own.reversed() }],
  }

  var lead = Coordinator(Controller(names.map(name => Output { name, safe: 0 }), [only]))
  var owned = List<Text>()
  lead.request("a")
  lead.advance(
    1ms,
    (edit cycle) => { owned = (names + ["fan"]).filter(name => cycle.owns(name)) },
    (_, _, _) => {},
  )
  expect owned == own
}

// Starts in mode a. Only b may follow a, and only c may follow b.
fn ordered_rig() -> Rig {
  plant = Controller(three_outputs, [
    Mode { name: "a", tasks: [dose], followed_by: ["b"] },
    Mode { name: "b", tasks: [rinse], followed_by: ["c"] },
    Mode { name: "c", tasks: [watch] },
  ])

  var rig = Rig(plant, set_to_period)
  rig.request_at(0ms, "a")
  rig.run_until(2ms)
  rig
}

test "each change on a route is a transition, and repeating the redirect changes nothing" {
  var rig = ordered_rig()
  expect rig.lead.route("c") == ["b", "c"] and rig.lead.route("a").is_empty()
  for ms in 2..40 {
    rig.run_until(ms * 1ms)
    expect rig.lead.request("c") == 3
  }

  expect rig.times("rinse") == [20] and rig.times("watch")[0] == 20
  expect rig.outcomes() == [(1, :completed), (2, :completed), (3, :completed)]
}

test "a redirect is routed from the mode that's being entered, and its first change takes over" {
  var rig = ordered_rig()
  rig.lead.request("b")
  expect rig.lead.request("a") == 4 and rig.lead.mode() == "c"
  rig.run_until(1s)
  expect rig.outcomes() == [(1, :completed), (2, :superseded(3)), (3, :completed), (4, :completed)]
}

test "a queued request is routed from where the queue ends" {
  var rig = ordered_rig()
  rig.lead.request("c")
  expect rig.lead.request("a", :queue) == 4 and rig.lead.request("c", :queue) == 6
  rig.run_until(1s)
  expect rig.timelines().map(ended => ended.to else "").join("") == "abcabc"
}

test "a redirect is only a repeat if nothing was queued since" {
  var rig = ordered_rig()
  rig.lead.request("c")
  rig.lead.request("c", :queue)
  expect rig.lead.request("c") == 3

  rig.lead.request("a", :queue)
  rig.lead.request("c", :queue)
  expect rig.lead.request("c") == 7
}

test "a stop or a halt is no way around the order" {
  var rig = ordered_rig()
  if each(true, false) {
    rig.lead.stop()
  } else {
    expect rig.advance(1s, (edit cycle) => cycle.set("fan", 1)) fails _
  }

  expect rig.lead.route("a") == ["a"] and rig.lead.route("c") == ["b", "c"]
  expect rig.lead.request("c", each(Midway.all)) == 4
}

test "a new coordinator may begin with any mode" {
  lead = Coordinator(ordered_rig().lead.plant.value)
  expect lead.route("c") == ["c"]
  expect lead.route("z") fails UnknownMode { name: "z" }
}
