// A line whose pump must not start before its valve has opened.
import modechange { Controller, Coordinator, Cycle, Mode, Output, Task }
import ../record { Record, Seen }
import ../threads { Request }
import ./pump_line { into_cleaning, run_on_threads }

// What flush sets at each release, in order.
type Settings = [(Str, Int)]

const valve_then_pump = [("valve", 1), ("pump", 90)]

fn declare(outputs: [Str], of_fill: [Str], of_flush: [Str]) -> Controller {
  fill = Task { name: "fill", period: 10ms, cost: 1ms, outputs: of_fill.map(name => copy name) }
  flush = Task { name: "flush", period: 25ms, cost: 10ms, outputs: of_flush.map(name => copy name) }
  Controller(outputs.map(name => Output { name, safe: 0 }), [
    Mode { name: "production", tasks: [fill] },
    Mode { name: "cleaning", tasks: [flush] },
  ])
}

fn step(settings: Settings, edit cycle: Cycle) {
  if cycle.task == "flush" {
    for (output, value) in settings { cycle.set(output, value) }
  } else {
    for (output, value) in [("pump", 60), ("heater", 1), ("drain", 1)] {
      if cycle.owns(output) { cycle.set(output, value) }
    }
  }
}

with Seen = Record {}

// Runs until 90ms, both with and without threads.
fn run_both_ways<E: Copy>(
  plant: Controller,
  requests: [Request],
  each_step: concurrent fn(edit Cycle) fails E,
) {
  if each(false, true) {
    run_on_threads(plant, requests, 90ms, each_step)
  } else {
    var lead = Coordinator(plant)
    for request in requests {
      lead.advance(request.at - lead.now, each_step, Seen.write)
      lead.request(request.mode)
    }

    lead.advance(90ms - lead.now, each_step, Seen.write)
  }
}

fn writes_at(at: Duration) -> List<Text> {
  Seen.all().writes.filter(write => write.0 == at).map(((_, output, value)) => "{output} {value}")
}

// Cleaning is requested at 45ms, and this returns the writes at 50ms.
fn handover(plant: Controller, settings: Settings) -> List<Text> {
  run_both_ways(plant, into_cleaning, (edit cycle) => step(settings, edit cycle))
  writes_at(50ms)
}

fn two_outputs() -> Controller { declare(["valve", "pump"], ["pump"], ["valve", "pump"]) }

test "a step that takes the pump over opens its valve first" {
  expect handover(two_outputs(), valve_then_pump) == ["valve 1", "pump 90"]
}

test "an output that's set twice takes the place of its last setting" {
  expect handover(two_outputs(), [("pump", 0), ("valve", 1), ("pump", 90)])
    == ["valve 1", "pump 90"]
}

test "a step that sets the pump first has it written first" {
  expect handover(two_outputs(), [("pump", 90), ("valve", 1)]) == ["pump 90", "valve 1"]
}

test "a safe value that a step sets keeps its place among that step's" {
  expect handover(two_outputs(), [("valve", 1), ("pump", 0)]) == ["valve 1", "pump 0"]
}

test "outputs with no owner come first, and then those that their new owner didn't set" {
  plant = declare(
    ["valve", "pump", "heater", "drain"],
    ["pump", "heater", "drain"],
    ["valve", "pump", "heater"],
  )

  expect handover(plant, valve_then_pump) == ["drain 0", "heater 0", "valve 1", "pump 90"]
}

test "steps are written in the order of their releases, and retired tasks' outputs as declared" {
  dose = Task { name: "dose", period: 10ms, cost: 2ms, outputs: ["heater", "valve"] }
  stir = Task { name: "stir", period: 10ms, cost: 1ms, outputs: ["pump", "drain"] }
  plant = Controller(["heater", "pump", "valve", "drain"].map(name => Output { name, safe: 0 }), [
    Mode { name: "production", tasks: [dose, stir] },
    Mode { name: "idle", tasks: [] },
  ])

  requests = [Request { at: 0ms, mode: "production" }, Request { at: 15ms, mode: "idle" }]
  run_both_ways(plant, requests, (edit cycle) => {
    outputs = if cycle.task == "dose" { ["valve", "heater"] } else { ["drain", "pump"] }
    for output in outputs { cycle.set(output, cycle.number) }
  })

  expect writes_at(0ms)[4..] == ["drain 1", "pump 1", "valve 1", "heater 1"]
  expect writes_at(10ms) == ["valve 2", "heater 2", "drain 2", "pump 2"]
  expect writes_at(20ms) == ["heater 0", "valve 0", "pump 0", "drain 0"]
  expect Seen.written().size == 16
}
