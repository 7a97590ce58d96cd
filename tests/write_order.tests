// A line whose pump must not start before its valve has opened.
import modechange { Controller, Coordinator, Cycle, Mode, Output, Task }
import ../threads { Request }

// What flush sets at each release, in order.
type Settings = [(Str, Int)]

const valve_then_pump = [("valve", 1), ("pump", 90)]

fn declare(outputs: [Str], of_fill: [Str], of_flush: [Str]) -> Controller {
  fill = Task { name: "fill", period: 10ms, cost: 1ms, outputs: of_fill.map(name => copy name) }
  flush = Task { name: "flush", period: 25ms, cost: 10ms, outputs: of_flush.map(name => copy name) }
  Controller(outputs.map(name => Output { name, safe: 0 }), [
    Mode { name: "production", tasks: [fill] },
    Mode { name: "cleaning", tasks: [flush] },
  ])
}

fn step(settings: Settings, edit cycle: Cycle) {
  if cycle.task == "flush" {
    for (output, value) in settings { cycle.set(output, value) }
  } else {
    for (output, value) in [("pump", 60), ("heater", 1), ("drain", 1)] {
      if cycle.owns(output) { cycle.set(output, value) }
    }
  }
}

type Handover { writes: List<Text> = [] }

fn Handover.write(edit self, at: Duration, output: Str, value: Int) {
  if at == 50ms { @writes.push("{output} {value}") }
}

fn Handover.all(self) -> List<Text> { @writes }

locked port Driver = Handover { write, all }

with Driver = Handover {}

// Cleaning is requested at 45ms. This returns the writes at 50ms, both with and without threads.
fn handover(plant: Controller, settings: Settings) -> List<Text> {
  requests = [Request { at: 0ms, mode: "production" }, Request { at: 45ms, mode: "cleaning" }]
  if each(false, true) {
    threads.run(
      plant,
      requests,
      90ms,
      _ => 0,
      (edit _state, edit cycle) => step(settings, edit cycle),
      (at, output, value) => Driver.write(at, output, value),
      _ => {},
    )
  } else {
    var lead = Coordinator(plant)
    for request in requests {
      lead.request(request.mode)
      lead.advance(
        45ms,
        (edit cycle) => step(settings, edit cycle),
        (at, output, value) => Driver.write(at, output, value),
      )
    }
  }

  Driver.all()
}

fn two_outputs() -> Controller { declare(["valve", "pump"], ["pump"], ["valve", "pump"]) }

test "a step that takes the pump over opens its valve first" {
  expect handover(two_outputs(), valve_then_pump) == ["valve 1", "pump 90"]
}

test "an output that's set twice takes the place of its last setting" {
  expect handover(two_outputs(), [("pump", 0), ("valve", 1), ("pump", 90)])
    == ["valve 1", "pump 90"]
}

test "a step that sets the pump first has it written first" {
  expect handover(two_outputs(), [("pump", 90), ("valve", 1)]) == ["pump 90", "valve 1"]
}

test "a safe value that a step sets keeps its place among that step's" {
  expect handover(two_outputs(), [("valve", 1), ("pump", 0)]) == ["valve 1", "pump 0"]
}

test "outputs with no owner come first, and then those that their new owner didn't set" {
  plant = declare(
    ["valve", "pump", "heater", "drain"],
    ["pump", "heater", "drain"],
    ["valve", "pump", "heater"],
  )

  expect handover(plant, valve_then_pump) == ["drain 0", "heater 0", "valve 1", "pump 90"]
}
