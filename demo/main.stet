// A bottling line warms up, goes into production by itself, and is then cleaned. The operator
// changes their mind once on the way.
import ../modechange { Controller, Cycle, Mode, Output, Task }
import ../threads { Request }

fn bottling_line() -> Controller {
  pressure = Task { name: "pressure", period: 10ms, cost: 2ms, outputs: ["vent"] }
  warm_up = Task { name: "warm_up", period: 40ms, cost: 8ms, outputs: ["heater"] }
  keep_warm = Task { name: "keep_warm", period: 50ms, cost: 5ms, outputs: ["heater"] }
  fill = Task { name: "fill", period: 20ms, cost: 4ms, outputs: ["pump"] }
  inspect = Task { name: "inspect", period: 100ms, cost: 45ms }
  flush = Task { name: "flush", period: 25ms, cost: 10ms, outputs: ["pump", "detergent"] }

  Controller(
    [
      Output { name: "vent", safe: 100 },
      Output { name: "heater", safe: 0 },
      Output { name: "pump", safe: 0 },
      Output { name: "detergent", safe: 0 },
    ],
    [
      Mode { name: "startup", tasks: [pressure, warm_up] },
      Mode { name: "production", tasks: [pressure, keep_warm, fill, inspect] },
      Mode { name: "cleaning", tasks: [pressure, flush] },
    ],
  )
}

// Each task has one of these, on its own thread.
data Memory { degrees: Int = 20 }

fn step(edit memory: Memory, edit cycle: Cycle) {
  match cycle.task {
    "pressure" => cycle.set("vent", 15)
    "warm_up" => {
      cycle.set("heater", 100)
      memory.degrees += 15
      if memory.degrees >= 65 { cycle.request("production") }
    }
    "keep_warm" => cycle.set("heater", 35)
    "fill" => cycle.set("pump", 60)
    "inspect" => {}
    "flush" => {
      cycle.set("pump", 90)
      cycle.set("detergent", 1)
    }
    else => panic("every task has a step")
  }
}

fn main() {
  plant = bottling_line()
  for newcomer in modechange.worst_case(plant, "production", "cleaning").newcomers {
    Console.print("After production, {newcomer.task} waits at most {newcomer.starts_at}.")
  }

  threads.run(
    plant,
    [
      Request { at: 0ms, mode: "startup" },
      Request { at: 145ms, mode: "cleaning" },
      Request { at: 165ms, mode: "production" },  // This turns back midway.
      Request { at: 305ms, mode: "cleaning" },
    ],
    until: 490ms,
    new_state: _ => Memory {},
    step: step,
    write: (at, output, value) => Console.print("[{at}] {output} = {value}"),
    report: timeline => Console.print("{timeline}"),
  )
}
