// Declarations that several modules' tests share.
import ./controller { Controller, Mode, Output, Task }

pub fn task(name: Str, period: Duration, cost: Duration, outputs: [Str] = []) -> Task {
  Task { name, period, cost, outputs: outputs.map(output => copy output) }
}

pub const three_outputs: List<Output> = [
  Output { name: "heater", safe: 0 },
  Output { name: "valve", safe: -1 },
  Output { name: "pump", safe: -2 },
]

// Returns a controller whose modes are called a, b and c.
pub fn abc(a: [Task], b: [Task], c: [Task] = []) -> Controller {
  modes = [Mode { name: "a", tasks: a }, Mode { name: "b", tasks: b }, Mode { name: "c", tasks: c }]
  Controller(three_outputs, modes)
}
