// In a program that has started a server, the runtime ends the process if threads are still running
// 10s after one of them has failed. A halt has to be able to take longer than that.
import tasks
import server/listener
import ../modechange { Controller, Mode, Output, Task }
import ../threads { Request }

type Notebook { lines: List<Text> = [] }

fn Notebook.add(edit self, line: Str) { @lines.push(line) }
fn Notebook.all(self) -> List<Text> { @lines }

locked port Seen = Notebook { add, all }

data Fault {}

// A step fails, and then three dead valves take 5s each before the heater's turn.
fn run_line() {
  plant = Controller(["v1", "v2", "v3", "heater"].map(name => Output { name, safe: 0 }), [
    Mode {
      name: "on",
      tasks: [Task { name: "heat", period: 10ms, cost: 1ms, outputs: ["heater"] }],
    },
  ])

  threads.run(
    plant,
    [Request { at: 0ms, mode: "on" }],
    1s,
    _ => 0,
    (edit _state, edit cycle) => if cycle.at == 0ms {
      cycle.set("heater", 60)
    } else {
      fail Fault {}
    },
    (at, output, value) => if output == "heater" {
      Seen.add("heater = {value}")
    } else if at > 0ms {
      _ = tasks.sleep(20s)
    },
    ended => if ended.outcome is :halted {
      Seen.add("not confirmed: {ended.unconfirmed.join(", ")}")
    },
  ) catch Fault(_) {
    Seen.add("the step's failure")
  }
}

fn main() {
  with Seen = Notebook {} {
    _ = tasks.race(
      () => run_line() catch _ { Seen.add("another failure") },
      () => listener.serve(
        "127.0.0.1",
        0,
        listener.Options {},
        _ => {},
        (edit _caller) => {},
        (_, _) => {},
      ),
    )

    if Seen.all() != [
      "heater = 0",
      "heater = 60",
      "heater = 0",
      "not confirmed: v1, v2, v3",
      "the step's failure",
    ] {
      panic("the halt didn't run to its end")
    }
  }
}
