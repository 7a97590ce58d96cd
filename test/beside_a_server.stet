// In a program that has started a server, the runtime ends the process if threads are still running
// 10s after one of them has failed. A halt has to be able to take longer than that.
import tasks
import server/listener
import ../modechange { Controller, Cycle, Mode, Output, Task }
import ../threads { Request }

type Notebook { lines: List<Text> = [] }

fn Notebook.add(edit self, line: Str) { @lines.push(line) }
fn Notebook.all(self) -> List<Text> { @lines }

locked port Seen = Notebook { add, all }

data Fault {}

// The ways in which a task's thread can end early.
type Trouble = step_fails | step_panics | step_fails_at_a_deadline

fn Trouble.step(self, edit cycle: Cycle) {
  if cycle.at == 0ms { return cycle.set("heater", 60) }
  match self {
    :step_fails => fail Fault {}
    :step_panics => panic("this one is meant to happen")
    :step_fails_at_a_deadline => if tasks.sleep(20s) is not :woke { fail Fault {} }
  }
}

// After the trouble, three dead valves take 3.5s each before the heater's turn.
fn run_line(trouble: Trouble) {
  plant = Controller(["v1", "v2", "v3", "heater"].map(name => Output { name, safe: 0 }), [
    Mode {
      name: "on",
      tasks: [Task { name: "heat", period: 10ms, cost: 1ms, outputs: ["heater"] }],
    },
  ])

  threads.run(
    plant,
    [Request { at: 0ms, mode: "on" }],
    1s,
    _ => 0,
    (edit _state, edit cycle) => trouble.step(edit cycle),
    (at, output, value) => if output == "heater" {
      Seen.add("heater = {value}")
    } else if at > 0ms {
      _ = tasks.sleep(20s)
    },
    ended => if ended.outcome is :halted {
      Seen.add("not confirmed: {ended.unconfirmed.join(", ")}")
    },
    safe_write_limit: 3500ms,
  )
}

fn check(trouble: Trouble) {
  tasks.limit_waits(2s, () => run_line(trouble)) catch fault {
    Seen.add(match fault {
      Fault(_) => "failed"
      tasks.StopReport(_) => "panicked"
      else => "{fault}"
    })
  }

  ending = if trouble is :step_panics { "panicked" } else { "failed" }
  if Seen.all()
      != ["heater = 0", "heater = 60", "heater = 0", "not confirmed: v1, v2, v3", ending] {
    panic("the halt didn't run to its end")
  }
}

fn main() {
  _ = tasks.race(
    () => for trouble in Trouble.all {
      with Seen = Notebook {} { check(trouble) }
    },
    () => listener.serve(
      "127.0.0.1",
      0,
      listener.Options {},
      _ => {},
      (edit _caller) => {},
      (_, _) => {},
    ),
  )
}
