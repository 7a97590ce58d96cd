# modechange
A Stet package that moves a controller's periodic tasks between operating modes. You declare the outputs, tasks and modes. It plans each change, carries it out on real threads with a simulated clock, and gives you a timeline.

## Getting started
In your project, add this folder with `stet add DIR plant/modechange`. Only a trusted package may start threads, so put the word `trusted` at the end of its `package` line in package.stet. You can skip that if you don't import `threads`.

```stet
import plant/modechange { Controller, Mode, Output, Task }
import plant/modechange/threads { Request }

fn main() {
  watch = Task { name: "watch", period: 10ms, cost: 2ms }
  fill = Task { name: "fill", period: 20ms, cost: 4ms, outputs: ["pump"] }
  flush = Task { name: "flush", period: 25ms, cost: 10ms, outputs: ["pump"] }
  line = Controller(
    [Output { name: "pump", safe: 0 }],
    [
      Mode { name: "production", tasks: [watch, fill] },
      Mode { name: "cleaning", tasks: [watch, flush] },
    ],
  )

  threads.run(
    line,
    [Request { at: 0ms, mode: "production" }, Request { at: 45ms, mode: "cleaning" }],
    until: 100ms,
    new_state: task => if task == "fill" { 60 } else { 90 },  // Each task has its own state.
    step: (edit speed, edit cycle) => if cycle.owns("pump") { cycle.set("pump", speed) },
    write: (at, output, value) => Console.print("[{at}] {output} = {value}"),
    report: timeline => Console.print("{timeline}"),
  )
}
```
The middle of what it prints is:
```text
[60ms] pump = 90
transition 2: production -> cleaning
      45ms  requested
      45ms  watch carries on, every 10ms from 50ms
      60ms  fill retires
      60ms  flush starts, waited 15ms for fill to retire
      60ms  pump goes to flush
      60ms  completed in 15ms
```
demo/main.stet is a fuller example, with waits for budget and a request that arrives midway. Build and run it with `stet build demo/main.stet -o tmp/demo && tmp/demo`.

## The protocol
A task's *cycle* lasts from a release to the end of that period, and its *load* is `cost / period`. Its step runs at the release, and the clock stands still until the step returns.

- **A task carries on** if both modes declare it with the same name, period, cost and outputs.
- **Any other running task retires** when its cycle ends. It keeps its outputs and its load until then.
- **A newcomer starts** as soon as its outputs are free, no task of its name is running, and its load fits. If budget is scarce, the lightest goes first. So a transition takes at most one period of its slowest retiring task.
- **An output is safe** from its owner's retirement until a new owner sets it. If both happen at the same instant, `write` sees only the new value. Every output is written safe before any task runs.
- **A request that arrives midway** takes over by default (`:redirect`), and drops any that are queued. A retiring task that's wanted again just carries on, and a newcomer that has started finishes its cycle. With `:queue`, a request waits its turn. One for the mode that's already being entered begins no new transition.
- **A fault halts the controller.** If a step fails, every task ends at once, without finishing its cycle, every output is written safe, and you get the failure. Under `threads.run`, so does a cancel, or a panic in any function that you gave it. If `write` keeps panicking for one output, the others are still made safe. `Coordinator.advance` runs on your own thread and catches no panic.

The capacity is 100% of one processor, which suits earliest-deadline-first scheduling. For fixed priorities, pass a lower `capacity_percent`, such as 69. Costs are taken as declared, and aren't measured.

## The interface
| Call | What it does |
|-|-|
| `Controller(outputs, modes, capacity_percent)` | Checks a declaration. It refuses a mode that's overloaded or assigns an output twice. |
| `worst_case(controller, from, to)` | Plans a change from a settled mode ahead of time, with an upper bound on each wait. |
| `threads.run(…)` | Runs each task on its own thread, stops at `until`, and lets the last cycles finish. Past 255 tasks, some share a thread. Call it from main's own task. |
| `cycle.set`, `owns`, `request`, `stop` | What a step can do. It can also read `task`, `mode`, `at`, `period` and `number`. To take requests from a live source, have a task poll it. |
| `Coordinator(controller)` | The same protocol on your own thread. Drive it with `request`, `stop` and `advance`, and look at it with `preview`, `mode`, `is_changing`, `owner`, `value` and `take_timelines`. |

A `Plan` and a `Timeline` are plain data (plan.stet and timeline.stet).

bench/main.stet times the package. With 10 tasks, a release takes about 40 ns and a whole change 2 µs. With 100,000, they take 210 ns and 100 ms. Handing a release to a real thread adds 5 to 20 µs.

## What's proved, and what isn't
The coordinator keeps its state in a ledger (ledger.stet). These are **proved** of it, whatever the planner asks for:
- Every output belongs to one running task that declared it, or is at its safe value. No two running tasks have an output in common.
- The running tasks' loads add up to no more than the capacity, and a share of the processor is never rounded down when it's turned into a load.
- A start is accepted exactly when the task's outputs and name are free and its load fits.
- A release moves the end of a task's cycle on by one period. Starting, releasing or retiring one task, or setting its outputs, changes nothing about any other task or that task's outputs.

It's **checked on every call** that a task is released or retired only at the very end of its cycle, that it sets only its own outputs, and that the ledger accepts each planned start.

The rest is **only tested**: checking a declaration, that no release is left out, that newcomers start as early as they can, midway requests, worst cases, timelines, passing the ledger's values to `write`, the threads, and halting. Random controllers are compared in each millisecond with a model that has no plans, and their jobs are run on a simulated processor, where none may miss a deadline.
