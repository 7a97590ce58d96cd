// Times releases and mode changes, for small and large controllers.
import ../modechange { Controller, Coordinator, Cycle, Mode, Output, Task }
import ../threads { Request }

// Two modes that nearly fill the processor. Every other task has another period in mode b, and each
// task's output has the task's name.
fn controller(count: Size) -> Controller {
  modes = [("a", 0), ("b", 1)].map(((name, shift)) => Mode {
    name,
    tasks: List.filled_by(count, i => {
      cost = (1 + i % 7 + shift * (i % 2)) * 1us
      Task { name: "task{i}", period: cost * count, cost, outputs: ["task{i}"] }
    }),
  })

  Controller(List.filled_by(count, i => Output { name: "task{i}", safe: 0 }), modes)
}

fn step(edit cycle: Cycle) { cycle.set(cycle.task, cycle.number) }

fn time_one_thread(count: Size) {
  var coordinator = Coordinator(controller(count)), writes = 0
  coordinator.request("a")
  start = Clock.monotonic()
  coordinator.advance(10s, step, (_, _, _) => { writes += 1 })
  middle = Clock.monotonic()

  changes = 1_000_000 / count
  for i in 0..changes {
    coordinator.request(if i % 2 == 0 { "b" } else { "a" })
    while coordinator.is_changing() {
      coordinator.advance(count * 1us, step, (_, _, _) => {})
    }

    _ = coordinator.take_timelines()
  }

  release_ns = (middle - start).micros() * 1000 / writes
  Console.print(
    "{count} tasks: {release_ns} ns a release, {(Clock.monotonic() - middle) / changes} a change"
  )
}

fn time_threads(count: Size) {
  plant = controller(count)
  var counter = Coordinator(plant), releases = 0
  counter.request("a")
  counter.advance(300ms, (edit _cycle) => { releases += 1 }, (_, _, _) => {})

  start = Clock.monotonic()
  threads.run(
    plant,
    [Request { at: 0s, mode: "a" }],
    300ms,
    _ => 0,
    (edit _state, edit cycle) => step(edit cycle),
    (_, _, _) => {},
    _ => {},
  )
  Console.print(
    "{count} tasks on threads: {(Clock.monotonic() - start).micros() * 1000 / releases} ns a release"
  )
}

fn main() {
  for count in [10, 1000, 100_000] { time_one_thread(count) }
  for count in [3, 10, 255, 10_000] { time_threads(count) }
}
