// A print that nobody reads blocks its whole thread, which no simulation shows. So this starts a
// copy of itself that prints each timeline to a pipe, and sends it SIGTERM once that has filled up.
import exec
import net { ConnId }
import sockets
import tasks
import ../modechange { Controller, Mode, Output, Task }
import ../threads { Request }

const request_count = 20_000

// The timelines go to standard output, and the drivers use standard error.
fn run_line() {
  fill = Task { name: "fill", period: 10ms, cost: 1ms, outputs: ["pump"] }
  flush = Task { name: "flush", period: 25ms, cost: 10ms, outputs: ["valve", "pump"] }
  plant = Controller(["valve", "pump"].map(name => Output { name, safe: 0 }), [
    Mode { name: "production", tasks: [fill] },
    Mode { name: "cleaning", tasks: [flush] },
  ])

  requests = List.filled_by(request_count + 1, i => Request {
    at: i * 50ms,
    mode: if i % 2 == 0 { "production" } else { "cleaning" },
  })

  _ = sockets.until_signal(
    [:term],
    8s,
    () => threads.run(
      plant,
      requests,
      requests.size * 50ms,
      _ => 0,
      (edit _state, edit cycle) => if cycle.task == "fill" {
        cycle.set("pump", 60)
      } else {
        cycle.set("valve", 1)
        cycle.set("pump", 90)
      },
      (_, output, value) => Log.line("{output} {value}"),
      ended => Console.print("{ended}"),
    ),
  ) catch tasks.CancelReason(_) {
    Log.line("canceled")
  }
}

// Reads until the stream ends, or has been quiet for this long.
fn read_lines(stream: ConnId, quiet: Duration) -> List<Text> {
  var bytes = List<u8>()
  while tasks.limit_waits(quiet, () => Net.read(stream, edit bytes, 65_536)) is :ok(_) {}
  bytes.utf8_lossy().lines().map(line => copy line)
}

fn check() {
  :started(child) = exec.start("/proc/self/exe line", exec.Start {
    output: :pipe,
    error: :pipe,
  }) else {
    panic("the copy didn't start")
  }

  log = Exec.stream(child, :output) else panic("it's a pipe")
  drivers = Exec.stream(child, :error) else panic("it's a pipe")

  // The drivers go quiet when the run stalls.
  last = read_lines(drivers, 3s).last() else ""
  if last != `"pump" 60` and last != `"pump" 90` { panic("the run didn't stall with the pump on") }

  if Exec.signal(child, :term, false) is not :done { panic("the signal wasn't sent") }
  if tasks.limit_waits(1s, () => read_lines(drivers, forever)) != [`"valve" 0`, `"pump" 0`] {
    panic("the outputs weren't made safe within a second")
  }

  printed = read_lines(log, 20s)
  if read_lines(drivers, 20s) != ["canceled"] { panic("the run didn't fail with the cancel") }
  _ = exec.wait_for_end(child)

  endings = printed.filter(line => line.contains("halted"))
  if endings.size != 1 or not endings[0].ends_with("halted, with every output safe") {
    panic("there wasn't just one halted timeline, with every output safe")
  }

  titles = printed.filter(line => line.starts_with("transition "))
  if titles.size >= request_count { panic("the pipe never filled up") }
  for i, title in titles {
    if not title.starts_with("transition {i + 1}:") { panic("a timeline was lost or repeated") }
  }
}

fn main() {
  if Env.args().is_empty() { check() } else { run_line() }
}
