// Two drivers share a card's state in the way that README.md shows. When the valve's card dies, the
// pump still has to be made safe, which takes real threads and a real panic to show.
import ../modechange { Controller, Mode, Output, Task }
import ../threads { Request }

// What the valve's driver does about a dead card.
type Response = polls | panics

type Card { sent: Int = 0 }

// The polling gives up after 20s, so that this script ends whatever happens.
fn Card.send(edit self, dead: Response?) {
  @sent += 1
  give_up = Clock.monotonic() + 20s
  while dead == :polls and Clock.monotonic() < give_up {}
  if dead == :panics { panic("this one is meant to happen") }
}

fn Card.load(self) -> Card { self }
fn Card.store(edit self, take card: Card) { self = card }

locked port Bus = Card { load, store }

fn drive(dead: Response?) {
  var card = Bus.load()
  card.send(dead)
  Bus.store(card)
}

data Notes { fault_at: MonotonicTime? = none, safe_at: MonotonicTime? = none, last: Text = "" }

fn Notes.note_fault(edit self, at: MonotonicTime) { @fault_at = at }
fn Notes.note_safe(edit self, at: MonotonicTime) { @safe_at = at }
fn Notes.report(edit self, timeline: Str) { @last = timeline }
fn Notes.all(self) -> Notes { self }

locked port Seen = Notes { note_fault, note_safe, report, all }

data Fault {}

const limit = 300ms

fn run_line(response: Response) {
  fill = Task { name: "fill", period: 10ms, cost: 1ms, outputs: ["pump"] }
  flush = Task { name: "flush", period: 25ms, cost: 10ms, outputs: ["valve", "pump"] }
  threads.run(
    Controller(["valve", "pump"].map(name => Output { name, safe: 0 }), [
      Mode { name: "production", tasks: [fill] },
      Mode { name: "cleaning", tasks: [flush] },
    ]),
    [Request { at: 0ms, mode: "production" }],
    1s,
    _ => 0,
    (edit _state, edit cycle) => if cycle.at < 30ms {
      cycle.set("pump", 60)
    } else {
      Seen.note_fault(Clock.monotonic())
      fail Fault {}
    },
    (at, output, value) => {
      drive(if output == "valve" and at >= 30ms { response } else { none })
      if output == "pump" and value == 0 and at >= 30ms { Seen.note_safe(Clock.monotonic()) }
    },
    ended => Seen.report("{ended}"),
    safe_write_limit: limit,
  )
}

fn check(response: Response) {
  run_line(response) catch Fault(_) {
    seen = Seen.all()
    took =
      (seen.safe_at else panic("the pump was left on")) - (seen.fault_at else panic("it failed"))

    // The limit is on processor time, which a busy machine gives out slowly.
    is_in_time = if response is :polls { limit - 50ms <= took < limit + 3s } else { took < limit }
    if not is_in_time { panic("the pump wasn't made safe on time") }
    if not seen.last.ends_with("30ms  halted, not confirmed safe: valve") {
      panic("the timeline didn't name just the valve")
    }

    // There were two safe writes at first, one command, and the pump's last write.
    if Bus.load().sent != 4 { panic("the drivers didn't share the card") }
    return
  }

  panic("a failure went unreported")
}

fn main() {
  for response in Response.all {
    with Bus = Card {}, Seen = Notes {} { check(response) }
  }
}
