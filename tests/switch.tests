// An operator's switch, polled in the way that README.md shows.
import modechange { Controller, Cycle, Mode }
import ../record { Record, Seen }
import ../threads { Request }
import ./pump_line { declare, drive_pump, production, timed_cleaning, timed_rinse }

fn line(rinse_stay: Duration) -> Controller {
  declare([production, timed_cleaning, Mode { ..timed_rinse, least_stay: rinse_stay }])
}

// The times at which the switch moves. It begins on production, and the first move is to cleaning.
type Moves = [Duration]

fn read_switch(moves: Moves, at: Duration) -> Text {
  if moves.count(move => move <= at) % 2 == 0 { "production" } else { "cleaning" }
}

fn poll(moves: Moves, edit last_seen: Text, edit cycle: Cycle) {
  position = read_switch(moves, cycle.at)
  if position != last_seen { cycle.request(position) }
  last_seen = position
}

with Seen = Record {}

fn run(
  plant: Controller,
  watch_step: concurrent fn(edit Text, edit Cycle) fails modechange.UnknownMode,
) {
  threads.run(
    plant,
    [Request { at: 0ms, mode: "production" }],
    until: 901ms,
    new_state: _ => read_switch([], 0ms),
    step: (edit last_seen, edit cycle) => if cycle.task == "watch" {
      watch_step(edit last_seen, edit cycle)
    } else {
      drive_pump(edit cycle)
    },
    write: Seen.write,
    report: Seen.report,
  )
}

// Where each transition went, and when it began.
fn changes() -> List<(Text, Int)> {
  Seen.reported().map(ended => (ended.to else "(stopped)", ended.plan.begins_at.ms()))
}

// Water sets the pump to 30 at every release, and no other task does.
fn has_water_run() -> Bool { Seen.written().any(write => write.ends_with("pump=30")) }

test "a switch that's left on cleaning gives one cleaning, whether or not rinse has a stay" {
  run(
    line(each(50ms, 0ms)),
    (edit last_seen, edit cycle) => poll([45ms], edit last_seen, edit cycle),
  )
  expect changes() == [
    ("production", 0),
    ("cleaning", 50),
    ("rinse", 250),
    ("production", 350),
    ("(stopped)", 901),
  ]
  expect has_water_run()
}

test "moving it away and back gives another" {
  run(
    line(50ms),
    (edit last_seen, edit cycle) => poll([45ms, 400ms, 500ms], edit last_seen, edit cycle),
  )
  expect changes()[4..]
    == [("cleaning", 500), ("rinse", 700), ("production", 800), ("(stopped)", 901)]
}

test "the latest request still wins, so asking at every release defeats the limit" {
  run(line(0ms), (edit _last_seen, edit cycle) => cycle.request(read_switch([45ms], cycle.at)))
  expect changes()[1..4] == [("cleaning", 50), ("rinse", 250), ("cleaning", 250)]
  expect not has_water_run()
}
