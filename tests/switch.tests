// An operator's switch, polled in the way that README.md shows.
import modechange { Controller, Cycle, Mode }
import ../threads { Request }
import ./pump_line { declare, production, timed_cleaning, timed_rinse }

fn line(rinse_stay: Duration) -> Controller {
  declare([production, timed_cleaning, Mode { ..timed_rinse, least_stay: rinse_stay }])
}

// The times at which the switch moves. It begins on production, and the first move is to cleaning.
type Moves = [Duration]

fn read_switch(moves: Moves, at: Duration) -> Text {
  if moves.count(move => move <= at) % 2 == 0 { "production" } else { "cleaning" }
}

fn poll(moves: Moves, edit last_seen: Text, edit cycle: Cycle) {
  position = read_switch(moves, cycle.at)
  if position != last_seen { cycle.request(position) }
  last_seen = position
}

// Where each transition went and when it began, and which tasks ran.
data History { changes: List<(Text, Int)> = [], tasks: Set<Text> = Set() }

fn History.note_change(edit self, to: Str, ms: Int) { @changes.push((to, ms)) }
fn History.note_task(edit self, task: Str) { @tasks.add(task) }
fn History.all(self) -> History { self }

locked port Seen = History { note_change, note_task, all }

with Seen = History {}

fn run(
  plant: Controller,
  watch_step: concurrent fn(edit Text, edit Cycle) fails modechange.UnknownMode,
) -> History {
  threads.run(
    plant,
    [Request { at: 0ms, mode: "production" }],
    901ms,
    _ => read_switch([], 0ms),
    (edit last_seen, edit cycle) => {
      Seen.note_task(cycle.task)
      if cycle.task == "watch" { watch_step(edit last_seen, edit cycle) }
    },
    (_, _, _) => {},
    ended => Seen.note_change(ended.to else "(stopped)", ended.plan.begins_at.ms()),
  )

  Seen.all()
}

test "a switch that's left on cleaning gives one cleaning, whether or not rinse has a stay" {
  seen = run(
    line(each(50ms, 0ms)),
    (edit last_seen, edit cycle) => poll([45ms], edit last_seen, edit cycle),
  )
  expect seen.changes == [
    ("production", 0),
    ("cleaning", 50),
    ("rinse", 250),
    ("production", 350),
    ("(stopped)", 901),
  ]
  expect seen.tasks.has("water")
}

test "moving it away and back gives another" {
  seen = run(
    line(50ms),
    (edit last_seen, edit cycle) => poll([45ms, 400ms, 500ms], edit last_seen, edit cycle),
  )
  expect seen.changes[4..]
    == [("cleaning", 500), ("rinse", 700), ("production", 800), ("(stopped)", 901)]
}

test "the latest request still wins, so asking at every release defeats the limit" {
  seen =
    run(line(0ms), (edit _last_seen, edit cycle) => cycle.request(read_switch([45ms], cycle.at)))
  expect seen.changes[1..4] == [("cleaning", 50), ("rinse", 250), ("cleaning", 250)]
  expect not seen.tasks.has("water")
}
