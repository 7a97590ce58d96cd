// Plans a change ahead of time, when it isn't known where in their cycles the tasks will be.
import ./controller { Controller, UnknownMode }
import ./ledger { Ledger }
import ./load { Load }
import ./plan { Plan, Schedule }

// Returns the latest that each step can come, counted from a request for `to` that's made at any
// time when the controller has settled in `from`.
pub fn worst_case(plant: Controller, from: Str, to: Str) -> Plan fails UnknownMode {
  // Everything is freed last if every task has only just begun a cycle.
  var running = Ledger(plant)
  for id in plant.modes[plant.mode_id(from)].versions {
    // allow(slow-guard): starting a task goes through its outputs anyway.
    if not running.start(plant.versions[id], 0s) { panic("a mode's tasks can run together") }
  }

  var schedule = Schedule(plant, running, plant.modes[plant.mode_id(to)], 0s)
  allow_for_overtaking(edit schedule, running.capacity - running.load)
  schedule.plan(plant, running)
}

// With other phases, the budget may go to other newcomers first. So this puts each start at the
// time when there's room for the newcomer and for all that could get ahead of it. Those are the
// lighter ones if nothing blocks it, and otherwise all of them.
fn allow_for_overtaking(edit schedule: Schedule, spare_now: Load) {
  var spare: Int = spare_now
  var room: List<(Duration, Int)> = [(0s, spare)]
  for exit in schedule.exits {
    spare += exit.load
    room.push((exit.at, spare))
  }

  schedule.entries.sort_with(plan.goes_first)
  all_loads = schedule.entries.sum(entry => entry.load)
  var loads_so_far = 0
  for edit entry in schedule.entries {
    loads_so_far += entry.load
    needed = if entry.waits_for is none { loads_so_far } else { all_loads }
    (fits_at, _) = room[room.partition_point(((_, free)) => free < needed)]
    entry.at = max(entry.ready_at, fits_at)
  }

  schedule.entries.sort_by(entry => entry.at)
}
