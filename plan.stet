// Plans a mode change: who carries on, who retires, and when each newcomer starts.
import ./controller { Controller, Lineup, TaskId, Version, VersionId }
import ./ledger { Ledger }
import ./load { Load }

pub data Continuing { task: Text, period: Duration, next_release: Duration }

pub data Retiring { task: Text, ends_at: Duration }

// A newcomer waits until `ready_at` for its outputs, and for its own earlier version to end.
// `waits_for` is the last task to get out of its way. Any further wait is for processor budget.
pub data Newcomer { task: Text, waits_for: Text?, ready_at: Duration, starts_at: Duration }

// Times are on the simulated clock. `retiring` and `newcomers` are in the order that they happen.
pub data Plan {
  begins_at: Duration,
  continuing: List<Continuing>,
  retiring: List<Retiring>,
  newcomers: List<Newcomer>,
}

// No newcomer waits for longer than the last retiring task does.
pub fn Plan.ends_at(self) -> Duration { @retiring.last()?.ends_at else @begins_at }

// The same plan by ids, which is what the coordinator carries out.
pub data Schedule {
  begins_at: Duration,
  kept: List<TaskId>,
  exits: List<Exit>,
  entries: List<Entry>,
}

pub data Exit { task: TaskId, load: Load, at: Duration }

pub data Entry {
  version: VersionId,
  load: Load,
  position: Size,  // This is its place in the new mode's declaration.
  waits_for: TaskId?,
  ready_at: Duration,
  at: Duration,
}

// Plans the change from whatever is running to `target`. It makes no difference whether that's a
// whole mode, or the mixture that an unfinished transition has left.
pub fn Schedule.new(plant: Controller, running: Ledger, target: Lineup, now: Duration) -> Schedule {
  var kept = List<TaskId>(), exits = List<Exit>(), waiting = List<Entry>()
  for task, slot in running.runs {
    if slot is some(run) and not target.members.has(run.version.id) {
      exits.push(Exit { task, load: run.version.load, at: run.cycle_end })
    }
  }

  for position, id in target.versions {
    version = plant.versions[id]
    if running.runs[version.task] is some(run) and run.version.id == id {
      kept.push(version.task)
    } else {
      waits_for = last_blocker(running, version.value)
      ready_at = if waits_for is some(task) { running.run(task).cycle_end } else { now }
      waiting.push(Entry {
        version: id,
        load: version.load,
        position,
        waits_for,
        ready_at,
        at: ready_at,
      })
    }
  }

  exits.sort_by_int(exit => exit.at.micros())
  waiting.sort_by_int(entry => entry.ready_at.micros())
  entries = share_budget(waiting, exits, running.capacity - running.load, now)
  Schedule { begins_at: now, kept, exits, entries }
}

// Of the running tasks that have the newcomer's name or one of its outputs, returns the last to
// end.
fn last_blocker(running: Ledger, newcomer: Version) -> TaskId? {
  var last: TaskId? = if running.runs[newcomer.task] is none { none } else { newcomer.task }
  for output in newcomer.outputs {
    owner = running.outputs[output].owner else continue
    if last is some(task) and running.run(task).cycle_end >= running.run(owner).cycle_end {
      continue
    }

    last = owner
  }

  last
}

// Returns the entries in the order that they start, each delayed until its load fits. Both lists
// are in order of time. Only an exit can let a newcomer in, so no other instant is looked at.
fn share_budget(waiting: [Entry], exits: [Exit], spare_now: Load, now: Duration) -> List<Entry> {
  var started = List<Entry>(), ready = Heap<Entry>()
  var at = now, spare: Int = spare_now, next_exit = 0, next_waiting = 0
  loop {
    while exits.get(next_exit) is some(exit) and exit.at <= at {
      spare += exit.load
      next_exit += 1
    }

    while waiting.get(next_waiting) is some(entry) and entry.ready_at <= at {
      ready.push(entry, goes_first)
      next_waiting += 1
    }

    while ready.peek() is some(entry) and entry.load <= spare {
      spare -= entry.load
      started.push(Entry { ..entry, at })
      ready.pop(goes_first)
    }

    if started.size == waiting.size { return started }
    at = exits.get(next_exit)?.at else panic("a mode fits once all the other tasks have retired")
  }
}

// The lightest newcomer goes first, since that starts the most tasks on the budget that's free.
pub fn goes_first(a: Entry, b: Entry) -> Bool { (a.load, a.position) < (b.load, b.position) }

// Puts names to the schedule. `running` is the ledger that it was made from.
pub fn Schedule.plan(self, plant: Controller, running: Ledger) -> Plan {
  names = plant.task_names
  Plan {
    begins_at: @begins_at,
    continuing: @kept.map(task => {
      run = running.run(task)
      Continuing { task: names[task], period: run.version.period, next_release: run.cycle_end }
    }),
    retiring: @exits.map(exit => Retiring { task: names[exit.task], ends_at: exit.at }),
    newcomers: @entries.map(entry => Newcomer {
      task: names[plant.versions[entry.version].task],
      waits_for: entry.waits_for.map(task => names[task]),
      ready_at: entry.ready_at,
      starts_at: entry.at,
    }),
  }
}
