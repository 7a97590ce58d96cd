// Plans a mode change: who carries on, who retires, and when each newcomer starts.

part proofs/plan

import ./controller {
  Controller, Lineup, TaskId, Version, VersionId, clashes, is_feasible, load_at,
}
import ./ledger { Ledger, Run }
import ./load { Load }

pub data Continuing { task: Text, period: Duration, next_release: Duration }

pub data Retiring { task: Text, ends_at: Duration }

// A newcomer waits until `ready_at` for its outputs, and for its own earlier version to end.
// `waits_for` is the last task to get out of its way. Any further wait is for processor budget.
pub data Newcomer { task: Text, waits_for: Text?, ready_at: Duration, starts_at: Duration }

// Times are on the simulated clock. `retiring` and `newcomers` are in the order that they happen.
pub data Plan {
  begins_at: Duration,
  continuing: List<Continuing>,
  retiring: List<Retiring>,
  newcomers: List<Newcomer>,
}

// No newcomer waits for longer than the last retiring task does.
pub fn Plan.ends_at(self) -> Duration { @retiring.last()?.ends_at else @begins_at }

// The same plan by ids, which is what the coordinator carries out.
pub data Schedule {
  begins_at: Duration,
  kept: List<TaskId>,
  exits: List<Exit>,
  entries: List<Entry>,
}

pub data Exit { task: TaskId, load: Load, at: Duration }

pub data Entry {
  version: VersionId,
  load: Load,
  position: Size,  // This is its place in the new mode's declaration.
  waits_for: TaskId?,
  ready_at: Duration,
  at: Duration,
}

// Whether a task is running that `target` doesn't have.
pub spec fn is_leaving(slot: Run?, target: Lineup) -> Bool {
  slot is some(run) and not target.members.has(run.version.id)
}

// Whether `target` has this version, and it isn't running yet.
pub spec fn is_missing(id: VersionId, plant: Controller, runs: [Run?], target: Lineup) -> Bool {
  target.members.has(id)
    and plant.versions.get(id) is some(version)
    and not (runs.get(version.task) is some(slot) and slot is some(run) and run.version.id == id)
}

// The load that a task that's running now will still have once all that's due at `at` has retired.
pub spec fn load_after(slot: Run?, target: Lineup, at: Duration) -> Int {
  if slot is some(run) and (target.members.has(run.version.id) or run.cycle_end > at) {
    run.version.load
  } else {
    0
  }
}

// Whether each running task that has the newcomer's name or one of its outputs will have retired
// by `at`.
pub spec fn is_clear_by(at: Duration, newcomer: Version, runs: [Run?], target: Lineup) -> Bool {
  every slot in runs {
    if slot is some(run) and clashes(run.version.value, newcomer) {
      not target.members.has(run.version.id) and run.cycle_end <= at
    }
  }
}

// Whether the entries start each missing task once, when its name, its outputs and its load will be
// free. That supposes that each task that's leaving retires at the end of its cycle.
pub spec fn is_workable(entries: [Entry], plant: Controller, runs: [Run?], target: Lineup) -> Bool {
  (every id: VersionId {
    entries.count(entry => entry.version == id) == Int(is_missing(id, plant, runs, target))
  })
    and (every entry in entries {
      plant.versions.get(entry.version) is some(version)
        and entry.load == version.load
        and is_clear_by(entry.at, version.value, runs, target)
    })
    and every i in 0..entries.size { load_with(entries, i, runs, target) <= plant.capacity }
}

// The total load just after entry `i` has started.
pub spec fn load_with(entries: [Entry], i: Int, runs: [Run?], target: Lineup) -> Int {
  entry = entries.get(i) else return 0
  runs.sum(slot => load_after(slot, target, entry.at)) + entries[..i + 1].sum(one => one.load)
}

pub spec fn is_in_order_from(now: Duration, entries: [Entry]) -> Bool {
  every j, entry in entries {
    now <= entry.at and every i in 0..j { entries[i].at <= entry.at }
  }
}

// Whether `at` is now, or no later than some task that's leaving ends its cycle.
pub spec fn is_within(at: Duration, now: Duration, runs: [Run?], target: Lineup) -> Bool {
  at <= now or any slot in runs {
    is_leaving(slot, target) and slot is some(run) and at <= run.cycle_end
  }
}

// Whether it names only declared tasks, and those that it keeps are running.
pub spec fn Schedule.is_about(self, plant: Controller, runs: [Run?]) -> Bool {
  (every task in @kept { task < runs.size and runs[task] is not none })
    and (every exit in @exits { exit.task < runs.size })
    and every entry in @entries {
      entry.version < plant.versions.size and if entry.waits_for is some(task) { task < runs.size }
    }
}

// Plans the change from whatever is running to `target`. It makes no difference whether that's a
// whole mode, or the mixture that an unfinished transition has left.
pub fn Schedule.new(plant: Controller, running: Ledger, target: Lineup, now: Duration) -> Schedule {
  proved require running.is_for(plant) and is_feasible(target, plant.versions, plant.capacity)
  claim is_workable(result.entries, plant, running.runs, target)
  claim is_in_order_from(now, result.entries) and result.is_about(plant, running.runs)
  claim never panics
  claim terminates

  // No newcomer waits for longer than the last retiring task does.
  claim every entry in result.entries { is_within(entry.at, now, running.runs, target) }
  claim result.exits.size == running.runs.count(slot => is_leaving(slot, target))

  var kept = List<TaskId>(), exits = List<Exit>(), waiting = List<Entry>()
  for task, slot in running.runs {
    invariant exits.sum(exit => exit.load) + running.runs[..task].sum(one => kept_load(one, target))
      == running.runs[..task].sum(one => ledger.load_of(one))
    invariant every exit in exits { is_within(exit.at, now, running.runs, target) }
    invariant every one in running.runs[..task] {
      if is_leaving(one, target) and one is some(run) { is_exit_time(run.cycle_end, now, exits) }
    }

    invariant every at: Duration {
      freed_by(exits, at) + running.runs[..task].sum(one => load_after(one, target, at))
        == running.runs[..task].sum(one => ledger.load_of(one))
    }

    if slot is some(run) and not target.members.has(run.version.id) {
      exits.push(Exit { task, load: run.version.load, at: run.cycle_end })
    }
  }

  for position, id in target.versions {
    invariant every other: VersionId {
      waiting.count(entry => entry.version == other) == Int(
        target.versions[..position].has(other) and is_missing(other, plant, running.runs, target)
      )
    }

    invariant kept.size + waiting.size == position
    invariant waiting.sum(entry => entry.load)
        + running.runs.sum(one => load_among(one, target.versions[..position]))
      == target.versions[..position].sum(one => load_at(plant.versions, one))
    invariant every entry in waiting { is_exit_time(entry.ready_at, now, exits) }
    invariant every entry in waiting {
      plant.versions.get(entry.version) is some(newcomer)
        and entry.load == newcomer.load
        and is_clear_by(entry.ready_at, newcomer.value, running.runs, target)
    }

    proof one_more_version(plant, running, target.versions[..position], id)
    version = plant.versions[id]
    if running.runs[version.task] is some(run) and run.version.id == id {
      kept.push(version.task)
    } else {
      waits_for = last_blocker(running, version.value)
      ready_at = if waits_for is some(task) { running.run(task).cycle_end } else { now }
      waiting.push(Entry {
        version: id,
        load: version.load,
        position,
        waits_for,
        ready_at,
        at: ready_at,
      })
    }
  }

  prove running.runs.sum(one => load_among(one, target.versions))
    == running.runs.sum(one => kept_load(one, target))
  spec unsorted = exits
  exits.sort_by_int(exit => exit.at.micros())
  waiting.sort_by_int(entry => entry.ready_at.micros())
  prove every at: Duration { freed_by(exits, at) == freed_by(unsorted, at) }
  entries = share_budget(waiting, exits, running.capacity - running.load, now)
  Schedule { begins_at: now, kept, exits, entries }
}

// Of the running tasks that have the newcomer's name or one of its outputs, returns the last to
// end.
fn last_blocker(running: Ledger, newcomer: Version) -> TaskId? {
  proved require newcomer.task < running.runs.size
  proved require every id in newcomer.outputs { id < running.outputs.size }
  claim never panics
  claim if result is some(last) {
    running.runs.get(last) is some(found)
      and found is some(blocker)
      and (last == newcomer.task or any id in newcomer.outputs { blocker.version.outputs.has(id) })
  }

  claim every task, slot in running.runs {
    if slot is some(run)
        and (task == newcomer.task or any id in newcomer.outputs { run.version.outputs.has(id) }) {
      result is some(last)
        and running.runs.get(last) is some(found)
        and found is some(blocker)
        and run.cycle_end <= blocker.cycle_end
    }
  }

  var last: TaskId? = if running.runs[newcomer.task] is none { none } else { newcomer.task }
  for output in newcomer.outputs {
    owner = running.outputs[output].owner else continue
    if last is some(task) and running.run(task).cycle_end >= running.run(owner).cycle_end {
      continue
    }

    last = owner
  }

  last
}

// Returns the entries in the order that they start, each delayed until its load fits. Both lists
// are in order of time. Only an exit can let a newcomer in, so no other instant is looked at.
fn share_budget(waiting: [Entry], exits: [Exit], spare_now: Load, now: Duration) -> List<Entry> {
  proved require waiting.sum(entry => entry.load)
    <= spare_now + exits.sum(exit => exit.load)
    <= 1 << 60
  proved require every entry in waiting { is_exit_time(entry.ready_at, now, exits) }
  claim never panics
  claim terminates
  claim every entry in result { is_exit_time(entry.at, now, exits) }
  claim every id: VersionId {
    result.count(entry => entry.version == id) == waiting.count(entry => entry.version == id)
  }

  claim every entry in result { is_delayed(entry, waiting) }
  claim stays_in_budget(result, exits, spare_now) and is_in_order_from(now, result)

  var started = List<Entry>(), ready = Heap<Entry>()
  var at = now, spare: Int = spare_now, next_exit = 0, next_waiting = 0
  loop {
    decreases (exits.size - next_exit, Int(exits.get(next_exit)?.at is some(next) and next > at))
    invariant now <= at and is_exit_time(at, now, exits)
    invariant is_in_order_from(now, started) and every one in started { one.at <= at }
    invariant is_spare(spare, spare_now, exits, next_exit, started, at)
    invariant stays_in_budget(started, exits, spare_now)

    while exits.get(next_exit) is some(exit) and exit.at <= at {
      invariant is_spare(spare, spare_now, exits, next_exit, started, at)

      spare += exit.load
      next_exit += 1
    }

    while waiting.get(next_waiting) is some(entry) and entry.ready_at <= at {
      ready.push(entry, goes_first)
      next_waiting += 1
    }

    while ready.peek() is some(entry) and entry.load <= spare {
      decreases ready.size
      invariant is_in_order_from(now, started) and every one in started { one.at <= at }
      invariant is_sorted_out(waiting, next_waiting, ready.items(), started, at)
      invariant is_spare(spare, spare_now, exits, next_exit, started, at)
      invariant stays_in_budget(started, exits, spare_now)

      proof passed_exits_are_freed(exits, next_exit, at)

      spare -= entry.load
      started.push(Entry { ..entry, at })
      ready.pop(goes_first)
    }

    if started.size == waiting.size { return started }
    at = exits.get(next_exit)?.at else panic("a mode fits once all the other tasks have retired")
  }
}

// The lightest newcomer goes first, since that starts the most tasks on the budget that's free.
pub fn goes_first(a: Entry, b: Entry) -> Bool { (a.load, a.position) < (b.load, b.position) }

// Puts names to the schedule. `running` is the ledger that it was made from.
pub fn Schedule.plan(self, plant: Controller, running: Ledger) -> Plan {
  names = plant.task_names
  Plan {
    begins_at: @begins_at,
    continuing: @kept.map(task => {
      run = running.run(task)
      Continuing { task: names[task], period: run.version.period, next_release: run.cycle_end }
    }),
    retiring: @exits.map(exit => Retiring { task: names[exit.task], ends_at: exit.at }),
    newcomers: @entries.map(entry => Newcomer {
      task: names[plant.versions[entry.version].task],
      waits_for: entry.waits_for.map(task => names[task]),
      ready_at: entry.ready_at,
      starts_at: entry.at,
    }),
  }
}
