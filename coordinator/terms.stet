// Every spec function that the coordinator's claims use. None of them is ever run.

part of coordinator

// Whether `mode` is the one before it, or may follow that one. The first of all may be any.
spec fn may_enter(plant: Controller, before: ModeId?, mode: ModeId) -> Bool {
  mode < plant.modes.size
    and if before is some(from) { from == mode or order.allows(plant.rules, from, mode) }
}

// Whether each change enters a mode, and may come after the one before it.
spec fn is_in_order(plant: Controller, last: ModeId?, queue: [Change]) -> Bool {
  every i, change in queue {
    change.target is some(mode)
      and may_enter(plant, if i == 0 { last } else { queue[i - 1].target }, mode)
  }
}

// The mode that will be the last once the queue is empty.
spec fn Coordinator.last_in_line(self) -> ModeId? { @latest().target else @last?.id }

// Whether a request is a new redirect away from a mode whose stay is served, which nothing holds.
spec fn Coordinator.begins_at_once(self, target: ModeId?, midway: Midway) -> Bool {
  midway is :redirect and @queue.is_empty() and target != @serving.target and @is_stay_served()
}

spec fn Coordinator.stayed(self) -> Duration { @last?.stayed(@now) else 0s }

// Whether the mode that it's in or on its way to has this run's task.
spec fn Coordinator.wants(self, run: Run) -> Bool {
  @plant.lineup(@serving.target).members.has(run.version.id)
}

// Whether all of the mode's tasks are running, and no others.
spec fn Coordinator.runs_just_its_mode(self) -> Bool {
  (every slot in @running.runs {
    if slot is some(run) { @wants(run) }
  })
    and every id in @plant.lineup(@serving.target).versions {
      @running.runs[@plant.versions[id].task] is some(run) and run.version.id == id
    }
}

internal spec fn Coordinator.has_nothing_before(self, at: Duration) -> Bool {
  (every slot in @running.runs {
    if slot is some(run) { at <= run.cycle_end }
  })
    and (every entry in @entries.items() { at <= entry.at })
    and (if @waiting_until() is some(end) { at <= end })
    and if @time_up_at is some(end) { at <= end }
}

spec fn Coordinator.has_clock_plant_and_change_of(self, before: Coordinator) -> Bool {
  @now == before.now
    and @serving == before.serving
    and identical(@plant, before.plant)
    and @is_changing() == before.is_changing()
}

// Whether `ends` has the end of each running task's cycle, just once, and nothing else.
spec fn lists_each_run(ends: [CycleEnd], runs: [Run?]) -> Bool {
  (every end in ends {
    runs.get(end.task) is some(slot) and slot is some(run) and run.cycle_end == end.at
  }) and every task, slot in runs { ends.count(end => end.task == task) == Int(slot is not none) }
}

spec fn Coordinator.is_next_due(self, task: TaskId) -> Bool {
  @cycle_ends.items().first() == CycleEnd { at: @now, task }
}

spec fn Coordinator.is_between_cycle_ends(self) -> Bool {
  every slot in @running.runs {
    if slot is some(run) { run.cycle_end > @now or @wants(run) }
  }
}

// A task is left alone in the middle of a cycle. At its end, a task that's wanted
// goes straight on to the next, and any other retires.
spec fn is_fair_to(before: Run, after: Run?, is_wanted: Bool, now: Duration) -> Bool {
  if before.cycle_end != now {
    after is some(run) and identical(run, before)
  } else if is_wanted {
    after is some(run)
      and identical(run.version, before.version)
      and run.cycles == before.cycles + 1
      and run.cycle_end == before.cycle_end + before.version.period
  } else {
    not (after is some(run) and run.version.id == before.version.id)
  }
}

// Whether there's one release for each task that has begun a cycle, and no other.
spec fn lists_new_cycles(
  releases: [Release],
  before: [Run?],
  after: [Run?],
  now: Duration,
) -> Bool {
  after.size == before.size
    and (every task, slot in after {
      if slot is some(run) {
        releases.count(release => release.version == run.version.id)
          == Int(not identical(slot, before[task]))
      }
    })
    and every release in releases {
      release.at == now and any slot in after {
        slot is some(run)
          and run.version.id == release.version
          and run.cycles == release.number
          and run.cycle_end > now
      }
    }
}

spec fn is_release_of(release: Release, slot: Run?, now: Duration) -> Bool {
  slot is some(run)
    and release.version == run.version.id
    and release.number == run.cycles
    and release.at == now
    and run.cycle_end == now + run.version.period
}

spec fn differs_only_at(before: [Run?], after: [Run?], task: TaskId) -> Bool {
  task < before.size
    and after.size == before.size
    and every other, slot in before { other == task or identical(after[other], slot) }
}

// Whether no task is running, and every output has its declared safe value.
internal spec fn Coordinator.is_safe(self) -> Bool {
  (every slot in @running.runs { slot is none })
    and every id, output in @plant.outputs { @running.outputs[id].value == output.safe }
}

// How many of the timelines that are waiting to be taken are halted.
internal spec fn Coordinator.halted_count(self) -> Int {
  @timelines.items().count(ended => ended.outcome is :halted)
}
