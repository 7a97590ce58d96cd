// Releases, retires and starts the tasks that are due at one instant.

part of coordinator

type CycleEnd { at: Duration, task: TaskId }

fn is_sooner(a: CycleEnd, b: CycleEnd) -> Bool { (a.at, a.task) < (b.at, b.task) }

fn cycle_end(running: Ledger, task: TaskId) -> CycleEnd {
  CycleEnd { at: running.run(task).cycle_end, task }
}

// Does all that's due now. Cycles end first, since newcomers may be waiting for what they free.
fn Coordinator.tick(edit self, edit releases: List<Release>) {
  // A cycle that began at the very end of time would end at once, and be due again and again.
  proved require @now < end_of_time
  claim @has_clock_plant_and_change_of(old self)
  claim every task, slot in old @running.runs {
    if slot is some(run) { is_fair_to(run, @running.runs[task], @wants(run), @now) }
  }

  claim lists_new_cycles(releases, old @running.runs, @running.runs, @now)

  var freed = List<OutputId>()
  releases.clear()
  while @cycle_ends.peek() is some(due) and due.at == @now {
    invariant @has_clock_plant_and_change_of(old self)
    invariant every task, slot in old @running.runs {
      identical(@running.runs[task], slot)
        or (slot is some(run) and is_fair_to(run, @running.runs[task], @wants(run), @now))
    }

    invariant lists_new_cycles(releases, old @running.runs, @running.runs, @now)

    version = @running.run(due.task).version
    if @plant.lineup(@serving.target).members.has(version.id) {
      releases.push(@release(due.task))
    } else {
      freed.extend(version.outputs)
      @retire(due.task)
    }
  }

  proof none_ends_sooner(@cycle_ends.items(), @running.runs)
  while @entries.first() is some(entry) and entry.at == @now {
    invariant @is_between_cycle_ends() and @has_clock_plant_and_change_of(old self)
    invariant every task, slot in old @running.runs {
      if slot is some(run) { is_fair_to(run, @running.runs[task], @wants(run), @now) }
    }

    invariant lists_new_cycles(releases, old @running.runs, @running.runs, @now)

    releases.push(@start_next())
  }

  for output in freed {
    if @running.outputs[output].owner is none { @record(:held_safe(@plant.outputs[output].name)) }
  }
}

fn Coordinator.release(edit self, task: TaskId) -> Release {
  proved require @is_next_due(task) and @running.runs[task] is some(run) and @wants(run)
  claim @has_clock_plant_and_change_of(old self)
    and differs_only_at(old @running.runs, @running.runs, task)
  claim (old @running.runs)[task] is some(run) and is_fair_to(run, @running.runs[task], true, @now)
  claim is_release_of(result, @running.runs[task], @now)

  @running.release(task, @now)
  @cycle_ends.replace_first(cycle_end(@running, task), is_sooner)
  proof releasing_keeps_the_plan(
    @entries.items(),
    @plant.value,
    old @running.runs,
    @running.runs,
    @plant.lineup(@serving.target),
    task,
  )
  @release_of(task)
}

fn Coordinator.retire(edit self, task: TaskId) {
  proved require @is_next_due(task) and @running.runs[task] is some(run) and not @wants(run)
  claim @has_clock_plant_and_change_of(old self)
    and differs_only_at(old @running.runs, @running.runs, task)
  claim @running.runs[task] is none

  @cycle_ends.pop(is_sooner)
  @publisher.note_freed(@running.run(task).version.outputs)
  @running.retire(task, @now)
  edit transition = @transition else panic("tasks only retire in a transition")
  transition.exits_left -= 1
  @record(:retired(@plant.task_names[task]))
}

fn Coordinator.start_next(edit self) -> Release {
  proved require @entries.items().first() is some(next)
    and next.at == @now
    and @is_between_cycle_ends()
  claim Ledger.start never returned false
  claim @is_between_cycle_ends() and @has_clock_plant_and_change_of(old self)
  claim @plant.versions.get(result.version) is some(started)
    and differs_only_at(old @running.runs, @running.runs, started.task)
    and (old @running.runs)[started.task] is none
    and is_release_of(result, @running.runs[started.task], @now)
    and @plant.lineup(@serving.target).members.has(result.version)

  proof first_entry_is_free(
    @entries.items(),
    @plant.value,
    @running,
    @plant.lineup(@serving.target),
  )
  entry = @entries.pop_front() else panic("an entry is due")
  version = copy @plant.versions[entry.version]

  // allow(slow-guard): starting a task goes through its outputs anyway.
  if not @running.start(version, @now) { panic("a plan starts a task only when it's free to") }
  task = version.task
  @cycle_ends.push(cycle_end(@running, task), is_sooner)
  proof starting_keeps_the_plan(
    old @entries.items(),
    @plant.value,
    old @running.runs,
    @running.runs,
    @plant.lineup(@serving.target),
    task,
  )
  @record(:started(@plant.task_names[task]))
  for output in version.outputs {
    @record(:acquired(@plant.outputs[output].name, @plant.task_names[task]))
  }

  @release_of(task)
}

fn Coordinator.release_of(self, task: TaskId) -> Release {
  run = @running.run(task)
  mode = @serving.target else panic("only the target mode's tasks are released")
  Release { version: run.version.id, mode, at: @now, number: run.cycles }
}
