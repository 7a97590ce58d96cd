// Lemmas for the coordinator's proofs. The terms that they use are in coordinator/terms.stet.

part of coordinator

// The top of the heap is the first cycle to end.
proof fn none_ends_sooner(ends: [CycleEnd], runs: [Run?]) {
  require is_heap(ends, is_sooner), lists_each_run(ends, runs)
  claim every slot in runs {
    if slot is some(run) { ends.size > 0 and ends[0].at <= run.cycle_end }
  }
}

// The clock can't pass what's left of a transition, and all of that leaves time for the stay.
proof fn a_transition_leaves_time_to_stay(lead: Coordinator, at: Duration) {
  require lead.has_no_completion_due(), lead.has_nothing_before(at)
  claim if lead.is_changing() and lead.time_up_at is some(end) {
    lead.least_stay() <= 0s or at + lead.least_stay() <= end
  }
}

proof fn releasing_keeps_the_plan(
  entries: [Entry],
  plant: Controller,
  before: [Run?],
  after: [Run?],
  target: Lineup,
  task: TaskId,
) {
  require is_workable(entries, plant, before, target), differs_only_at(before, after, task)
  require before[task] is some(was)
    and after[task] is some(run)
    and identical(run.version, was.version)
    and target.members.has(run.version.id)
  claim is_workable(entries, plant, after, target)

  prove identical(after, before.with_item_at(task, after[task]))
}

proof fn starting_keeps_the_plan(
  entries: [Entry],
  plant: Controller,
  before: [Run?],
  after: [Run?],
  target: Lineup,
  task: TaskId,
) {
  require is_workable(entries, plant, before, target), differs_only_at(before, after, task)
  require is_feasible(target, plant.versions, plant.capacity), entries.size > 0
  require before[task] is none
    and after[task] is some(run)
    and identical(run.version, plant.versions[entries[0].version])
    and run.version.task == task
  claim is_workable(entries[1..], plant, after, target)

  prove identical(after, before.with_item_at(task, after[task]))
  prove target.members.has(entries[0].version)
  prove every i in 1..entries.size {
    entries[i].version != entries[0].version and target.members.has(entries[i].version)
  }

  prove every i in 0..entries.size - 1 {
    plan.load_with(entries[1..], i, after, target) == plan.load_with(entries, i + 1, before, target)
  }
}

// Once all that's due has retired, the next newcomer's name, outputs and load are free.
proof fn first_entry_is_free(entries: [Entry], plant: Controller, running: Ledger, target: Lineup) {
  require running.is_for(plant), is_workable(entries, plant, running.runs, target), entries.size > 0
  require every slot in running.runs {
    if slot is some(run) {
      run.cycle_end > entries[0].at or target.members.has(run.version.id)
    }
  }

  spec version = plant.versions[entries[0].version]
  claim running.runs[version.task] is none and target.members.has(version.id)
  claim running.load + version.load <= running.capacity
  claim every id in version.outputs { running.outputs[id].owner is none }
}
