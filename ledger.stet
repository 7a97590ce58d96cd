// Records who runs, who owns each output and how much of the processor is taken. Every change goes
// through this module, so a wrong plan can cause a panic here, but not a broken rule.
import ./controller { Controller, OutputId, TaskId, Version }
import ./load { Load }

// A task that's running. It has begun `cycles` cycles, and the latest lasts until `cycle_end`.
pub data Run { version: Frozen<Version>, cycles: Int, cycle_end: Duration }

pub data OutputState { safe: Int, value: Int, owner: TaskId? }

pub type Ledger {
  pub readonly capacity: Load,
  pub readonly load: Load,
  pub readonly runs: List<Run?>,  // It's indexed by task, so two versions can't run at once.
  pub readonly outputs: List<OutputState>,
}
  // An output is at its safe value, unless it belongs to a running task that declared it.
  claim every id, output in @outputs {
    if output.owner is some(task) {
      task < @runs.size and @runs[task] is some(run) and run.version.outputs.has(id)
    } else {
      output.value == output.safe
    }
  }
  // A running task owns every output that it declared.
  claim every task, slot in @runs {
    if slot is some(run) {
      every id in run.version.outputs { id < @outputs.size and @outputs[id].owner == task }
    }
  }
  claim @load == @runs.sum(slot => load_of(slot)) and @load <= @capacity

pub spec fn load_of(slot: Run?) -> Int {
  if slot is some(run) { run.version.load } else { 0 }
}

// The harm that ownership is there to prevent.
pub proof fn no_two_running_tasks_share_an_output(
  ledger: Ledger,
  a: TaskId,
  b: TaskId,
  output: OutputId,
) {
  require a < b < ledger.runs.size
  claim if ledger.runs[a] is some(one) and ledger.runs[b] is some(other) {
    not (one.version.outputs.has(output) and other.version.outputs.has(output))
  }
}

// Whether the capacity, the safe values and the running tasks are those that `plant` declares.
pub spec fn Ledger.is_for(self, plant: Controller) -> Bool {
  @capacity == plant.capacity
    and @runs.size == plant.task_names.size
    and @outputs.size == plant.outputs.size
    and (every id, output in @outputs { output.safe == plant.outputs[id].safe })
    and every task, slot in @runs {
      if slot is some(run) {
        run.version.task == task
          and run.version.id < plant.versions.size
          and identical(run.version, plant.versions[run.version.id])
      }
    }
}

// The microseconds of work that a task can have both released and due within `span`.
spec fn demand_of(slot: Run?, span: Duration) -> Int {
  if slot is some(run) and run.version.period > 0s {
    span.micros() / run.version.period.micros() * run.version.cost.micros()
  } else {
    0
  }
}

// The harm that the budget is there to prevent, in the declaration's own terms: the running tasks
// never ask for more work in a span of time than the declared percentage of it.
pub proof fn the_running_tasks_fit_in_any_span(ledger: Ledger, plant: Controller, span: Duration) {
  require ledger.is_for(plant), span >= 0s
  claim 100 * ledger.runs.sum(slot => demand_of(slot, span)) <= plant.percent * span.micros()

  units = plant.scale.units
  prove every slot in ledger.runs {
    units * demand_of(slot, span) <= span.micros() * load_of(slot)
  }

  sum_le(ledger.runs, slot => units * demand_of(slot, span), slot => span.micros() * load_of(slot))
  prove units * ledger.runs.sum(slot => demand_of(slot, span)) <= span.micros() * ledger.load
  prove span.micros() * ledger.load <= span.micros() * plant.capacity
}

pub fn Ledger.new(plant: Controller) -> Ledger {
  claim result.is_for(plant) and every slot in result.runs { slot is none }

  Ledger {
    capacity: plant.capacity,
    load: 0,
    runs: List<Run?>.filled(plant.task_names.size, none),
    outputs: plant.outputs.map(output => OutputState {
      safe: output.safe,
      value: output.safe,
      owner: none,
    }),
  }
}

// Starts a task's first cycle. Returns false if an output, the budget or its name isn't free.
pub fn Ledger.start(edit self, version: Frozen<Version>, now: Duration) -> Bool {
  require version.task < @runs.size, every id in version.outputs { id < @outputs.size }
  claim result
    == ((old @runs)[version.task] is none
      and old @load + version.load <= @capacity
      and every id in version.outputs { (old @outputs)[id].owner is none })
  claim if result {
    @runs[version.task] is some(run)
      and identical(run.version, version)
      and run.cycle_end == now + version.period
      and run.cycles == 1
      and is_assigned(@outputs, old @outputs, version.outputs, version.task)
  } else {
    identical(self, old self)
  }

  claim @keeps_all_but(version.task, old self)

  if @runs[version.task] is not none or version.load > @capacity - @load { return false }
  if version.outputs.any(id => @outputs[id].owner is not none) { return false }

  assign(edit @outputs, version.outputs, version.task)
  @load += version.load
  @runs[version.task] = Run { version, cycles: 1, cycle_end: now + version.period }
  true
}

// Begins a running task's next cycle, just as its last one ends.
pub fn Ledger.release(edit self, task: TaskId, now: Duration) {
  // The first is tested as it runs, so a build with no proofs still can't cut a cycle short. The
  // second never runs, but makes each caller prove that the test will pass.
  require @is_due(task, now)
  proved require @is_due(task, now)
  claim (old @runs)[task] is some(before)
    and @runs[task] is some(after)
    and identical(after.version, before.version)
    and after.cycle_end == before.cycle_end + before.version.period
    and after.cycles == before.cycles + 1
  claim @keeps_all_but(task, old self) and @outputs == old @outputs

  edit run = @runs[task] else panic("a task that's due is running")
  run.cycles += 1
  run.cycle_end = now + run.version.period
}

// Ends a task, just as its last cycle ends.
pub fn Ledger.retire(edit self, task: TaskId, now: Duration) {
  // As in `release`, one is tested and the other is proved.
  require @is_due(task, now)
  proved require @is_due(task, now)
  claim @runs[task] is none and @keeps_all_but(task, old self)
  claim (old @runs)[task] is some(ended)
    and is_assigned(@outputs, old @outputs, ended.version.outputs, none)

  run = @runs[task].take() else panic("a task that's due is running")
  assign(edit @outputs, run.version.outputs, none)
  @load -= run.version.load
}

pub fn Ledger.write(edit self, task: TaskId, output: OutputId, value: Int) {
  require output < @outputs.size, @outputs[output].owner == task
  claim @outputs[output] == OutputState { ..(old @outputs)[output], value }
  claim every id, before in old @outputs { id == output or @outputs[id] == before }
  claim identical(@runs, old @runs)
  claim @keeps_all_but(task, old self)

  @outputs[output].value = value
}

pub fn Ledger.run(self, task: TaskId) -> read Run { @runs[task] else panic("the task is running") }

pub fn Ledger.is_due(self, task: TaskId, now: Duration) -> Bool {
  task < @runs.size and @runs[task] is some(run) and run.cycle_end == now
}

// Whether the declared limits, the other tasks and those tasks' outputs are as they were.
pub spec fn Ledger.keeps_all_but(self, task: TaskId, before: Ledger) -> Bool {
  @capacity == before.capacity
    and @runs.size == before.runs.size
    and @outputs.size == before.outputs.size
    and (every other, slot in before.runs { other == task or identical(@runs[other], slot) })
    and every id, output in before.outputs {
      @outputs[id].safe == output.safe
        and (output.owner is none or output.owner == task or @outputs[id] == output)
    }
}

// Whether the outputs in `ids` have gone to `owner` at their safe values, and the rest are as they
// were.
pub spec fn is_assigned(
  after: [OutputState],
  before: [OutputState],
  ids: [OutputId],
  owner: TaskId?,
) -> Bool {
  after.size == before.size and every id, was in before {
    after[id]
      == if ids.has(id) { OutputState { safe: was.safe, value: was.safe, owner } } else { was }
  }
}

// A new owner starts from the safe value, so that it never inherits a command that it didn't give.
fn assign(edit outputs: [OutputState], ids: [OutputId], owner: TaskId?) {
  claim is_assigned(outputs, old outputs, ids, owner)

  for id in ids {
    outputs[id].owner = owner
    outputs[id].value = outputs[id].safe
  }
}
