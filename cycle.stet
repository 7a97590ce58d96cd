// What a task's code sees, and may do, each time that it's released.
import ./controller { Controller, ModeId, OutputId, TaskId, UnknownMode, Version, VersionId }

pub data Release { version: VersionId, mode: ModeId, at: Duration, number: Int }

// What a request does if a transition is under way. Either kind waits for a stay to be served.
pub type Midway =
  | redirect  // It takes over from that transition, and drops any requests that are queued.
  | queue     // It waits for that transition, and for the requests that were queued before it.

pub data Write { task: TaskId, output: OutputId, value: Int }

pub data TaskRequest { task: TaskId, target: ModeId?, midway: Midway }

// What tasks did. The coordinator applies these once all the tasks that were released
// together have returned, so the order in which they really ran makes no difference.
pub data Effects { writes: List<Write> = [], requests: List<TaskRequest> = [] }

pub fn Effects.clear(edit self) {
  @writes.clear()
  @requests.clear()
}

pub data NotOwner { task: Text, output: Text }

pub NotOwner is Shown {
  fn text(self) -> Text { "task {@task} doesn't own an output called {@output}" }
}

pub unique type Cycle {
  pub readonly task: Str,
  pub readonly mode: Str,  // During a transition, this is the mode that's being entered.
  pub readonly at: Duration,
  pub readonly period: Duration,
  pub readonly number: Int,  // This counts from 1 each time that the task starts.
  plant: read Controller,
  version: read Version,
  effects: Effects,
}

// Gives one of this task's outputs a value, which it keeps until it's set again or the task
// retires.
pub fn Cycle.set(edit self, output: Str, value: Int) fails NotOwner {
  id = @own_output(output) else fail NotOwner { task: @task, output }
  @effects.writes.push(Write { task: @version.task, output: id, value })
}

// Asks for a mode. The request is made at this time, just after the releases that were due.
pub fn Cycle.request(edit self, mode: Str, midway: Midway = :redirect) fails UnknownMode {
  @effects.requests.push(TaskRequest { task: @version.task, target: @plant.mode_id(mode), midway })
}

// Asks for every task to retire. It wins over the requests of tasks that were released with this
// one.
pub fn Cycle.stop(edit self) {
  @effects.requests.push(TaskRequest { task: @version.task, target: none, midway: :redirect })
}

pub fn Cycle.owns(self, output: Str) -> Bool { @own_output(output) is not none }

fn Cycle.own_output(self, name: Str) -> OutputId? {
  owned = @version.outputs

  // Most tasks have few outputs, and comparing their names is quicker than hashing one.
  if owned.size <= 4 {
    return try owned.first_where(id => @plant.outputs[id].name == name)
  }

  id = try @plant.output_ids.get(name)
  if owned.get(owned.partition_point(other => other < id)) == id { id } else { none }
}

// Calls `step` for one release, and adds what it did to `effects`.
pub fn perform<E>(
  plant: Controller,
  release: Release,
  edit effects: Effects,
  step: fn(edit Cycle) fails E,
) fails E {
  version = plant.versions[release.version].value
  var cycle = Cycle {
    task: plant.task_names[version.task],
    mode: plant.modes[release.mode].name,
    at: release.at,
    period: version.period,
    number: release.number,
    plant,
    version,
    effects: replace(edit effects, Effects {}),
  }

  step(edit cycle)
  effects = take cycle.effects
}
