// What a task's code sees, and may do, each time that it's released.
import ./controller { Controller, ModeId, OutputId, TaskId, Version, VersionId }

pub data Release { version: VersionId, mode: ModeId, at: Duration, number: Int }

// Something that a task did. The coordinator applies these once all the tasks that were released
// together have returned, so the order in which they really ran makes no difference.
pub type Effect = set(task: TaskId, output: OutputId, value: Int)

pub data NotOwner { task: Text, output: Text }

pub NotOwner is Shown {
  fn text(self) -> Text { "task {@task} doesn't own an output called {@output}" }
}

pub unique type Cycle {
  pub readonly task: Str,
  pub readonly mode: Str,  // During a transition, this is the mode that's being entered.
  pub readonly at: Duration,
  pub readonly period: Duration,
  pub readonly number: Int,  // This counts from 1 each time that the task starts.
  plant: read Controller,
  version: read Version,
  effects: List<Effect>,
}

// Gives one of this task's outputs a value, which it keeps until it's set again or the task
// retires.
pub fn Cycle.set(edit self, output: Str, value: Int) fails NotOwner {
  id = @own_output(output) else fail NotOwner { task: @task, output }
  @effects.push(:set(@version.task, id, value))
}

pub fn Cycle.owns(self, output: Str) -> Bool { @own_output(output) is not none }

fn Cycle.own_output(self, name: Str) -> OutputId? {
  id = try @plant.output_ids.get(name)
  owned = @version.outputs
  if owned.get(owned.partition_point(other => other < id)) == id { id } else { none }
}

// Calls `step` for one release, and adds what it did to `effects`.
pub fn perform<E>(
  plant: Controller,
  release: Release,
  edit effects: List<Effect>,
  step: fn(edit Cycle) fails E,
) fails E {
  version = plant.versions[release.version].value
  var cycle = Cycle {
    task: plant.task_names[version.task],
    mode: plant.modes[release.mode].name,
    at: release.at,
    period: version.period,
    number: release.number,
    plant,
    version,
    effects: replace(edit effects, []),
  }

  step(edit cycle)
  effects = take cycle.effects
}
