// Checks a controller's declaration, and numbers its parts so that nothing else compares names.
import bitset { BitSet }
import ./load { Load, Scale, Share }

// `safe` is the value that the output is held at while no task owns it.
pub data Output { name: Text, safe: Int }

// A task is released once in each `period`, and needs at most `cost` of the processor each time.
// Two modes share a task if they declare the same name, period, cost and set of outputs.
pub data Task { name: Text, period: Duration, cost: Duration, outputs: List<Text> = [] }

pub data Mode { name: Text, tasks: List<Task> }

pub type Percent = Int where 1 <= it <= 100

// What's wrong with a declaration.
pub type Invalid =
  | repeated_output(output: Text)
  | repeated_mode(mode: Text)
  | repeated_task(mode: Text, task: Text)
  | bad_timing(mode: Text, task: Text)
  | unknown_output(mode: Text, output: Text)
  | contested_output(mode: Text, output: Text)
  | overloaded(mode: Text)

pub Invalid is Shown {
  fn text(self) -> Text {
    match self {
      :repeated_output(output) => "output {output} is declared twice"
      :repeated_mode(mode) => "mode {mode} is declared twice"
      :repeated_task(mode, task) => "mode {mode} has task {task} twice"
      :bad_timing(mode, task) => "in mode {mode}, task {task} needs 0 < cost <= period"
      :unknown_output(mode, output) => "mode {mode} assigns {output}, which isn't declared"
      :contested_output(mode, output) => "mode {mode} assigns {output} twice"
      :overloaded(mode) => "mode {mode} needs more of the processor than the capacity allows"
    }
  }
}

pub data UnknownMode { name: Text }

pub UnknownMode is Shown {
  fn text(self) -> Text { "there's no mode called {@name}" }
}

// Positions in a Controller's lists.
pub type OutputId = Size
pub type TaskId = Size
pub type VersionId = Size
pub type ModeId = Size

// One way in which a task is declared. A task that differs between two modes has two versions.
pub data Version {
  id: VersionId,
  task: TaskId,
  period: Duration,
  load: Load,
  outputs: List<OutputId>,  // These are in ascending order.
}

// A mode's versions in the order that they were declared, and again as a set.
pub data Lineup { name: Text, versions: List<VersionId>, members: BitSet }

const no_tasks = Lineup { name: "", versions: [], members: BitSet() }

// A declaration that has been checked: each mode fits, and gives no output to two tasks.
pub type Controller {
  internal capacity: Load,
  internal outputs: List<Output>,
  internal task_names: List<Text> = [],
  internal versions: List<Frozen<Version>> = [],
  internal modes: List<Lineup> = [],
  internal output_ids: Map<Text, OutputId> = Map(),
  mode_ids: Map<Text, ModeId> = Map(),
}

// The tasks and versions that earlier modes declared.
type Known {
  tasks: Map<Text, TaskId> = Map(),
  versions: Map<(TaskId, Duration, Duration, List<OutputId>), VersionId> = Map(),
}

// `capacity_percent` is how much of the processor the running tasks may declare between them.
pub fn Controller.new(
  outputs: [Output],
  modes: [Mode],
  capacity_percent: Percent = 100,
) -> Controller fails Invalid {
  capacity = Share { part: capacity_percent, whole: 100 }
  var shares: List<Share> = [capacity]  // It comes first so that it's never rounded up.
  for mode in modes {
    for task in mode.tasks {
      if not 0s < task.cost <= task.period { fail :bad_timing(mode.name, task.name) }
      shares.push(task.share())
    }
  }

  scale = Scale(shares)
  var controller = Controller { capacity: scale.measure(capacity), outputs }, known = Known {}
  for id, output in outputs {
    if controller.output_ids.has(output.name) { fail :repeated_output(output.name) }
    controller.output_ids[output.name] = id
  }

  for mode in modes {
    controller.check_mode(mode, scale)
    versions = mode.tasks.map(task => controller.add_version(edit known, task, scale))
    controller.mode_ids[mode.name] = controller.modes.size
    controller.modes.push(Lineup { name: mode.name, members: BitSet.of(versions), versions })
  }

  controller
}

internal fn Controller.mode_id(self, name: Str) -> ModeId fails UnknownMode {
  @mode_ids.get(name) else fail UnknownMode { name }
}

internal fn Controller.mode_name(self, mode: ModeId?) -> Str? { @modes[try mode].name }

// A controller that's in no mode is stopped.
internal fn Controller.lineup(self, mode: ModeId?) -> read Lineup {
  if mode is some(id) { @modes[id] } else { no_tasks }
}

fn Task.share(self) -> Share { Share { part: @cost.micros(), whole: @period.micros() } }

fn Controller.check_mode(self, mode: Mode, scale: Scale) fails Invalid {
  if @mode_ids.has(mode.name) { fail :repeated_mode(mode.name) }
  var names = Set<Text>(), assigned = BitSet(), spare = @capacity
  for task in mode.tasks {
    if not names.add(task.name) { fail :repeated_task(mode.name, task.name) }
    for output in task.outputs {
      id = @output_ids.get(output) else fail :unknown_output(mode.name, output)
      if not assigned.add(id) { fail :contested_output(mode.name, output) }
    }

    needed = scale.measure(task.share())
    if needed > spare { fail :overloaded(mode.name) }
    spare -= needed
  }
}

// Returns the version that `declared` describes, and adds it unless an earlier mode has it.
fn Controller.add_version(edit self, edit known: Known, declared: Task, scale: Scale) -> VersionId {
  task = known.tasks.get_or_insert(declared.name, @task_names.size)
  if task == @task_names.size { @task_names.push(declared.name) }

  var outputs = declared.outputs.map(name => @output_ids.get(name) else panic("it was checked"))
  outputs.sort()
  id = known.versions.get_or_insert((task, declared.period, declared.cost, outputs), @versions.size)
  if id == @versions.size {
    @versions.push(Frozen.of(Version {
      id,
      task,
      period: declared.period,
      load: scale.measure(declared.share()),
      outputs,
    }))
  }

  id
}
