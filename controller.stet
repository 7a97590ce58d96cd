// Checks a controller's declaration, and numbers its parts so that nothing else compares names.

part rules, proofs/controller

import bitset { BitSet }
import ./load { Load, Scale, Share }
import ./order

// `safe` is the value that the output is held at while no task owns it.
pub data Output { name: Text, safe: Int }

// A task is released once in each `period`, and needs at most `cost` of the processor each time.
// Two modes share a task if they declare the same name, period, cost and set of outputs.
pub data Task { name: Text, period: Duration, cost: Duration, outputs: List<Text> = [] }

// After `time`, counted from when the transition into a mode begins, the controller moves on to the
// mode called `then`. Like a redirect, that keeps to the lists. If the mode has a stay, `time` must
// be at least that plus the longest period of any task that only other modes have.
pub data TimeLimit { time: Duration, then: Text }

// `followed_by` lists the modes that may come next. With no list, any may. None of them is entered
// until this one has lasted `least_stay`, counted from when the transition into it completes.
pub data Mode {
  name: Text,
  tasks: List<Task>,
  followed_by: List<Text>? = none,
  least_stay: Duration = 0s,
  time_limit: TimeLimit? = none,
}

pub type Percent = Int where 1 <= it <= 100

// What's wrong with a declaration.
pub type Invalid =
  | repeated_output(output: Text)
  | repeated_mode(mode: Text)
  | repeated_task(mode: Text, task: Text)
  | bad_timing(mode: Text, task: Text)
  | unknown_output(mode: Text, output: Text)
  | contested_output(mode: Text, output: Text)
  | overloaded(mode: Text)
  | negative_stay(mode: Text)
  | unknown_follower(mode: Text, follower: Text)
  | unreachable(mode: Text, from: Text)
  | bad_time_limit(mode: Text)
  | limit_to_unknown(mode: Text, then: Text)
  | limit_to_itself(mode: Text)
  // `task` is the slowest that may delay the mode's stay, if any may. A limit of `least` would do.
  | limit_too_short(mode: Text, task: Text?, least: Duration)

pub Invalid is Shown {
  fn text(self) -> Text {
    match self {
      :repeated_output(output) => "output {output} is declared twice"
      :repeated_mode(mode) => "mode {mode} is declared twice"
      :repeated_task(mode, task) => "mode {mode} has task {task} twice"
      :bad_timing(mode, task) => "in mode {mode}, task {task} needs 0 < cost <= period"
      :unknown_output(mode, output) => "mode {mode} assigns {output}, which isn't declared"
      :contested_output(mode, output) => "mode {mode} assigns {output} twice"
      :overloaded(mode) => "mode {mode} needs more of the processor than the capacity allows"
      :negative_stay(mode) => "mode {mode} has a negative least stay"
      :unknown_follower(mode, follower) => "mode {mode} lists {follower}, which isn't declared"
      :unreachable(mode, from) => "mode {mode} can't be reached from mode {from}"
      :bad_time_limit(mode) => "mode {mode} has a time limit that isn't above zero"
      :limit_to_unknown(mode, then) => "mode {mode} moves on to {then}, which isn't declared"
      :limit_to_itself(mode) => "mode {mode} moves on to itself"
      :limit_too_short(mode, slowest, least) => {
        wait = if slowest is some(task) { "wait for {task} to retire and then " } else { "" }
        "mode {mode} needs a time limit of at least {least}, to {wait}stay"
      }
    }
  }
}

pub data UnknownMode { name: Text }

pub UnknownMode is Shown {
  fn text(self) -> Text { "there's no mode called {@name}" }
}

// Positions in a Controller's lists.
pub type OutputId = Size
pub type TaskId = Size
pub type VersionId = Size
pub type ModeId = Size

// One way in which a task is declared. A task that differs between two modes has two versions.
pub data Version {
  id: VersionId,
  task: TaskId,
  period: Duration,
  cost: Duration,
  load: Load,
  outputs: List<OutputId>,  // These are in ascending order.
}

// A mode's versions in the order that they were declared, and again as a set.
pub data Lineup { name: Text, versions: List<VersionId>, members: BitSet }

const no_tasks = Lineup { name: "", versions: [], members: BitSet() }

// A declaration that has been checked: each mode fits, gives no output to two tasks, and can be
// reached from every other.
pub type Controller {
  internal readonly percent: Percent,
  internal readonly scale: Scale,
  internal readonly capacity: Load,
  internal readonly outputs: List<Output>,
  internal readonly output_ids: Map<Text, OutputId>,
  internal readonly task_names: List<Text> = [],
  internal readonly versions: List<Frozen<Version>> = [],
  internal readonly modes: List<Lineup> = [],
  internal readonly rules: List<Rules> = [],  // There's one for each mode.
  mode_ids: Map<Text, ModeId> = Map(),
}
  // The capacity is exactly the declared percentage.
  claim 100 * @capacity == @percent * @scale.units
  // A load is the cost over the period, rounded up by less than one unit.
  claim every version in @versions {
    0s < version.cost <= version.period
      and @scale.rounds_up_to(version.load, version.cost.micros(), version.period.micros())
  }
  claim every id, version in @versions {
    version.id == id
      and version.task < @task_names.size
      and every output in version.outputs { output < @outputs.size }
  }
  claim every id, output in @outputs { @output_ids.get(output.name) == id }
  claim every name, id in @output_ids { id < @outputs.size and @outputs[id].name == name }
  claim every name, id in @mode_ids { id < @modes.size and @modes[id].name == name }
  claim is_numbered_once(@task_names, @versions)
  claim every lineup in @modes { is_feasible(lineup, @versions, @capacity) }
  claim @rules.size == @modes.size and every id, rules in @rules { rules.is_valid(id, @modes.size) }
  claim fits_stays(@rules, @modes, @versions)

// Whether two versions have a name or an output in common, and so can't run at once.
pub spec fn clashes(a: Version, b: Version) -> Bool {
  a.task == b.task or any output in a.outputs { b.outputs.has(output) }
}

pub spec fn load_at(versions: [Frozen<Version>], id: Int) -> Int { versions.get(id)?.load else 0 }

// Whether all of a lineup's tasks can run together.
pub spec fn is_feasible(lineup: Lineup, versions: [Frozen<Version>], capacity: Int) -> Bool {
  ids = lineup.versions
  (every id in ids { id < versions.size })
    and (every id: VersionId { lineup.members.has(id) == ids.has(id) })
    and (every i in 0..ids.size {
      every j in 0..ids.size {
        i == j or not clashes(versions[ids[i]].value, versions[ids[j]].value)
      }
    })
    and ids.sum(id => load_at(versions, id)) <= capacity
}

// Whether the version has the declared name, period, cost and set of outputs.
internal spec fn Controller.describes(self, id: VersionId, declared: Task) -> Bool {
  @versions.get(id) is some(version)
    and @task_names[version.task] == declared.name
    and version.period == declared.period
    and version.cost == declared.cost
    and (every output in version.outputs { declared.outputs.has(@outputs[output].name) })
    and every name in declared.outputs {
      @output_ids.get(name) is some(output) and version.outputs.has(output)
    }
}

// Whether the lineup has the mode's name and just its tasks.
internal spec fn Controller.lines_up(self, lineup: Lineup, mode: Mode) -> Bool {
  lineup.name == mode.name
    and lineup.versions.size == mode.tasks.size
    and every i, task in mode.tasks { @describes(lineup.versions[i], task) }
}

// However two modes write a task, they share it if it has the same name, timing and outputs.
internal proof fn a_task_has_one_version(
  plant: Controller,
  a: VersionId,
  b: VersionId,
  task: Task,
) {
  require plant.describes(a, task), plant.describes(b, task)
  claim a == b

  same_members_sorted(plant.versions[a].outputs, plant.versions[b].outputs, (x, y) => x < y)
}

// The tasks and versions that earlier modes declared.
type Known {
  tasks: Map<Text, TaskId> = Map(),
  versions: Map<(TaskId, Duration, Duration, List<OutputId>), VersionId> = Map(),
}

// `capacity_percent` is how much of the processor the running tasks may declare between them.
pub fn Controller.new(
  outputs: [Output],
  modes: [Mode],
  capacity_percent: Percent = 100,
) -> Controller fails Invalid {
  claim if succeeds {
    result.percent == capacity_percent and result.outputs == outputs
  }

  claim if succeeds {
    result.modes.size == modes.size
      and every id, mode in modes { result.lines_up(result.modes[id], mode) }
  }

  claim if succeeds {
    every id, mode in modes { result.keeps_rules(result.rules[id], mode) }
  }

  capacity = Share { part: capacity_percent, whole: 100 }
  var shares: List<Share> = [capacity]  // It comes first so that it's never rounded up.
  for mode in modes {
    for task in mode.tasks {
      if not 0s < task.cost <= task.period { fail :bad_timing(mode.name, task.name) }
      shares.push(task.share())
    }
  }

  scale = Scale(shares)
  var known = Known {}
  var controller = Controller {
    percent: capacity_percent,
    scale,
    capacity: scale.measure(capacity),
    outputs,
    output_ids: number_outputs(outputs),
  }

  controller.modes.reserve(modes.size)
  controller.rules.reserve(modes.size)
  for done, mode in modes {
    invariant known.matches(controller) and controller.modes.size == done

    // The modes that were added earlier stay as they were declared.
    invariant every id in 0..done { controller.lines_up(controller.modes[id], modes[id]) }

    controller.check_mode(mode)
    controller.add_mode(edit known, mode)
  }

  controller.rules = controller.number_rules(modes)
  controller
}

fn number_outputs(outputs: [Output]) -> Map<Text, OutputId> fails Invalid {
  claim if succeeds {
    (every id, output in outputs { result.get(output.name) == id })
      and every name, id in result { id < outputs.size and outputs[id].name == name }
  }

  var ids = Map<Text, OutputId>()
  for id, output in outputs {
    if ids.has(output.name) { fail :repeated_output(output.name) }
    ids[output.name] = id
  }

  ids
}

internal fn Controller.mode_id(self, name: Str) -> ModeId fails UnknownMode {
  claim if succeeds { result < @modes.size and @modes[result].name == name }

  @mode_ids.get(name) else fail UnknownMode { name }
}

internal fn Controller.mode_name(self, mode: ModeId?) -> Str? { @modes[try mode].name }

// A controller that's in no mode is stopped.
internal fn Controller.lineup(self, mode: ModeId?) -> read Lineup {
  require if mode is some(id) { id < @modes.size }
  claim never panics

  // The coordinator's claims say which tasks a mode has by calling this, just as its code does.
  claim if mode is some(id) {
    identical(result, @modes[id])
  } else {
    result.versions.is_empty() and every id: VersionId { not result.members.has(id) }
  }

  if mode is some(id) { @modes[id] } else { no_tasks }
}

fn Task.share(self) -> Share { Share { part: @cost.micros(), whole: @period.micros() } }

fn Controller.check_mode(self, mode: Mode) fails Invalid {
  proved require every task in mode.tasks { has_timing(task) }
  claim if succeeds { @accepts(mode.tasks) and mode.least_stay >= 0s }

  if @mode_ids.has(mode.name) { fail :repeated_mode(mode.name) }
  if mode.least_stay < 0s { fail :negative_stay(mode.name) }
  var names = Set<Text>(), assigned = BitSet(), spare = @capacity
  for done, task in mode.tasks {
    invariant @accepts(mode.tasks[..done])
    invariant spare == @capacity - mode.tasks[..done].sum(one => @load_for(one))
    invariant every i in 0..done { names.has(mode.tasks[i].name) }
    invariant every i in 0..done {
      every name in mode.tasks[i].outputs { @output_ids.get(name) is some(id) and assigned.has(id) }
    }

    if not names.add(task.name) { fail :repeated_task(mode.name, task.name) }
    spec earlier = assigned
    for at, output in task.outputs {
      invariant every id: OutputId {
        if earlier.has(id) { assigned.has(id) }
      }

      invariant has_no_repeats(task.outputs[..at])
      invariant every name in task.outputs[..at] {
        @output_ids.get(name) is some(id) and assigned.has(id) and not earlier.has(id)
      }

      id = @output_ids.get(output) else fail :unknown_output(mode.name, output)
      if not assigned.add(id) { fail :contested_output(mode.name, output) }
    }

    needed = @scale.measure(task.share())
    prove needed == @load_for(task)
    if needed > spare { fail :overloaded(mode.name) }
    spare -= needed
  }
}

fn Controller.add_mode(edit self, edit known: Known, mode: Mode) {
  proved require @accepts(mode.tasks) and known.matches(self)
  proved require @has_no_limits()
  claim @extends(old self) and known.matches(self) and @has_no_limits()
  claim @modes.size == old @modes.size + 1 and (old @modes).is_prefix_of(@modes)
  claim @lines_up(@modes[old @modes.size], mode)

  var ids = List<VersionId>()
  for done, task in mode.tasks {
    invariant ids.size == done and every i in 0..done { @describes(ids[i], mode.tasks[i]) }

    ids.push(@add_version(edit known, task))
  }

  prove every i in 0..ids.size {
    load_at(@versions, ids[i]) == (old self).load_for(mode.tasks[i])
  }

  prove ids.sum(id => load_at(@versions, id)) == mode.tasks.sum(task => (old self).load_for(task))
  @mode_ids[mode.name] = @modes.size
  @modes.push(Lineup { name: mode.name, members: BitSet.of(ids), versions: ids })
  @rules.push(Rules {})  // Its own take this place once every mode has been added.
}

// Returns the version that `declared` describes, and adds it unless an earlier mode has it.
fn Controller.add_version(edit self, edit known: Known, declared: Task) -> VersionId {
  proved require @is_well_formed(declared) and known.matches(self) and @has_no_limits()
  claim @extends(old self) and known.matches(self) and identical(@modes, old @modes)
  claim @describes(result, declared)

  task = known.tasks.get_or_insert(declared.name, @task_names.size)
  if task == @task_names.size { @task_names.push(declared.name) }

  var outputs = declared.outputs.map(name => @output_ids.get(name) else panic("it was checked"))
  outputs.sort()
  id = known.versions.get_or_insert((task, declared.period, declared.cost, outputs), @versions.size)
  if id == @versions.size {
    @versions.push(Frozen.of(Version {
      id,
      task,
      period: declared.period,
      cost: declared.cost,
      load: @scale.measure(declared.share()),
      outputs,
    }))
  }

  id
}
