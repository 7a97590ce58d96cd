// Carries out plans on a simulated clock. This module decides everything, and has no threads.
import ./controller { Controller, ModeId, TaskId, UnknownMode }
import ./cycle { Cycle, Effect, Release, perform }
import ./ledger { Ledger }
import ./plan { Entry, Plan, Schedule }
import ./publisher { Publisher }

type CycleEnd { at: Duration, task: TaskId }

fn is_sooner(a: CycleEnd, b: CycleEnd) -> Bool { (a.at, a.task) < (b.at, b.task) }

pub type Coordinator {
  pub readonly now: Duration = 0s,
  internal plant: Frozen<Controller>,
  running: Ledger,
  publisher: Publisher,
  target: ModeId? = none,
  cycle_ends: Heap<CycleEnd> = Heap(),  // There's one for each running task.
  entries: Deque<Entry> = Deque(),      // These are the newcomers that have yet to start, in order.
}

// Returns a coordinator at time 0, in no mode and with every output at its safe value.
pub fn Coordinator.new(take plant: Controller) -> Coordinator {
  Coordinator {
    running: Ledger(plant),
    publisher: Publisher(plant.outputs.size),
    plant: Frozen.of(plant),
  }
}

// Returns the mode that it's in or on its way to, or none if it's stopped or stopping.
pub fn Coordinator.mode(self) -> Str? { @plant.modes[try @target].name }

// Returns none if there's no such output.
pub fn Coordinator.value(self, output: Str) -> Int? {
  @running.outputs[try @plant.output_ids.get(output)].value
}

// Returns none if no task owns an output of that name.
pub fn Coordinator.owner(self, output: Str) -> Str? {
  @plant.task_names[try @running.outputs[try @plant.output_ids.get(output)].owner]
}

// Returns the plan that a request for `mode` would follow if it were made now.
pub fn Coordinator.preview(self, mode: Str) -> Plan fails UnknownMode {
  @schedule(@plant.mode_id(mode)).plan(@plant.value, @running)
}

// Heads for `mode`. The request comes before any release that's due at this very time.
pub fn Coordinator.request(edit self, mode: Str) fails UnknownMode { @begin(@plant.mode_id(mode)) }

// Retires every task, which leaves every output at its safe value.
pub fn Coordinator.stop(edit self) { @begin(none) }

// Moves the clock on by `time`, and leaves what's due exactly then for the next call. It calls
// `step` on this thread for each release, and `write(at, output, value)` when an output changes.
// If `step` fails, every task ends at once and every output is written safe before this fails too.
pub fn Coordinator.advance<E>(
  edit self,
  time: Duration,
  step: fn(edit Cycle) fails E,
  write: fn(Duration, Str, Int),
) fails E {
  require time >= 0s

  plant = copy @plant
  until = @now + time
  @drive(until, (releases, edit effects) => {
    for release in releases { perform(plant.value, release, edit effects, step) }
  }, write)

  @now = until
}

// Goes through the instants before `until`. `work` runs the tasks that are released together.
fn Coordinator.drive<E>(
  edit self,
  until: Duration,
  work: fn([Release], edit List<Effect>) fails E,
  write: fn(Duration, Str, Int),
) fails E {
  var releases = List<Release>(), effects = List<Effect>()
  @publish(write)
  while @next_instant() is some(at) and at < until {
    @now = at
    releases.clear()
    effects.clear()
    @tick(edit releases)
    work(releases, edit effects) catch failure {
      @halt()
      @publish(write)
      fail failure
    }

    for effect in effects { @apply(effect) }
    if @next_instant() != at { @publish(write) }
  }
}

fn Coordinator.next_instant(self) -> Duration? {
  cycle_end = @cycle_ends.peek()?.at
  entry = @entries.first() else return cycle_end
  min(entry.at, cycle_end else entry.at)
}

fn Coordinator.schedule(self, target: ModeId?) -> Schedule {
  Schedule(@plant.value, @running, @plant.lineup(target), @now)
}

fn Coordinator.begin(edit self, target: ModeId?) {
  @entries = Deque.of(@schedule(target).entries)
  @target = target
}

// Does all that's due now. Cycles end first, since newcomers may be waiting for what they free.
fn Coordinator.tick(edit self, edit releases: List<Release>) {
  while @cycle_ends.peek() is some(due) and due.at == @now {
    task = due.task
    if @plant.lineup(@target).members.has(@running.run(task).version.id) {
      @running.release(task, @now)
      @cycle_ends.replace_first(@cycle_end(task), is_sooner)
      releases.push(@release_of(task))
    } else {
      @cycle_ends.pop(is_sooner)
      @retire(task)
    }
  }

  while @entries.first() is some(entry) and entry.at == @now {
    version = @plant.versions[entry.version]
    if not @running.start(version, @now) { panic("a plan starts a task only when it's free to") }
    @entries.pop_front()
    @cycle_ends.push(@cycle_end(version.task), is_sooner)
    releases.push(@release_of(version.task))
  }
}

fn Coordinator.cycle_end(self, task: TaskId) -> CycleEnd {
  CycleEnd { at: @running.run(task).cycle_end, task }
}

fn Coordinator.release_of(self, task: TaskId) -> Release {
  run = @running.run(task)
  mode = @target else panic("only the target mode's tasks are released")
  Release { version: run.version.id, mode, at: @now, number: run.cycles }
}

fn Coordinator.retire(edit self, task: TaskId) {
  for output in @running.run(task).version.outputs { @publisher.touch(output) }
  @running.retire(task, @now)
}

fn Coordinator.apply(edit self, effect: Effect) {
  match effect {
    :set(task, output, value) => {
      @running.write(task, output, value)
      @publisher.touch(output)
    }
  }
}

// After a fault nobody's commands can be trusted, so this doesn't wait for cycles to end.
fn Coordinator.halt(edit self) {
  @running = Ledger(@plant.value)
  for output in 0..@plant.outputs.size { @publisher.touch(output) }
  @target = none
  @cycle_ends.clear()
  @entries.clear()
}

fn Coordinator.publish(edit self, write: fn(Duration, Str, Int)) {
  now = @now
  @publisher.publish(@plant.value, @running, (output, value) => write(now, output, value))
}
