// Runs random controllers through the public interface, beside a model that has no plans. The model
// just looks at the rules again in every millisecond.
import modechange {
  Controller, Coordinator, Cycle, Invalid, Midway, Mode, Outcome, Output, ReachedLimit, Stay, Task,
  TimeLimit, Timeline,
}
import random { Rng }
import ../threads { Request }

// Every period divides this, so it serves as the whole processor.
const whole = 120
const periods = [2, 3, 4, 5, 6, 8, 10, 12]
const run_ms = 80
const output_names = ["o0", "o1", "o2", "o3"]

fn safe_value(output: Str) -> Int {
  if output < "o2" { -1 } else { -2 }
}

fn load_of(task: Task) -> Int { whole * task.cost.ms() / task.period.ms() }

data World { modes: List<Mode>, percent: modechange.Percent }

fn World.capacity(self) -> Int { whole * @percent / 100 }

// These are in the order that they were first declared.
fn World.task_names(self) -> List<Text> {
  Set.of(@modes.flat_map(mode => mode.tasks.map(task => task.name))).keys()
}

// Whether `task` may join `others`.
fn World.admits(self, others: [Task], task: Task) -> Bool {
  others.sum(load_of) + load_of(task) <= @capacity()
    and others.all(
      other => other.name != task.name and not other.outputs.any(output => task.outputs.has(output))
    )
}

// Draws crowded modes from one pool, so that they share some tasks and fight over the rest.
fn World.new(edit rng: Rng, mode_count: Size = 3) -> World {
  var pool = List.filled_by(10, _ => {
    period = periods[rng.below(periods.size)]
    Task {
      name: "t{rng.below(7)}",
      period: period * 1ms,
      cost: (1 + rng.below(period / 2)) * 1ms,
      outputs: output_names.filter(_ => rng.below(4) == 0).map(name => copy name),
    }
  })

  var world = World { modes: [], percent: if rng.below(3) == 0 { 75 } else { 100 } }
  for index in 0..mode_count {
    rng.shuffle(edit pool)
    var chosen = List<Task>()
    for task in pool {
      if world.admits(chosen, task) { chosen.push(task) }
    }

    world.modes.push(Mode { name: "m{index}", tasks: chosen })
  }

  world
}

// Draws five modes, most with lists and some with stays. Some have no tasks, or another's.
fn World.in_order(edit rng: Rng) -> World {
  var world = World(edit rng, 5), ring = world.modes.map(mode => mode.name)
  rng.shuffle(edit ring)
  shared_tasks = if rng.below(2) == 0 { copy world.modes[0].tasks } else { [] }
  for edit mode in world.modes {
    // Each list has the next mode in a ring, so that every mode can be reached.
    next = ring[((ring.find(mode.name) else panic("it has them all")) + 1) % ring.size]
    if rng.below(5) > 0 {
      mode.followed_by = ring.filter(_ => rng.below(4) == 0) + [next]
    }

    if rng.below(3) > 0 { mode.least_stay = (1 + rng.below(10)) * 1ms }
    if rng.below(5) == 0 { mode.tasks = shared_tasks }
  }

  world
}

// Gives most modes a limit, with no regard for any lists and stays. One that's refused is
// lengthened until it isn't, so many are the shortest that's accepted.
fn World.with_limits(edit rng: Rng) -> World {
  var world = if rng.below(3) == 0 { World(edit rng) } else { World.in_order(edit rng) }
  names = world.modes.map(mode => mode.name)
  for index in 0..names.size {
    then = names[(index + 1 + rng.below(names.size - 1)) % names.size]
    if rng.below(4) == 0 { continue }
    for ms in 1 + rng.below(16)..run_ms {
      world.modes[index].time_limit = TimeLimit { time: ms * 1ms, then }
      if world.refusal() is none { break }
    }
  }

  world
}

fn World.refusal(self) -> Invalid? {
  _ = @controller() catch invalid { return invalid }
  none
}

fn may_follow(from: Mode, to: Mode) -> Bool {
  names = from.followed_by else return true
  names.has(to.name)
}

// Tries every walk of each length in turn, with those through the earliest modes first.
fn World.route(self, from: Mode, to: Mode) -> List<Mode> {
  var walks: List<List<Size>> = [[]]
  loop {
    var longer = List<List<Size>>()
    for walk in walks {
      end = if walk.last() is some(index) { @modes[index] } else { from }
      if end.name == to.name { return walk.map(index => @modes[index]) }
      for index, mode in @modes {
        if may_follow(end, mode) { longer.push(walk + [index]) }
      }
    }

    walks = longer
  }
}

fn World.controller(self) -> Controller {
  Controller(output_names.map(name => Output { name, safe: safe_value(name) }), @modes, @percent)
}

const stopped = Mode { name: "", tasks: [] }

// A request for `stopped` is a stop.
data Ask { mode: Mode, midway: Midway }

fn Ask.new(world: World, edit rng: Rng) -> Ask {
  mode = world.modes.get(rng.below(3 * world.modes.size + 1) / 3) else stopped
  Ask { mode, midway: if mode != stopped and rng.below(2) == 0 { :queue } else { :redirect } }
}

// What a task does if it's released: it makes those of the settings that are for its own outputs,
// in order, asks for modes, and may then fail.
data Act { settings: List<(Text, Int)>, asks: List<Ask>, is_fault: Bool }

data Fault {}

fn Act.perform(self, edit cycle: Cycle) {
  for (name, value) in @settings {
    if cycle.owns(name) { cycle.set(name, value) }
  }

  for ask in @asks {
    if ask.mode == stopped { cycle.stop() } else { cycle.request(ask.mode.name, ask.midway) }
  }

  if @is_fault { fail Fault {} }
}

// One millisecond's requests from outside, and an act for each task's name.
data Scene { asks: List<Ask>, acts: Map<Text, Act> }

fn draw_scenes(world: World, edit rng: Rng) -> List<Scene> {
  (calm, tasks_calm, reliability) = (2 + rng.below(12), 3 << rng.below(8), 40 << rng.below(8))
  List.filled_by(run_ms, _ => Scene {
    asks: draw_asks(world, calm, edit rng),
    acts: Map.of(
      world.task_names(),
      name => (
        copy name,
        Act {
          settings: List.filled_by(
            rng.below(12),
            _ => (copy output_names[rng.below(output_names.size)], rng.below(10) - 2),
          ),
          asks: draw_asks(world, tasks_calm, edit rng),
          is_fault: rng.below(reliability) == 0,
        },
      ),
    ),
  })
}

fn draw_asks(world: World, calm: Int, edit rng: Rng) -> List<Ask> {
  var asks = List<Ask>()
  while rng.below(calm) == 0 { asks.push(Ask(world, edit rng)) }
  asks
}

data Active {
  task: Task,
  released_at: Duration,
  cycles: Int = 1,
  values: Map<Text, Int> = Map(),
  order: List<Text> = [],  // The outputs that it set in this millisecond, by their last settings.
}

fn Active.set(edit self, output: Str, value: Int) {
  @values[output] = value
  @order.retain(other => other != output)
  @order.push(output)
}

fn Active.ends_at(self) -> Duration { @released_at + @task.period }

data Numbered { number: Int, mode: Mode, after_stay: Stay? = none, limit: ReachedLimit? = none }

// How and when a transition ended.
data Ending {
  number: Int,
  outcome: Outcome,
  at: Duration,
  after_stay: Stay? = none,
  limit: ReachedLimit? = none,
}

fn ending_of(one: Timeline) -> Ending {
  Ending {
    number: one.number,
    outcome: one.outcome,
    at: one.ended_at,
    after_stay: one.after_stay,
    limit: one.reached_limit,
  }
}

// What a step sees: its task, period, mode and number.
type Sighting = (Text, Duration, Text, Int)

type Model {
  world: World,
  now: Duration = 0s,
  target: Numbered = Numbered { number: 0, mode: stopped },
  is_changing: Bool = false,
  queue: List<Numbered> = [],
  last_number: Int = 0,
  active: List<Active> = [],
  endings: List<Ending> = [],
  last_mode: Mode? = none,
  stayed: Duration = 0s,       // How long the last mode has run since its transition completed.
  redirect: Numbered? = none,  // The latest, if nothing was queued, stopped or halted since.
  lasted: Duration = 0s,       // How long it is since the latest transition began.
}

fn Model.pass_to(edit self, now: Duration) {
  if @target.mode != stopped and not @is_changing { @stayed += now - @now }
  @lasted += now - @now
  @now = now
}

fn Model.is_served(self) -> Bool { @stayed >= (@last_mode?.least_stay else 0s) }

fn Model.may_begin(self, mode: Mode) -> Bool {
  mode == stopped or @last_mode == mode or @is_served()
}

fn Model.begin(edit self, change: Numbered) {
  @target = change
  @is_changing = true
  @lasted = 0s
  if change.mode != stopped {
    @last_mode = change.mode
    @stayed = 0s
  }
}

// The route of a redirect.
fn Model.route(self, to: Mode) -> List<Mode> {
  last = @last_mode else return [to]
  is_entered_again = @target.mode == stopped and (last == to or not @is_served())
  if is_entered_again { [last] + @world.route(last, to) } else { @world.route(last, to) }
}

fn Model.is_settled(self) -> Bool {
  wanted = @target.mode.tasks
  @active.size == wanted.size and @active.all(one => wanted.has(one.task))
}

fn Model.owner(self, output: Str) -> read Active? {
  @active.first_where(one => one.task.outputs.has(output))
}

fn Model.values(self) -> List<Int> {
  output_names.map(name => @owner(name)?.values.get(name) else safe_value(name))
}

fn Model.end_change(edit self, outcome: Outcome) {
  if @is_changing {
    @endings.push(Ending {
      number: @target.number,
      outcome,
      at: @now,
      after_stay: @target.after_stay,
      limit: @target.limit,
    })
  }

  @is_changing = false
}

fn Model.drop_queue(edit self) {
  for one in @queue {
    @endings.push(Ending { number: one.number, outcome: :dropped, at: @now, limit: one.limit })
  }

  @queue.clear()
}

fn Model.move_on(edit self) {
  while @is_settled() {
    @end_change(:completed)
    if @queue.is_empty() or not @may_begin(@queue[0].mode) { return }
    @begin(@queue.remove(0))
  }
}

fn Model.request(edit self, ask: Ask, limit: ReachedLimit? = none) -> ignorable Int {
  if ask.midway is :redirect {
    if @redirect is some(earlier) and earlier.mode == ask.mode { return earlier.number }
    @drop_queue()
  }

  latest = @queue.last() else @target
  route = if latest.mode == ask.mode {
    List<Mode>()
  } else if ask.mode == stopped {
    [stopped]
  } else if @queue.is_empty() {
    @route(ask.mode)
  } else {
    @world.route(latest.mode, ask.mode)
  }

  is_one_waiting = not @queue.is_empty()
  for mode in route {
    @last_number += 1
    @queue.push(Numbered { number: @last_number, mode, limit })
    @redirect = none
  }

  number = if route.is_empty() { latest.number } else { @last_number }
  if ask.midway is :redirect {
    @redirect = Numbered { number, mode: ask.mode }
    if route.first() is some(first) and @may_begin(first) {
      @end_change(:superseded(@queue[0].number))
      @begin(@queue.remove(0))
    }
  }

  if not is_one_waiting { @move_on() }
  number
}

// A limit asks for its mode when the time is up.
fn Model.check_limit(edit self) {
  limit = copy (@target.mode.time_limit else return)
  if @lasted == limit.time {
    then = @world.modes.first_where(mode => mode.name == limit.then) else panic("it's declared")
    @redirect = none
    @request(
      Ask { mode: then, midway: :redirect },
      ReachedLimit { mode: @target.mode.name, time: limit.time },
    )
  }
}

// Plays one millisecond, and adds its releases to `seen`. Returns false if a task failed.
fn Model.tick(edit self, acts: Map<Text, Act>, edit seen: List<Sighting>) -> Bool {
  @check_limit()
  if not @is_changing and not @queue.is_empty() and @is_served() {
    @queue[0].after_stay = Stay { mode: @target.mode.name, time: @target.mode.least_stay }
    @move_on()
  }

  @active.retain(one => one.ends_at() > @now or @target.mode.tasks.has(one.task))
  for edit one in @active {
    one.order.clear()
    if one.ends_at() == @now {
      one = Active { ..one, released_at: @now, cycles: one.cycles + 1 }
    }
  }

  // What one round's tasks ask for may start more tasks at the same instant.
  var is_first_round = true
  loop {
    for task in @target.mode.tasks.sorted_by(load_of) {
      if @world.admits(@active.map(one => one.task), task) {
        @active.push(Active { task, released_at: @now })
      }
    }

    var round = List<Text>()
    for edit one in @active {
      if one.released_at < @now or seen.any(sighting => sighting.0 == one.task.name) { continue }
      round.push(one.task.name)
      seen.push((one.task.name, one.task.period, @target.mode.name, one.cycles))
      for (output, value) in acts[one.task.name].settings {
        if one.task.outputs.has(output) { one.set(output, value) }
      }
    }

    if round.is_empty() and not is_first_round { return true }
    is_first_round = false
    if round.any(name => acts[name].is_fault) {
      @halt()
      return false
    }

    @move_on()
    asks = @world.task_names().filter(name => round.has(name)).flat_map(name => acts[name].asks)
    for ask in asks.sorted_by(ask => ask.mode == stopped) { @request(ask) }
  }
}

fn Model.halt(edit self) {
  if not @is_changing {
    @drop_queue()
    @last_number += 1
    @endings.push(Ending { number: @last_number, outcome: :halted, at: @now })
  }

  @end_change(:halted)
  @drop_queue()
  @active.clear()
  @redirect = none
  @target = Numbered { number: 0, mode: stopped }
}

// One processor, which always works on the job whose deadline is earliest.
type Processor { jobs: List<Job> = [] }
data Job { deadline: Duration, left: Duration }

fn Processor.work_one_ms(edit self, now: Duration) {
  if @jobs.find_min_by(job => job.deadline) is some(index) { @jobs[index].left -= 1ms }
  @jobs.retain(job => job.left > 0s)
  expect @jobs.all(job => job.deadline > now + 1ms)
}

// Each output that has changed is written once. Those that have no owner come first, and then those
// that their owner didn't set. Each step's come last, in the order that it set them.
fn Model.check_writes(self, writes: [(Text, Int)], before: [Int?]) {
  var changed = List<(Text, Int)>()
  for i, value in @values() {
    if before[i] != value { changed.push((output_names[i], value)) }
  }

  expect writes.sorted() == changed
  outputs = writes.map(write => write.0)
  expect outputs
    .map(output => if @owner(output) is some(one) { 1 + Int(one.order.has(output)) } else { 0 })
    .is_sorted()
  for one in @active {
    expect outputs.filter(output => one.order.has(output))
      == one.order.filter(output => outputs.has(output))
  }
}

fn check_world(world: World, edit rng: Rng) {
  var real = Coordinator(world.controller()), model = Model { world }, processor = Processor {}
  unknown = List<Int?>.filled(output_names.size, none)
  var writes = List<(Text, Int)>()
  real.advance(0s, (edit _cycle) => {}, (_, output, value) => writes.push((output, value)))
  model.check_writes(writes, unknown)

  for ms, scene in draw_scenes(world, edit rng) {
    now = ms * 1ms
    model.pass_to(now)
    for ask in scene.asks {
      if ask.mode != stopped {
        expect real.route(ask.mode.name) == model.route(ask.mode).map(mode => mode.name)
      }

      expect model.request(ask)
        == if ask.mode == stopped { real.stop() } else { real.request(ask.mode.name, ask.midway) }
    }

    before: List<Int?> = model.values().map(value => some(value))
    var seen = List<Sighting>(), due = List<Sighting>(), is_halted = false
    writes.clear()
    real.advance(
      1ms,
      (edit cycle) => {
        expect cycle.at == now
        seen.push((cycle.task, cycle.period, cycle.mode, cycle.number))
        scene.acts[cycle.task].perform(edit cycle)
      },
      (at, output, value) => {
        expect at == now
        writes.push((output, value))
      },
    ) catch Fault(_) {
      is_halted = true
    }

    expect model.tick(scene.acts, edit due) == not is_halted
    if is_halted {
      // The clock has stopped at the fault, and no step comes after the one that failed.
      expect real.now == now and seen.all(sighting => due.has(sighting))
      expect seen.find_where(sighting => scene.acts[sighting.0].is_fault) == seen.size - 1
      real.advance(1ms, (edit _cycle) => panic("it has halted"), (_, _, _) => panic("it's safe"))
      processor.jobs.clear()
    } else {
      expect seen.sorted() == due.sorted()
    }

    model.check_writes(writes, if is_halted { unknown } else { before })
    expect real.is_changing() == not model.is_settled()
    expect (real.mode() else "") == model.target.mode.name
    for i, name in output_names {
      expect (real.owner(name) else "") == (model.owner(name)?.task.name else "")
      expect real.value(name) == model.values()[i]
    }

    // The harm that the budget is there to prevent: a job that misses its deadline.
    for one in model.active.filter(one => one.released_at == now) {
      processor.jobs.push(Job { deadline: one.ends_at(), left: one.task.cost })
    }

    processor.work_one_ms(now)
  }

  var timelines = real.take_timelines()
  expect timelines.map(ending_of) == model.endings

  last_number = max(model.last_number, real.stop())
  real.advance(1s, (edit _cycle) => panic("nothing is released after a stop"), (_, _, _) => {})
  timelines.append(real.take_timelines())
  expect timelines.map(one => one.number).sorted() == List.filled_by(last_number, i => i + 1)
  for one in timelines { check_timeline(one) }
  check_order(world, timelines)
  check_limits(world, timelines)
}

// The harms that limits must not allow or cause, judged from the timelines alone: a mode that goes
// on after its time is up, one that's cut short, and a start that nobody asked for.
fn check_limits(world: World, timelines: [Timeline]) {
  begun = timelines.filter(one => one.outcome is not :dropped)
  for i, one in begun {
    if one.reached_limit is some(reached) {
      expect one.from is not none
      expect begun[..i].any(
        entry => entry.to == reached.mode
          and entry.plan.begins_at + reached.time <= one.requested_at
      )
    }

    mode = world.modes.first_where(declared => one.to == declared.name) else continue
    limit = mode.time_limit else continue
    left_at = if one.outcome is :completed { begun[i + 1].plan.begins_at } else { one.ended_at }
    expect left_at <= one.plan.begins_at + limit.time
  }
}

// The harm that lists and stays are there to prevent, judged from the timelines alone: a mode
// that's entered out of order, or before the one before it has had its time.
fn check_order(world: World, timelines: [Timeline]) {
  begun = timelines.filter(one => one.outcome is not :dropped)
  var last: Mode? = none, lasted = 0s
  for i, one in begun {
    mode = world.modes.first_where(declared => one.to == declared.name) else continue
    if last is some(before) and before != mode {
      expect may_follow(before, mode) and lasted >= before.least_stay
    }

    last = mode
    lasted = if one.outcome is :completed { begun[i + 1].plan.begins_at - one.ended_at } else { 0s }
  }
}

// What happened is what was planned, as far as it got.
fn check_timeline(one: Timeline) {
  starts = one.events.filter_map(timed => if timed.event is :started(task) {
    some((task, timed.at))
  } else {
    none
  })

  ends = one.events.filter_map(timed => if timed.event is :retired(task) {
    some((task, timed.at))
  } else {
    none
  })

  expect one.plan.newcomers.map(new => (new.task, new.starts_at)).starts_with(starts)
  expect one.plan.retiring.map(gone => (gone.task, gone.ends_at)).starts_with(ends)
  expect one.ended_at - one.plan.begins_at <= 12ms
  if one.outcome is :completed {
    expect starts.size == one.plan.newcomers.size and ends.size == one.plan.retiring.size
    expect one.ended_at == one.plan.ends_at()
  }
}

test "the coordinator agrees with the model, and no job misses its deadline" (seed: u32) {
  var rng = random.new(seed)
  for _ in 0..10 { check_world(World(edit rng), edit rng) }
}

test "with lists and stays it agrees too, and no mode is entered out of order or early" (
  seed: u32,
) {
  var rng = random.new(seed)
  for _ in 0..10 { check_world(World.in_order(edit rng), edit rng) }
}

test "with time limits it agrees too, and no mode goes on for too long" (seed: u32) {
  var rng = random.new(seed)
  for _ in 0..10 { check_world(World.with_limits(edit rng), edit rng) }
}

// The refusal that the limits call for, found by comparing each mode with every task there is.
fn World.short_limit(self) -> Invalid? {
  for mode in @modes {
    limit = mode.time_limit else continue
    var slowest: Text? = none, wait = 0s
    for task in @modes.flat_map(other => other.tasks) {
      if not mode.tasks.has(task) and task.period > wait {
        slowest = task.name
        wait = task.period
      }
    }

    if mode.least_stay > 0s and limit.time < mode.least_stay + wait {
      return :limit_too_short(mode.name, slowest, mode.least_stay + wait)
    }
  }

  none
}

test "limits are refused just when they could clash with stays" (seed: u32) {
  var rng = random.new(seed)
  var world = World.with_limits(edit rng)
  for _ in 0..20 {
    expect world.refusal() == world.short_limit()
    if edit world.modes[rng.below(world.modes.size)].time_limit is some(limit) {
      limit.time = (1 + rng.below(24)) * 1ms
    }
  }
}

// What has come out of a run on threads.
data Trace { writes: List<(Duration, Text, Int)> = [], endings: List<Ending> = [] }

fn Trace.write(edit self, at: Duration, output: Str, value: Int) {
  @writes.push((at, output, value))
}

fn Trace.report(edit self, ending: Ending) { @endings.push(ending) }
fn Trace.all(self) -> Trace { self }

locked port Traced = Trace { write, report, all }

// Holds a run that's stopped after its last scene against the model.
fn check_trace(world: World, scenes: [Scene], trace: Trace, has_failed: Bool) {
  var model = Model { world }, left = Deque.of(trace.writes), is_halted = false
  unknown = List<Int?>.filled(output_names.size, none)
  for name in output_names { expect left.pop_front() == (0s, name, safe_value(name)) }
  for ms in 0..=scenes.size + 12 {
    model.pass_to(ms * 1ms)
    for ask in scenes.get(ms)?.asks else [Ask { mode: stopped, midway: :redirect }] {
      model.request(ask)
    }

    before: List<Int?> = model.values().map(value => some(value))
    var seen = List<Sighting>(), writes = List<(Text, Int)>()
    is_halted = not model.tick(scenes.get(ms)?.acts else Map(), edit seen)
    while left.first() is some((at, output, value)) and at == model.now {
      writes.push((output, value))
      left.pop_front()
    }

    model.check_writes(writes, if is_halted { unknown } else { before })
    if is_halted { break }
  }

  expect left.is_empty() and trace.endings == model.endings and has_failed == is_halted
}

with Traced = Trace {}

fn check_on_threads(world: World, edit rng: Rng) {
  var scenes = draw_scenes(world, edit rng), requests = List<Request>()
  for ms, edit scene in scenes {
    scene.asks.retain(ask => ask.mode != stopped)  // From outside, only `until` stops a run.
    for ask in scene.asks {
      requests.push(Request { at: ms * 1ms, mode: ask.mode.name, midway: ask.midway })
    }
  }

  var is_halted = false
  simulate(
    only: [],
    () => threads.run(
      world.controller(),
      requests,
      run_ms * 1ms,
      _ => 0,
      (edit _state, edit cycle) => scenes[cycle.at.ms()].acts[cycle.task].perform(edit cycle),
      (at, output, value) => Traced.write(at, output, value),
      ended => Traced.report(ending_of(ended)),
    ),
  ) catch Fault(_) {
    is_halted = true
  }

  check_trace(world, scenes, Traced.all(), is_halted)
}

test "a run on threads agrees with the model, in whatever order they go" (seed: u32) {
  var rng = random.new(seed)
  check_on_threads(World(edit rng), edit rng)
}

test "so does one with lists and stays" (seed: u32) {
  var rng = random.new(seed)
  check_on_threads(World.in_order(edit rng), edit rng)
}

test "so does one with time limits" (seed: u32) {
  var rng = random.new(seed)
  check_on_threads(World.with_limits(edit rng), edit rng)
}

test "whenever a change is asked for, it's no slower than its worst case" (seed: u32) {
  var rng = random.new(seed)
  for _ in 0..10 {
    plant = World(edit rng).controller()
    worst = modechange.worst_case(plant, "m0", "m1")
    expect worst.newcomers.map(bound => bound.starts_at).is_sorted()
    var real = Coordinator(plant)
    real.request("m0")
    for _ in 0..whole {
      real.advance(1ms, (edit _cycle) => {}, (_, _, _) => {})
      plan = real.preview("m1")
      expect plan.ends_at() - real.now <= worst.ends_at()
      for new in plan.newcomers {
        expect worst.newcomers.any(
          bound => bound.task == new.task and new.starts_at - real.now <= bound.starts_at
        )
      }
    }
  }
}
