// Runs random controllers through the public interface, beside a model that has no plans. The model
// just looks at the rules again in every millisecond.
import modechange { Controller, Coordinator, Midway, Mode, Output, Task, Timeline }
import random { Rng }

// Every period divides this, so it serves as the whole processor.
const whole = 120
const periods = [2, 3, 4, 5, 6, 8, 10, 12]
const run_ms = 80
const output_names = ["o0", "o1", "o2", "o3"]
const safe = -1

fn load_of(task: Task) -> Int { whole * task.cost.ms() / task.period.ms() }

data World { modes: List<Mode>, percent: modechange.Percent }

fn World.capacity(self) -> Int { whole * @percent / 100 }

// Whether `task` may join `others`.
fn World.admits(self, others: [Task], task: Task) -> Bool {
  others.sum(load_of) + load_of(task) <= @capacity()
    and others.all(
      other => other.name != task.name and not other.outputs.any(output => task.outputs.has(output))
    )
}

// Draws three crowded modes from one pool, so that they share some tasks and fight over the rest.
fn World.new(edit rng: Rng) -> World {
  var pool = List.filled_by(10, _ => {
    period = periods[rng.below(periods.size)]
    Task {
      name: "t{rng.below(7)}",
      period: period * 1ms,
      cost: (1 + rng.below(period / 2)) * 1ms,
      outputs: output_names.filter(_ => rng.below(4) == 0).map(name => copy name),
    }
  })

  var world = World { modes: [], percent: if rng.below(3) == 0 { 75 } else { 100 } }
  for index in 0..3 {
    rng.shuffle(edit pool)
    var chosen = List<Task>()
    for task in pool {
      if world.admits(chosen, task) { chosen.push(task) }
    }

    world.modes.push(Mode { name: "m{index}", tasks: chosen })
  }

  world
}

fn World.controller(self) -> Controller {
  Controller(output_names.map(name => Output { name, safe }), @modes, @percent)
}

data Active { task: Task, released_at: Duration }

fn Active.ends_at(self) -> Duration { @released_at + @task.period }

const stopped = Mode { name: "", tasks: [] }

type Model {
  world: World,
  target: Mode = stopped,
  queue: List<Mode> = [],
  active: List<Active> = [],
}

fn Model.is_settled(self) -> Bool {
  @active.size == @target.tasks.size and @active.all(one => @target.tasks.has(one.task))
}

fn Model.request(edit self, mode: Mode, midway: Midway) {
  match midway {
    :redirect => {
      @queue.clear()
      @target = mode
    }
    :queue => @queue.push(mode)
  }

  while @is_settled() and not @queue.is_empty() { @target = @queue.remove(0) }
}

fn Model.tick(edit self, now: Duration) {
  wanted = copy @target.tasks
  @active.retain(one => one.ends_at() > now or wanted.has(one.task))
  for edit one in @active {
    if one.ends_at() == now { one.released_at = now }
  }

  loop {
    for task in @target.tasks.sorted_by(load_of) {
      if @world.admits(@active.map(one => one.task), task) {
        @active.push(Active { task, released_at: now })
      }
    }

    if not @is_settled() or @queue.is_empty() { return }
    @target = @queue.remove(0)
  }
}

// One processor, which always works on the job whose deadline is earliest.
type Processor { jobs: List<Job> = [] }
data Job { deadline: Duration, left: Duration }

fn Processor.work_one_ms(edit self, now: Duration) {
  if @jobs.find_min_by(job => job.deadline) is some(index) { @jobs[index].left -= 1ms }
  @jobs.retain(job => job.left > 0s)
  expect @jobs.all(job => job.deadline > now + 1ms)
}

fn check_world(edit rng: Rng) {
  world = World(edit rng)
  var real = Coordinator(world.controller()), model = Model { world }, processor = Processor {}
  var wires = Map<Text, Int>(), last_number = 0
  calm = 2 + rng.below(12)
  for ms in 0..run_ms {
    while rng.below(calm) == 0 {
      mode = world.modes.get(rng.below(10) / 3) else stopped
      midway: Midway = if mode != stopped and rng.below(2) == 0 { :queue } else { :redirect }
      number = if mode == stopped { real.stop() } else { real.request(mode.name, midway) }
      last_number = max(last_number, number)
      model.request(mode, midway)
    }

    // Each task sets its outputs to the time of its release.
    var released = List<(Text, Duration)>()
    real.advance(
      1ms,
      (edit cycle) => {
        expect cycle.at == ms * 1ms
        released.push((cycle.task, cycle.period))
        for name in output_names.filter(name => cycle.owns(name)) { cycle.set(name, ms) }
      },
      (_, output, value) => { wires[output] = value },
    )

    model.tick(ms * 1ms)
    due = model.active.filter(one => one.released_at == ms * 1ms)
    expect released.sorted() == due.map(one => (one.task.name, one.task.period)).sorted()
    expect real.is_changing() == not model.is_settled()
    for name in output_names {
      owner = model.active.first_where(one => one.task.outputs.has(name))
      expect (real.owner(name) else "") == (owner?.task.name else "")
      expect wires.get(name) == (owner?.released_at.ms() else safe)
    }

    // The harm that the budget is there to prevent: a job that misses its deadline.
    processor.jobs.extend(due.map(one => Job { deadline: one.ends_at(), left: one.task.cost }))
    processor.work_one_ms(ms * 1ms)
  }

  last_number = max(last_number, real.stop())
  real.advance(1s, (edit _cycle) => panic("nothing is released after a stop"), (_, _, _) => {})
  timelines = real.take_timelines()
  expect timelines.map(one => one.number).sorted() == List.filled_by(last_number, i => i + 1)
  for one in timelines { check_timeline(one) }
}

// What happened is what was planned, as far as it got.
fn check_timeline(one: Timeline) {
  starts = one.events.filter_map(timed => if timed.event is :started(task) {
    some((task, timed.at))
  } else {
    none
  })

  ends = one.events.filter_map(timed => if timed.event is :retired(task) {
    some((task, timed.at))
  } else {
    none
  })

  expect one.plan.newcomers.map(new => (new.task, new.starts_at)).starts_with(starts)
  expect one.plan.retiring.map(gone => (gone.task, gone.ends_at)).starts_with(ends)
  expect one.ended_at - one.plan.begins_at <= 12ms
  if one.outcome is :completed {
    expect starts.size == one.plan.newcomers.size and ends.size == one.plan.retiring.size
    expect one.ended_at == one.plan.ends_at()
  }
}

test "the coordinator agrees with the model, and no job misses its deadline" (seed: u32) {
  var rng = random.new(seed)
  for _ in 0..10 { check_world(edit rng) }
}

test "whenever a change is asked for, it's no slower than its worst case" (seed: u32) {
  var rng = random.new(seed)
  for _ in 0..10 {
    plant = World(edit rng).controller()
    worst = modechange.worst_case(plant, "m0", "m1")
    var real = Coordinator(plant)
    real.request("m0")
    for _ in 0..whole {
      real.advance(1ms, (edit _cycle) => {}, (_, _, _) => {})
      plan = real.preview("m1")
      expect plan.ends_at() - real.now <= worst.ends_at()
      for new in plan.newcomers {
        expect worst.newcomers.any(
          bound => bound.task == new.task and new.starts_at - real.now <= bound.starts_at
        )
      }
    }
  }
}
