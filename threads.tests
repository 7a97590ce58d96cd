import sim
import ./cycle { Effects, NotOwner, Write }
import ./record { Record, Seen, note_report, note_write }
import ./samples { abc, task, three_outputs }

with Seen = Record {}

const watch = task("watch", 7ms, 1ms, ["heater"])
const rinse = task("rinse", 10ms, 2ms, ["valve"])

fn sample() -> Controller {
  abc(
    [watch, task("dose", 20ms, 2ms, ["valve", "pump"])],
    [watch, rinse],
    [task("drain", 5ms, 4ms, ["pump"])],
  )
}

fn one_pump() -> Controller { abc([task("dose", 20ms, 2ms, ["pump"])], []) }
fn pump_then_valve() -> Controller { abc([task("dose", 20ms, 2ms, ["pump"])], [rinse]) }
fn endless_cycle() -> Controller { abc([task("slow", end_of_time, 1ms, ["pump"])], []) }

const script: List<Request> = [
  Request { at: 0ms, mode: "a" },
  Request { at: 3ms, mode: "b" },
  Request { at: 4ms, mode: "c", midway: :queue },
]

const just_a = [Request { at: 0ms, mode: "a" }]
const a_then_b = [Request { at: 0ms, mode: "a" }, Request { at: 20ms, mode: "b" }]

// Sets the task's outputs to how many cycles it has had in the whole run.
fn count_up(edit count: Int, edit current: Cycle) {
  count += 1
  for output in three_outputs {
    if current.owns(output.name) { current.set(output.name, count) }
  }

  if current.task == "drain" { current.request("a") }
}

// A test names just the arguments that it's about.
fn run_seen<E: Copy>(
  plant: Controller,
  requests: [Request] = script,
  until: Duration = 40ms,
  step: concurrent fn(edit Int, edit Cycle) fails E = count_up,
  write: concurrent fn(Duration, Str, Int) = note_write,
  report: concurrent fn(Timeline) = note_report,
  safe_write_limit: Duration = 5s,
) fails E | UnknownMode | OutsideRun | BadLimit | StopReport | CancelReason {
  run(plant, requests, until, _ => 0, step, write, report, safe_write_limit)
}

// A driver that takes a second, and writes nothing if that's cut short.
fn write_slowly(at: Duration, output: Str, value: Int) {
  if tasks.sleep(1s) is :woke { Seen.write(at, output, value) }
}

// A log that takes a second, and keeps nothing if that's cut short.
fn report_slowly(ended: Timeline) {
  if tasks.sleep(1s) is :woke { Seen.report(ended) }
}

fn without_threads() -> Record {
  var lead = Coordinator(sample()), counts = Map<Text, Int>(), record = Record {}
  for ms in 0..100 {
    for request in script.filter(request => request.at.ms() == ms) {
      lead.request(request.mode, request.midway)
    }

    if ms == 40 { lead.stop() }
    lead.advance(
      1ms,
      (edit current) => count_up(edit counts.get_or_insert(current.task, 0), edit current),
      (at, output, value) => record.write(at, output, value),
    )
  }

  Record { ..record, timelines: lead.take_timelines() }
}

test "in whatever order the threads run, the results are those of one thread" {
  simulate(only: [], () => run_seen(sample(), script.reversed()))
  expect Seen.all() == without_threads()
  expect Seen.reported().size == 5
}

fn expect_halt_at(at: Duration) {
  expect Seen.written().last_items(3) == ["{at} heater=0", "{at} valve=-1", "{at} pump=-2"]
  expect Seen.reported().map(ended => ended.outcome) == [:completed, :halted, :dropped]
}

test "a task that fails midway leaves every output safe" {
  expect simulate(only: [], () => run_seen(sample(), step: (edit count, edit current) => {
    count_up(edit count, edit current)
    if count == 2 { current.set("valve", 99) }
  })) fails NotOwner { task: "watch", output: "valve" }

  expect_halt_at(7ms)
}

test "a task that panics midway leaves every output safe" {
  sim.allow_panics(1)
  expect run_seen(sample(), step: (edit count, edit current) => {
    count_up(edit count, edit current)
    if count == 2 { panic("a bug in a task") }
  }) fails StopReport { .. }

  expect_halt_at(7ms)
}

// A run in which some calls of `write` or `report` panic.
fn run_with_panics(
  is_bad_write: concurrent fn(Duration, Str) -> Bool,
  is_bad_report: concurrent fn(Timeline) -> Bool,
) {
  expect run_seen(
    sample(),
    write: (at, output, value) => {
      if is_bad_write(at, output) { panic("a bug in a driver") }
      Seen.write(at, output, value)
    },
    report: ended => {
      Seen.report(ended)
      if is_bad_report(ended) { panic("a bug in the log") }
    },
  ) fails StopReport { .. }
}

test "a panic in report doesn't leave a pump running" {
  sim.allow_panics(2)
  expect run_seen(
    one_pump(),
    just_a,
    step: (edit _count, edit current) => current.set("pump", 60),
    report: _ => panic("a bug in the log"),
  ) fails StopReport { .. }

  expect Seen.written()[3..] == ["0s pump=60", "0s heater=0", "0s valve=-1", "0s pump=-2"]
}

test "a report that keeps panicking is still given every timeline" {
  sim.allow_panics(2)
  run_with_panics((_, _) => false, ended => ended.number > 1)
  expect Seen.written().last_items(3) == ["20ms heater=0", "20ms valve=-1", "20ms pump=-2"]
  expect Seen.reported().map(ended => (ended.number, ended.outcome))
    == [(1, :completed), (2, :completed), (3, :halted)]
}

test "a write that keeps panicking for one output doesn't keep the others from being made safe" {
  sim.allow_panics(2)
  run_with_panics((at, output) => at >= 7ms and output == "heater", _ => false)
  expect Seen.written()[6..] == ["7ms valve=-1", "7ms pump=-2"]
  expect Seen.reported().map(ended => ended.outcome) == [:completed, :halted, :dropped]
}

test "no command is written after a write that panicked" {
  // At 20ms the pump should go off, before the valve is given its new value.
  sim.allow_panics(2)
  expect run_seen(pump_then_valve(), a_then_b, write: (at, output, value) => {
    if at == 20ms and output == "pump" { panic("a bug in a driver") }
    Seen.write(at, output, value)
  }) fails StopReport { .. }

  expect Seen.written()[3..] == ["0s pump=1", "20ms heater=0", "20ms valve=-1"]
}

test "if the coordinator itself panics, every output that can be written is made safe"
    with Watchdog = Watch {}, Outbox = Tray {} {
  sim.allow_panics(2)
  (plant, reporter) = (abc([], []), Reporter())
  halter = Halter { outputs: plant.outputs, reporter, safe_write_limit: 5s }
  expect halter.fail_safe(
    (at, output, value) => {
      if output == "heater" { panic("a bug in a driver") }
      Seen.write(at, output, value)
    },
    () => {
      var lead = Coordinator(plant)
      workers = Workers(plant)
      Conductor { plant, workers, reporter, halter }.run_until(edit lead, 9ms, (_, _, _) => {})
      panic("a bug in the coordinator")
    },
  ) fails StopReport { .. }

  expect Seen.written() == ["9ms valve=-1", "9ms pump=-2"]
}

test "a deadline ends a run whose task is stuck, and leaves every output safe" {
  expect tasks.limit_waits(1m, () => run_seen(sample(), step: (edit count, edit current) => {
    count_up(edit count, edit current)
    if count == 2 { _ = tasks.uncanceled(2m, () => tasks.sleep(61s)) }
  })) fails CancelReason.timed_out

  expect_halt_at(7ms)
}

test "a bad request is refused before anything runs" {
  expect run_seen(sample(), script + [Request { at: 9ms, mode: "z" }]) fails UnknownMode {
    name: "z",
  }

  expect run_seen(sample(), [Request { at: each(-1us, 40ms), mode: "a" }]) fails OutsideRun { .. }
  expect Seen.all() == Record {}
}

test "a controller with no tasks just holds its outputs safe" {
  run_seen(abc([], []))
  expect Seen.written() == ["0s heater=0", "0s valve=-1", "0s pump=-2"]
  expect Seen.reported().size == 4
}

test "an output ends up safe even if its owner's cycle outlasts the clock" {
  run_seen(endless_cycle(), just_a)
  expect Seen.written().last() == "{end_of_time} pump=-2"
}

test "a safe value is written again if a deadline cut its write short" {
  // Each write takes a second, and the fifth is the one that turns the pump off.
  expect tasks.limit_waits(
    4500ms,
    () => run_seen(one_pump(), just_a, until: 1ms, write: write_slowly),
  ) fails CancelReason.timed_out
  expect Seen.written()[3..] == ["0s pump=1", "20ms heater=0", "20ms valve=-1", "20ms pump=-2"]
}

test "a deadline that cuts the last report short isn't taken for a clean end" {
  expect tasks.limit_waits(
    1500ms,
    () => run_seen(one_pump(), just_a, until: 1ms, report: report_slowly),
  ) fails CancelReason.timed_out
  expect Seen.written().last() == "20ms pump=-2"
}

test "a deadline during a report halts the controller at that instant" {
  expect tasks.limit_waits(500ms, () => run_seen(one_pump(), just_a, report: _ => {
    _ = tasks.sleep(1s)
  })) fails CancelReason.timed_out

  expect Seen.written()[3..] == ["0s pump=1", "0s heater=0", "0s valve=-1", "0s pump=-2"]
}

test "a timeline is still reported if a deadline came just before it was ready" {
  // The fourth write is the first command, and the deadline comes in the middle of it.
  expect tasks.limit_waits(
    3500ms,
    () => run_seen(
      one_pump(),
      just_a,
      write: (_, _, _) => { _ = tasks.sleep(1s) },
      report: report_slowly,
    ),
  ) fails CancelReason.timed_out
  expect Seen.reported().map(ended => ended.outcome) == [:completed, :halted]
}

test "a deadline doesn't cut short the writes that follow a panic of the coordinator"
    with Watchdog = Watch {} {
  sim.allow_panics(1)
  reporter = Reporter()
  halter = Halter { outputs: three_outputs, reporter, safe_write_limit: 5s }
  expect tasks.limit_waits(
    500ms,
    () => halter.fail_safe(write_slowly, () => panic("a bug in the coordinator")),
  ) fails StopReport { .. }
  expect Seen.written() == ["0s heater=0", "0s valve=-1", "0s pump=-2"]
}

test "a panic while halting isn't hidden, and doesn't hide the fault that came first" {
  sim.allow_panics(3)
  expect run_seen(
    endless_cycle(),
    just_a,
    write: (at, output, _) => if at > 0s and output == "pump" { panic("a bug in a driver") },
  ) fails StopReport { .. }

  expect tasks.limit_waits(
    500ms,
    () => run_seen(
      endless_cycle(),
      just_a,
      write: (_, _, _) => { _ = tasks.sleep(150ms) },
      report: _ => panic("a bug in the log"),
    ),
  ) fails CancelReason.timed_out
}

test "a task keeps its state when another mode changes its period" {
  plant = abc([task("dose", 10ms, 1ms, ["pump"])], [task("dose", 20ms, 1ms, ["pump"])])
  run_seen(plant, [script[0], Request { at: 15ms, mode: "b" }])
  expect Seen.written()[3..] == ["0s pump=1", "10ms pump=2", "20ms pump=3", "40ms pump=-2"]
}

test "a run whose coordinator panics leaves every output safe" {
  // Only a bug could hand the coordinator a write to an output that its task doesn't own.
  sim.allow_panics(1)
  Mailboxes.take_effects.answer_next(Effects { writes: [Write { task: 0, output: 2, value: 60 }] })
  expect run_seen(sample()) fails StopReport { .. }
  expect Seen.written()[3..] == ["0s heater=0", "0s valve=-1", "0s pump=-2"]
}

test "the limit on a safe write also applies after the coordinator has panicked" {
  sim.set_max_delay(0ms)
  sim.allow_panics(1)
  Mailboxes.take_effects.answer_next(Effects { writes: [Write { task: 0, output: 2, value: 60 }] })
  started = Clock.monotonic()
  expect run_seen(
    sample(),
    write: (at, output, value) => {
      is_stuck = output == "heater" and Seen.written().size == 3
      if not is_stuck or tasks.sleep(forever) is :woke { Seen.write(at, output, value) }
    },
    safe_write_limit: 100ms,
  ) fails StopReport { .. }

  expect Seen.written()[3..] == ["0s valve=-1", "0s pump=-2"]
  expect Clock.monotonic() - started == 100ms
}

test "slow drivers don't keep outputs from being made safe after a step fails" {
  expect run_seen(
    one_pump(),
    just_a,
    step: (edit _count, edit current) => current.set(
      if current.number == 1 { "pump" } else { "fan" },
      60,
    ),
    write: (at, output, value) => if tasks.sleep(2s) is :woke { Seen.write(at, output, value) },
  ) fails NotOwner { .. }
  expect Seen.written()[3..] == ["0s pump=60", "20ms heater=0", "20ms valve=-1", "20ms pump=-2"]
}

test "a write that runs out of time while halting isn't taken for a clean end" {
  expect run_seen(endless_cycle(), just_a, write: (at, _, _) => if at > 0s {
    _ = tasks.sleep(6s)
  }) fails CancelReason.timed_out
}

test "nor is one that can't be interrupted, and returns late" {
  expect run_seen(
    endless_cycle(),
    just_a,
    write: (at, output, _) => if at > 0s and output == "pump" {
      _ = tasks.uncanceled(1m, () => tasks.sleep(6s))
    },
  ) fails CancelReason.timed_out
  expect Seen.reported()[1].unconfirmed == ["pump"]
}

test "a driver that needs longer while halting can take it" {
  expect run_seen(
    abc([task("dose", 20ms, 2ms)], []),
    just_a,
    step: (edit _count, edit current) => current.set("fan", 60),
    write: (at, output, value) => if tasks.uncanceled(1m, () => tasks.sleep(30s)) is :woke {
      Seen.write(at, output, value)
    },
  ) fails NotOwner { .. }
  expect Seen.written()[3..] == ["0s heater=0", "0s valve=-1", "0s pump=-2"]
}

test "a driver that retries forever doesn't keep the others from being made safe" {
  expect run_seen(
    one_pump(),
    just_a,
    step: (edit _count, edit current) => current.set(
      if current.number == 1 { "pump" } else { "fan" },
      1,
    ),
    write: (at, output, value) => {
      while at > 0s and output == "heater" { _ = tasks.sleep(1s) }
      Seen.write(at, output, value)
    },
  ) fails NotOwner { .. }
  expect Seen.written()[3..] == ["0s pump=1", "20ms valve=-1", "20ms pump=-2"]
}

test "no command is written after a write that a deadline cut short" {
  // At 20ms the pump should go off before the valve opens, but only the valve's driver is quick.
  expect tasks.limit_waits(
    2500ms,
    () => run_seen(
      pump_then_valve(),
      a_then_b,
      write: (at, output, value) => if output != "pump" or tasks.sleep(1s) is :woke {
        Seen.write(at, output, value)
      },
    ),
  ) fails CancelReason.timed_out
  expect Seen.written()[3..] == ["0s pump=1", "20ms heater=0", "20ms valve=-1", "20ms pump=-2"]
}

test "a deadline during one report doesn't lose the next timeline" {
  // Both transitions end at 0ms, and the deadline comes while the first is being reported.
  expect tasks.limit_waits(
    500ms,
    () => run_seen(
      abc([task("dose", 20ms, 2ms)], [task("dose", 20ms, 2ms)]),
      [Request { at: 0ms, mode: "a" }, Request { at: 0ms, mode: "b", midway: :queue }],
      report: report_slowly,
    ),
  ) fails CancelReason.timed_out
  expect Seen.reported().map(ended => ended.number) == [2, 3]
}

test "a timeline whose report hadn't begun at a deadline is reported once the outputs are safe" {
  // The reporter finds nothing when it starts, and then misses the first timeline.
  for _ in 0..2 { Outbox.start.answer_next(none) }
  expect tasks.limit_waits(
    500ms,
    () => run_seen(one_pump(), just_a, report: ended => if Seen.written().last() == "0s pump=-2" {
      Seen.report(ended)
    }),
  ) fails CancelReason.timed_out
  expect Seen.reported().map(ended => ended.outcome) == [:completed, :halted]
}

test "in whatever order the threads hear of a deadline, each timeline is reported once, in order" {
  // Each report takes a second and won't be interrupted, so the deadline may come between two.
  deadline = each(1s, 1500ms, 2s)
  expect simulate(
    only: [],
    () => tasks.limit_waits(
      deadline,
      () => run_seen(
        sample(),
        report: ended => if tasks.uncanceled(1m, () => tasks.sleep(1s)) is :woke {
          Seen.report(ended)
        },
      ),
    ),
  ) fails CancelReason.timed_out

  timelines = Seen.reported()
  expect timelines.map(ended => ended.number) == List.filled_by(timelines.size, i => i + 1)
  expect timelines.count(ended => ended.outcome is :halted) == 1
}

test "a run that's canceled isn't taken for a clean one, even if it has nothing to write" {
  expect tasks.limit_waits(0s, () => run_seen(Controller([], []), [])) fails CancelReason.timed_out
}

test "a step's failure ends the other steps' waits at once, and is the one that the caller gets" {
  first = each("watch", "dose")
  started = Clock.monotonic()
  expect simulate(only: [], () => run_seen(sample(), step: (edit _count, edit current) => {
    _ = tasks.sleep(if current.task == first { 1m } else { forever })
    current.set("fan", 1)
  })) fails NotOwner { task: first, output: "fan" }

  expect Clock.monotonic() - started < 2m
  expect Seen.reported().map(ended => ended.outcome) == [:halted]
}
