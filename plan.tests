import ./controller { Task }
import ./samples { abc, task }

// Plans a change that's asked for 1 ms after all of the old tasks were released.
fn change(before: [Task], after: [Task]) -> Plan {
  plant = abc(before, after)
  var running = Ledger(plant)
  for id in plant.modes[0].versions { expect running.start(plant.versions[id], 0ms) }
  Schedule(plant, running, plant.modes[1], 1ms).plan(plant, running)
}

fn starts(plan: Plan) -> Text {
  plan.newcomers.map(new => "{new.task} {new.starts_at}").join(", ")
}

test "tasks carry on, retire or arrive, and one that's in nobody's way starts at once" {
  watch = task("watch", 5ms, 1ms)
  plan = change(
    [watch, task("warm", 40ms, 4ms, ["heater"])],
    [task("dose", 10ms, 1ms, ["valve"]), watch],
  )
  expect plan.continuing == [Continuing { task: "watch", period: 5ms, next_release: 5ms }]
  expect plan.retiring == [Retiring { task: "warm", ends_at: 40ms }]
  expect plan.newcomers
    == [Newcomer { task: "dose", waits_for: none, ready_at: 1ms, starts_at: 1ms }]
  expect plan.ends_at() == 40ms
}

test "a newcomer waits for the last owner of its outputs, and for nobody else" {
  before = [
    task("x", 10ms, 1ms, ["heater"]),
    task("y", 30ms, 1ms, ["valve"]),
    task("z", 20ms, 1ms, ["pump"]),
    task("slow", 1s, 1ms),
  ]
  plan = change(before, [task("rinse", 10ms, 1ms, ["heater", "valve", "pump"])])
  expect plan.newcomers
    == [Newcomer { task: "rinse", waits_for: "y", ready_at: 30ms, starts_at: 30ms }]
}

test "a changed task waits for its own last cycle" {
  plan = change([task("log", 50ms, 1ms)], [task("log", 10ms, 1ms)])
  expect plan.newcomers
    == [Newcomer { task: "log", waits_for: "log", ready_at: 50ms, starts_at: 50ms }]
}

test "a newcomer whose outputs are free may still wait for budget" {
  plan = change(
    [task("x", 10ms, 1ms, ["pump"]), task("y", 30ms, 24ms)],
    [task("rinse", 10ms, 3ms, ["pump"])],
  )
  expect plan.newcomers
    == [Newcomer { task: "rinse", waits_for: "x", ready_at: 10ms, starts_at: 30ms }]
}

test "scarce budget goes to the lightest, and then to the first declared" {
  before = [task("x", 10ms, 3ms), task("y", 20ms, 8ms)]
  after = [task("heavy", 10ms, 4ms), task("first", 10ms, 3ms), task("second", 10ms, 3ms)]
  expect starts(change(before, after)) == "first 1ms, second 10ms, heavy 20ms"
}

test "a change in which nobody retires takes no time" {
  expect change([], []).ends_at() == 1ms
  expect change([], [task("x", 10ms, 10ms)]).ends_at() == 1ms
}
