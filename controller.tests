import ./samples { abc, task, three_outputs }

test "modes share a task, whatever order they list its outputs in" {
  plant = abc([task("x", 9ms, 1ms, ["valve", "pump"])], [task("x", 9ms, 1ms, ["pump", "valve"])])
  expect plant.versions.size == 1 and plant.modes[1].members.has(0)
}

test "another period, cost or output makes another version" {
  changed = each(task("x", 8ms, 1ms), task("x", 9ms, 2ms), task("x", 9ms, 1ms, ["pump"]))
  plant = abc([task("x", 9ms, 1ms)], [changed])
  expect plant.versions.size == 2 and plant.task_names == ["x"]
}

test "a name can't be declared twice" {
  expect Controller([three_outputs[0], three_outputs[0]], []) fails :repeated_output("heater")
  idle = Mode { name: "idle", tasks: [] }
  expect Controller([], [idle, idle]) fails :repeated_mode("idle")
  expect abc([], [task("x", 9ms, 1ms), task("x", 8ms, 1ms)]) fails :repeated_task("b", "x")
}

test "a task's work has to take some time, and fit in its period" {
  (period, cost) = each((0ms, 0ms), (-1ms, -2ms), (5ms, 0ms), (5ms, -1ms), (5ms, 5001us))
  expect abc([task("x", period, cost)], []) fails :bad_timing("a", "x")
}

test "a mode assigns only declared outputs, and each only once" {
  expect abc([task("x", 9ms, 1ms, ["fan"])], []) fails :unknown_output("a", "fan")
  expect abc([task("x", 9ms, 1ms, ["pump", "pump"])], []) fails :contested_output("a", "pump")
  rivals = [task("x", 9ms, 1ms, ["pump"]), task("y", 9ms, 1ms, ["pump"])]
  expect abc([], rivals) fails :contested_output("b", "pump")
}

test "a mode may fill the processor exactly, but no more" {
  thirds = ["x", "y", "z"].map(name => task(name, 3ms, 1ms))
  expect abc(thirds, []).versions.size == 3
  expect abc(thirds + [task("w", 1000h, 1us)], []) fails :overloaded("a")
}

test "a mode has to fit a smaller capacity too" {
  modes = [Mode { name: "a", tasks: [task("x", 100ms, 69ms)] }]
  expect Controller([], modes, 69).versions.size == 1
  expect Controller([], modes, 68) fails :overloaded("a")
}

test "the capacity is exact, even if no period is a round number" {
  // Rounded up to a whole number of 2^60ths, 69% would have room for this task.
  period = (1 << 60) * 1us
  cost = Int(i128(1 << 60) * 69 / 100) * 1us
  expect Controller(
    [],
    [Mode { name: "a", tasks: [task("x", period, cost + 1us)] }],
    69,
  ) fails :overloaded("a")
  expect Controller([], [Mode { name: "a", tasks: [task("x", period, cost - 9us)] }], 69) succeeds
}
