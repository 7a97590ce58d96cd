import ./samples { abc, task }

test "the worst case has each retiring task take a whole period" {
  plant = abc(
    [task("dose", 20ms, 2ms, ["valve"]), task("log", 50ms, 30ms)],
    [task("rinse", 10ms, 5ms, ["valve"]), task("probe", 10ms, 1ms)],
  )

  worst = worst_case(plant, "a", "b")
  expect worst.newcomers.map(new => "{new.task} {new.ready_at} {new.starts_at}")
    == ["probe 0s 0s", "rinse 20ms 50ms"]
  expect worst.ends_at() == 50ms and worst_case(plant, "a", "a").ends_at() == 0s
  expect worst_case(plant, "a", "z") fails UnknownMode { name: "z" }
}
