import ./samples { abc, task }

test "an output is safe before its owner starts and after it retires" {
  plant = abc([task("dose", 10ms, 1ms, ["valve"])], [])
  var ledger = Ledger(plant)
  expect ledger.outputs.map(output => output.value) == [0, -1, -2]
  expect ledger.start(plant.versions[0], 3ms)
  ledger.write(0, 1, 70)
  ledger.release(0, 13ms)
  expect ledger.outputs[1] == OutputState { safe: -1, value: 70, owner: 0 }
  expect ledger.run(0).cycles == 2 and not ledger.is_due(0, 22ms)
  ledger.retire(0, 23ms)
  expect ledger.outputs[1] == OutputState { safe: -1, value: -1, owner: none } and ledger.load == 0
}

test "a task can't start while another has its output, its budget or its name" {
  rival = each(
    task("rinse", 10ms, 1ms, ["pump", "valve"]),
    task("log", 10ms, 5ms),
    task("dose", 20ms, 1ms),
  )
  plant = abc([task("dose", 10ms, 6ms, ["valve"])], [rival])
  var ledger = Ledger(plant)
  expect ledger.start(plant.versions[0], 0ms)
  expect not ledger.start(plant.versions[1], 5ms)
  ledger.retire(0, 10ms)
  expect ledger.start(plant.versions[1], 10ms)
}
