import system

locked type Screen { lines: List<Text> = [] }

Screen is Console {
  fn print(edit self, line: Str) { @lines.push(line) }
  fn line(edit self, line: LogLine) { @lines.push("{line}") }
}

test "the pump rests between filling and flushing, and the heater is handed straight over"
    with Console = Screen {}, Log = system.FakeLog.new() {
  expect main() == 0
  expect Console.lines.filter(line => line.contains("] pump")) == [
    "[0s] pump = 0", "[80ms] pump = 60", "[160ms] pump = 0", "[165ms] pump = 60",
    "[305ms] pump = 0", "[320ms] pump = 90", "[495ms] pump = 0",
  ]

  expect Console.lines.filter(line => line.contains("] heater"))[1..3]
    == ["[0s] heater = 100", "[120ms] heater = 35"]
}
