import ./coordinator { Coordinator }
import ./samples { abc, task }

// Its three newcomers start at different times, each for a different reason.
fn sample() -> Timeline {
  var lead = Coordinator(
    abc(
      [task("dose", 20ms, 2ms, ["valve"]), task("log", 50ms, 30ms)],
      [task("probe", 10ms, 1ms), task("rinse", 10ms, 2ms, ["valve"]), task("drain", 10ms, 5ms)],
    )
  )

  for mode in ["a", "b"] {
    lead.request(mode)
    lead.advance(105ms, (edit _cycle) => {}, (_, _, _) => {})
  }

  lead.take_timelines()[1]
}

test "a timeline that's cut down to one task doesn't give it another's wait" {
  var drain = sample()
  drain.events.retain(timed => timed.event == :started("drain"))
  expect "{drain}".contains("150ms  drain starts, waited 45ms for budget\n")
}

test "an event reads the same, whichever others are printed with it" (picks: List<u8>) {
  whole = sample()
  whole_text = "{whole}"
  events = picks.map(pick => whole.events[Int(pick) % whole.events.size])
  text = "{Timeline { ..whole, events }}"
  expect text.lines().all(line => whole_text.lines().has(line))
}

test "any timeline can be printed, with a line for each event" (any_one: Timeline) {
  expect "{any_one}".lines().size >= any_one.events.size + 3
}
