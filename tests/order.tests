// A line that must never go from cleaning to production without a full rinse.
import modechange { Coordinator, Mode, Stay }
import ../record { Record, Seen }
import ../rig { texts }
import ../threads { Request }
import ./pump_line {
  Fault, cleaning, cleaning_line, declare, into_cleaning, production, refusal, rinse,
  run_on_threads, spans,
}

const in_order: List<Mode> = [production, cleaning, rinse]

test "a list can't name an unknown mode" {
  modes = [production, Mode { ..cleaning, followed_by: ["rince"] }, rinse]
  expect declare(modes) fails :unknown_follower("cleaning", "rince")
  expect refusal(modes) == "mode cleaning lists rince, which isn't declared"
}

test "every mode has to be reachable from every other, whichever is declared first" {
  expect declare(in_order) succeeds

  trap = Mode { ..rinse, followed_by: ["cleaning"] }
  modes = each([production, cleaning, trap], [cleaning, trap, production])
  expect declare(modes) fails :unreachable("production", "cleaning")
  expect refusal(modes) == "mode production can't be reached from mode cleaning"
}

test "an empty list lets no other mode follow" {
  dead_end = Mode { ..rinse, followed_by: [] }
  expect declare([production, cleaning, dead_end]) fails :unreachable("production", "cleaning")
  expect declare([dead_end]) succeeds
}

test "of two routes that are as short, the one through the mode that was declared first is taken" {
  others = ["b", "c", "d"].map(name => Mode { name, tasks: [] })
  first = Mode { name: "a", tasks: [], followed_by: ["c", "b"] }
  var lead = Coordinator(declare([first] + others))
  lead.request("a")
  expect lead.route("d") == ["b", "d"]
}

test "a stay can't be negative" {
  modes = [production, cleaning, Mode { ..rinse, least_stay: -1ms }]
  expect declare(modes) fails :negative_stay("rinse")
  expect refusal(modes) == "mode rinse has a negative least stay"
}

const through_a_rinse = """
  transition 3: cleaning -> rinse
        70ms  requested
       160ms  leaves the queue, after cleaning has stayed 100ms
       160ms  watch carries on, every 10ms from 160ms
       160ms  flush retires
       160ms  water starts
       160ms  pump goes to water
       160ms  completed in 0s
  transition 4: rinse -> production
        70ms  requested
       210ms  leaves the queue, after rinse has stayed 50ms
       210ms  watch carries on, every 10ms from 210ms
       220ms  water retires
       220ms  fill starts, waited 10ms for water to retire
       220ms  pump goes to fill
       220ms  completed in 10ms
  """

test "production comes after a full cleaning and a full rinse" {
  var line = cleaning_line(in_order)
  line.run_until(70ms)
  expect line.lead.route("production") == ["rinse", "production"]
  expect line.lead.route("cleaning").is_empty()
  expect line.lead.request("production") == 4
  expect line.lead.mode() == "cleaning" and not line.lead.is_changing()

  line.run_until(300ms)
  expect texts(line.timelines()[2..]) == through_a_rinse
  expect line.times("watch") == List.filled_by(30, i => 10 * i)
  expect line.times("flush").last() == 135
  expect line.timelines().map(one => one.after_stay)
    == [none, none, Stay { mode: "cleaning", time: 100ms }, Stay { mode: "rinse", time: 50ms }]
}

test "a mode that has a stay can't be left midway" {
  var line = cleaning_line(in_order)
  line.request_at(50ms, "production")
  line.run_until(300ms)
  expect line.timelines()[1].outcome is :completed and line.timelines()[1].ended_at == 60ms
  expect texts(line.timelines()[2..]) == through_a_rinse.replace(" 70ms  req", " 50ms  req")
}

test "repeating a redirect during a stay changes nothing" {
  var line = cleaning_line(in_order)
  for at in [70ms, 80ms, 160ms, 170ms] { expect line.request_at(at, "production") == 4 }
  line.run_until(300ms)
  expect texts(line.timelines()[2..]) == through_a_rinse
}

test "turning back drops the route, and doesn't start the stay again" {
  var line = cleaning_line(in_order)
  line.request_at(70ms, "production")
  expect line.request_at(80ms, "cleaning") == 2
  expect line.request_at(90ms, "rinse") == 5
  line.run_until(300ms)
  expect spans(line.timelines()) == [
    (3, "rinse", :dropped, 80, 80),
    (4, "production", :dropped, 80, 80),
    (5, "rinse", :completed, 160, 160),
  ]
}

test "a dropped change goes from the current mode, and not from the one before it on its route" {
  var line = cleaning_line(in_order)
  line.request_at(70ms, "production")
  line.request_at(80ms, "cleaning")
  expect texts(line.timelines()[2..]) == """
    transition 3: cleaning -> rinse
          70ms  requested
          80ms  dropped from the queue
    transition 4: cleaning -> production
          70ms  requested
          80ms  dropped from the queue
    """
}

test "a rinse that's queued after production goes through a full cleaning" {
  var line = cleaning_line(in_order)
  line.request_at(70ms, "production")
  line.run_until(80ms)
  expect line.lead.request("rinse", :queue) == 6
  line.run_until(400ms)
  expect spans(line.timelines())[2..]
    == [(5, "cleaning", :completed, 220, 240), (6, "rinse", :completed, 340, 340)]
  expect line.timelines()[4].after_stay is none
}

test "every outside request at the end of a stay comes before the waiting change" {
  var line = cleaning_line(in_order)
  line.request_at(70ms, "rinse")
  line.run_until(160ms)
  expect line.lead.request("production", :queue) == 4
  expect line.lead.request("cleaning") == 2
  line.run_until(300ms)
  expect spans(line.timelines())
    == [(3, "rinse", :dropped, 160, 160), (4, "production", :dropped, 160, 160)]
}

test "a preview and a worst case are of one direct change" {
  var line = cleaning_line(in_order)
  line.run_until(70ms)
  expect line.lead.preview("production").newcomers.map(new => (new.task, new.starts_at))
    == [("fill", 85ms)]
  expect modechange.worst_case(declare(in_order), "cleaning", "production").ends_at() == 25ms
}

test "a stop doesn't wait for a stay, and the rinse that it cut short is done again" {
  var line = cleaning_line(in_order)
  line.request_at(70ms, "production")
  line.stop_at(180ms)
  expect line.request_at(300ms, "production") == 7
  line.run_until(400ms)
  expect spans(line.timelines())[1..] == [
    (4, "production", :dropped, 180, 180),
    (5, "", :completed, 180, 190),
    (6, "rinse", :completed, 300, 300),
    (7, "production", :completed, 350, 360),
  ]

  expect line.timelines()[4..].map(one => "{"{one}".lines()[0]}") == [
    "transition 5: rinse -> (stopped)",
    "transition 6: (stopped) -> rinse",
    "transition 7: rinse -> production",
  ]

  expect line.times("fill").first_where(ms => ms >= 300) == 360
}

test "a stay counts if it was served by the very time of the stop" {
  (stop, route, begins, fills) = each(
    (160ms, "rinse production", "300 350", 360),
    (159ms, "cleaning rinse production", "300 400 450", 460),
  )

  var line = cleaning_line(in_order)
  line.stop_at(stop)
  line.run_until(300ms)
  expect line.lead.route("production").join(" ") == route
  line.lead.request("production")
  line.run_until(500ms)
  expect spans(line.timelines())[1..].map(span => "{span.3}").join(" ") == begins
  expect line.times("fill").first_where(ms => ms >= 300) == fills
}

test "entering the last mode again starts a whole new stay" {
  var line = cleaning_line(in_order)
  line.stop_at(200ms)
  expect line.request_at(300ms, "cleaning") == 4
  line.request_at(310ms, "rinse")
  line.run_until(500ms)
  expect spans(line.timelines())[1..]
    == [(4, "cleaning", :completed, 300, 300), (5, "rinse", :completed, 400, 400)]
}

test "a halt in a stay gets its own timeline, after the dropped ones" {
  var line = cleaning_line(in_order)
  line.request_at(70ms, "production")
  expect line.advance(1s, (edit cycle) => if cycle.task == "watch" and cycle.at == 100ms {
    fail Fault {}
  }) fails Fault {}

  expect line.request_at(300ms, "production") == 8
  expect spans(line.timelines()) == [
    (3, "rinse", :dropped, 100, 100),
    (4, "production", :dropped, 100, 100),
    (5, "", :halted, 100, 100),
  ]
  expect "{line.timelines()[4]}".starts_with("transition 5: cleaning -> (stopped)\n")

  line.run_until(500ms)
  expect line.timelines()[5..].map(one => one.to else "") == ["cleaning", "rinse", "production"]
  expect line.times("fill").first_where(ms => ms >= 300) == 460
}

test "a stay that outlasts the clock is never served" {
  longest = Duration.from_seconds(Int.max_value())
  var lead = Coordinator(declare([
    Mode { name: "soak", tasks: [], least_stay: longest },
    Mode { name: "drain", tasks: [] },
  ]))

  lead.advance(1ms, (edit _cycle) => {}, (_, _, _) => {})
  lead.request("soak")
  lead.request("drain")
  lead.advance(longest, (edit _cycle) => {}, (_, _, _) => {})
  lead.request("soak")
  lead.request("drain")
  expect lead.mode() == "soak"
}

with Seen = Record {}

// Production is asked for at 70ms, either from outside or by a task that polls a switch.
fn run_to_production(until: Duration, is_polled: Bool) {
  var requests = into_cleaning
  if not is_polled { requests.push(Request { at: 70ms, mode: "production" }) }
  simulate(only: [], () => run_on_threads(declare(in_order), requests, until, (edit cycle) => {
    if is_polled and cycle.at >= 70ms { cycle.request("production") }
  }))
}

test "the timelines are the same on threads, even if the tasks poll a switch" {
  run_to_production(300ms, each(false, true))
  expect Seen.reported().size == 5 and texts(Seen.reported()[2..4]) == through_a_rinse
}

test "the end of a run doesn't wait for a stay, even one that ends just then" {
  (until, ends) = each((100ms, 110), (160ms, 160))
  run_to_production(until, false)
  expect Seen.reported()[2..].map(one => (one.number, one.outcome, one.ended_at.ms()))
    == [(3, :dropped, until.ms()), (4, :dropped, until.ms()), (5, :completed, ends)]
}
