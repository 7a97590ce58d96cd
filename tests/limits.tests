// A line that must not go on cleaning all night.
import modechange { Midway, Mode, ReachedLimit, Task, TimeLimit }
import ../record { Record, Seen }
import ../rig { texts }
import ./pump_line {
  Fault, cleaning, cleaning_line, declare, limited, production, refusal, rinse, run_on_threads,
  spans, stopped_line, timed_cleaning, timed_rinse,
}

const with_limits: List<Mode> = [production, timed_cleaning, timed_rinse]

// The three modes, with another limit on cleaning.
fn cleaning_for(time: Duration, then: Str = "rinse") -> List<Mode> {
  [production, limited(cleaning, time, then), timed_rinse]
}

// The three modes, with other limits on both cleaning and rinse.
fn limited_to(cleaning_time: Duration, rinse_time: Duration) -> List<Mode> {
  [production, limited(cleaning, cleaning_time, "rinse"), limited(rinse, rinse_time, "production")]
}

fn without_stays(modes: [Mode]) -> List<Mode> { modes.map(mode => Mode { ..mode, least_stay: 0s }) }

test "a limit has to be above zero" {
  modes = cleaning_for(each(0ms, -1ms))
  expect declare(modes) fails :bad_time_limit("cleaning")
  expect refusal(modes) == "mode cleaning has a time limit that isn't above zero"
  expect declare(without_stays(cleaning_for(1us))) succeeds
}

test "a limit can't name an unknown mode" {
  modes = cleaning_for(200ms, "rince")
  expect declare(modes) fails :limit_to_unknown("cleaning", "rince")
  expect refusal(modes) == "mode cleaning moves on to rince, which isn't declared"
}

test "a limit can't name its own mode" {
  modes = cleaning_for(200ms, "cleaning")
  expect declare(modes) fails :limit_to_itself("cleaning")
  expect refusal(modes) == "mode cleaning moves on to itself"
}

test "a limit doesn't make a mode reachable" {
  trap = Mode { ..timed_rinse, followed_by: ["cleaning"] }
  expect declare([production, timed_cleaning, trap]) fails :unreachable("production", "cleaning")
}

const log = Task { name: "log", period: 60s, cost: 1ms }

fn logging(mode: Mode) -> Mode { Mode { ..mode, tasks: mode.tasks + [log] } }

test "a limit is refused if another mode's slow task could keep its stay from ending in time" {
  expect refusal([logging(production), timed_cleaning, timed_rinse])
    == "mode cleaning needs a time limit of at least 60.1s, to wait for log to retire and then stay"
}

test "the refusal names the first such mode, the slowest task and the least limit that would do" {
  expect declare([logging(production), timed_cleaning, timed_rinse]) fails :limit_too_short(
    "cleaning",
    "log",
    60.1s,
  )
  expect declare([logging(production)] + cleaning_for(60.1s)[1..]) fails :limit_too_short(
    "rinse",
    "log",
    60.05s,
  )
  expect declare(limited_to(129ms, 75ms)) fails :limit_too_short("cleaning", "water", 130ms)
  expect declare(limited_to(130ms, 74ms)) fails :limit_too_short("rinse", "flush", 75ms)
}

// A mode with a stay of 100ms and a limit of `time`, after other modes that have these tasks.
fn soaking(own: [Task], time: Duration, others: [List<Task>]) -> List<Mode> {
  List.filled_by(others.size, i => Mode { name: "m{i}", tasks: others[i] }) + [
    Mode {
      name: "soak",
      tasks: own,
      least_stay: 100ms,
      time_limit: TimeLimit { time, then: "m0" },
    },
  ]
}

test "a task with the same name isn't shared unless it's declared alike" {
  other = each(Task { ..log, cost: 2ms }, Task { ..log, outputs: ["pump"] })
  expect declare(soaking([log], 1s, [[other]])) fails :limit_too_short("soak", "log", 60.1s)
}

test "in a tie, the refusal names the task that was first declared with that period" {
  tally = Task { ..log, name: "tally" }
  expect declare(soaking([], 1s, [
    [Task { ..log, period: 1s }, tally],
    [log],
  ])) fails :limit_too_short("soak", "tally", 60.1s)
}

test "if a mode shares every task, its limit still has to cover its stay" {
  modes = soaking([log], 100ms - 1us, [[log], []])
  expect declare(modes) fails :limit_too_short("soak", none, 100ms)
  expect refusal(modes) == "mode soak needs a time limit of at least 100ms, to stay"
  expect declare(soaking([log], 100ms, [[log], []])) succeeds
}

test "only a limit that's never reached allows for a task that outlasts the clock" {
  longest = Duration.from_seconds(Int.max_value())
  endless: List<Task> = [Task { ..log, period: longest }]
  expect declare(soaking([], longest - 1us, [endless])) fails :limit_too_short(
    "soak",
    "log",
    longest,
  )
  expect declare(soaking([], longest, [endless])) succeeds
}

test "a later mode's other faults are refused before a limit that's too short" {
  early = cleaning_for(1ms)[..2]
  expect declare(early + [limited(rinse, 1s, "rinse")]) fails :limit_to_itself("rinse")
  expect declare(early + [Mode { ..timed_rinse, followed_by: [] }]) fails :unreachable(_, _)
}

const by_itself = """
  transition 3: cleaning -> rinse
       245ms  requested, as cleaning reached its limit of 200ms
       245ms  watch carries on, every 10ms from 250ms
       260ms  flush retires
       260ms  water starts, waited 15ms for flush to retire
       260ms  pump goes to water
       260ms  completed in 15ms
  transition 4: rinse -> production
       345ms  requested, as rinse reached its limit of 100ms
       345ms  watch carries on, every 10ms from 350ms
       350ms  water retires
       350ms  fill starts, waited 5ms for water to retire
       350ms  pump goes to fill
       350ms  completed in 5ms
  """

test "the line gets back to production with no request" {
  var line = cleaning_line(with_limits)
  line.run_until(901ms)
  expect texts(line.timelines()[2..]) == by_itself
  expect line.times("watch") == List.filled_by(91, i => 10 * i)
  expect line.lead.mode() == "production" and line.times("fill").last() == 890
  expect line.timelines().map(one => one.reached_limit) == [
    none,
    none,
    ReachedLimit { mode: "cleaning", time: 200ms },
    ReachedLimit { mode: "rinse", time: 100ms },
  ]
}

test "asking for the mode again doesn't start its time again" {
  midway = each(Midway.all)
  var line = cleaning_line(with_limits)
  for at in [50ms, 200ms, 245ms] { expect line.request_at(at, "cleaning", midway) == 2 }
  line.run_until(900ms)
  expect texts(line.timelines()[2..]) == by_itself
}

test "a limit no longer applies once its mode has been left" {
  var line = cleaning_line(with_limits)
  line.request_at(180ms, "rinse")
  line.run_until(900ms)
  expect spans(line.timelines())
    == [(3, "rinse", :completed, 180, 185), (4, "production", :completed, 280, 305)]
  expect "{line.timelines()[2]}".contains("180ms  requested\n")
  expect line.timelines()[3].reached_limit == ReachedLimit { mode: "rinse", time: 100ms }
  expect line.times("fill").first_where(ms => ms > 45) == 305
}

test "an outside request comes before a limit at the same instant" {
  var line = cleaning_line(with_limits)
  expect line.request_at(245ms, "rinse", each(Midway.all)) == 3
  line.run_until(900ms)
  expect texts(line.timelines()[2..])
    == by_itself.replace(", as cleaning reached its limit of 200ms", "")
}

test "a limit comes before the releases at the same instant" {
  var line = cleaning_line(cleaning_for(190ms))
  line.run_until(236ms)
  expect spans(line.timelines()) == [(3, "rinse", :completed, 235, 235)]
  expect line.times("flush").last() == 210 and line.times("water") == [235]
}

test "a limit doesn't undo a stop, and starts afresh when its mode is entered again" {
  var line = cleaning_line(with_limits)
  line.stop_at(200ms)
  expect line.request_at(500ms, "cleaning") == 4
  expect line.releases.all(release => release.1 < 200)

  line.run_until(900ms)
  expect spans(line.timelines()) == [
    (3, "", :completed, 200, 210),
    (4, "cleaning", :completed, 500, 500),
    (5, "rinse", :completed, 700, 700),
    (6, "production", :completed, 800, 820),
  ]

  expect line.times("fill").first_where(ms => ms > 45) == 820
}

test "a limit doesn't undo a halt" {
  var line = cleaning_line(with_limits)
  expect line.advance(1s, (edit cycle) => if cycle.task == "watch" and cycle.at == 200ms {
    fail Fault {}
  }) fails Fault {}

  line.releases.clear()
  line.run_until(900ms)
  expect line.releases.is_empty() and spans(line.timelines()) == [(3, "", :halted, 200, 200)]
}

test "a limit supersedes the transition into its mode, and drops the queue" {
  var line = cleaning_line([
    Mode { name: "production", tasks: production.tasks },
    Mode {
      name: "cleaning",
      tasks: cleaning.tasks,
      time_limit: TimeLimit { time: 10ms, then: "production" },
    },
    Mode { name: "rinse", tasks: rinse.tasks },
  ])

  expect line.request_at(50ms, "rinse", :queue) == 3
  line.run_until(100ms)
  expect line.timelines()[1..].map(one => (one.number, one.outcome, one.ended_at.ms()))
    == [(3, :dropped, 55), (2, :superseded(4), 55), (4, :completed, 55)]
  expect "{line.timelines()[3]}".starts_with("transition 4: cleaning -> production\n")
  expect line.times("flush").is_empty() and line.times("fill") == [0, 20, 40, 60, 80]
}

test "modes with no tasks move on too, and a limit that outlasts the clock is never reached" {
  longest = Duration.from_seconds(Int.max_value())
  var line = stopped_line([
    Mode { name: "soak", tasks: [], time_limit: TimeLimit { time: 1us, then: "drain" } },
    Mode { name: "drain", tasks: [], time_limit: TimeLimit { time: longest, then: "soak" } },
  ])

  line.request_at(0ms, "soak")
  line.run_until(longest)
  expect line.timelines().map(one => one.ended_at) == [0s, 1us] and line.lead.mode() == "drain"
}

test "a limit is no way around the rinse" {
  var line = cleaning_line(cleaning_for(200ms, "production"))
  line.run_until(900ms)
  expect spans(line.timelines())
    == [(3, "rinse", :completed, 245, 260), (4, "production", :completed, 310, 320)]
  expect line.timelines()[2..]
    .all(one => one.reached_limit == ReachedLimit { mode: "cleaning", time: 200ms })
}

test "asking for the current mode drops the rest of a limit's route" {
  var line = cleaning_line([production, limited(cleaning, 200ms, "production"), rinse])
  expect line.request_at(270ms, "rinse") == 3
  line.run_until(900ms)
  expect line.lead.mode() == "rinse"
  expect texts(line.timelines().last_items(1)) == """
    transition 4: rinse -> production
         245ms  requested, as cleaning reached its limit of 200ms
         270ms  dropped from the queue
    """
}

test "a mode on a limit's route drives its outputs, even though nobody named it" {
  var line = cleaning_line([
    Mode { ..production, followed_by: none },
    limited(Mode { ..cleaning, followed_by: ["production"] }, 200ms, "idle"),
    Mode { name: "idle", tasks: [] },
  ])

  line.run_until(900ms)
  expect line.writes == ["0s pump=0", "0s pump=60", "60ms pump=90", "260ms pump=60", "280ms pump=0"]
  expect spans(line.timelines())[1..] == [(4, "idle", :completed, 260, 280)]
  expect "{line.timelines()[3]}".lines()[..3] == [
    "transition 4: production -> idle",
    "     245ms  requested, as cleaning reached its limit of 200ms",
    "     260ms  leaves the queue",
  ]
}

test "a slow task that every mode shares doesn't hold up a limit" {
  var line = cleaning_line(with_limits.map(logging))
  line.run_until(300ms)
  expect spans(line.timelines()) == [(3, "rinse", :completed, 245, 260)]
  expect "{line.timelines()[2]}".contains("260ms  flush retires\n")
}

test "nor does one that isn't shared, if there are no stays" {
  var line = cleaning_line(without_stays([logging(production), timed_cleaning, timed_rinse]))
  line.run_until(300ms)
  expect line.timelines()[1].outcome == :superseded(3) and line.timelines()[1].ended_at == 245ms
  expect line.times("flush").last() == 235 and line.times("water").first() == 260
}

test "the shortest limits that are accepted are kept to the instant" {
  var line = cleaning_line(limited_to(130ms, 75ms))
  line.run_until(900ms)
  expect spans(line.timelines())
    == [(3, "rinse", :completed, 175, 185), (4, "production", :completed, 250, 275)]
  expect line.times("water").first() == 185 and line.times("fill").first_where(ms => ms > 45) == 275
}

test "a limit that's up just as a stay ends drops the change that was waiting" {
  // Cleaning is requested just after water's release at 60ms, so it waits for a whole period.
  var line = stopped_line(cleaning_for(130ms))
  line.request_at(0ms, "rinse")
  line.run_until(60ms)
  line.advance(1ms, (edit cycle) => cycle.request("cleaning"))
  line.request_at(70ms, "rinse")
  line.run_until(220ms)
  expect line.timelines()[1].plan.begins_at == 60ms and line.timelines()[1].ended_at == 90ms
  expect spans(line.timelines())
    == [(3, "rinse", :dropped, 190, 190), (4, "rinse", :completed, 190, 190)]
  expect line.timelines()[3].after_stay is none
}

with Seen = Record {}

test "the timelines are the same on threads" {
  simulate(only: [], () => run_on_threads(declare(with_limits), until: 900ms))
  expect Seen.reported().size == 5 and texts(Seen.reported()[2..4]) == by_itself
  expect "{Seen.reported()[4]}".starts_with("transition 5: production -> (stopped)\n")
}

test "the end of a run comes before a limit at the same instant" {
  simulate(only: [], () => run_on_threads(declare(with_limits), until: 245ms))
  expect spans(Seen.reported()) == [(3, "", :completed, 245, 260)]
  expect Seen.reported()[2].from == "cleaning"
  expect Seen.reported().all(one => not "{one}".contains("water"))
}
