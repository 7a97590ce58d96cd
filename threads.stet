// Runs a controller with a real thread for each task, on a simulated clock.
//
// One more thread has the coordinator. It hands out the releases of one instant, and moves the
// clock on only when all of them have returned, so a run's results don't depend on the threads'
// timing. This is a module of its own because only a trusted package may start threads.

pub module

import tasks { CancelReason, Limits, StopReport }
import ./coordinator { end_of_time }
import ./crew
import ./modechange { Controller, Coordinator, Cycle, Midway, Timeline, UnknownMode }
import ./reporter { Outbox, Reporter, Tray }
import ./workers { Mailboxes, Workers }

// How long each call of `report` may wait while halting. It's what the runtime allows a cleanup
// after a cancel.
const report_limit = 5s

// A request from outside the controller, such as an operator's.
pub data Request { at: Duration, mode: Text, midway: Midway = :redirect }

pub data OutsideRun { at: Duration }

pub OutsideRun is Shown {
  fn text(self) -> Text { "a request at {@at} is outside the run" }
}

pub data BadLimit { limit: Duration }

pub BadLimit is Shown {
  fn text(self) -> Text {
    "the limit for a safe write must be above zero, and not {@limit}"
  }
}

// Makes each request at its time, stops at `until`, and returns once the last cycles have ended and
// every output is safe. Call it from main's own task.
//
// A task's thread calls `new_state(task)` before the task's first release, and then `step` for each
// release. The state lasts for the whole run. The coordinator's thread calls
// `write(at, output, value)` when an output changes. `report` is called when a transition ends or
// the controller halts, and the run waits for it. If it's stuck, a cancel still makes the outputs
// safe, unless `write` needs the same pipe or lock, but this doesn't return until it does.
//
// If a step fails, any of those functions panics or the caller is canceled, every output is written
// safe at once, and this fails with the step's failure, a StopReport or a CancelReason. Those
// writes are made one at a time, and each has `safe_write_limit`, which must be above zero. The
// halted timeline lists each output whose write panicked or was late as `unconfirmed`. Each call of
// `report` then has 5s to wait. A call that mustn't be interrupted can use `tasks.uncanceled`.
//
// Careful: in a locked value's `edit self` method or an `atomic` block, a driver that spins isn't
// stopped, and a panic ends the process with no safe writes. README.md shows how to share state.
pub fn run<S: Owned, E: Copy>(
  plant: Controller,
  requests: [Request],
  until: Duration,
  new_state: concurrent fn(Str) -> S,
  step: concurrent fn(edit S, edit Cycle) fails E,
  write: concurrent fn(Duration, Str, Int),
  report: concurrent fn(Timeline),
  safe_write_limit: Duration = 5s,
) fails E | UnknownMode | OutsideRun | BadLimit | StopReport | CancelReason uses tasks {
  require until >= 0s

  if safe_write_limit <= 0s { fail BadLimit { limit: safe_write_limit } }
  for request in requests {
    _ = plant.mode_id(request.mode)
    if not 0s <= request.at < until { fail OutsideRun { at: request.at } }
  }

  workers = Workers(plant)
  reporter = Reporter()
  with Mailboxes = workers.new_mailboxes(), Watchdog = Watch {}, Outbox = Tray {} {
    crew.each(workers.count() + 1, core => {
      if core == 0 {
        fail_safe(plant, write, safe_write_limit, () => {
          conduct(plant, requests, until, workers, reporter, write, report, safe_write_limit)
        })

        workers.dismiss()
      } else if core == 1 {
        // No step runs during a report, so the reports needn't take a thread from the tasks.
        tasks.cancel_when(
          () => tasks.isolated(() => workers.serve(0, new_state, step)),
          () => reporter.serve(report),
        )
      } else {
        tasks.isolated(() => workers.serve(core - 1, new_state, step))
      }
    })
  }
}

// The last resort, for a panic in the coordinator's own code. If `f` is
// stopped, its state and timelines are lost, so this writes the safe values from the declaration.
fn fail_safe<E: Copy>(
  plant: Controller,
  write: concurrent fn(Duration, Str, Int),
  safe_write_limit: Duration,
  f: concurrent fn() fails E,
) fails E | StopReport {
  tasks.isolated(() => {
    f() catch fault {
      Watchdog.stand_down()  // It has halted by itself.
      fail fault
    }
  }) catch fault {
    at = Watchdog.watching() else fail fault
    for output in plant.outputs {
      _ = attempt_write(safe_write_limit, () => write(at, output.name, output.safe))
    }

    fail fault
  }
}

// This outlives a stop of the coordinator, and knows which instant that was working on.
locked port Watchdog = Watch { reach, stand_down, watching }

type Watch { at: Duration? = 0s }

fn Watch.reach(edit self, at: Duration) { @at = at }
fn Watch.stand_down(edit self) { @at = none }
fn Watch.watching(self) -> Duration? { @at }

// The coordinator's thread.
fn conduct(
  plant: Controller,
  requests: [Request],
  until: Duration,
  workers: Workers,
  reporter: Reporter,
  write: concurrent fn(Duration, Str, Int),
  report: concurrent fn(Timeline),
  safe_write_limit: Duration,
) {
  var lead = Coordinator(plant)
  {
    for request in requests.sorted_by(request => request.at) {
      run_until(edit lead, request.at, workers, reporter, write)
      lead.request(request.mode, request.midway)
    }

    run_until(edit lead, until, workers, reporter, write)
    lead.stop()
    run_until(edit lead, end_of_time, workers, reporter, write)
  } catch fault {
    // The first fault is the one to pass on.
    _ = halt(edit lead, reporter, write, report, safe_write_limit) catch _ {}
    fail fault
  }

  // A cycle may outlast the clock itself, and its outputs still have to end up safe.
  if lead.is_changing() { halt(edit lead, reporter, write, report, safe_write_limit) }
}

// Goes one instant at a time, so that each timeline is reported as soon as it's ready, and a fault
// is noticed at the instant that it happened.
fn run_until(
  edit lead: Coordinator,
  until: Duration,
  workers: Workers,
  reporter: Reporter,
  write: concurrent fn(Duration, Str, Int),
) {
  loop {
    instant = min(lead.next_instant() else until, until)
    next = min(instant + 1us, until)
    Watchdog.reach(instant)
    lead.drive(
      next,
      (releases, edit effects) => workers.dispatch(releases, edit effects),
      (at, output, value) => call_out(() => write(at, output, value)),
    )

    // After a fault, `halt` reports the timelines that are left, once the outputs are safe.
    fail_if_canceled()
    while lead.take_timeline() is some(ended) {
      reporter.hand_over(ended)
      fail_if_canceled()
    }

    lead.idle_until(next)
    if next == until { return }
  }
}

// Makes one call of `write` while running. A panic in it is a fault, and so is a cancel
// that may have cut it short: a valve mustn't open if the write that turns a pump off was lost.
fn call_out(f: concurrent fn()) fails StopReport | CancelReason {
  tasks.isolated(f)
  fail_if_canceled()
}

fn fail_if_canceled() fails CancelReason {
  if tasks.cancel_reason() is some(reason) { fail reason }
}

// A call that goes wrong doesn't keep the rest from being made. This fails only after the last.
fn halt(
  edit lead: Coordinator,
  reporter: Reporter,
  write: concurrent fn(Duration, Str, Int),
  report: concurrent fn(Timeline),
  safe_write_limit: Duration,
) fails StopReport | CancelReason {
  unreported = reporter.withdraw()
  var attempts = List<Attempt>(), unconfirmed = List<Text>()
  lead.halt((at, output, value) => {
    written = attempt_write(safe_write_limit, () => write(at, output, value))
    if written is not :done { unconfirmed.push(output) }
    attempts.push(written)
  })

  var timelines = lead.take_timelines()
  for edit ended in timelines {
    if ended.outcome is :halted { ended.unconfirmed = unconfirmed }
  }

  if unreported is some(ended) { timelines.insert(0, ended) }
  reporter.wait_until_clear()
  for ended in timelines {
    attempts.push(attempt(report_limit, Limits {}, () => report(ended)))
  }

  for one in attempts {
    match one {
      :done => {}
      :stopped(stop) => fail stop
      :timed_out => fail CancelReason.timed_out
    }
  }
}

type Attempt = done | stopped(StopReport) | timed_out

// Makes one safe write, which is `:done` only if it returned in time.
fn attempt_write(limit: Duration, f: concurrent fn()) -> Attempt {
  // A deadline only ends waits, so a driver that spins or retries has to be stopped. Processor time
  // is sampled, and a limit of under 50ms on it could stop a healthy one. `stop_after_cancel` would
  // stop a driver that had only waited inside `tasks.uncanceled`.
  attempt(limit, Limits { cpu: :total(max(limit, 50ms)) }, () => {
    f()

    // A driver that computes or won't be interrupted can be late with no wait cut short. Asking
    // makes `tasks.within` count that too.
    _ = tasks.is_canceled()
  })
}

// Makes one call while halting, with time of its own, so that a slow or stuck driver can't use up
// the others'. With `as_cleanup`, all the calls would share one limit.
fn attempt(time: Duration, limits: Limits, f: concurrent fn()) -> Attempt {
  // With any timeout but `forever`, the runtime stops a canceled task after 1,000 of these.
  tasks.uncanceled(forever, () => {
    ended = tasks.within(time, () => tasks.isolated(limits: limits, f)) catch stop {
      return if stop.reason is :cpu { :timed_out } else { :stopped(stop) }
    }

    if ended is :whole(_) { :done } else { :timed_out }
  })
}
