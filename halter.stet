// Makes the outputs safe after a fault under `threads.run`, whatever the drivers and the log do.
import tasks { CancelReason, Limits, StopReport }
import ./controller { Output }
import ./coordinator { Coordinator }
import ./reporter { Reporter }
import ./timeline { Timeline }

// How long each call of `report` may wait while halting. It's what the runtime allows a cleanup
// after a cancel.
const report_limit = 5s

pub data Halter { outputs: [Output], reporter: read Reporter, safe_write_limit: Duration }

// Writes every output safe, and then reports the timelines that are left. A call that goes wrong
// doesn't keep the rest from being made. This fails only after the last.
pub fn Halter.halt(
  self,
  edit lead: Coordinator,
  write: concurrent fn(Duration, Str, Int),
  report: concurrent fn(Timeline),
) fails StopReport | CancelReason {
  unreported = @reporter.withdraw()
  var attempts = List<Attempt>(), unconfirmed = List<Text>()
  lead.halt((at, output, value) => {
    written = @attempt_write(() => write(at, output, value))
    if written is not :done { unconfirmed.push(output) }
    attempts.push(written)
  })

  var timelines = lead.take_timelines()
  for edit ended in timelines {
    if ended.outcome is :halted { ended.unconfirmed = unconfirmed }
  }

  if unreported is some(ended) { timelines.insert(0, ended) }
  @reporter.wait_until_clear()
  for ended in timelines {
    attempts.push(attempt(report_limit, Limits {}, () => report(ended)))
  }

  for one in attempts {
    match one {
      :done => {}
      :stopped(stop) => fail stop
      :timed_out => fail CancelReason.timed_out
    }
  }
}

// The last resort, for a panic in the coordinator's own code. If `f` is stopped, its state and
// timelines are lost, so this writes the safe values from the declaration.
pub fn Halter.fail_safe<E: Copy>(
  self,
  write: concurrent fn(Duration, Str, Int),
  f: concurrent fn() fails E,
) fails E | StopReport {
  tasks.isolated(() => {
    f() catch fault {
      Watchdog.stand_down()  // It has halted by itself.
      fail fault
    }
  }) catch fault {
    at = Watchdog.watching() else fail fault
    for output in @outputs {
      _ = @attempt_write(() => write(at, output.name, output.safe))
    }

    fail fault
  }
}

// This outlives a stop of the coordinator, and knows which instant that was working on.
pub locked port Watchdog = Watch { reach, stand_down, watching }

pub data Watch { at: Duration? = 0s }

fn Watch.reach(edit self, at: Duration) { @at = at }
fn Watch.stand_down(edit self) { @at = none }
fn Watch.watching(self) -> Duration? { @at }

type Attempt = done | stopped(StopReport) | timed_out

// Makes one safe write, which is `:done` only if it returned in time.
fn Halter.attempt_write(self, f: concurrent fn()) -> Attempt {
  // A deadline only ends waits, so a driver that spins or retries has to be stopped. Processor time
  // is sampled, and a limit of under 50ms on it could stop a healthy one. `stop_after_cancel` would
  // stop a driver that had only waited inside `tasks.uncanceled`.
  attempt(@safe_write_limit, Limits { cpu: :total(max(@safe_write_limit, 50ms)) }, () => {
    f()

    // A driver that computes or won't be interrupted can be late with no wait cut short. Asking
    // makes `tasks.within` count that too.
    _ = tasks.is_canceled()
  })
}

// Makes one call while halting, with time of its own, so that a slow or stuck driver can't use up
// the others'. With `as_cleanup`, all the calls would share one limit.
fn attempt(time: Duration, limits: Limits, f: concurrent fn()) -> Attempt {
  // With any timeout but `forever`, the runtime stops a canceled task after 1,000 of these.
  tasks.uncanceled(forever, () => {
    ended = tasks.within(time, () => tasks.isolated(limits: limits, f)) catch stop {
      return if stop.reason is :cpu { :timed_out } else { :stopped(stop) }
    }

    if ended is :whole(_) { :done } else { :timed_out }
  })
}
