// Runs a controller with a real thread for each task, on a simulated clock.
//
// One more thread has the coordinator. It hands out the releases of one instant, and moves the
// clock on only when all of them have returned, so a run's results don't depend on the threads'
// timing. This is a module of its own because only a trusted package may start threads.
//
// The tasks' threads are in workers.stet, and what follows a fault is in halter.stet.

pub module

import tasks { CancelReason, StopReport }
import ./coordinator { end_of_time }
import ./crew
import ./halter { Halter, Watch, Watchdog }
import ./modechange { Controller, Coordinator, Cycle, Midway, Timeline, UnknownMode }
import ./reporter { Outbox, Reporter, Tray }
import ./workers { Mailboxes, Workers }

// A request from outside the controller, such as an operator's.
pub data Request { at: Duration, mode: Text, midway: Midway = :redirect }

pub data OutsideRun { at: Duration }

pub OutsideRun is Shown {
  fn text(self) -> Text { "a request at {@at} is outside the run" }
}

pub data BadLimit { limit: Duration }

pub BadLimit is Shown {
  fn text(self) -> Text {
    "the limit for a safe write must be above zero, and not {@limit}"
  }
}

// Makes each request at its time, stops at `until`, and returns once the last cycles have ended and
// every output is safe. Call it from main's own task.
//
// A task's thread calls `new_state(task)` before the task's first release, and then `step` for each
// release. The state lasts for the whole run. The coordinator's thread calls
// `write(at, output, value)` when an output changes. `report` is called when a transition ends or
// the controller halts, and the run waits for it. If it's stuck, a cancel still makes the outputs
// safe, unless `write` needs the same pipe or lock, but this doesn't return until it does.
//
// If a step fails, any of those functions panics or the caller is canceled, every output is written
// safe at once, and this fails with the step's failure, a StopReport or a CancelReason. Those
// writes are made one at a time, and each has `safe_write_limit`, which must be above zero. The
// halted timeline lists each output whose write panicked or was late as `unconfirmed`. Each call of
// `report` then has 5s to wait. A call that mustn't be interrupted can use `tasks.uncanceled`.
//
// Careful: in a locked value's `edit self` method or an `atomic` block, a driver that spins isn't
// stopped, and a panic ends the process with no safe writes. README.md shows how to share state.
pub fn run<S: Owned, E: Copy>(
  plant: Controller,
  requests: [Request],
  until: Duration,
  new_state: concurrent fn(Str) -> S,
  step: concurrent fn(edit S, edit Cycle) fails E,
  write: concurrent fn(Duration, Str, Int),
  report: concurrent fn(Timeline),
  safe_write_limit: Duration = 5s,
) fails E | UnknownMode | OutsideRun | BadLimit | StopReport | CancelReason uses tasks {
  require until >= 0s

  if safe_write_limit <= 0s { fail BadLimit { limit: safe_write_limit } }
  for request in requests {
    _ = plant.mode_id(request.mode)
    if not 0s <= request.at < until { fail OutsideRun { at: request.at } }
  }

  (workers, reporter) = (Workers(plant), Reporter())
  halter = Halter { outputs: plant.outputs, reporter, safe_write_limit }
  conductor = Conductor { plant, workers, reporter, halter }
  jobs = jobs_for(workers)
  with Mailboxes = workers.new_mailboxes(), Watchdog = Watch {}, Outbox = Tray {} {
    // If a step fails, `crew.each` cancels the conductor's wait for it, which halts the rest.
    crew.each(jobs.size, core => match jobs[core] {
      :conduct => {
        halter.fail_safe(write, () => conductor.conduct(requests, until, write, report))
        workers.dismiss()
      }
      :work(thread) => tasks.isolated(() => workers.serve(thread, new_state, step))
      :work_and_report(thread) => tasks.cancel_when(
        () => tasks.isolated(() => workers.serve(thread, new_state, step)),
        () => reporter.serve(report),
      )
    })
  }
}

// What one thread does for the whole of a run.
type Job = conduct | work(thread: Size) | work_and_report(thread: Size)

// No step runs during a report, so the reports needn't take a thread from the tasks.
fn jobs_for(workers: Workers) -> List<Job> {
  var jobs: List<Job> = [:conduct, :work_and_report(0)]
  for thread in 1..workers.count() { jobs.push(:work(thread)) }
  jobs
}

// What the coordinator's thread works with. A closure can't be kept in a field, so `write` and
// `report` go to the methods that call them.
type Conductor {
  plant: read Controller,
  workers: read Workers,
  reporter: read Reporter,
  halter: Halter,
}

fn Conductor.conduct(
  self,
  requests: [Request],
  until: Duration,
  write: concurrent fn(Duration, Str, Int),
  report: concurrent fn(Timeline),
) {
  var lead = Coordinator(@plant)
  {
    for request in requests.sorted_by(request => request.at) {
      @run_until(edit lead, request.at, write)
      lead.request(request.mode, request.midway)
    }

    @run_until(edit lead, until, write)
    lead.stop()
    @run_until(edit lead, end_of_time, write)
  } catch fault {
    // The first fault is the one to pass on.
    _ = @halter.halt(edit lead, write, report) catch _ {}
    fail fault
  }

  // A cycle may outlast the clock itself, and its outputs still have to end up safe.
  if lead.is_changing() { @halter.halt(edit lead, write, report) }
}

// Goes one instant at a time, so that a fault is noticed at the instant that it happened. Timelines
// are reported after each instant's steps and writes. So one that ended at an outside request,
// before this call, waits for the next instant's steps, or for `until` if that comes first.
fn Conductor.run_until(
  self,
  edit lead: Coordinator,
  until: Duration,
  write: concurrent fn(Duration, Str, Int),
) {
  loop {
    instant = min(lead.next_instant() else until, until)
    next = min(instant + 1us, until)
    Watchdog.reach(instant)
    lead.drive(
      next,
      (releases, edit effects) => @workers.dispatch(releases, edit effects),
      (at, output, value) => call_out(() => write(at, output, value)),
    )

    // After a fault, the halter reports the timelines that are left, once the outputs are safe.
    fail_if_canceled()
    while lead.take_timeline() is some(ended) {
      @reporter.hand_over(ended)
      fail_if_canceled()
    }

    lead.idle_until(next)
    if next == until { return }
  }
}

// Makes one call of `write` while running. A panic in it is a fault, and so is a cancel
// that may have cut it short: a valve mustn't open if the write that turns a pump off was lost.
fn call_out(f: concurrent fn()) fails StopReport | CancelReason {
  tasks.isolated(f)
  fail_if_canceled()
}

fn fail_if_canceled() fails CancelReason {
  if tasks.cancel_reason() is some(reason) { fail reason }
}
