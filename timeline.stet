// The record of one transition, or of a halt that came when none was under way.
import ./plan { Newcomer, Plan }

pub type Event =
  | retired(task: Text)
  | started(task: Text)
  | acquired(output: Text, task: Text)
  | held_safe(output: Text)  // Its owner retired, and no newcomer was ready to take over.

pub data TimedEvent { at: Duration, event: Event }

pub type Outcome =
  | completed
  | superseded(successor: Int)  // The transition with that number took over midway.
  | dropped                     // It was still queued at a redirect or a fault, so it never began.
  | halted                      // A fault ended every task.

// A mode and the least stay that it declares.
pub data Stay { mode: Text, time: Duration }

// A mode and the time limit that it declares.
pub data ReachedLimit { mode: Text, time: Duration }

// Transitions are numbered from 1. `from` is the mode that the controller was in or on its way to,
// and a mode of none means stopped. `plan` is what was meant to happen, and `events` is what did.
// If the change waited in the queue until a stay was served, that's `after_stay`. If it was a
// time limit that asked for the change, that's `reached_limit`.
//
// If it was halted under `threads.run`, `unconfirmed` has the outputs whose safe write panicked or
// didn't return in time, in the order that they were declared. Otherwise it's empty.
pub data Timeline {
  number: Int,
  from: Text?,
  to: Text?,
  requested_at: Duration,
  ended_at: Duration,
  outcome: Outcome,
  plan: Plan,
  events: List<TimedEvent>,
  unconfirmed: List<Text> = [],
  after_stay: Stay? = none,
  reached_limit: ReachedLimit? = none,
}

pub Timeline is Shown {
  fn text(self) -> Text {
    var out = "transition {@number}: {@from else "(stopped)"} -> {@to else "(stopped)"}"
    add_line(edit out, @requested_at, "requested")
    if @reached_limit is some(limit) {
      out.add(", as {limit.mode} reached its limit of {limit.time}")
    }

    if @plan.begins_at > @requested_at and @outcome is not :dropped {
      add_line(edit out, @plan.begins_at, "leaves the queue")
      if @after_stay is some(stay) { out.add(", after {stay.mode} has stayed {stay.time}") }
    }

    for kept in @plan.continuing {
      add_line(
        edit out,
        @plan.begins_at,
        "{kept.task} carries on, every {kept.period} from {kept.next_release}",
      )
    }

    newcomers = Map.of(@plan.newcomers, newcomer => (newcomer.task, newcomer))
    for timed in @events {
      add_line(edit out, timed.at, describe(timed.event))
      if timed.event is :started(task) and newcomers.get(task) is some(newcomer) {
        add_waits(edit out, newcomer, @plan.begins_at)
      }
    }

    add_line(edit out, @ended_at, match @outcome {
      :completed => "completed in {@ended_at - @plan.begins_at}"
      :superseded(successor) => "superseded by transition {successor}"
      :dropped => "dropped from the queue"
      :halted if @unconfirmed.is_empty() => "halted, with every output safe"
      :halted => "halted, not confirmed safe: {@unconfirmed.join(", ")}"
    })

    out
  }
}

fn add_line(edit out: Text, at: Duration, words: Str) {
  out.add("\n{"{at}".pad_start(10)}  {words}")
}

fn describe(event: Event) -> Text {
  match event {
    :retired(task) => "{task} retires"
    :started(task) => "{task} starts"
    :acquired(output, task) => "{output} goes to {task}"
    :held_safe(output) => "{output} is held safe"
  }
}

fn add_waits(edit out: Text, newcomer: Newcomer, begins_at: Duration) {
  if newcomer.waits_for is some(task) and newcomer.ready_at > begins_at {
    out.add(", waited {newcomer.ready_at - begins_at} for {task} to retire")
  }

  if newcomer.starts_at > newcomer.ready_at {
    out.add(", waited {newcomer.starts_at - newcomer.ready_at} for budget")
  }
}
