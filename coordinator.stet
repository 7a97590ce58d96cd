// Carries out plans on a simulated clock. This module decides everything, and has no threads.
//
// This file has the state, and the rules that always hold of it. To follow a request, start at
// coordinator/requests.stet, and to follow an instant, start at coordinator/instants.stet. Both
// lead to coordinator/transitions.stet.

part coordinator/requests, coordinator/transitions, coordinator/instants, coordinator/cycles
part coordinator/halt, coordinator/timelines, coordinator/terms, proofs/coordinator

import ./controller {
  Controller, Limit, Lineup, ModeId, OutputId, TaskId, UnknownMode, is_feasible,
}
import ./cycle { Cycle, Effects, Midway, Release, perform }
import ./last_mode { LastMode }
import ./ledger { Ledger, Run }
import ./order
import ./plan { Entry, Plan, Schedule, is_in_order_from, is_leaving, is_workable }
import ./publisher { Publisher }
import ./timeline { Event, Outcome, ReachedLimit, Stay, TimedEvent, Timeline }

// A Duration stops at its largest value, which is about 36,000 years.
internal const end_of_time = Duration.from_seconds(Int.max_value())

// One step of a route. A request makes a change for each mode on its way, and a change that has
// begun is a transition.
type Change {
  number: Int,
  target: ModeId?,
  at: Duration,
  midway: Midway = :redirect,
  limit_of: ModeId? = none,  // This is the mode whose time limit asked for it, if one did.
}

const at_rest = Change { number: 0, target: none, at: 0s }

type Transition {
  from: ModeId?,
  plan: Plan,
  exits_left: Size,
  events: List<TimedEvent> = [],
  after_stay: Stay? = none,
}

pub type Coordinator {
  pub readonly now: Duration = 0s,
  internal readonly plant: Frozen<Controller>,

  // Tasks and outputs.
  running: Ledger,
  cycle_ends: Heap<CycleEnd> = Heap(),  // There's one for each running task.
  publisher: Publisher,

  // Transitions.
  serving: Change = at_rest,  // This is the last change to have begun.
  transition: Transition? = none,
  entries: Deque<Entry> = Deque(),  // These are the newcomers that have yet to start, in order.

  // The order of modes, stays and time limits.
  queue: Deque<Change> = Deque(),
  last: LastMode? = none,                          // This outlasts a stop or a halt.
  time_up_at: Duration? = none,                    // This is when the current mode's time is up.
  began_at: ProofOnly<Duration> = proof_only(0s),  // This is when `serving` began.

  // Timelines.
  last_number: Int = 0,
  timelines: Deque<Timeline> = Deque(),
}
  // ---- The declaration ----
  // It never changes, and the ledger and the modes go by it.
  claim every method { identical(@plant, old @plant) }
  claim @running.is_for(@plant.value)
  claim if @serving.target is some(mode) { mode < @plant.modes.size }
  claim if @last is some(last) { last.id < @plant.modes.size }

  // ---- Tasks and outputs ----
  // The clock never passes the end of a cycle, so no release is left out or late.
  claim every slot in @running.runs {
    if slot is some(run) { @now <= run.cycle_end <= @now + run.version.period }
  }
  claim is_heap(@cycle_ends.items(), is_sooner)
    and lists_each_run(@cycle_ends.items(), @running.runs)
  // Only the clock or a fault starts, moves or ends a cycle. A request never does.
  claim every method except [advance, drive, tick, release, retire, start_next, halt] {
    identical(@running.runs, old @running.runs)
  }
  // No change to an output is forgotten before it's written.
  claim @publisher.follows(@running.outputs)

  // ---- Transitions ----
  // The clock never passes a planned start.
  claim is_in_order_from(@now, @entries.items())
  // What's left of the plan is right for what's running now, whatever was asked for midway.
  claim is_workable(@entries.items(), @plant.value, @running.runs, @plant.lineup(@serving.target))
  claim if @transition is some(current) {
    current.exits_left
      == @running.runs.count(slot => is_leaving(slot, @plant.lineup(@serving.target)))
  }
  // No caller ever finds a transition that's done but not completed, or a stay that hasn't started.
  claim every pub method except [drive] {
    if (old self).has_no_completion_due() { @has_no_completion_due() }
  }

  // ---- The order of modes ----
  // The last mode is the one that it's in or entering.
  claim if @serving.target is some(mode) { @last?.id == mode }
  // Each change in the queue may follow the one before it.
  claim is_in_order(@plant.value, @last?.id, @queue.items())
  // With no lists or stays, a redirect never waits.
  claim if @plant.has_no_lists_or_stays() {
    every change in @queue.items() { change.midway is :queue }
  }

  // ---- Stays ----
  // A stay only runs while the controller is settled in its mode.
  claim if @last is some(last) {
    last.stayed(@now) >= 0s
      and if last.progress is :since(start) {
        start >= 0s and @serving.target == last.id and @transition is none
      }
  }
  // A stay never grows by more than the time that passes.
  claim every method { @stayed() - (old self).stayed() <= @now - old @now }
  // The clock never passes the end of a stay that a change is waiting for.
  claim @now >= 0s and if @waiting_until() is some(end) { @now <= end }

  // ---- Time limits ----
  // Time counts from when the transition into a mode began. Without a mode and a limit, none does.
  claim if @serving.target is some(mode) and @plant.rules[mode].limit is some(limit) {
    @time_up_at == @began_at + limit.time
  } else {
    @time_up_at is none
  }
  // A mode never goes on past its limit.
  claim if @time_up_at is some(end) { @now <= end }
  // All that's left of a transition, and then the mode's whole stay, come before its time is up.
  claim if @time_up_at is some(end) and @last is some(last) and @least_stay() > 0s {
    (if last.progress is :since(start) { start + @least_stay() <= end })
      and (if @transition is not none { @now + @least_stay() <= end })
      and (every entry in @entries.items() { entry.at + @least_stay() <= end })
      and every slot in @running.runs {
        if slot is some(run) and not @plant.lineup(@serving.target).members.has(run.version.id) {
          run.cycle_end + @least_stay() <= end
        }
      }
  }

  // ---- Timelines ----
  // Only a halt gives a halted timeline, and only the caller takes one away.
  claim every method except [
    advance,
    halt,
    end_transition,
    add_timeline,
    take_timeline,
    take_timelines,
  ] { @halted_count() == (old self).halted_count() }

// Returns a coordinator at time 0, in no mode and with every output at its safe value.
pub fn Coordinator.new(take plant: Controller) -> Coordinator {
  claim identical(result.plant.value, old plant) and result.now == 0s and result.is_safe()
  claim result.has_no_completion_due()

  Coordinator {
    running: Ledger(plant),
    publisher: Publisher(plant.outputs.size),
    plant: Frozen.of(plant),
  }
}

// Returns the mode that it's in or entering, or none if it's stopped or stopping. A mode that's
// further along a route doesn't count until its own transition begins.
pub fn Coordinator.mode(self) -> Str? { @plant.mode_name(@serving.target) }

// A stay is no transition, so this is false while a change waits for one.
pub fn Coordinator.is_changing(self) -> Bool { @transition is not none }

// Returns none if there's no such output.
pub fn Coordinator.value(self, output: Str) -> Int? {
  @running.outputs[try @plant.output_ids.get(output)].value
}

// Returns none if no task owns an output of that name.
pub fn Coordinator.owner(self, output: Str) -> Str? {
  @plant.task_names[try @running.outputs[try @plant.output_ids.get(output)].owner]
}

// Returns the plan of one direct change to `mode` that began now, whatever the lists and stays say.
pub fn Coordinator.preview(self, mode: Str) -> Plan fails UnknownMode {
  claim never panics

  @schedule(@plant.mode_id(mode)).plan(@plant.value, @running)
}
