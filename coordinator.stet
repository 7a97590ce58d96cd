// Carries out plans on a simulated clock. This module decides everything, and has no threads.

part proofs/coordinator

import ./controller { Controller, Lineup, ModeId, OutputId, TaskId, UnknownMode, is_feasible }
import ./cycle { Cycle, Effects, Midway, Release, perform }
import ./last_mode { LastMode }
import ./ledger { Ledger, Run }
import ./plan { Entry, Plan, Schedule, is_in_order_from, is_leaving, is_workable }
import ./publisher { Publisher }
import ./timeline { Event, Outcome, ReachedLimit, Stay, TimedEvent, Timeline }

type CycleEnd { at: Duration, task: TaskId }

fn is_sooner(a: CycleEnd, b: CycleEnd) -> Bool { (a.at, a.task) < (b.at, b.task) }

// One step of a route. A request makes a change for each mode on its way, and a change that has
// begun is a transition.
type Change {
  number: Int,
  target: ModeId?,
  at: Duration,
  midway: Midway = :redirect,
  limit_of: ModeId? = none,  // This is the mode whose time limit asked for it, if one did.
}

const at_rest = Change { number: 0, target: none, at: 0s }

type Transition {
  from: ModeId?,
  plan: Plan,
  exits_left: Size,
  events: List<TimedEvent> = [],
  after_stay: Stay? = none,
}

pub type Coordinator {
  pub readonly now: Duration = 0s,
  internal readonly plant: Frozen<Controller>,
  running: Ledger,
  publisher: Publisher,
  serving: Change = at_rest,                       // This is the last change to have begun.
  last: LastMode? = none,                          // This outlasts a stop or a halt.
  time_up_at: Duration? = none,                    // This is when the current mode's time is up.
  began_at: ProofOnly<Duration> = proof_only(0s),  // This is when `serving` began.
  queue: Deque<Change> = Deque(),
  cycle_ends: Heap<CycleEnd> = Heap(),  // There's one for each running task.
  entries: Deque<Entry> = Deque(),      // These are the newcomers that have yet to start, in order.
  transition: Transition? = none,
  last_number: Int = 0,
  timelines: Deque<Timeline> = Deque(),
}
  // The ledger goes by the declaration that the coordinator was made with.
  claim @running.is_for(@plant.value)
  claim every method { identical(@plant, old @plant) }
  claim if @serving.target is some(mode) { mode < @plant.modes.size }
  // The clock never passes the end of a cycle or a planned start, so nothing is left out or late.
  claim every slot in @running.runs {
    if slot is some(run) { @now <= run.cycle_end <= @now + run.version.period }
  }
  claim is_in_order_from(@now, @entries.items())
  // What's left of the plan is right for what's running now, whatever was asked for midway.
  claim is_workable(@entries.items(), @plant.value, @running.runs, @plant.lineup(@serving.target))
  claim is_heap(@cycle_ends.items(), is_sooner)
    and lists_each_run(@cycle_ends.items(), @running.runs)
  claim if @transition is some(current) {
    current.exits_left
      == @running.runs.count(slot => is_leaving(slot, @plant.lineup(@serving.target)))
  }
  // The last mode is the one that it's in or entering, and has the stay that was declared.
  claim if @serving.target is some(mode) { @last?.id == mode }
  claim if @last is some(last) { @plant.modes.get(last.id)?.least_stay == last.least_stay }
  // A stay only runs while the controller is settled in its mode.
  claim if @last is some(last) {
    last.stayed(@now) >= 0s
      and if last.progress is :since(start) {
        start >= 0s and @serving.target == last.id and @transition is none
      }
  }
  // Each change in the queue may follow the one before it.
  claim is_in_order(@plant.value, @last?.id, @queue.items())
  // The clock never passes the end of a stay that a change is waiting for.
  claim @now >= 0s and if @waiting_until() is some(end) { @now <= end }
  // Time counts from when the transition into a mode began. Without a mode and a limit, none does.
  claim if @serving.target is some(mode) and @plant.limits.get(mode) is some(limit) {
    @time_up_at == @began_at + limit.time
  } else {
    @time_up_at is none
  }
  // A mode never goes on past its limit.
  claim if @time_up_at is some(end) { @now <= end }
  // All that's left of a transition, and then the mode's whole stay, come before its time is up.
  claim if @time_up_at is some(end) and @last is some(last) and last.least_stay > 0s {
    (if last.progress is :since(start) { start + last.least_stay <= end })
      and (if @transition is not none { @now + last.least_stay <= end })
      and (every entry in @entries.items() { entry.at + last.least_stay <= end })
      and every slot in @running.runs {
        if slot is some(run) and not @plant.lineup(@serving.target).members.has(run.version.id) {
          run.cycle_end + last.least_stay <= end
        }
      }
  }
  // With no lists or stays, a redirect never waits.
  claim if @plant.has_no_lists_or_stays() {
    every change in @queue.items() { change.midway is :queue }
  }
  // A stay never grows by more than the time that passes.
  claim every method { @stayed() - (old self).stayed() <= @now - old @now }
  // No change to an output is forgotten before it's written.
  claim @publisher.follows(@running.outputs)
  // Only the clock or a fault starts, moves or ends a cycle. A request never does.
  claim every method except [advance, drive, tick, release, retire, start_next, halt] {
    identical(@running.runs, old @running.runs)
  }
  // No caller ever finds a transition that's done but not completed, or a stay that hasn't started.
  claim every pub method except [drive] {
    if (old self).has_no_completion_due() { @has_no_completion_due() }
  }
  // Only a halt gives a halted timeline, and only the caller takes one away.
  claim every method except [
    advance,
    halt,
    end_transition,
    add_timeline,
    take_timeline,
    take_timelines,
  ] { @halted_count() == (old self).halted_count() }

// How many of the timelines that are waiting to be taken are halted.
internal spec fn Coordinator.halted_count(self) -> Int {
  @timelines.items().count(ended => ended.outcome is :halted)
}

spec fn Coordinator.stayed(self) -> Duration { @last?.stayed(@now) else 0s }

// A completion is due from when a transition's last task has retired or started, until the
// transition has been completed and its mode's stay has started.
internal fn Coordinator.has_no_completion_due(self) -> Bool {
  if @transition is some(current) {
    current.exits_left > 0 or not @entries.is_empty()
  } else {
    @serving.target is none or (@last is some(last) and last.progress is :since(_))
  }
}

// Returns a coordinator at time 0, in no mode and with every output at its safe value.
pub fn Coordinator.new(take plant: Controller) -> Coordinator {
  claim identical(result.plant.value, old plant) and result.now == 0s and result.is_safe()
  claim result.has_no_completion_due()

  Coordinator {
    running: Ledger(plant),
    publisher: Publisher(plant.outputs.size),
    plant: Frozen.of(plant),
  }
}

// Returns the mode that it's in or entering, or none if it's stopped or stopping. A mode that's
// further along a route doesn't count until its own transition begins.
pub fn Coordinator.mode(self) -> Str? { @plant.mode_name(@serving.target) }

// Returns none if there's no such output.
pub fn Coordinator.value(self, output: Str) -> Int? {
  @running.outputs[try @plant.output_ids.get(output)].value
}

// Returns none if no task owns an output of that name.
pub fn Coordinator.owner(self, output: Str) -> Str? {
  @plant.task_names[try @running.outputs[try @plant.output_ids.get(output)].owner]
}

// Returns the plan of one direct change to `mode` that began now, whatever the lists and stays say.
pub fn Coordinator.preview(self, mode: Str) -> Plan fails UnknownMode {
  claim never panics

  @schedule(@plant.mode_id(mode)).plan(@plant.value, @running)
}

// Returns the modes that a redirect to `mode` would now enter, in order. There are none if it's
// already in that mode or entering it.
pub fn Coordinator.route(self, mode: Str) -> List<Text> fails UnknownMode {
  @route_from(@serving.target, @plant.mode_id(mode)).map(id => @plant.modes[id].name)
}

// A stay is no transition, so this is false while a change waits for one.
pub fn Coordinator.is_changing(self) -> Bool { @transition is not none }

// Hands over the timelines of the transitions that have ended since the last call.
pub fn Coordinator.take_timelines(edit self) -> List<Timeline> {
  replace(edit @timelines, Deque()).into_list()
}

// Hands over just the oldest of them.
internal fn Coordinator.take_timeline(edit self) -> Timeline? { @timelines.pop_front() }

// Heads for `mode` by the shortest route that the lists allow, and returns the number of the
// transition that enters it. It comes before any release that's due at this very time.
pub fn Coordinator.request(edit self, mode: Str, midway: Midway = :redirect) -> ignorable Int
    fails UnknownMode {
  claim if succeeds { @plant.mode_name(@latest().target) == mode }
  claim if succeeds and midway is :redirect and @plant.has_no_lists_or_stays() { @mode() == mode }

  @submit(@plant.mode_id(mode), midway)
}

// Retires every task, which leaves every output at its safe value. It always redirects, and
// never waits for a stay.
pub fn Coordinator.stop(edit self) -> ignorable Int {
  claim @mode() is none

  @submit(none, :redirect)
}

// Moves the clock on by `time`, and leaves what's due exactly then for the next call. It calls
// `step` on this thread for each release, and `write(at, output, value)` when an output changes.
// If `step` fails, every task ends at once and every output is written safe before this fails too.
// That gives one halted timeline, which confirms nothing: its `unconfirmed` is always empty.
pub fn Coordinator.advance<E>(
  edit self,
  time: Duration,
  step: fn(edit Cycle) fails E,
  write: fn(Duration, Str, Int),
) fails E {
  require time >= 0s
  claim @publisher.has_sent(@running.outputs)
  claim if fails { @is_safe() } else { @now == old @now + time }
  claim @halted_count() == (old self).halted_count() + Int(fails)

  plant = copy @plant
  until = @now + time
  @drive(until, (releases, edit effects) => {
    for release in releases { perform(plant.value, release, edit effects, step) }
  }, write) catch failure {
    @halt(write)
    fail failure
  }

  @idle_until(until)
}

// Goes through the instants before `until`. `work` runs the tasks that are released together. If
// this fails, the caller has to `halt`.
internal fn Coordinator.drive<E>(
  edit self,
  until: Duration,
  work: fn([Release], edit Effects) fails E,
  write: fn(Duration, Str, Int) fails E,
) fails E {
  require @has_no_completion_due()
  claim if succeeds {
    @has_no_completion_due()
      and @has_nothing_before(until)
      and @publisher.has_sent(@running.outputs)
  }

  var releases = List<Release>(), effects = Effects {}
  @publish(write)
  while @next_instant() is some(at) and at < until {
    invariant @publisher.has_sent(@running.outputs) or (@now < until and @next_instant() == @now)
    invariant @has_no_completion_due() and @stayed() - (old self).stayed() <= @now - old @now
    invariant identical(@plant, old @plant) and @halted_count() == (old self).halted_count()

    proof a_transition_leaves_time_to_stay(self, at)
    @now = at
    if @time_up_at == at { @reach_limit() }
    if @waiting_until() == at { @settle() }
    @tick(edit releases)
    work(releases, edit effects)
    @settle()
    @apply(edit effects)
    if @next_instant() != at { @publish(write) }
  }
}

// Moves the clock on to a time that `drive` has worked up to.
internal fn Coordinator.idle_until(edit self, until: Duration) {
  require @now <= until, @has_no_completion_due()
  proved require @has_nothing_before(until)

  @now = until
}

internal spec fn Coordinator.has_nothing_before(self, at: Duration) -> Bool {
  (every slot in @running.runs {
    if slot is some(run) { at <= run.cycle_end }
  })
    and (every entry in @entries.items() { at <= entry.at })
    and (if @waiting_until() is some(end) { at <= end })
    and if @time_up_at is some(end) { at <= end }
}

internal fn Coordinator.next_instant(self) -> Duration? {
  claim if result is some(at) {
    @now <= at and @has_nothing_before(at)
  } else {
    @entries.is_empty()
      and @waiting_until() is none
      and @time_up_at is none
      and every slot in @running.runs { slot is none }
  }

  proof none_ends_sooner(@cycle_ends.items(), @running.runs)
  sooner(
    sooner(@cycle_ends.peek()?.at, @entries.first()?.at),
    sooner(@waiting_until(), @time_up_at),
  )
}

fn sooner(a: Duration?, b: Duration?) -> Duration? {
  at = a else return b
  min(at, b else at)
}

// If only a stay keeps the next change in the queue, returns when that will be served.
fn Coordinator.waiting_until(self) -> Duration? {
  if @queue.is_empty() { none } else { (try @last).served_at() }
}

// Whether the last mode's stay keeps a change from beginning now. It never holds a stop.
fn Coordinator.is_held(self, target: ModeId?) -> Bool {
  @last is some(last) and target is some(mode) and mode != last.id and not last.is_served(@now)
}

fn Coordinator.schedule(self, target: ModeId?) -> Schedule {
  Schedule(@plant.value, @running, @plant.lineup(target), @now)
}

// The change that the queue ends with, or else the last to have begun.
fn Coordinator.latest(self) -> Change { @queue.last() else @serving }

// A `from` of none means stopped, which is no way around the order or a stay.
fn Coordinator.route_from(self, from: ModeId?, to: ModeId) -> List<ModeId> {
  spec start = from else @last?.id
  claim if to < @plant.modes.size {
    every i, mode in result {
      may_enter(@plant.value, if i == 0 { start } else { result[i - 1] }, mode)
    }
  }

  claim if from != to { result.last() == to }
  claim if @plant.has_no_lists_or_stays() { result.size <= 1 }

  if from is some(mode) { return @plant.order.route(mode, to) }
  last = @last else return [to]
  var route = @plant.order.route(last.id, to)
  if last.id == to or not last.is_served(@now) { route.insert(0, last.id) }
  route
}

// Moves on from a mode whose time is up. That's a redirect, so it keeps to the lists, but it's
// never a repeat.
fn Coordinator.reach_limit(edit self) {
  // A limit never acts early, and never on a controller that has stopped or halted.
  proved require @serving.target is some(current)
    and @plant.limits.get(current) is some(limit)
    and @now >= @began_at + limit.time

  // By then the stay is served, so the change begins at this very instant.
  proved require @has_no_completion_due() and @last is some(last) and last.is_served(@now)
  claim @began_at == @now and @now == old @now and @has_no_completion_due()
  claim old @serving.target is some(left) and @latest().target == @plant.limits.get(left)?.then

  mode = @serving.target else panic("only a mode has a limit")
  @drop_queue()
  _ = @submit(@plant.limits[mode].then, :redirect, limit_of: mode)
}

fn Coordinator.submit(edit self, target: ModeId?, midway: Midway, limit_of: ModeId? = none) -> Int {
  require if target is some(mode) { mode < @plant.modes.size } else { midway is :redirect }
  claim @latest().target == target and @now == old @now
  claim if (old self).has_no_completion_due() { @has_no_completion_due() }

  // Once the stay is served, a new redirect to another mode begins a transition at once.
  spec is_free = midway is :redirect
    and old @queue.is_empty()
    and target != old @serving.target
    and (old @last) is some(last)
    and last.is_served(old @now)
  claim if is_free { @began_at == @now }

  // Asking for the mode that it's in or entering doesn't start its time again.
  claim if target == old @serving.target { @time_up_at == old @time_up_at }
  claim if midway is :redirect and (target is none or @plant.has_no_lists_or_stays()) {
    @serving.target == target
  }

  // A redirect that's repeated leaves the rest of its own route in the queue.
  is_repeat = @latest().midway is :redirect and @latest().target == target
  if midway is :redirect and not is_repeat { @drop_queue() }
  latest = @latest()
  if target == latest.target { return latest.number }

  if target is some(to) {
    spec line_end = @last_in_line()
    route = @route_from(latest.target, to)
    for step, mode in route {
      invariant if step == 0 {
        @last_in_line() == line_end
      } else {
        @latest().target == route[step - 1]
      }

      invariant if midway is :redirect and @plant.has_no_lists_or_stays() { @queue.is_empty() }
      invariant if target == old @serving.target {
        @time_up_at == old @time_up_at and not @queue.is_empty()
      }

      invariant if is_free {
        if step == 0 { @queue.is_empty() and @last == old @last } else { @began_at == @now }
      }

      @add_change(mode, midway, limit_of, takes_over: midway is :redirect and step == 0)
    }
  } else {
    @add_change(none, midway, limit_of, takes_over: true)
  }

  @last_number
}

// Begins a change or queues it. One that was already waiting is left to `drive`, even if its stay
// ends at this instant, since more requests from outside may come first.
fn Coordinator.add_change(
  edit self,
  target: ModeId?,
  midway: Midway,
  limit_of: ModeId?,
  takes_over: Bool,
) {
  proved require if target is some(mode) {
    may_enter(@plant.value, @last_in_line(), mode)
  } else {
    takes_over and @queue.is_empty()
  }

  proved require midway is :queue
    or not @plant.has_no_lists_or_stays()
    or (takes_over and @queue.is_empty())
  claim @latest().target == target and @now == old @now
  claim if takes_over and old @queue.is_empty() and not (old self).is_held(target) {
    @queue.is_empty() and @began_at == @now
  }

  claim if old @began_at == @now { @began_at == @now }
  claim if (old self).has_no_completion_due() { @has_no_completion_due() }

  claim if not old @queue.is_empty() { @time_up_at == old @time_up_at and not @queue.is_empty() }

  @last_number += 1
  change = Change { number: @last_number, target, at: @now, midway, limit_of }
  if @queue.is_empty() and not @is_held(target) and (takes_over or not @is_changing()) {
    @end_transition(:superseded(change.number))
    @begin(change)
    @settle()
  } else {
    @queue.push_back(change)
  }
}

// Completes the transition if nothing is left of it, and then begins the next that's queued, unless
// a stay holds it.
fn Coordinator.settle(edit self) {
  claim @latest() == (old self).latest() and @queue.size <= old @queue.size and @now == old @now
  claim if (old self).is_changing() or (old self).has_no_completion_due() {
    @has_no_completion_due()
  }

  claim if old @began_at == @now { @began_at == @now }

  loop {
    invariant if (old self).is_changing() or (old self).has_no_completion_due() {
      @is_changing() or @has_no_completion_due()
    }

    invariant if old @began_at == @now { @began_at == @now }
    invariant @latest() == (old self).latest()
      and @queue.size <= old @queue.size
      and @now == old @now
    invariant @stayed() <= (old self).stayed() and @halted_count() == (old self).halted_count()
    invariant identical(@plant, old @plant) and identical(@running.runs, old @running.runs)

    if @transition is some(current) {
      if current.exits_left > 0 or not @entries.is_empty() { return }
      @end_transition(:completed)
      if @serving.target is not none and edit @last is some(last) { last.progress = :since(@now) }
    }

    change = copy (@queue.first() else return)
    if @is_held(change.target) { return }
    @begin(change)
    @queue.pop_front()
  }
}

fn Coordinator.begin(edit self, change: Change) {
  // No other mode is entered unless it may follow the last, and that one has stayed long enough.
  proved require if change.target is some(mode) and @last is some(last) and mode != last.id {
    @plant.order.allows(last.id, mode) and @stayed() >= @plant.modes[last.id].least_stay
  }

  proved require @queue.is_empty() or @queue[0] == change
  claim @serving == change and @last?.id == (change.target else old @last?.id)
  claim change.target is none or @stayed() == 0s
  claim @began_at == @now and @is_changing()
  claim identical(@queue, old @queue) and @now == old @now

  schedule = @schedule(change.target)
  after_stay = if change.at < @now { @current_stay() } else { none }
  @end_stay()
  @transition = Transition {
    from: @serving.target,
    plan: schedule.plan(@plant.value, @running),
    exits_left: schedule.exits.size,
    after_stay,
  }

  @entries = Deque.of(take schedule.entries)
  @serving = change
  @began_at = proof_only(@now)
  @time_up_at = none
  if change.target is some(mode) {
    @last = LastMode { id: mode, least_stay: @plant.modes[mode].least_stay }
    if @plant.limits.get(mode) is some(limit) { @time_up_at = @now + limit.time }
  }
}

fn Coordinator.current_stay(self) -> Stay? {
  mode = @plant.lineup(@serving.target)
  if mode.least_stay > 0s { Stay { mode: mode.name, time: mode.least_stay } } else { none }
}

// No later time counts toward the stay, even if no other mode is entered.
fn Coordinator.end_stay(edit self) {
  if edit @last is some(last) { last.progress = :ended_after(last.stayed(@now)) }
}

// Whether all of the mode's tasks are running, and no others.
spec fn Coordinator.runs_just_its_mode(self) -> Bool {
  (every slot in @running.runs {
    if slot is some(run) { @wants(run) }
  })
    and every id in @plant.lineup(@serving.target).versions {
      @running.runs[@plant.versions[id].task] is some(run) and run.version.id == id
    }
}

// Does nothing if no transition is under way.
fn Coordinator.end_transition(edit self, outcome: Outcome) {
  proved require outcome is not :completed or @runs_just_its_mode()

  ended = @transition.take() else return
  @add_timeline(@serving, ended, outcome)
}

// A change that never began still gets a timeline.
fn Coordinator.drop_queue(edit self) {
  claim @queue.is_empty()

  for change in replace(edit @queue, Deque()) {
    @add_timeline(change, @empty_transition(), :dropped)
  }
}

// A transition from the current mode, with nothing in its plan.
fn Coordinator.empty_transition(self) -> Transition {
  empty = Plan { begins_at: @now, continuing: [], retiring: [], newcomers: [] }
  Transition { from: @serving.target, plan: empty, exits_left: 0 }
}

fn Coordinator.add_timeline(edit self, change: Change, take ended: Transition, outcome: Outcome) {
  @timelines.push_back(Timeline {
    number: change.number,
    from: @plant.mode_name(ended.from),
    to: @plant.mode_name(change.target),
    requested_at: change.at,
    ended_at: @now,
    outcome,
    plan: take ended.plan,
    events: take ended.events,
    after_stay: take ended.after_stay,
    reached_limit: change.limit_of.map(mode => ReachedLimit {
      mode: @plant.modes[mode].name,
      time: @plant.limits[mode].time,
    }),
  })
}

fn Coordinator.record(edit self, take event: Event) {
  edit transition = @transition else panic("tasks only come and go in a transition")
  transition.events.push(TimedEvent { at: @now, event })
}

// Does all that's due now. Cycles end first, since newcomers may be waiting for what they free.
fn Coordinator.tick(edit self, edit releases: List<Release>) {
  proved require @now < @now + 1us
  claim @has_clock_plant_and_change_of(old self)
  claim every task, slot in old @running.runs {
    if slot is some(run) { is_fair_to(run, @running.runs[task], @wants(run), @now) }
  }

  claim lists_new_cycles(releases, old @running.runs, @running.runs, @now)

  var freed = List<OutputId>()
  releases.clear()
  while @cycle_ends.peek() is some(due) and due.at == @now {
    invariant @has_clock_plant_and_change_of(old self)
    invariant every task, slot in old @running.runs {
      identical(@running.runs[task], slot)
        or (slot is some(run) and is_fair_to(run, @running.runs[task], @wants(run), @now))
    }

    invariant lists_new_cycles(releases, old @running.runs, @running.runs, @now)

    version = @running.run(due.task).version
    if @plant.lineup(@serving.target).members.has(version.id) {
      releases.push(@release(due.task))
    } else {
      freed.extend(version.outputs)
      @retire(due.task)
    }
  }

  proof none_ends_sooner(@cycle_ends.items(), @running.runs)
  while @entries.first() is some(entry) and entry.at == @now {
    invariant @is_between_cycle_ends() and @has_clock_plant_and_change_of(old self)
    invariant every task, slot in old @running.runs {
      if slot is some(run) { is_fair_to(run, @running.runs[task], @wants(run), @now) }
    }

    invariant lists_new_cycles(releases, old @running.runs, @running.runs, @now)

    releases.push(@start_next())
  }

  for output in freed {
    if @running.outputs[output].owner is none { @record(:held_safe(@plant.outputs[output].name)) }
  }
}

// A task is left alone in the middle of a cycle. At its end, a task that's wanted
// goes straight on to the next, and any other retires.
spec fn is_fair_to(before: Run, after: Run?, is_wanted: Bool, now: Duration) -> Bool {
  if before.cycle_end != now {
    after is some(run) and identical(run, before)
  } else if is_wanted {
    after is some(run)
      and identical(run.version, before.version)
      and run.cycles == before.cycles + 1
      and run.cycle_end == before.cycle_end + before.version.period
  } else {
    not (after is some(run) and run.version.id == before.version.id)
  }
}

// Whether there's one release for each task that has begun a cycle, and no other.
spec fn lists_new_cycles(
  releases: [Release],
  before: [Run?],
  after: [Run?],
  now: Duration,
) -> Bool {
  after.size == before.size
    and (every task, slot in after {
      if slot is some(run) {
        releases.count(release => release.version == run.version.id)
          == Int(not identical(slot, before[task]))
      }
    })
    and every release in releases {
      release.at == now and any slot in after {
        slot is some(run)
          and run.version.id == release.version
          and run.cycles == release.number
          and run.cycle_end > now
      }
    }
}

spec fn Coordinator.has_clock_plant_and_change_of(self, before: Coordinator) -> Bool {
  @now == before.now
    and @serving == before.serving
    and identical(@plant, before.plant)
    and @is_changing() == before.is_changing()
}

// Whether the mode that it's in or on its way to has this run's task.
spec fn Coordinator.wants(self, run: Run) -> Bool {
  @plant.lineup(@serving.target).members.has(run.version.id)
}

spec fn Coordinator.is_next_due(self, task: TaskId) -> Bool {
  @cycle_ends.items().first() == CycleEnd { at: @now, task }
}

spec fn Coordinator.is_between_cycle_ends(self) -> Bool {
  every slot in @running.runs {
    if slot is some(run) { run.cycle_end > @now or @wants(run) }
  }
}

fn Coordinator.release(edit self, task: TaskId) -> Release {
  proved require @is_next_due(task) and @running.runs[task] is some(run) and @wants(run)
  claim @has_clock_plant_and_change_of(old self)
    and differs_only_at(old @running.runs, @running.runs, task)
  claim (old @running.runs)[task] is some(run) and is_fair_to(run, @running.runs[task], true, @now)
  claim is_release_of(result, @running.runs[task], @now)

  @running.release(task, @now)
  @cycle_ends.replace_first(cycle_end(@running, task), is_sooner)
  proof releasing_keeps_the_plan(
    @entries.items(),
    @plant.value,
    old @running.runs,
    @running.runs,
    @plant.lineup(@serving.target),
    task,
  )
  @release_of(task)
}

fn Coordinator.start_next(edit self) -> Release {
  proved require @entries.items().first() is some(next)
    and next.at == @now
    and @is_between_cycle_ends()
  claim Ledger.start never returned false
  claim @is_between_cycle_ends() and @has_clock_plant_and_change_of(old self)
  claim @plant.versions.get(result.version) is some(started)
    and differs_only_at(old @running.runs, @running.runs, started.task)
    and (old @running.runs)[started.task] is none
    and is_release_of(result, @running.runs[started.task], @now)
    and @plant.lineup(@serving.target).members.has(result.version)

  proof first_entry_is_free(
    @entries.items(),
    @plant.value,
    @running,
    @plant.lineup(@serving.target),
  )
  entry = @entries.pop_front() else panic("an entry is due")
  version = copy @plant.versions[entry.version]

  // allow(slow-guard): starting a task goes through its outputs anyway.
  if not @running.start(version, @now) { panic("a plan starts a task only when it's free to") }
  task = version.task
  @cycle_ends.push(cycle_end(@running, task), is_sooner)
  proof starting_keeps_the_plan(
    old @entries.items(),
    @plant.value,
    old @running.runs,
    @running.runs,
    @plant.lineup(@serving.target),
    task,
  )
  @record(:started(@plant.task_names[task]))
  for output in version.outputs {
    @record(:acquired(@plant.outputs[output].name, @plant.task_names[task]))
  }

  @release_of(task)
}

fn cycle_end(running: Ledger, task: TaskId) -> CycleEnd {
  CycleEnd { at: running.run(task).cycle_end, task }
}

fn Coordinator.release_of(self, task: TaskId) -> Release {
  run = @running.run(task)
  mode = @serving.target else panic("only the target mode's tasks are released")
  Release { version: run.version.id, mode, at: @now, number: run.cycles }
}

fn Coordinator.retire(edit self, task: TaskId) {
  proved require @is_next_due(task) and @running.runs[task] is some(run) and not @wants(run)
  claim @has_clock_plant_and_change_of(old self)
    and differs_only_at(old @running.runs, @running.runs, task)
  claim @running.runs[task] is none

  @cycle_ends.pop(is_sooner)
  @publisher.note_freed(@running.run(task).version.outputs)
  @running.retire(task, @now)
  edit transition = @transition else panic("tasks only retire in a transition")
  transition.exits_left -= 1
  @record(:retired(@plant.task_names[task]))
}

// Tasks' requests count in the order that the tasks were first declared. But a stop comes last, so
// that a task that couldn't have known of it doesn't undo it.
fn Coordinator.apply(edit self, edit effects: Effects) {
  claim if (old self).has_no_completion_due() { @has_no_completion_due() }

  for write in effects.writes {
    @running.write(write.task, write.output, write.value)
    @publisher.note_set(write.output)
  }

  effects.requests.sort_by(request => (request.target is none, request.task))
  for request in effects.requests { _ = @submit(request.target, request.midway) }
  effects.clear()
}

// Whether no task is running, and every output has its declared safe value.
internal spec fn Coordinator.is_safe(self) -> Bool {
  (every slot in @running.runs { slot is none })
    and every id, output in @plant.outputs { @running.outputs[id].value == output.safe }
}

// After a fault nobody's commands can be trusted, so this doesn't wait for cycles to end. It
// writes every output, since a cancel may have cut an earlier write short.
internal fn Coordinator.halt(edit self, write: fn(Duration, Str, Int)) {
  claim @is_safe() and @publisher.has_sent(@running.outputs)
  claim @halted_count() == (old self).halted_count() + 1
  claim @last?.id == old @last?.id and @has_no_completion_due()

  if @is_changing() {
    @end_transition(:halted)
    @drop_queue()
  } else {
    @drop_queue()
    @last_number += 1
    change = Change { number: @last_number, target: none, at: @now }
    @add_timeline(change, @empty_transition(), :halted)
  }

  @end_stay()
  @running = Ledger(@plant.value)
  @publisher = Publisher(@plant.outputs.size)
  @serving = at_rest
  @time_up_at = none
  @cycle_ends.clear()
  @entries.clear()
  as_cleanup(() => @publish(write))
}

fn Coordinator.publish<E>(edit self, write: fn(Duration, Str, Int) fails E) fails E {
  claim identical(self, Coordinator { ..old self, publisher: @publisher })
  claim if succeeds { @publisher.has_sent(@running.outputs) }

  now = @now
  @publisher.publish(@plant.value, @running, (output, value) => write(now, output, value))
}
