// Begins and ends transitions, and keeps the stay that holds one apart from the next.

part of coordinator

// Completes the transition if nothing is left of it, and then begins the next that's queued, unless
// a stay holds it.
fn Coordinator.settle(edit self) {
  claim @latest() == (old self).latest() and @queue.size <= old @queue.size and @now == old @now
  claim if (old self).is_changing() or (old self).has_no_completion_due() {
    @has_no_completion_due()
  }

  claim if old @began_at == @now { @began_at == @now }

  loop {
    invariant @latest() == (old self).latest()
      and @queue.size <= old @queue.size
      and @now == old @now
    invariant @stayed() <= (old self).stayed() and @halted_count() == (old self).halted_count()

    if @transition is some(current) {
      if current.exits_left > 0 or not @entries.is_empty() { return }
      @end_transition(:completed)
      if @serving.target is not none and edit @last is some(last) { last.progress = :since(@now) }
    }

    change = copy (@queue.first() else return)
    if @is_held(change.target) { return }
    @begin(change)
    @queue.pop_front()
  }
}

// A completion is due from when a transition's last task has retired or started, until the
// transition has been completed and its mode's stay has started.
internal fn Coordinator.has_no_completion_due(self) -> Bool {
  if @transition is some(current) {
    current.exits_left > 0 or not @entries.is_empty()
  } else {
    @serving.target is none or (@last is some(last) and last.progress is :since(_))
  }
}

fn Coordinator.begin(edit self, change: Change) {
  // No other mode is entered unless it may follow the last, and that one has stayed long enough.
  proved require if change.target is some(mode) and @last is some(last) and mode != last.id {
    order.allows(@plant.rules, last.id, mode) and @stayed() >= @plant.rules[last.id].least_stay
  }

  proved require @queue.is_empty() or @queue[0] == change
  claim @serving == change and @last?.id == (change.target else old @last?.id)
  claim change.target is none or @stayed() == 0s
  claim @began_at == @now and @is_changing()
  claim identical(@queue, old @queue) and @now == old @now

  schedule = @schedule(change.target)
  after_stay = if change.at < @now { @current_stay() } else { none }
  @end_stay()
  @transition = Transition {
    from: @serving.target,
    plan: schedule.plan(@plant.value, @running),
    exits_left: schedule.exits.size,
    after_stay,
  }

  @entries = Deque.of(take schedule.entries)
  @serving = change
  @began_at = proof_only(@now)
  @time_up_at = none
  if change.target is some(mode) {
    @last = LastMode { id: mode }
    if @plant.rules[mode].limit is some(limit) { @time_up_at = @now + limit.time }
  }
}

fn Coordinator.schedule(self, target: ModeId?) -> Schedule {
  Schedule(@plant.value, @running, @plant.lineup(target), @now)
}

// Does nothing if no transition is under way.
fn Coordinator.end_transition(edit self, outcome: Outcome) {
  proved require outcome is not :completed or @runs_just_its_mode()

  ended = @transition.take() else return
  @add_timeline(@serving, ended, outcome)
}

// Whether the last mode's stay keeps a change from beginning now. It never holds a stop.
fn Coordinator.is_held(self, target: ModeId?) -> Bool {
  @last is some(last) and target is some(mode) and mode != last.id and not @is_stay_served()
}

// If only a stay keeps the next change in the queue, returns when that will be served.
fn Coordinator.waiting_until(self) -> Duration? {
  if @queue.is_empty() { return none }
  :since(start) = (try @last).progress else return none
  start + @least_stay()
}

// The stay that the last mode declares.
fn Coordinator.least_stay(self) -> Duration {
  if @last is some(last) { @plant.rules[last.id].least_stay } else { 0s }
}

fn Coordinator.is_stay_served(self) -> Bool {
  if @last is some(last) { last.stayed(@now) >= @least_stay() } else { true }
}

fn Coordinator.current_stay(self) -> Stay? {
  mode = try @serving.target
  time = @plant.rules[mode].least_stay
  if time > 0s { Stay { mode: @plant.modes[mode].name, time } } else { none }
}

// No later time counts toward the stay, even if no other mode is entered.
fn Coordinator.end_stay(edit self) {
  if edit @last is some(last) { last.progress = :ended_after(last.stayed(@now)) }
}
