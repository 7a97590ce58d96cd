// Turns a request into a route of changes, and begins or queues each of them.

part of coordinator

// Heads for `mode` by the shortest route that the lists allow, and returns the number of the
// transition that enters it. It comes before any release that's due at this very time.
pub fn Coordinator.request(edit self, mode: Str, midway: Midway = :redirect) -> ignorable Int
    fails UnknownMode {
  claim if succeeds { @plant.mode_name(@latest().target) == mode }
  claim if succeeds and midway is :redirect and @plant.has_no_lists_or_stays() { @mode() == mode }

  @submit(@plant.mode_id(mode), midway)
}

// Retires every task, which leaves every output at its safe value. It always redirects, and
// never waits for a stay.
pub fn Coordinator.stop(edit self) -> ignorable Int {
  claim @mode() is none

  @submit(none, :redirect)
}

// Returns the modes that a redirect to `mode` would now enter, in order. There are none if it's
// already in that mode or entering it.
pub fn Coordinator.route(self, mode: Str) -> List<Text> fails UnknownMode {
  @route_from(@serving.target, @plant.mode_id(mode)).map(id => @plant.modes[id].name)
}

// Makes a request from outside or from a task. A `target` of none is a stop.
fn Coordinator.submit(edit self, target: ModeId?, midway: Midway) -> Int {
  require if target is some(mode) { mode < @plant.modes.size } else { midway is :redirect }
  claim @latest().target == target and @now == old @now
  claim if (old self).has_no_completion_due() { @has_no_completion_due() }
  claim if (old self).begins_at_once(target, midway) { @began_at == @now }
  claim if midway is :redirect and (target is none or @plant.has_no_lists_or_stays()) {
    @serving.target == target
  }

  // Asking for the mode that it's in or entering doesn't start its time again.
  claim if target == old @serving.target { @time_up_at == old @time_up_at }

  if midway is :redirect and not @is_repeat(target) { @drop_queue() }
  if target == @latest().target { return @latest().number }
  if target is some(mode) {
    @add_route(mode, midway, limit_of: none)
  } else {
    @add_change(none, midway, limit_of: none, takes_over: true)
  }

  @last_number
}

// A redirect that's repeated leaves the rest of its own route in the queue.
fn Coordinator.is_repeat(self, target: ModeId?) -> Bool {
  @latest().midway is :redirect and @latest().target == target
}

// Moves on from a mode whose time is up. It drops the queue and keeps to the lists, as a redirect
// does, but it's never a repeat.
fn Coordinator.reach_limit(edit self) {
  // A limit never acts early, and never on a controller that has stopped or halted.
  proved require @serving.target is some(current)
    and @plant.rules[current].limit is some(limit)
    and @now >= @began_at + limit.time

  // By then the stay is served, so the change begins at this very instant.
  proved require @has_no_completion_due() and @is_stay_served()
  claim @began_at == @now and @now == old @now and @has_no_completion_due()
  claim old @serving.target is some(left) and @latest().target == @plant.rules[left].limit?.then

  mode = @serving.target else panic("only a mode has a limit")
  @drop_queue()
  @add_route(@limit_of(mode).then, :redirect, limit_of: mode)
}

fn Coordinator.limit_of(self, mode: ModeId) -> Limit {
  @plant.rules[mode].limit else panic("only a mode that has a limit reaches one")
}

// Adds a change for each mode on the way to `to`, from where the queue ends.
fn Coordinator.add_route(edit self, to: ModeId, midway: Midway, limit_of: ModeId?) {
  proved require to < @plant.modes.size and @latest().target != to
  proved require midway is :queue or @queue.is_empty()
  claim @latest().target == to and @now == old @now
  claim if (old self).has_no_completion_due() { @has_no_completion_due() }
  claim if (old self).begins_at_once(to, midway) { @began_at == @now }
  claim if midway is :redirect and @plant.has_no_lists_or_stays() { @queue.is_empty() }
  claim if not old @queue.is_empty() { @time_up_at == old @time_up_at }

  route = @route_from(@latest().target, to)
  for step, mode in route {
    invariant if step == 0 {
      identical(self, old self)
    } else {
      @latest().target == route[step - 1]
        and if (old self).begins_at_once(to, midway) { @began_at == @now }
    }

    invariant if not old @queue.is_empty() {
      @time_up_at == old @time_up_at and not @queue.is_empty()
    }

    @add_change(mode, midway, limit_of, takes_over: midway is :redirect and step == 0)
  }
}

// A `from` of none means stopped, which is no way around the order or a stay.
fn Coordinator.route_from(self, from: ModeId?, to: ModeId) -> List<ModeId> {
  spec start = from else @last?.id
  claim if to < @plant.modes.size {
    every i, mode in result {
      may_enter(@plant.value, if i == 0 { start } else { result[i - 1] }, mode)
    }
  }

  claim if from != to { result.last() == to }
  claim if @plant.has_no_lists_or_stays() { result.size <= 1 }

  if from is some(mode) { return order.route(@plant.rules, mode, to) }
  last = @last else return [to]
  var route = order.route(@plant.rules, last.id, to)
  if last.id == to or not @is_stay_served() { route.insert(0, last.id) }
  route
}

// Begins a change or queues it. One that was already waiting is left to `drive`, even if its stay
// ends at this instant, since more requests from outside may come first.
fn Coordinator.add_change(
  edit self,
  target: ModeId?,
  midway: Midway,
  limit_of: ModeId?,
  takes_over: Bool,
) {
  proved require if target is some(mode) {
    may_enter(@plant.value, @last_in_line(), mode)
  } else {
    takes_over and @queue.is_empty()
  }

  proved require midway is :queue
    or not @plant.has_no_lists_or_stays()
    or (takes_over and @queue.is_empty())
  claim @latest().target == target and @now == old @now
  claim if takes_over and old @queue.is_empty() and not (old self).is_held(target) {
    @queue.is_empty() and @began_at == @now
  }

  claim if old @began_at == @now { @began_at == @now }
  claim if (old self).has_no_completion_due() { @has_no_completion_due() }

  claim if not old @queue.is_empty() { @time_up_at == old @time_up_at and not @queue.is_empty() }

  @last_number += 1
  change = Change { number: @last_number, target, at: @now, midway, limit_of }
  if @queue.is_empty() and not @is_held(target) and (takes_over or not @is_changing()) {
    @end_transition(:superseded(change.number))
    @begin(change)
    @settle()
  } else {
    @queue.push_back(change)
  }
}

// The change that the queue ends with, or else the last to have begun.
fn Coordinator.latest(self) -> Change { @queue.last() else @serving }

// A change that never began still gets a timeline.
fn Coordinator.drop_queue(edit self) {
  claim @queue.is_empty()

  for change in replace(edit @queue, Deque()) {
    @add_timeline(change, @empty_transition(), :dropped)
  }
}
