// Moves the clock from one instant to the next, and puts what happens at each in order.

part of coordinator

// Moves the clock on by `time`, and leaves what's due exactly then for the next call. It calls
// `step` on this thread for each release, and `write(at, output, value)` when an output changes.
// If `step` fails, every task ends at once and every output is written safe before this fails too.
// That gives one halted timeline, which confirms nothing: its `unconfirmed` is always empty.
pub fn Coordinator.advance<E>(
  edit self,
  time: Duration,
  step: fn(edit Cycle) fails E,
  write: fn(Duration, Str, Int),
) fails E {
  require time >= 0s
  claim @publisher.has_sent(@running.outputs)
  claim if fails { @is_safe() } else { @now == old @now + time }
  claim @halted_count() == (old self).halted_count() + Int(fails)

  plant = copy @plant
  until = @now + time
  @drive(until, (releases, edit effects) => {
    for release in releases { perform(plant.value, release, edit effects, step) }
  }, write) catch failure {
    @halt(write)
    fail failure
  }

  @idle_until(until)
}

// Goes through the instants before `until`. `work` runs the tasks that are released together. If
// this fails, the caller has to `halt`.
internal fn Coordinator.drive<E>(
  edit self,
  until: Duration,
  work: fn([Release], edit Effects) fails E,
  write: fn(Duration, Str, Int) fails E,
) fails E {
  require @has_no_completion_due()
  claim if succeeds {
    @has_no_completion_due()
      and @has_nothing_before(until)
      and @publisher.has_sent(@running.outputs)
  }

  var releases = List<Release>(), effects = Effects {}
  @publish(write)
  while @next_instant() is some(at) and at < until {
    invariant @publisher.has_sent(@running.outputs) or (@now < until and @next_instant() == @now)
    invariant @has_no_completion_due() and @stayed() - (old self).stayed() <= @now - old @now
    invariant identical(@plant, old @plant) and @halted_count() == (old self).halted_count()

    proof a_transition_leaves_time_to_stay(self, at)
    @now = at
    if @time_up_at == at { @reach_limit() }
    if @waiting_until() == at { @settle() }
    @tick(edit releases)
    work(releases, edit effects)
    @settle()
    @apply(edit effects)
    if @next_instant() != at { @publish(write) }
  }
}

// Moves the clock on to a time that `drive` has worked up to.
internal fn Coordinator.idle_until(edit self, until: Duration) {
  require @now <= until, @has_no_completion_due()
  proved require @has_nothing_before(until)

  @now = until
}

internal fn Coordinator.next_instant(self) -> Duration? {
  claim if result is some(at) {
    @now <= at and @has_nothing_before(at)
  } else {
    @entries.is_empty()
      and @waiting_until() is none
      and @time_up_at is none
      and every slot in @running.runs { slot is none }
  }

  proof none_ends_sooner(@cycle_ends.items(), @running.runs)
  sooner(
    sooner(@cycle_ends.peek()?.at, @entries.first()?.at),
    sooner(@waiting_until(), @time_up_at),
  )
}

fn sooner(a: Duration?, b: Duration?) -> Duration? {
  at = a else return b
  min(at, b else at)
}

// Tasks' requests count in the order that the tasks were first declared. But a stop comes last, so
// that a task that couldn't have known of it doesn't undo it.
fn Coordinator.apply(edit self, edit effects: Effects) {
  claim if (old self).has_no_completion_due() { @has_no_completion_due() }

  for write in effects.writes {
    @running.write(write.task, write.output, write.value)
    @publisher.note_set(write.output)
  }

  effects.requests.sort_by(request => (request.target is none, request.task))
  for request in effects.requests { _ = @submit(request.target, request.midway) }
  effects.clear()
}

fn Coordinator.publish<E>(edit self, write: fn(Duration, Str, Int) fails E) fails E {
  claim identical(self, Coordinator { ..old self, publisher: @publisher })
  claim if succeeds { @publisher.has_sent(@running.outputs) }

  now = @now
  @publisher.publish(@plant.value, @running, (output, value) => write(now, output, value))
}
