// Writes each transition's timeline, and keeps it until the caller takes it.

part of coordinator

// Hands over the timelines of the transitions that have ended since the last call.
pub fn Coordinator.take_timelines(edit self) -> List<Timeline> {
  replace(edit @timelines, Deque()).into_list()
}

// Hands over just the oldest of them.
internal fn Coordinator.take_timeline(edit self) -> Timeline? { @timelines.pop_front() }

fn Coordinator.record(edit self, take event: Event) {
  edit transition = @transition else panic("tasks only come and go in a transition")
  transition.events.push(TimedEvent { at: @now, event })
}

fn Coordinator.add_timeline(edit self, change: Change, take ended: Transition, outcome: Outcome) {
  @timelines.push_back(Timeline {
    number: change.number,
    from: @plant.mode_name(ended.from),
    to: @plant.mode_name(change.target),
    requested_at: change.at,
    ended_at: @now,
    outcome,
    plan: take ended.plan,
    events: take ended.events,
    after_stay: take ended.after_stay,
    reached_limit: change.limit_of.map(mode => ReachedLimit {
      mode: @plant.modes[mode].name,
      time: @limit_of(mode).time,
    }),
  })
}

// A transition from the current mode, with nothing in its plan.
fn Coordinator.empty_transition(self) -> Transition {
  empty = Plan { begins_at: @now, continuing: [], retiring: [], newcomers: [] }
  Transition { from: @serving.target, plan: empty, exits_left: 0 }
}
