// Drives a coordinator on the test's own thread, and keeps all that comes out of it.
import ./controller { Controller }
import ./coordinator { Coordinator }
import ./cycle { Cycle, Midway, NotOwner }
import ./timeline { Outcome, Timeline }

pub data Rig {
  lead: Coordinator,
  step: fn(edit Cycle) fails NotOwner,
  releases: List<(Text, Int)> = [],  // Each has its task, and its time in milliseconds.
  writes: List<Text> = [],
  taken: List<Timeline> = [],
}

pub fn Rig.new(take plant: Controller, take step: fn(edit Cycle) fails NotOwner) -> Rig {
  Rig { lead: Coordinator(plant), step }
}

pub fn Rig.run_until(edit self, until: Duration) {
  step = copy @step
  @advance(until - @lead.now, step)
}

// Moves the clock on by `time`, with another step in place of the rig's own.
pub fn Rig.advance<E>(edit self, time: Duration, step: fn(edit Cycle) fails E) fails E {
  @lead.advance(
    time,
    (edit cycle) => {
      @releases.push((cycle.task, cycle.at.ms()))
      step(edit cycle)
    },
    (at, output, value) => @writes.push("{at} {output}={value}"),
  )
}

pub fn Rig.request_at(
  edit self,
  at: Duration,
  mode: Str,
  midway: Midway = :redirect,
) -> ignorable Int {
  @run_until(at)
  @lead.request(mode, midway)
}

pub fn Rig.stop_at(edit self, at: Duration) {
  @run_until(at)
  @lead.stop()
}

// When the task was released, in milliseconds.
pub fn Rig.times(self, task: Str) -> List<Int> {
  @releases.filter(release => release.0 == task).map(release => release.1)
}

// Every timeline so far, in the order that they ended.
pub fn Rig.timelines(edit self) -> List<Timeline> {
  @taken.append(@lead.take_timelines())
  @taken
}

pub fn Rig.outcomes(edit self) -> List<(Int, Outcome)> {
  @timelines().map(ended => (ended.number, ended.outcome))
}

pub fn texts(timelines: [Timeline]) -> Text { timelines.map(ended => "{ended}").join("\n") }
