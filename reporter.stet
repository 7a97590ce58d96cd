// Passes timelines to another thread to be reported. A report may block its whole thread, as a
// print to a full pipe does, and the coordinator's has to stay free to hear a cancel.
import tasks { Notify, StopReport }
import ./timeline { Timeline }

// `bell` is rung whenever the tray changes.
pub type Reporter { bell: Notify }

pub fn Reporter.new() -> Reporter { Reporter { bell: Notify.new() } }

// Calls `report` with each timeline that's handed over, until this task is canceled.
pub fn Reporter.serve(self, report: concurrent fn(Timeline)) {
  while @bell.wait_for_item(() => Outbox.start()) is :ok(ended) {
    tasks.isolated(() => report(ended)) catch stop { Outbox.note_stop(stop) }
    Outbox.finish()
    @bell.wake_all()
  }
}

// Waits until the timeline has been reported, or the caller is canceled. It fails if `report`
// panicked.
pub fn Reporter.hand_over(self, take ended: Timeline) fails StopReport {
  Outbox.put(ended)
  @bell.wake_all()
  _ = @bell.wait_until(() => Outbox.is_clear())
  if Outbox.stop() is some(stop) { fail stop }
}

// Takes back a timeline that was handed over, if a cancel came before its report began.
pub fn Reporter.withdraw(self) -> Timeline? { Outbox.withdraw() }

// Waits for a report that a cancel has left under way, however long it takes.
pub fn Reporter.wait_until_clear(self) {
  _ = tasks.uncanceled(forever, () => @bell.wait_until(() => Outbox.is_clear()))
}

pub locked port Outbox = Tray { put, start, withdraw, note_stop, finish, is_clear, stop }

pub data Tray { waiting: Timeline? = none, is_under_way: Bool = false, stopped: StopReport? = none }

fn Tray.put(edit self, take ended: Timeline) { @waiting = ended }

fn Tray.start(edit self) -> Timeline? {
  ended = try @waiting.take()
  @is_under_way = true
  ended
}

fn Tray.withdraw(edit self) -> Timeline? { @waiting.take() }
fn Tray.note_stop(edit self, take stop: StopReport) { @stopped = stop }
fn Tray.finish(edit self) { @is_under_way = false }
fn Tray.is_clear(self) -> Bool { @waiting is none and not @is_under_way }
fn Tray.stop(self) -> StopReport? { @stopped }
