// Remembers the latest mode that a transition began to enter, and how far along its stay is.
import ./controller { ModeId }

pub type Progress =
  | owed             // It's still being entered, or a stop or a halt cut its stay short.
  | since(Duration)  // The transition into it completed at this time.
  | served           // It has no stay, or had served it by the time of a stop or a halt.

pub type LastMode {
  pub readonly id: ModeId,
  pub readonly least_stay: Duration,
  pub readonly progress: Progress,
}

pub fn LastMode.new(id: ModeId, least_stay: Duration) -> LastMode {
  LastMode { id, least_stay, progress: if least_stay > 0s { :owed } else { :served } }
}

// The transition into the mode has completed.
pub fn LastMode.start_stay(edit self, now: Duration) {
  if @progress is :owed { @progress = :since(now) }
}

// The controller is stopping or halting, so no later time counts.
pub fn LastMode.end_stay(edit self, now: Duration) {
  @progress = if @is_served(now) { :served } else { :owed }
}

pub fn LastMode.is_served(self, now: Duration) -> Bool {
  match @progress {
    :owed => false
    :since(start) => now - start >= @least_stay  // A sum would be clamped at the clock's end.
    :served => true
  }
}

// Returns none unless the stay has started, and nothing has ended it.
pub fn LastMode.served_at(self) -> Duration? {
  if @progress is :since(start) { start + @least_stay } else { none }
}
