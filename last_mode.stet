// Remembers the latest mode that a transition began to enter, and how long it has stayed.
import ./controller { ModeId }

pub type Progress =
  | entering
  | since(Duration)        // The transition into it completed at this time.
  | ended_after(Duration)  // It had stayed this long when a stop or a halt came.

pub data LastMode { id: ModeId, progress: Progress = :entering }

pub fn LastMode.stayed(self, now: Duration) -> Duration {
  match @progress {
    :entering => 0s
    :since(start) => now - start
    :ended_after(time) => time
  }
}
