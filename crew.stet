// Runs threads that stop together, and lets each take as long as it needs to.
import cores
import tasks { Notify }

// Runs `f(0)` to `f(count - 1)`, each on its own thread. The first failure cancels the others, and
// this fails with it once they have all ended.
//
// `cores.each` does that too, but in a program that has started a server, it ends the process if
// the others take over 10s. A halt may need longer, so the failure is held back from it until then.
pub fn each<E: Copy>(count: Size, f: concurrent fn(Int) fails E) fails E {
  require count <= 256

  (alarm, departure) = (Notify.new(), Notify.new())
  with Crew = Roster { running: count } {
    cores.each(count, core => {
      tasks.cancel_when(
        () => f(core),
        () => { _ = alarm.wait_until(() => Crew.has_fault()) },
      ) catch fault {
        if Crew.claim_first_fault() {
          alarm.wake_all()
          _ = tasks.uncanceled(forever, () => departure.wait_until(() => Crew.is_one_left()))
          fail fault
        }
      }

      Crew.leave()
      departure.wake_all()
    })
  }
}

locked port Crew = Roster { claim_first_fault, has_fault, leave, is_one_left }

type Roster { running: Int, is_faulted: Bool = false }

fn Roster.claim_first_fault(edit self) -> Bool { not replace(edit @is_faulted, true) }
fn Roster.has_fault(self) -> Bool { @is_faulted }
fn Roster.leave(edit self) { @running -= 1 }
fn Roster.is_one_left(self) -> Bool { @running == 1 }
