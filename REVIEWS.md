# Reviews

## 2027-01-09, at 9282611 (after time limits)
**No bug found.**

### What I tried
All of it was from a separate program that added the package as README.md says.
- 60,000 random controllers with lists, stays and limits, with times in steps of 1µs to 1h, and requests from outside and from tasks. Rhythm, numbering, order, stays and limits all held. 2,000 of them also ran on real threads, and gave the same writes and timelines.
- `worst_case` against `preview` on 20,000 controllers, with the tasks' phases mixed by earlier changes. No wait was over its bound.
- Faults on real threads, mostly while a stay held a limit's change: a step that fails, overflows its stack or sets another's output, one that fails while another spins, a panic in `new_state`, stuck drivers, a deadline, SIGTERM, and a second run after a fault. Each left the outputs safe, or named the one that wasn't confirmed.
- No modes, empty names, 1µs periods, 100,000 tasks in a mode, and a chain of 30,000 limits with a task each. None took a second.

### For the owner to decide
README.md or NOTES.md describes each of these, so none counts as a bug, but each could hurt. The worst is first. They use the ticket's line, with production requested at 0ms and cleaning at 45ms.
1. **A slow task that has nothing to do with cleaning keeps the caustic flowing past the limit** (open question 1). Give production a task `log` with a period of 60s and no outputs. Flush then drives the pump from 60ms to **60.11s**, though cleaning's limit is 200ms and its stay only 100ms. The stay doesn't start until `log` retires, and the limit waits for the stay. The declaration is accepted with no warning. Should the limit win, or such a declaration be refused?
2. **A switch left on "cleaning" defeats the limit.** Take rinse's stay away, and have watch request cleaning at every release after 45ms. The limit acts at 245ms, 450ms, 650ms and 850ms, and is overridden within 5ms each time. Water never starts, and flush drives the pump until the run ends. README.md also says that a task can poll a switch.
3. **A restart forgets the order.** 50ms into cleaning, the route to production is rinse and then production. For a new `Coordinator` it's just production, with no rinse.
4. **A limit's route runs modes that nobody named** (open question 2). Let cleaning be followed only by production, and give it a limit of 200ms, then an empty mode `idle`. On the way to idle, fill drives the pump from 260ms to 280ms, straight after the caustic.
5. **Asking for the current mode can cancel the rest of a limit's route.** Give cleaning a limit of 200ms, then production, and give rinse no limit. Request rinse at 270ms, when it's already in rinse. The change to production is dropped, and water runs until the run ends.
6. **A queued request for cleaning gives a whole second cleaning if the time is already up.** Make cleaning's limit 110ms, so that it's up at 155ms and the stay holds it until 160ms. Queuing cleaning at 154ms does nothing. Queuing it at 156ms, still in cleaning, runs flush again from 220ms to 320ms.
7. **A driver that can't be interrupted delays the other safe writes past `safe_write_limit`.** With a limit of 300ms and a valve that waits 2s inside `tasks.uncanceled`, the pump was made safe after 2s. And an ordinary write that hung stalled the run, with the pump on, until SIGTERM.

### Harmless, but noticed
- On threads, a transition that ends at an outside request is reported only after the next instant's steps. One that completed at 11ms was reported after the step at 20ms. Its times are right.
- A mode that's exactly full (1ms and 999ms of each second) is refused if it's declared after one with periods of 16667µs, 33333µs, 8333µs and 4167µs, and accepted if it's declared first. NOTES.md allows that.

### What's called proved
Each of these slips, made in a scratch copy, left every claim true, and only the tests caught it. README.md now says that these jobs are only tested.
- A stay never starts counting, so a mode with a stay and a limit, such as cleaning, goes on for ever.
- `drive` doesn't complete a transition once its tasks have changed over.
- `Order.allows`, which the code and the claims share, lets any mode follow a list of one.
- `stop` forgets the last mode, so the next request skips the rinse.

## 2027-01-09, at 4bd8d18 (a second look, where the first didn't go)
**One bug found,** in halting on threads. There was none in the protocol.

### Bug: a driver that spins in a locked method keeps the pump on
**Input.** The outputs are valve and then pump, both safe at 0. The one mode has fill (10ms, 1ms, pump), which sets the pump to 60 and fails at 30ms. `safe_write_limit` is 300ms. The driver keeps its state in a locked port, and polls a card that's dead for the valve:
```stet
type Card { sent: Int = 0 }

fn Card.send(edit self, is_dead: Bool) {
  @sent += 1
  give_up = Clock.monotonic() + 40s
  while is_dead and Clock.monotonic() < give_up {}
}

locked port Bus = Card { send }
```
Call `threads.run` inside `with Bus = Card {} { … }`, with a `write` that calls `Bus.send(output == "valve" and at > 0s)` and then logs the output and the real time.

**The right answer** is that the pump is written 0 after about 0.3s. README.md says that "a safe write that spins is stopped once it has used that much processor time". Its exception, like rule 10's, is a driver that can't be interrupted, and it says that this is "one that waits inside `tasks.uncanceled` or is blocked in a system call". This driver is neither.

**What it did.** The pump stayed at 60 for **40s**, until the loop gave up by itself. The log then said "it used its 300 ms of processor time". The timeline was right, and named just the valve. With the same method called on a local `Card`, the pump was safe after 305ms. A loop of plain arithmetic in a locked method also ran to its end, for 8.9s.

### What I tried
All of it was from a separate program that added the package as README.md says.
- 100,000 random sessions on a `Coordinator`, against a model of my own that predicts every field of every timeline, and the answers of `route`, `preview`, `request`, `owner` and `value`. They had tight budgets, many ties, `advance` in uneven and empty steps, requests from tasks, and restarts after halts. Nothing differed.
- README.md's three examples, which print what it shows, and a caller that isn't trusted. The benchmark is close to its figures. Calling `threads.run` from another task doesn't compile.
- On real threads: a device file that hangs, through `cores.without_blocking`, with 1 and 301 tasks; a step that waits on stdin while another fails; a step and the queue running out of memory; and SIGTERM while a step sleeps or spins, or a `report` sleeps. Each left the outputs safe, or named the one that wasn't confirmed. Steps can start tasks of their own.
- A million transitions in one run, and 2,000 runs in one process. Both stayed at 14 MB.
- A stay and a limit that last to the end of the clock. A route through 40,000 modes with three tasks each took 3s, and through 10,000 took 0.2s.

### For the owner to decide
These are in addition to the seven above. None counts as a bug, but each could hurt. The worst is first.
1. **A driver that panics in a locked method ends the process with the pump on.** In the bug's input, have `Card.send` panic when the card is dead. The program exits with 101, the pump's last value is 60, and there's no halted timeline. README.md tells drivers to panic when a write is lost, and says that the others are still made safe. It gives this exception only under "Where the proofs stop", and rule 10 doesn't have it.
2. **A log that nobody is reading stalls the run, and SIGTERM then doesn't make it safe.** Have `report` call `Console.print`, as README.md's example does, until it fills a pipe that's open but not being read. The run stops with the pump at 60. Inside `sockets.until_signal`, SIGTERM ended the program when its grace ran out, with no safe write. README.md warns of a `write` that hangs, but not of a `report`.
3. **A handover changes the order of a step's writes.** Let flush own valve and pump, and set the valve and then the pump. From stopped, `write` gets them in that order. Taking the pump over from fill, it gets the pump and then the valve, so the pump is driven before its valve opens. Nothing promises an order, but nothing warns of this either.
4. **A list alone doesn't make the rinse happen.** Cleaning may be followed only by rinse, and rinse has no stay. Give fill, flush and water an output each, and request cleaning at 0ms, and rinse and then production at 110ms. Rinse is superseded, water never drives its output, and fill runs the pump from 110ms while the caustic is on until 125ms. README.md advises a stay, and one of 50ms prevents this.
5. **Without threads, a step's panic leaves the pump on.** A step under `Coordinator.advance` set it to 60 and panicked at 40ms, and nothing more was written. The owner has already settled this one.
