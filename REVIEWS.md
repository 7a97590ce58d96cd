# Reviews

## 2027-01-09, at 9282611 (after time limits)
**No bug found.**

### What I tried
All of it was from a separate program that added the package as README.md says.
- 60,000 random controllers with lists, stays and limits, with times in steps of 1µs to 1h, and requests from outside and from tasks. Rhythm, numbering, order, stays and limits all held. 2,000 of them also ran on real threads, and gave the same writes and timelines.
- `worst_case` against `preview` on 20,000 controllers, with the tasks' phases mixed by earlier changes. No wait was over its bound.
- Faults on real threads, mostly while a stay held a limit's change: a step that fails, overflows its stack or sets another's output, one that fails while another spins, a panic in `new_state`, stuck drivers, a deadline, SIGTERM, and a second run after a fault. Each left the outputs safe, or named the one that wasn't confirmed.
- No modes, empty names, 1µs periods, 100,000 tasks in a mode, and a chain of 30,000 limits with a task each. None took a second.

### For the owner to decide
README.md or NOTES.md describes each of these, so none counts as a bug, but each could hurt. The worst is first. They use the ticket's line, with production requested at 0ms and cleaning at 45ms.
1. **A slow task that has nothing to do with cleaning keeps the caustic flowing past the limit** (open question 1). Give production a task `log` with a period of 60s and no outputs. Flush then drives the pump from 60ms to **60.11s**, though cleaning's limit is 200ms and its stay only 100ms. The stay doesn't start until `log` retires, and the limit waits for the stay. The declaration is accepted with no warning. Should the limit win, or such a declaration be refused?
2. **A switch left on "cleaning" defeats the limit.** Take rinse's stay away, and have watch request cleaning at every release after 45ms. The limit acts at 245ms, 450ms, 650ms and 850ms, and is overridden within 5ms each time. Water never starts, and flush drives the pump until the run ends. README.md also says that a task can poll a switch.
3. **A restart forgets the order.** 50ms into cleaning, the route to production is rinse and then production. For a new `Coordinator` it's just production, with no rinse.
4. **A limit's route runs modes that nobody named** (open question 2). Let cleaning be followed only by production, and give it a limit of 200ms, then an empty mode `idle`. On the way to idle, fill drives the pump from 260ms to 280ms, straight after the caustic.
5. **Asking for the current mode can cancel the rest of a limit's route.** Give cleaning a limit of 200ms, then production, and give rinse no limit. Request rinse at 270ms, when it's already in rinse. The change to production is dropped, and water runs until the run ends.
6. **A queued request for cleaning gives a whole second cleaning if the time is already up.** Make cleaning's limit 110ms, so that it's up at 155ms and the stay holds it until 160ms. Queuing cleaning at 154ms does nothing. Queuing it at 156ms, still in cleaning, runs flush again from 220ms to 320ms.
7. **A driver that can't be interrupted delays the other safe writes past `safe_write_limit`.** With a limit of 300ms and a valve that waits 2s inside `tasks.uncanceled`, the pump was made safe after 2s. And an ordinary write that hung stalled the run, with the pump on, until SIGTERM.

### Harmless, but noticed
- On threads, a transition that ends at an outside request is reported only after the next instant's steps. One that completed at 11ms was reported after the step at 20ms. Its times are right.
- A mode that's exactly full (1ms and 999ms of each second) is refused if it's declared after one with periods of 16667µs, 33333µs, 8333µs and 4167µs, and accepted if it's declared first. NOTES.md allows that.

### What's called proved
Each of these slips, made in a scratch copy, left every claim true, and only the tests caught it. README.md now says that these jobs are only tested.
- A stay never starts counting, so a mode with a stay and a limit, such as cleaning, goes on for ever.
- `drive` doesn't complete a transition once its tasks have changed over.
- `Order.allows`, which the code and the claims share, lets any mode follow a list of one.
- `stop` forgets the last mode, so the next request skips the rinse.
