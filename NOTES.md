# Notes

## Open questions
None.

## Rules that must always hold
1. Every output has exactly one owner, or is held at its declared safe value.
2. A task that both modes have keeps its release times.
3. A retiring task finishes the cycle that it began. A cycle is the whole period, so the task keeps its outputs and its load until its next release would have come.
4. A newcomer starts only when its outputs are free and the total declared load fits.
5. Nobody waits without a reason, so a transition is over within one period of its slowest retiring task.
6. Every transition produces one timeline, however it ends, unless the coordinator's own thread has died.
7. An overloaded mode is never accepted.
8. Under `threads.run`, a halted timeline names exactly the outputs that its halt didn't confirm. An output is confirmed if the halt's own write of its safe value returned, in time and without a panic.
9. Every halt gives exactly one halted timeline, unless the coordinator's own thread has died.
10. A stuck or panicking driver never keeps another output from being written safe, unless it can't be interrupted. Two limits come from the runtime, and this package can't prevent either:
    - A driver that spins in a locked value's `edit self` method or an `atomic` block isn't stopped, and holds up the later safe writes until it returns.
    - A panic there ends the process, with the outputs as they were and no halted timeline. So rules 1, 6, 8 and 9 end there too.
11. Each mode that's entered is the last mode or may follow it, whatever requests, stops or halts came between. The last mode is the latest one that a transition has begun to enter.
12. No other mode is entered until the last mode's stay is served, and no change waits longer than the rules on stays and routes need.
13. Lists, stays and time limits make no difference to a controller that has none.
14. A mode whose time is up moves on with no request, at that very instant, and no stay is cut short for it. A declaration in which the two could conflict is refused. Asking for that mode again never puts this off.
15. A time limit never starts a controller that has stopped or halted.
16. A step's writes reach the driver in the order that it set them, in a handover too.
17. A stuck report never keeps a cancel from making the outputs safe, unless a driver needs the pipe or the lock that it's stuck on.

## Other rules
- Limit: an ordinary `write` has no time limit, so a driver that may hang must time itself out and panic.
- Limit: a driver that can't be interrupted holds up the later safe writes until it returns.
- The latest request wins, unless it's queued. Modes have no priorities.
- An empty list isn't the same as no list. It lets no other mode follow, so it's refused unless there's only one mode. A list may name its own mode, or a mode twice, to no effect.
- When a stay ends, outside requests at that instant come first, then a time limit that's up just then, then the waiting change begins, and then the releases follow. The stay is served by then, so a new redirect or a limit at that instant takes over at once, and its timeline names no stay.
- A time limit drops the queue and takes the next number even if a change to the same mode was waiting. Each change on its route names the limit in its timeline, even if it's dropped.
- If no task can delay a mode's stay, its limit must still be at least that stay, and the refusal names no task.
- Where tasks tie for that refusal, a name that's declared in two ways counts as two tasks, each from where it's first declared that way.
- A time limit doesn't count toward whether a mode can be reached.
- A queued request for the mode where the queue already ends queues nothing, so a redirect after it can still be a repeat.
- Entering the last mode again after a stop or a halt starts a whole new stay, even if the earlier one was served.
- A dropped change's timeline goes from the mode that the controller was in or entering, and not from the mode before it on its route.
- `Coordinator.advance` catches no panic, so a step that panics leaves its outputs driven.
- A request from outside comes before the releases that are due at the same time. A task's own request comes after them.
- If tasks that were released together make requests, those count in the order that the tasks were first declared, except that a stop comes last and so wins.
- A stop isn't final. A later request starts the controller again, even if a task asked for the stop.
- A queued transition begins the moment that the one before it completes, unless a stay holds it. So a mode in between that has no stay may get only one cycle of each task.
- Under `threads.run`, no command is written after a `write` that panicked, or that a cancel may have cut short. Halting then tries each output's safe value once, and reports each timeline that's left, even if those calls panic too. The caller gets the first fault.
- A safe write that uses up its processor time is stopped, except as rule 10 says, and counts as timed out.
- A safe write that returns after its limit isn't confirmed, even if it took effect, as it may inside `tasks.uncanceled`.
- A cancel cuts short the waits of a `report` that's under way, and that timeline isn't reported again. The others are reported once the outputs are safe and that report has returned. If it panics after the cancel, the caller still gets the cancel.
- If the coordinator's own thread panics or runs out of memory under `threads.run`, every output is still written safe, but the timelines that weren't yet reported may be lost, the halt's too.
- Newcomers with equal loads get budget in the order that their mode declares them.
- Within one instant, one step's writes all come before the next step's, in the order that their tasks were released.
- Loads are exact fractions, unless their common denominator exceeds 2^60. Some are then rounded up, by less than 2 parts in 10^18, so a mode that's exactly full may be refused, depending on the modes that are declared before it.
- The clock ends after about 36,000 years. If a cycle would outlast it, `threads.run` ends by halting, and fails if that leaves an output unconfirmed.
