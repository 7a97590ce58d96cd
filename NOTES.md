# Notes

## Open questions
None.

## Rules that must always hold
1. Every output has exactly one owner, or is held at its declared safe value.
2. A task that both modes have keeps its release times.
3. A retiring task finishes the cycle that it began. A cycle is the whole period, so the task keeps its outputs and its load until its next release would have come.
4. A newcomer starts only when its outputs are free and the total declared load fits. An overloaded mode is never accepted.
5. Nobody waits without a reason. A transition is over within one period of its slowest retiring task, and no change waits longer than the rules on stays and routes need.
6. A step's writes reach the driver in the order that it set them, in a handover too.
7. Each mode that's entered is the last mode or may follow it, whatever requests, stops or halts came between. The last mode is the latest one that a transition has begun to enter.
8. No other mode is entered until the last mode's stay is served.
9. A mode whose time is up moves on with no request, at that very instant, and no stay is cut short for it. A declaration in which the two could conflict is refused. Asking for that mode again never puts this off.
10. A time limit never starts a controller that has stopped or halted.
11. Every transition produces one timeline, however it ends, and every halt gives exactly one halted timeline. The exception is when the coordinator's own thread panics or runs out of memory under `threads.run`. Every output is then still written safe, but the timelines that weren't yet reported may be lost.
12. Under `threads.run`, a halted timeline names exactly the outputs that its halt didn't confirm. An output is confirmed if the halt's own write of its safe value returned, in time and without a panic.
13. A stuck or panicking driver never keeps another output from being written safe. The runtime makes two exceptions, and this package can't prevent either:
    - A driver that can't be interrupted holds up the later safe writes until it returns. That's one that spins in a locked value's `edit self` method or an `atomic` block, waits inside `tasks.uncanceled`, or is blocked in a system call.
    - A panic in such a method or block ends the process, with the outputs as they were and no halted timeline. So rules 1, 11 and 12 end there too.
14. A stuck report never keeps a cancel from making the outputs safe, unless a driver needs the pipe or the lock that it's stuck on.

## Other rules
### Declarations
- An empty list isn't the same as no list. It lets no other mode follow, so it's refused unless there's only one mode. A list may name its own mode, or a mode twice, to no effect.
- A time limit doesn't count toward whether a mode can be reached.
- Where tasks tie in the refusal of a limit that's too short, a name that's declared in two ways counts as two tasks, each from where it's first declared that way.
- Loads are exact fractions, unless their common denominator exceeds 2^60. Whether a mode that's exactly full is then refused depends on the modes that are declared before it.

### Within one instant
- Requests from outside come first, then a time limit that's up, then a change that was waiting for a stay to end, then the releases, and then the tasks' own requests. A stay that ends at that instant is already served, so a new redirect or a limit takes over at once, and its timeline names no stay.
- If tasks that were released together make requests, those count in the order that the tasks were first declared, except that a stop comes last and so wins.
- One step's writes all come before the next step's, in the order that their tasks were released.
- Newcomers with equal loads get budget in the order that their mode declares them.

### The queue, stays and limits
- A queued transition begins the moment that the one before it completes, unless a stay holds it. So a mode in between that has no stay may get only one cycle of each task.
- A queued request for the mode where the queue already ends queues nothing, so a redirect after it can still be a repeat.
- Entering the last mode again after a stop or a halt starts a whole new stay, even if the earlier one was served.
- A time limit drops the queue and takes the next number even if a change to the same mode was waiting. Each change on its route names the limit in its timeline, even if it's dropped.
- A dropped change's timeline goes from the mode that the controller was in or entering, and not from the mode before it on its route.

### Under `threads.run`
- A transition that ends at a request from outside is reported only after the next instant's steps, or just before the next such request or the end of the run, if that comes first. The times in its timeline aren't affected.
- No command is written after a `write` that panicked, or that a cancel may have cut short. Halting then tries each output's safe value once, and reports each timeline that's left, even if those calls panic too. The caller gets the first fault.
- A safe write that's stopped for using up its processor time counts as timed out. One that returns after its limit isn't confirmed, even if it took effect, as it may inside `tasks.uncanceled`.
- A cancel cuts short the waits of a `report` that's under way, and that timeline isn't reported again. If that report panics after the cancel, the caller still gets the cancel.
- The clock ends after about 36,000 years. If a cycle would outlast it, the run ends by halting, and fails if that leaves an output unconfirmed.
