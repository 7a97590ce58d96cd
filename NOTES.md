# Notes

## Open questions
- **Is a "cycle" the work or the whole period?** Here it's the whole period. A retiring task keeps its outputs and its share of the processor until its next release would have come. Letting go when the work ends would be quicker, but a newcomer could then spend budget that was already used, and make another task miss its deadline.
- **Which request wins midway?** Here the latest does, unless its caller asks to queue it. Modes have no priorities, and any mode may follow any other.
- **Should `Coordinator.advance` survive a panic?** Here it doesn't, so a step that panics leaves its outputs driven. Catching it would mean isolating each call, and then `step` and `write` couldn't edit the caller's variables. `threads.run` does catch it.
- **Must rule 6 hold if the coordinator's own thread panics or runs out of memory?** Here the outputs are made safe, but unreported timelines are lost. Keeping them means a second copy outside that thread. The one known way to get there is to keep queuing requests during a transition, since the queue has no limit.
- **Must a mode that's exactly full always be accepted?** Here loads are rounded up if their common denominator exceeds 2^60, which four periods such as 16,667, 33,333, 8,333 and 6,944 µs can bring about. A mode that's declared after those may then be refused as overloaded, and accepted if it's declared first. Exact loads would need integers of any size.
- **Is 5 s right for a driver while halting?** Here that's how long each call may wait, so a stuck one delays the outputs after it by 5 s, and the timeline still says that every output is safe. The limit could be a parameter, or the safe values could be written side by side.

## Rules that must always hold
1. Every output has exactly one owner, or is held at its declared safe value.
2. A task that both modes have keeps its release times.
3. A retiring task finishes the cycle that it began.
4. A newcomer starts only when its outputs are free and the total declared load fits.
5. Nobody waits without a reason, so a transition is over within one period of its slowest retiring task.
6. Every transition produces one timeline, however it ends.

## Other rules
- A request from outside comes before the releases that are due at the same time. A task's own request comes after them.
- If tasks that were released together make requests, those count in the order that the tasks were first declared, except that a stop comes last and so wins.
- A stop isn't final. A later request starts the controller again, even if a task asked for the stop.
- A queued transition begins the moment that the one before it completes, so a mode in between may get only one cycle of each task.
- Under `threads.run`, no command is written after a `write` that panicked, or that a cancel may have cut short. Halting then tries each output's safe value once, and reports each timeline that's left, even if those calls panic too. The caller gets the first fault.
- A cancel cuts short the waits of a `report` that's under way, and that timeline isn't reported again. The others are reported once the outputs are safe.
- If the coordinator's own thread panics or runs out of memory under `threads.run`, every output is still written safe, but the timelines that weren't yet reported are lost.
- Newcomers with equal loads get budget in the order that their mode declares them.
- Within one instant, outputs that were left without an owner are written before the others.
- Loads are exact fractions, unless their common denominator exceeds 2^60. Some are then rounded up, by less than 2 parts in 10^18, so a mode that's exactly full could be refused.
- The clock ends after about 36,000 years. If a cycle would outlast it, `threads.run` ends by halting.
