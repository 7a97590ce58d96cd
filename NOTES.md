# Notes

## Open questions
- **Is a "cycle" the work or the whole period?** Here it's the whole period. A retiring task keeps its outputs and its share of the processor until its next release would have come. Letting go when the work ends would be quicker, but a newcomer could then spend budget that was already used, and make another task miss its deadline.
- **Which request wins midway?** Here the latest does, unless its caller asks to queue it. Modes have no priorities, and any mode may follow any other.

## Rules that must always hold
1. Every output has exactly one owner, or is held at its declared safe value.
2. A task that both modes have keeps its release times.
3. A retiring task finishes the cycle that it began.
4. A newcomer starts only when its outputs are free and the total declared load fits.
5. Nobody waits without a reason, so a transition is over within one period of its slowest retiring task.
6. Every transition produces one timeline, however it ends.
