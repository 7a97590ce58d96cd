# modechange
An industrial controller has modes, such as production and cleaning, and each mode has its own periodic tasks, which drive outputs such as pumps and valves. This Stet package moves such a controller from one mode to another while it's running. The tasks that both modes have keep their rhythm, the others finish the cycle that they began, and every output has one owner or is held at its safe value.

You declare the outputs, tasks and modes. The package plans each change, carries it out on real threads with a simulated clock, and gives you a timeline of what happened.

## Getting started
In your project, add this folder with `stet add DIR plant/modechange`. Only a trusted package may start threads, so put the word `trusted` at the end of its `package` line in package.stet. You can skip that if you don't import `threads`.

This program fills until 45ms, and is then asked to clean. Save it as src/main.stet, and run it with `stet run src/main.stet`.
```stet
import plant/modechange { Controller, Mode, Output, Task }
import plant/modechange/threads { Request }

fn main() {
  watch = Task { name: "watch", period: 10ms, cost: 2ms }
  fill = Task { name: "fill", period: 20ms, cost: 4ms, outputs: ["pump"] }
  flush = Task { name: "flush", period: 25ms, cost: 10ms, outputs: ["pump"] }
  line = Controller(
    [Output { name: "pump", safe: 0 }],
    [
      Mode { name: "production", tasks: [watch, fill] },
      Mode { name: "cleaning", tasks: [watch, flush] },
    ],
  )

  threads.run(
    line,
    [Request { at: 0ms, mode: "production" }, Request { at: 45ms, mode: "cleaning" }],
    until: 100ms,
    new_state: task => if task == "fill" { 60 } else { 90 },  // Each task has its own state.
    step: (edit speed, edit cycle) => if cycle.owns("pump") { cycle.set("pump", speed) },
    write: (at, output, value) => Console.print("[{at}] {output} = {value}"),
    report: timeline => Console.print("{timeline}"),
  )
}
```
It prints each write to the pump, and a timeline for each transition:
```text
[0s] pump = 0
[0s] pump = 60
transition 1: (stopped) -> production
        0s  requested
        0s  watch starts
        0s  fill starts
        0s  pump goes to fill
        0s  completed in 0s
[60ms] pump = 90
transition 2: production -> cleaning
      45ms  requested
      45ms  watch carries on, every 10ms from 50ms
      60ms  fill retires
      60ms  flush starts, waited 15ms for fill to retire
      60ms  pump goes to flush
      60ms  completed in 15ms
[110ms] pump = 0
transition 3: cleaning -> (stopped)
     100ms  requested
     100ms  watch retires
     110ms  flush retires
     110ms  pump is held safe
     110ms  completed in 10ms
```
Watch never misses a release, and flush gets the pump only when fill has finished its cycle. demo/main.stet is a fuller example, with waits for processor time and a request that arrives midway. Build and run it with `stet build demo/main.stet -o tmp/demo && tmp/demo`.

## Before you drive real equipment
Each of these can leave an output on when it shouldn't be.
- [A restarted program forgets which mode it was in](#stops-and-restarts), so it can skip a rinse.
- [A mode with no stay can be left](#stays) before its tasks have run at all.
- [A time limit's route runs modes that nobody named](#a-limits-route).
- [A task that asks for a mode at every release](#following-a-switch) defeats a time limit.
- [A driver that spins or panics inside a lock](#drivers-that-share-state) delays or prevents the safe writes.
- [An ordinary write that hangs](#writes-that-hang) stalls the run, and so does [a stuck report](#reports-that-get-stuck).
- [SIGTERM and Ctrl-C](#signals) leave the outputs as they were, unless you handle them.
- [Without threads](#halting-without-threads), a step that panics leaves its outputs driven.

## How a change works
### Tasks
A task's *cycle* lasts from a release to the end of that period, and its *load* is `cost / period`. Its step runs at the release, and the clock stands still until the step returns. In a change, each task does one of three things.
- A task *carries on* if both modes declare it with the same name, period, cost and outputs.
- Any other running task *retires* when its cycle ends. It keeps its outputs and its load until then.
- A *newcomer* starts as soon as its outputs are free, no task of its name is running, and its load fits. If budget is scarce, the lightest goes first.

So a transition takes at most one period of its slowest retiring task.

The capacity is 100% of one processor, which suits earliest-deadline-first scheduling. For fixed priorities with the shortest period first, pass a `capacity_percent` of 58 or less. The usual 69 is only for tasks that never change, and a task can miss its deadline with it during a transition. Costs are taken as declared, and aren't measured.

### Outputs
Every output is written safe before any task runs. It's safe again from its owner's retirement until a new owner sets it. If both happen at the same instant, `write` sees only the new value.

Within one instant, an output is only written if its value has changed, and then just once. With or without threads, the writes come in this order.
1. Outputs that were left without an owner come first.
2. Outputs that go safe because their new owner didn't set them come next.
3. Outputs that steps set come last, each step's in the order that it set them. One that's set twice takes the place of its last setting.

### Requests that arrive midway
Modes have no priorities. By default a request is a `:redirect`, which takes over from the transition that's under way, unless a stay holds it, and drops any requests that are queued. A retiring task that's wanted again just carries on, and a newcomer that has started finishes its cycle. With `:queue`, a request waits its turn. A request for the mode that's already being entered begins no new transition.

**The queue has no limit.** Tasks that keep queuing requests faster than transitions end will use up the memory.

## Keeping modes in order
A mode may list the modes that may follow it, and with no list, any may. It may also have a least stay. This line can't get from cleaning to production without a full rinse:
```stet
water = Task { name: "water", period: 30ms, cost: 3ms, outputs: ["pump"] }
line = Controller(
  [Output { name: "pump", safe: 0 }],
  [
    Mode { name: "production", tasks: [watch, fill], followed_by: ["cleaning"] },
    Mode { name: "cleaning", tasks: [watch, flush], followed_by: ["rinse"], least_stay: 100ms },
    Mode { name: "rinse", tasks: [watch, water], least_stay: 50ms },
  ],
)
```
Put that in the first example, add `Request { at: 70ms, mode: "production" }` and make `until` 300ms. That one request then gives these two timelines:
```text
transition 3: cleaning -> rinse
      70ms  requested
     160ms  leaves the queue, after cleaning has stayed 100ms
     160ms  watch carries on, every 10ms from 160ms
     160ms  flush retires
     160ms  water starts
     160ms  pump goes to water
     160ms  completed in 0s
transition 4: rinse -> production
      70ms  requested
     210ms  leaves the queue, after rinse has stayed 50ms
     210ms  watch carries on, every 10ms from 210ms
     220ms  water retires
     220ms  fill starts, waited 10ms for water to retire
     220ms  pump goes to fill
     220ms  completed in 10ms
```

### Stays
The *last mode* is the latest one that a transition has begun to enter. Its stay starts afresh when that transition completes, and is *served* the instant that it has lasted its full time. Until then its tasks run as usual, and no change to another mode begins. A change that waited for a stay has that mode and its declared stay in its timeline's `after_stay`.

**A mode with no stay may be left midway, even before its tasks have started.** So give a stay to any mode that has work to finish.

### Routes
Every request, a task's too, takes the route with the fewest changes that the lists allow. In a tie, each step goes to the mode that was declared first. Each change is a transition of its own, numbered when the request is made, and the request returns the last number.
- A queued request is routed from where the queue ends.
- A redirect drops the queue, and is routed from the last mode. Its first change takes over at once, unless a stay holds it in the queue.
- Repeating a redirect changes nothing and returns the same number, if nothing was queued, stopped or halted since, and no time limit was reached.

`preview` and `worst_case` plan one direct change, and ignore lists and stays. So they don't say how long a request will take if it has a route or a stay to get through. `Coordinator.route(mode)` says which modes a redirect would now go through.

### Stops and restarts
Stops, halts and the end of a run never wait for a stay, and they drop the queue. A stop isn't final, even if a task asked for it, so a later request starts the controller again. That request is still routed from the last mode, and one for the last mode itself enters it directly. If its stay wasn't served by the time of the stop or halt, the route begins by entering it again, for a whole stay.

**A new coordinator or run remembers nothing, so its first mode may be any.** If your program restarts during cleaning, nothing here keeps it from beginning with production. So save the mode yourself, or always begin with one that's safe, such as cleaning.

## Moving on when the time is up
A mode may have a `TimeLimit`, which names the mode to go to then. This line won't go on cleaning all night:
```stet
line = Controller(
  [Output { name: "pump", safe: 0 }],
  [
    Mode { name: "production", tasks: [watch, fill], followed_by: ["cleaning"] },
    Mode {
      name: "cleaning",
      tasks: [watch, flush],
      followed_by: ["rinse"],
      least_stay: 100ms,
      time_limit: TimeLimit { time: 200ms, then: "rinse" },
    },
    Mode {
      name: "rinse",
      tasks: [watch, water],
      least_stay: 50ms,
      time_limit: TimeLimit { time: 100ms, then: "production" },
    },
  ],
)
```
Import `TimeLimit` too, keep just the first example's two requests, and make `until` 900ms. Nothing is requested after 45ms, and yet the line gets back to production:
```text
transition 3: cleaning -> rinse
     245ms  requested, as cleaning reached its limit of 200ms
     245ms  watch carries on, every 10ms from 250ms
     260ms  flush retires
     260ms  water starts, waited 15ms for flush to retire
     260ms  pump goes to water
     260ms  completed in 15ms
transition 4: rinse -> production
     345ms  requested, as rinse reached its limit of 100ms
     345ms  watch carries on, every 10ms from 350ms
     350ms  water retires
     350ms  fill starts, waited 5ms for water to retire
     350ms  pump goes to fill
     350ms  completed in 5ms
```
The time counts from when the transition into the mode begins, and starts afresh each time that the mode is entered. Asking for the mode that the controller is in or entering doesn't start it again. The limit ends once a change to another mode has begun, and at a stop, a halt or the end of a run.

When the time is up, the limit makes a redirect, with the next number. That drops the queue and supersedes a transition that's under way. It comes after that instant's outside requests, and before its releases. The timeline's `reached_limit` has the mode and its declared limit. The mode's tasks still finish their cycles, so flush keeps the pump until 260ms.

### A limit's route
A limit keeps to the lists. If the mode that it names may not follow, it takes the shortest route there. **The modes on that route run their tasks, and drive their outputs,** even though nobody named them. If cleaning's only way to idle were through production, fill would run the pump straight after the caustic.

The latest request still wins. A later one can enter the mode again, with a whole new limit. A redirect to the mode that the route has reached drops the rest of the route, so the controller remains there.

### A limit and a stay
Both are always kept, so a declaration in which they could conflict is refused. A stay only starts when the transition completes. So if a mode has both, its limit must be at least its stay plus the longest period of any task that another mode has and this one doesn't share. Every other mode counts, whatever the lists say. If the mode shares every task, its limit must still be at least its stay.

The refusal is `:limit_too_short(mode, task, least)`. It names the first such mode, that task (the first declared, in a tie, or none if every task is shared), and the least limit that would do. If production above had a task `log` with a period of 60s, the refusal would read `mode cleaning needs a time limit of at least 60.1s, to wait for log to retire and then stay`.

You can either make the limit longer, or share the task. To share it, declare it in this mode too, with the same name, period, cost and outputs. It then carries on, and nothing waits for it.

## Following a switch
**Ask for a mode only when the switch moves.** A task that asked for cleaning at every release would send the line back there each time that the limit had moved it on, and with no stay for rinse, water would never start. So keep the last position in the state of a task that every mode has:
```stet
threads.run(
  line,
  [Request { at: 0ms, mode: "production" }],
  until: 900ms,
  new_state: _ => read_switch(0ms),
  step: (edit last_seen, edit cycle) => if cycle.task == "watch" {
    position = read_switch(cycle.at)  // Your own function, which returns a mode's name.
    if position != last_seen { cycle.request(position) }
    last_seen = position
  },
  write: (_, output, value) => drive(output, value),
  report: timeline => Console.print("{timeline}"),
)
```
If the switch moves to cleaning at 45ms and is left there, the line above goes to cleaning at 50ms, to rinse at 250ms and to production at 350ms, where it stays. To clean again, move the switch away and back.

## Halting
If a step fails, the controller *halts*. Every task ends at once, without finishing its cycle, every output is written safe, and you get the failure. Under `threads.run`, a cancel halts it too, and so does a panic in any function that you gave it. What follows is about `threads.run`, and [the last part](#halting-without-threads) says what differs without it.

### The safe writes
Each safe write has `safe_write_limit` to return, which is 5 s if you leave it out. A limit that isn't above zero fails with `BadLimit`, before anything is written. If one output's driver is slow, stuck or keeps panicking outside a lock, the others are still made safe. But they're written one at a time, in the order that they were declared, so **each stuck output delays the later ones by this limit.**

A safe write that spins is stopped once it has used that much processor time, or 50 ms if that's more. So one that waits out its limit and then retries can take twice as long.

**A driver that can't be interrupted holds up the later safe writes until it returns.** That's one that [spins inside a lock](#drivers-that-share-state), waits inside `tasks.uncanceled` or is blocked in a system call. So use `cores.without_blocking` for a device file that may hang.

### The halted timeline
Every halt gives one halted timeline. If a transition is under way, that's its timeline, and those of any queued requests follow as dropped. If none is, as during a stay, the halt gets its own, after any that it dropped. That one has the next number, goes from the current mode to stopped at the time of the halt, and has an empty plan and no events. The timelines that are left are reported once the outputs are safe, and each `report` then has 5 s, whatever the limit for a safe write.

An output is *confirmed* if the halt's own write of its safe value returned, in time and without a panic. So a driver that knows that its write was lost should panic, but never inside a lock. The other outputs are in the halted timeline's `unconfirmed`, in the order that they were declared, and its last line reads `halted, not confirmed safe: pump, heater`. If there are none, it reads `halted, with every output safe`.

If the coordinator's own thread panics or runs out of memory, the outputs are still written safe, but the timelines that weren't yet reported may be lost, the halt's too.

### Drivers that share state
`write` can only share state through a locked port, and the runtime can't stop or recover from code that edits one. So this package can't prevent either of these problems in a locked value's `edit self` method or an `atomic` block.
- **A panic there ends the process,** with the outputs as they were and no halted timeline.
- **A safe write that spins there can't be stopped,** and holds up the later ones until it returns.

So let the port only load and store the state, and have each driver work on a copy:
```stet
type Card { sent: Int = 0 }

// This runs outside the lock, so it may poll the card, and panic if the write is lost.
fn Card.send(edit self, output: Str, value: Int) { … }

fn Card.load(self) -> Card { self }
fn Card.store(edit self, take card: Card) { self = card }

locked port Bus = Card { load, store }  // Don't list `send` here.

fn drive(output: Str, value: Int) {
  var card = Bus.load()
  card.send(output, value)
  Bus.store(card)
}
```
Call `threads.run` inside `with Bus = Card {} { … }`, with `write: (_, output, value) => drive(output, value)`. Calls of `write` are made one at a time, so no change is overwritten, as long as only `write` stores the state. A driver that's stopped or panics stores nothing, so the next one finds the state as it was before that call.

Say that a valve's card dies, with a `safe_write_limit` of 300ms. If its driver polls without end, the pump is safe after about 0.3 s, and if it panics, the pump is safe at once. Either way, the halted timeline names the valve.

### Writes that hang
**An ordinary write has no time limit,** so a driver that may hang must time itself out and panic, outside any lock. Otherwise it stalls the run, with the other outputs as they were, until you cancel it.

### Reports that get stuck
**A stuck `report` stalls the run until you cancel it,** with the outputs as they were. A print to a pipe that nobody is reading is one way to get stuck. A cancel still writes the outputs safe at once, which is the only time that `write` and `report` overlap. But **`threads.run` doesn't return until that report does,** and the timelines that are left wait for it too.

**Keep your drivers off the pipe that `report` prints to, and off any lock that it holds meanwhile,** or they get stuck with it. The first example's `write` only prints because it has no real pump.

### Signals
**SIGTERM and Ctrl-C end a program at once, with its outputs as they were.** Call `threads.run` inside `sockets.until_signal` to make them a cancel, with a `grace` that allows for every stuck output.

### Halting without threads
`Coordinator.advance` runs on your own thread, and halts only when a step fails. It catches no panic, so **a step that panics leaves its outputs driven.** It doesn't look for a cancel either, so it takes a `write` that was cut short as done. If it halts in a canceled task, all of its writes share 5 s.

It gives the same halted timeline, but **it confirms nothing.** `unconfirmed` is always empty, so there "with every output safe" means only that `write` was called for each.

## The interface
| Call | What it does |
|-|-|
| `Controller(outputs, modes, capacity_percent)` | Checks a declaration. It refuses a mode that's overloaded, assigns an output twice, lists an unknown mode, has a negative stay, or can't be reached from another. It refuses a time limit that isn't above zero, that names an unknown mode or its own, or that could be up before its mode's stay is served. Where loads have to be rounded, it may also refuse one that's exactly full. |
| `worst_case(controller, from, to)` | Plans one direct change from a settled mode ahead of time, with an upper bound on each wait. |
| `threads.run(…)` | Runs each task on its own thread, stops at `until`, and lets the last cycles finish. Past 255 tasks, some share a thread. Call it from main's own task. |
| `cycle.set`, `owns`, `request`, `stop` | These are what a step can do. It can also read `task`, `mode`, `at`, `period` and `number`. For requests from a live source, see [Following a switch](#following-a-switch). |
| `Coordinator(controller)` | Makes the same changes on your own thread. Drive it with `request`, `stop` and `advance`, and look at it with `route`, `preview`, `mode`, `is_changing`, `owner`, `value` and `take_timelines`. While a change waits for a stay, `mode` is the one that's staying, and `is_changing` is false. |

A `Plan` and a `Timeline` are plain data (plan.stet and timeline.stet).

bench/main.stet times the package. With 10 tasks, a release takes about 40 ns and a whole change 2 µs. With 100,000, they take 210 ns and 100 ms. Handing a release or a report to a real thread adds 5 to 20 µs.

## What's proved, and what's only tested
### Proved
These hold for any declaration that's accepted, and any requests, including those that arrive midway.

- **The declaration is kept.** Each mode has just the tasks that you declared, and two modes share a task if they declare it alike. The capacity is exactly your percentage, and a load is the cost over the period, rounded up by less than 2 parts in 10^18 of the processor.
- **Outputs.** Every output belongs to one running task that declared it, or is at its declared safe value. No two running tasks have an output in common. A new owner starts from the safe value. A release changes no output, and setting one changes no other.
- **Load.** The running tasks' loads add up to no more than the capacity. So in any span of time, the whole cycles that those tasks could have ask for no more than your percentage of it.
- **Rhythm.** The clock stops at the end of every cycle. If the mode that the controller is in or entering has that task, it's released once, for one more period. Otherwise it retires. Only a halt ends a cycle early, and a request never moves one.
- **Newcomers.** Planning a change from what's running never panics or hangs. A plan starts each newcomer just once, either at once or no later than the last retiring task ends its cycle. When a start is due, the task's name, outputs and load are free, so it's never refused or late.
- **Order.** Each mode that's entered, after the first, is the last mode or one that may follow it, even after a stop or a halt.
- **Stays.** No other mode is entered until the last mode has stayed its declared time. Only time spent settled in the mode counts, and it counts from zero each time that the mode is entered. Once a stay has started, it holds no change past its end.
- **Time limits.** A mode's time counts from when the transition into it began, and asking for that mode again doesn't change when it's up.
  - No mode goes on past its declared limit, though its tasks then finish their cycles. Its stay is always served by then, and the limit's change begins at that instant.
  - A limit never acts early, or after a stop or a halt. It heads for the mode that it names, and keeps to the lists and stays.
- **Requests.** After a request, its mode is the last in the queue, or the current mode if the queue is empty.
  - A stop takes over at once. So does a redirect, if no mode has a list or a stay.
  - A transition is only called completed when all of its mode's tasks are running, and no others. Once its tasks have changed over, it completes and the mode's stay starts before the clock moves on.
- **Writes.** Each value that's sent to `write` is the one that the coordinator has for that output. By the time `Coordinator.advance` returns, every output has been sent its latest value. If it fails, no task is running and each output was last sent its safe value.
- **Halts.** A call of `Coordinator.advance` that fails leaves exactly one more halted timeline waiting to be taken, and one that succeeds leaves as many as before. What's in that timeline is only tested.

### Where the proofs stop
- They end at the coordinator's list of releases and at `send` (publisher.stet). Calling your `step` for each release, bringing back what it set or asked for, and the two lines that pass a value on to your `write` are only tested.
- **They don't show that the queue keeps moving.** It's only tested that its next change begins once the one before has completed and no stay holds it.
- Order and stays are proved against the coordinator's own record of the last mode. It's only tested that `stop` leaves that record alone, and that looking a mode up in a list (`order.allows`) gives the right answer.
- What happens to a task is proved of one instant, or one request, at a time. No one claim is about a whole run.
- They don't rule out every panic in the coordinator. Under `threads.run`, one would still leave the outputs safe, which is tested. Nothing can be done about a panic that ends the whole process.
- The claims on `advance` and on writes are proved for the functions that this package passes, and `advance`'s also for any that have no effects.

### Checked on every call
A task sets only its own outputs.

### Only tested
- That a valid declaration is accepted, and which error an invalid one gets.
- That newcomers start as early as they can, that a transition ends as soon as it can, and all of `worst_case`.
- That jobs meet their deadlines through a change. For fixed priorities, the hardest kind of change is tried at 58%.
- That a route is the shortest, how ties are settled, and that a repeated redirect changes nothing.
- That no change waits longer than it has to.
- That a limit drops the queue and supersedes a transition, where it comes among the requests and releases of its instant, and that a run gets past that instant.
- The order of queued requests and of tasks' requests, and timelines.
- That an output doesn't dip to its safe value in a handover, and the order and times of writes.
- All of `threads`, including that it halts after a failure, a panic or a cancel, reports one halted timeline, names the right outputs as unconfirmed, and keeps to `safe_write_limit`.

### How it's tested
The main test compares random controllers, in each millisecond, with a simple model that has no plans. They have lists, stays and time limits, and their tasks make requests, stop and fail. The comparison covers each release, each write and how each transition ended, and the jobs run on a simulated processor, where none may miss a deadline. The writes and endings of runs on threads are compared too, with the threads in varied orders.

Other tests end runs by each kind of fault, with steps and reports that hang, and drivers that are slow, stuck, late or panic. They hold each halted timeline against what the drivers did. The scripts in test/ try what only real threads can show, such as a driver that spins, SIGTERM while a report is stuck on a full pipe, and a route through 100,000 modes.

To check it all yourself, run `stet prove --thorough` and then `stet test --thorough --scripts`.
