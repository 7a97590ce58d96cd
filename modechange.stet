// Moves a controller's periodic tasks between operating modes. Outputs are handed over safely, and
// the tasks that both modes have keep their rhythm.

pub module

import ./bounds
import ./controller
import ./coordinator
import ./cycle
import ./plan
import ./timeline

// Declaring a controller.
pub type Controller = controller.Controller
pub type Mode = controller.Mode
pub type TimeLimit = controller.TimeLimit
pub type Task = controller.Task
pub type Output = controller.Output
pub type Percent = controller.Percent
pub type Invalid = controller.Invalid

// Running it.
pub type Coordinator = coordinator.Coordinator
pub type Cycle = cycle.Cycle
pub type Midway = cycle.Midway
pub type NotOwner = cycle.NotOwner
pub type UnknownMode = controller.UnknownMode

// What a change will do.
pub type Plan = plan.Plan
pub type Continuing = plan.Continuing
pub type Retiring = plan.Retiring
pub type Newcomer = plan.Newcomer

// What a change did.
pub type Timeline = timeline.Timeline
pub type TimedEvent = timeline.TimedEvent
pub type Event = timeline.Event
pub type Outcome = timeline.Outcome
pub type Stay = timeline.Stay
pub type ReachedLimit = timeline.ReachedLimit

// Plans a change without running anything. Each time in the plan is an upper bound, counted from a
// request for `to` that's made at any time when the controller has settled in `from`. It's one
// direct change, whatever the lists and stays say.
pub fn worst_case(plant: Controller, from: Str, to: Str) -> Plan fails UnknownMode {
  bounds.worst_case(plant, from, to)
}
