// Plans systems that have one partition with one window, in a frame of ten ticks.

import playout { Action, Fault, Machine, PartitionId, Plan, Progress, Recovery, Span, Tick }
import ./run { Run }

pub const three_strikes: List<Action> = [:restart_task, :restart_partition, :stop_partition]

pub data Rig { plan: Plan<Char>, id: PartitionId }

// The window includes both `first` and `last`.
pub fn Rig.new(
  first: Size,
  last: Size,
  ladder: [Action] = three_strikes,
  forget_after: Span? = none,
  memory: Size = 0,
) -> Rig {
  var plan = Plan<Char>.new(frame: 10)
  id = plan.add_partition(Recovery { ladder: copy ladder, forget_after }, memory)
  plan.add_window(id, start: first, length: last + 1 - first)
  Rig { plan, id }
}

pub fn Rig.run_until(
  self,
  end: Tick,
  step: fn(Char, edit Machine) -> Progress fails Fault,
) -> Run<Char> {
  var run = Run.new(@plan)
  run.until(end, step)
  run
}
