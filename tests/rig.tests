// Builds and runs systems that have one partition with one window, in a frame of ten ticks.

import playout {
  Action, Fault, Incident, Kernel, PartitionId, Plan, Progress, Recovery, Span, Tick,
}

pub const three_strikes: List<Action> = [:restart_task, :restart_partition, :stop_partition]

pub data Rig { plan: Plan<Char>, id: PartitionId }
pub data Run { steps: List<(Char, Tick)> = [], incidents: List<Incident<Char>> = [] }

// The window includes both `first` and `last`.
pub fn Rig.new(
  first: Size,
  last: Size,
  ladder: [Action] = three_strikes,
  forget_after: Span? = none,
  memory: Size = 0,
) -> Rig {
  var plan = Plan<Char>.new(frame: 10)
  id = plan.add_partition(Recovery { ladder: copy ladder, forget_after }, memory)
  plan.add_window(id, start: first, length: last + 1 - first)
  Rig { plan, id }
}

pub fn Rig.run(self, ticks: Int, step: fn(Char, Tick) -> Progress fails Fault) -> Run {
  var kernel = Kernel.new(@plan), run = Run {}
  for _ in 0..ticks {
    turn = kernel.tick(
      (task, edit machine) => step(task, machine.now),
      incident => run.incidents.push(incident),
    )

    if turn.task is some(task) { run.steps.push((task, turn.at)) }
  }

  run
}

pub fn Run.actions(self) -> List<(Tick, Action)> { @incidents.map(it => (it.at, it.action)) }

pub fn Run.faults(self) -> List<(Tick, Char, Fault)> {
  @incidents.map(it => (it.at, it.task, it.fault))
}
