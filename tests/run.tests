// Ticks a kernel, and records all that it does. Only tests that measure a tick need their own loop.

import playout { Action, Fault, Incident, Kernel, Machine, Plan, Progress, StartReason, Tick, Turn }

pub data Step<Task: Plain> { task: Task, at: Tick, reason: StartReason }

pub data Run<Task: Plain> {
  kernel: Kernel<Task>,
  turns: List<Turn<Task>> = [],
  steps: List<Step<Task>> = [],
  incidents: List<Incident<Task>> = [],
}

pub fn Run.new(plan: Plan<Task>) -> Run<Task> { Run { kernel: Kernel.new(plan) } }

// Runs up to, but not including, the tick `end`.
pub fn Run.until<Task: Plain + Equal>(
  edit self,
  end: Tick,
  step: fn(Task, edit Machine) -> Progress fails Fault,
) {
  while @kernel.now() < end {
    var stepped: Task? = none
    turn = @kernel.tick(
      (task, edit machine) => {
        stepped = some(task)
        @steps.push(Step { task, at: machine.now, reason: machine.start_reason })
        step(task, edit machine)
      },
      incident => @incidents.push(incident),
    )

    expect turn.task == stepped and turn.at == @kernel.now() - 1
    @turns.push(turn)
  }
}

// Each step's task and tick, as in "a0 b1 a10".
pub fn Run.chart<Task: Plain + Shown>(self) -> Text {
  @steps.map(step => "{step.task}{step.at}").join(" ")
}

pub fn Run.ticks_of<Task: Plain + Equal>(self, task: Task) -> List<Tick> {
  @steps.filter(step => step.task == task).map(step => step.at)
}

pub fn Run.reasons(self) -> List<StartReason> { @steps.map(step => step.reason) }

pub fn Run.faults(self) -> List<(Tick, Task, Fault, Action)> {
  @incidents.map(it => (it.at, it.task, it.fault, it.action))
}

pub fn Run.actions(self) -> List<(Tick, Action)> { @incidents.map(it => (it.at, it.action)) }

// The tick of each incident, its task, and the task that held that one up.
pub fn Run.blame(self) -> List<(Tick, Task, Task?)> {
  @incidents.map(it => (it.at, it.task, it.held_up_by))
}
