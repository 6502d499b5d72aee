// A time-partitioning kernel for a simulated computer.
//
// Describe the partitions, windows, tasks and ports in a `Plan`, make a `Kernel` from it, and call
// `tick` once for each tick of simulated time. README.md has a short example.

pub module

import ./health
import ./latest
import ./machine { Ports }
import ./partition { Partition }
import ./plan
import ./queue
import ./schedule { Schedule }
import ./units

pub type Tick = units.Tick
pub type Span = units.Span

// For planning.
pub type Plan<Task: Plain> = plan.Plan<Task>
pub type PlanError = plan.PlanError
pub type Capacity = plan.Capacity
pub type StepLimit = units.StepLimit
pub type PartitionId = partition.PartitionId
pub type SamplingPort = machine.SamplingPort
pub type QueuingPort = machine.QueuingPort
pub type Recovery = health.Recovery
pub type Action = health.Action

// For a task's code.
pub type Machine = machine.Machine
pub type StartReason = machine.StartReason
pub type Area = machine.Area
pub type Delivery = machine.Delivery
pub type Message = queue.Message
pub type Reading = latest.Reading
pub type Progress = partition.Progress
pub type Fault = health.Fault

// For the host, which is the program that calls `tick`.
pub type Incident<Task: Plain> = partition.Incident<Task>
pub type PartitionState = partition.PartitionState

// Whose window a tick was in, if anyone's, and which task took a step, if any did.
pub data Turn<Task: Plain> { at: Tick, partition: PartitionId?, task: Task? }

pub unique type Kernel<Task: Plain> {
  internal readonly schedule: Schedule,
  internal readonly partitions: List<Partition<Task>>,
  internal readonly ports: Ports,
}
  claim every window in @schedule.timetable.windows { window.partition < @partitions.size }
  claim every i, each in @partitions { each.id.index == i }
  claim every each in @partitions { each.is_served_by(@schedule.timetable) }
  claim every each in @partitions { each.has_missed_no_tick(@schedule.timetable, @schedule.now) }

// Allocates all the memory that the kernel will ever use.
pub fn Kernel.new(take plan: Plan<Task>) -> Kernel<Task> fails PlanError {
  claim succeeds == ((old plan).has_windows_for_tasks() and (old plan).serves_every_job())
  claim if succeeds {
    result.now() == 0
      and result.schedule.timetable.frame == old plan.bookings.frame
      and result.schedule.timetable.windows == (old plan.bookings).windows()
  }

  claim if succeeds {
    identical(result.ports, old plan.ports)
      and result.partitions.size == old plan.partitions.size
      and every i, planned in old plan.partitions { result.partitions[i].is_new_from(planned) }
  }

  plan.check_tasks_can_run()
  partitions =
    List.filled_by(plan.partitions.size, i => Partition.new(PartitionId.new(i), plan.partitions[i]))
  Kernel { schedule: Schedule.new(plan.bookings.timetable()), partitions, ports: plan.ports }
}

// The tick that the next call of `tick` will run.
pub fn Kernel.now(self) -> Tick { @schedule.now }

// Runs one tick. If a partition owns it and has a job to do, `step` is called once, to do a tick's
// worth of that task's work. A step that fails is a fault, and so is a start-up task's that's still
// busy at its limit. `report` is told of each fault, after the kernel has dealt with it.
pub fn Kernel.tick(
  edit self,
  step: fn(Task, edit Machine) -> Progress fails Fault,
  report: fn(Incident<Task>),
) -> ignorable Turn<Task> {
  spec timetable = old @schedule.timetable

  // Whose tick this is depends on the clock and the timetable alone, and no task can change those.
  claim every index: Size {
    (result.partition?.index == some(index)) == timetable.gives(old @now(), index)
  }

  claim result.at == old @now()
    and @now() == old @now() + 1
    and identical(@schedule.timetable, timetable)

  // Nothing happens to a partition outside its windows, or once it's stopped.
  claim @partitions.size == old @partitions.size
  claim every i, before in old @partitions {
    if before.is_stopped or not timetable.gives(old @now(), i) { identical(@partitions[i], before) }
  }

  // In its own windows, a partition that isn't stopped is never passed over.
  claim every i, before in old @partitions {
    if timetable.gives(old @now(), i) and not before.is_stopped and before.is_on_time(old @now()) {
      before.is_next_to_step(result.task, old @now())
    }
  }

  now = @schedule.now
  owner = @schedule.owner()
  @schedule.advance()

  index = owner else return Turn { at: now, partition: none, task: none }
  task = @partitions[index].run(edit @ports, now, step, report)
  Turn { at: now, partition: PartitionId.new(index), task }
}

// A partition is starting until its start-up tasks have finished, and again after each restart.
pub fn Kernel.state(self, partition: PartitionId) -> PartitionState {
  claim (result == :stopped) == @partitions[partition.index].is_stopped
  claim (result == :running)
    == (result != :stopped and @partitions[partition.index].has_started_up())

  @partitions[@index_of(partition)].state()
}

pub fn Kernel.is_stopped(self, partition: PartitionId) -> Bool {
  claim result == @partitions[partition.index].is_stopped

  @partitions[@index_of(partition)].is_stopped
}

// Restarts a partition, even a stopped one, and forgets its faults. This is for an operator who has
// mended what was wrong.
pub fn Kernel.restart(edit self, partition: PartitionId) {
  claim identical(@schedule, old @schedule) and identical(@ports, old @ports)
  claim every i, before in old @partitions {
    i == partition.index or identical(@partitions[i], before)
  }

  claim @partitions[partition.index].is_reset(@now(), :host_restart)
  claim not @partitions[partition.index].is_stopped

  @partitions[@index_of(partition)].start_afresh(@schedule.now)
}

// This isn't a `require` on the callers, since a host can't see the partitions to prove it.
fn Kernel.index_of(self, partition: PartitionId) -> Size {
  claim result == partition.index and result < @partitions.size

  if partition.index >= @partitions.size { panic("the kernel has no such partition") }
  partition.index
}
