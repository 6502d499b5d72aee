// Everything that's decided before startup. A call that's refused leaves the plan as it was.

import ./dispatch { Job }
import ./health { Fault, HealthTable, Recovery }
import ./latest { Latest }
import ./machine { Channels, QueuingChannel, QueuingPort, SamplingChannel, SamplingPort }
import ./partition { PartitionId, PartitionPlan, TaskPlan }
import ./queue { Queue }
import ./schedule { Timetable, Window }
import ./units { Span }

pub type PlanError =
  | unknown_partition
  | window_outside_frame
  | windows_overlap
  | deadline_after_period
  | no_window(PartitionId)

PlanError is Shown {
  fn text(self) -> Text {
    match self {
      :unknown_partition => "the partition isn't in this plan"
      :window_outside_frame => "the window doesn't end within the frame"
      :windows_overlap => "the window overlaps another"
      :deadline_after_period => "the task's deadline is longer than its period"
      :no_window(partition) => "partition {partition.index} has tasks but no window"
    }
  }
}

// How many messages a queuing port holds.
pub type Capacity = Size where it >= 1

// `Task` is your own name for a task, usually a variant. The kernel hands it back to say whose step
// it is.
pub type Plan<Task: Plain> {
  internal readonly timetable: Timetable,
  internal readonly partitions: List<PartitionPlan<Task>> = [],
  internal readonly channels: Channels = Channels {},
}
  claim every window in @timetable.windows { window.partition < @partitions.size }

// Starts a plan whose windows repeat every `frame` ticks.
pub fn Plan.new(frame: Span) -> Plan<Task> { Plan { timetable: Timetable.new(frame) } }

// Adds a partition whose tasks share `memory` bytes. `recovery` fills every row of its health
// table.
pub fn Plan.add_partition(edit self, recovery: Recovery, memory: Size = 0) -> PartitionId {
  @partitions.push(PartitionPlan { health: HealthTable.new(recovery), memory })
  PartitionId.new(@partitions.size - 1)
}

// Replaces one row of a partition's health table.
pub fn Plan.set_recovery(edit self, partition: PartitionId, fault: Fault, recovery: Recovery)
    fails PlanError {
  @partitions[@index_of(partition)].health.set(fault, recovery)
}

// Gives a partition `length` ticks of every frame, beginning `start` ticks into it.
pub fn Plan.add_window(edit self, partition: PartitionId, start: Size, length: Span)
    fails PlanError {
  claim if succeeds {
    is_permutation(
      @timetable.windows,
      old @timetable.windows + [Window { partition: partition.index, start, end: start + length }],
    )
  } else {
    @timetable.windows == old @timetable.windows
  }

  index = @index_of(partition)
  if start + length > @timetable.frame { fail :window_outside_frame }
  window = Window { partition: index, start, end: start + length }
  if not @timetable.add(window) { fail :windows_overlap }
}

// Adds a task that has a job to do at the tick `offset`, and every `period` ticks after that. Each
// job has `deadline` ticks to finish, or else the whole period. The highest priority runs first,
// and a tie goes to the task that was added first. The task has `memory` bytes of its own.
pub fn Plan.add_task(
  edit self,
  partition: PartitionId,
  task: Task,
  period: Span,
  offset: Size = 0,
  deadline: Span? = none,
  priority: Int = 0,
  memory: Size = 0,
) fails PlanError {
  index = @index_of(partition)
  first_job = Job { period, deadline: deadline else period, release: offset }

  // A task has one job at a time, so a longer deadline would let its jobs fall ever further behind.
  if first_job.deadline > period { fail :deadline_after_period }
  @partitions[index].tasks.push(TaskPlan { task, priority, first_job, memory })
}

// Adds a port that holds the latest value, of up to `max_size` bytes. The value is stale once more
// than `max_age` ticks have passed since it was written.
pub fn Plan.add_sampling_port(
  edit self,
  writer: PartitionId,
  readers: [PartitionId],
  max_size: Size,
  max_age: Size,
) -> SamplingPort fails PlanError {
  @channels.sampling.push(SamplingChannel {
    writer: @index_of(writer),
    readers: readers.map(reader => @index_of(reader)),
    latest: Latest.new(max_size, max_age),
  })

  SamplingPort { index: @channels.sampling.size - 1 }
}

// Adds a port that queues up to `capacity` messages, each of up to `max_size` bytes.
pub fn Plan.add_queuing_port(
  edit self,
  sender: PartitionId,
  receiver: PartitionId,
  max_size: Size,
  capacity: Capacity,
) -> QueuingPort fails PlanError {
  @channels.queuing.push(QueuingChannel {
    sender: @index_of(sender),
    receiver: @index_of(receiver),
    queue: Queue.new(capacity, max_size),
  })

  QueuingPort { index: @channels.queuing.size - 1 }
}

// Deadlines are checked in a partition's own windows, so one without any would never run and never
// report a fault either.
internal fn Plan.check_windows(self) fails PlanError {
  owners = Set.of(@timetable.windows.map(window => window.partition))
  for index, partition in @partitions {
    if not partition.tasks.is_empty() and not owners.has(index) {
      fail :no_window(PartitionId.new(index))
    }
  }
}

fn Plan.index_of(self, partition: PartitionId) -> Size fails PlanError {
  if partition.index >= @partitions.size { fail :unknown_partition }
  partition.index
}
