// Says whether a partition's windows give each job of a task a tick in which to run.

import ./dispatch { Job }
import ./schedule { Timetable }
import ./units { Instant }

// Whether the partition has a tick for this job, and for every later one of the same task.
pub spec fn serves(timetable: Timetable, partition: Int, job: Job) -> Bool {
  every release: Instant {
    if job.comes_at(release.tick) { has_tick(timetable, partition, release.tick, job.deadline) }
  }
}

// Whether the partition has any of the `length` ticks that begin at `start`.
pub spec fn has_tick(timetable: Timetable, partition: Int, start: Int, length: Int) -> Bool {
  any tick in start..start + length { timetable.gives(tick, partition) }
}
