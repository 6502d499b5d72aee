// Decides what to do about a fault.

import ./units { Span, Tick }

pub type Fault =
  | deadline_missed  // A job wasn't done in time, or within a start-up task's limit of steps.
  | bad_address      // A load or a store went outside the memory area.
  | bad_port         // The partition doesn't have that end of the port.
  | bad_size         // A message was too long for its port, or a buffer was too short.
  | task_failed      // The task's own code gave up.

pub type Action = restart_task | restart_partition | stop_partition

// One row of a health table. A task's first fault of a kind gets the ladder's first action, its
// second gets the second, and so on, and the last action repeats. The task starts at the bottom
// again once it has gone `forget_after` ticks without that kind of fault, and has also finished a
// job since the last one.
pub data Recovery { ladder: List<Action>, forget_after: Span? = none }
  where ladder.size > 0, "a ladder needs at least one action"

const fault_kinds = Fault.all.size

// A partition's health table, which has a row for each kind of fault.
pub type HealthTable { rows: List<Recovery> }
  claim @rows.size == fault_kinds

pub fn HealthTable.new(recovery: Recovery) -> HealthTable {
  claim every fault: Fault { result.row(fault) == recovery }

  HealthTable { rows: List.filled(fault_kinds, recovery) }
}

pub fn HealthTable.set(edit self, fault: Fault, take recovery: Recovery) {
  claim @row(fault) == old recovery
  claim every other: Fault { other == fault or @row(other) == (old self).row(other) }

  @rows[Int(fault)] = recovery
}

pub fn HealthTable.row(self, fault: Fault) -> read Recovery { @rows[Int(fault)] }

// A run of faults of one kind in one task. The count stops at the ladder's length.
pub data Streak { count: Size = 0, latest: Tick = 0 }

// One task's faults. They're counted for each task so that one overrun, which can make several
// tasks late at once, takes each of them up one rung and not the partition up several.
pub data History {
  streaks: [Streak; fault_kinds] = [Streak {}; fault_kinds],
  finished_at: Tick? = none,  // When it last finished a job.
}

// Records a fault, and returns the action that it calls for.
pub fn History.escalate(edit self, table: HealthTable, fault: Fault, now: Tick) -> Action {
  spec ladder = table.row(fault).ladder
  spec earlier = (old self).remembered(table.row(fault), fault, now)
  spec next_count = min(old @streaks[Int(fault)].count + 1, ladder.size)

  claim result == if earlier < ladder.size { ladder[earlier] } else { ladder[ladder.size - 1] }
  claim @streaks[Int(fault)].count == min(earlier + 1, ladder.size)
  claim @streaks[Int(fault)].latest == now and @finished_at == old @finished_at
  claim every other: Fault {
    other == fault or @streaks[Int(other)] == old @streaks[Int(other)]
  }

  // A task climbs unless enough ticks lie between its two faults. Neither's own tick is a quiet
  // one.
  claim @streaks[Int(fault)].count == next_count
    or (table.row(fault).forget_after is some(quiet)
      and range_list(old @streaks[Int(fault)].latest + 1, now).size >= quiet)

  // No wait is long enough for a task that has never finished a job, or none since its last fault.
  claim @streaks[Int(fault)].count == next_count
    or (@finished_at is some(at) and at >= old @streaks[Int(fault)].latest)

  claim never panics

  recovery = table.row(fault)
  edit streak = @streaks[Int(fault)]

  // A job that was finished in a fault's own tick came after it, since a step ends its tick.
  has_worked = @finished_at is some(at) and at >= streak.latest
  was_quiet = recovery.forget_after is some(quiet) and now - streak.latest > quiet
  if has_worked and was_quiet { streak.count = 0 }
  rung = min(streak.count, recovery.ladder.size - 1)
  streak = Streak { count: rung + 1, latest: now }
  recovery.ladder[rung]
}

// How many faults of this kind still count against the task.
pub spec fn History.remembered(self, recovery: Recovery, fault: Fault, now: Int) -> Int {
  streak = @streaks[Int(fault)]
  quiet = recovery.forget_after else return streak.count
  finished_at = @finished_at else return streak.count
  if streak.latest + quiet < now and streak.latest <= finished_at { 0 } else { streak.count }
}
