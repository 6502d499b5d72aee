// Which job runs, when one is late, and which jobs mustn't be lost.

part of partition

// Whether this is the first start-up task that hasn't finished. If they all have, whether it's the
// task with the highest priority of those that have a job to do, or is none because none has one.
internal spec fn Partition.is_next_to_step(self, task: Task?, now: Int) -> Bool {
  jobs = @dispatcher.jobs
  if not @has_started_up() {
    identical(task, some(@members[jobs.size + @startup.finished].task))
  } else if task is some(chosen) {
    any i in 0..jobs.size {
      identical(@members[i].task, chosen)
        and jobs[i].release <= now
        and every j in 0..i { jobs[j].release > now }
    }
  } else {
    every job in jobs { job.release > now }
  }
}

// The steps that this task's job has taken.
spec fn Partition.steps_of(self, i: Int) -> Int {
  if @is_periodic(i) { return @dispatcher.jobs[i].steps_taken }
  if @is_starting_with(i) { @startup.steps_taken } else { 0 }
}

// Whether the jobs are as they were in `before`, except that this task has taken a step. If that
// ended its job, the next is released just one period after that one was.
internal spec fn Partition.has_advanced_one_job_since(
  self,
  before: Partition<Task>,
  task: Task,
  progress: Progress,
) -> Bool {
  any i, was in before.dispatcher.jobs {
    identical(before.members[i].task, task)
      and @dispatcher.jobs[i].release
        == was.release + if progress == :done { was.period } else { 0 }
      and every j, other in before.dispatcher.jobs { j == i or @dispatcher.jobs[j] == other }
  }
}

// No job is late while its partition is starting.
internal spec fn Partition.is_late(self, i: Int, now: Int) -> Bool {
  @has_started_up()
    and @is_periodic(i)
    and @dispatcher.jobs[i].release + @dispatcher.jobs[i].deadline <= now
}

internal spec fn Partition.is_on_time(self, now: Int) -> Bool {
  every i in 0..@dispatcher.jobs.size { not @is_late(i, now) }
}

// Whether every job has a tick in the timetable.
internal spec fn Partition.is_served_by(self, timetable: Timetable) -> Bool {
  every job in @dispatcher.jobs { serves(timetable, @id.index, job) }
}

// Whether `away_since` follows one of its ticks, and no later one has gone by while it had a job.
// Some may have while it was stopped, but the host's restart drops the jobs from that time.
internal spec fn Partition.has_missed_no_tick(self, timetable: Timetable, now: Int) -> Bool {
  @away_since <= now
    and (@away_since == 0 or timetable.gives(@away_since - 1, @id.index))
    and (@is_stopped or every job in @dispatcher.jobs {
      every tick in max(@away_since, job.release)..now { not timetable.gives(tick, @id.index) }
    })
}

// Whether no job that's released at or after `resume_at` is late yet.
internal spec fn Partition.has_no_late_job_from(self, resume_at: Int, now: Int) -> Bool {
  every job in @dispatcher.jobs {
    every release: Instant {
      release.tick < resume_at
        or not job.comes_at(release.tick)
        or now < release.tick + job.deadline
    }
  }
}

// Whether no job that's released at or after `resume_at` has been dropped since `before`.
internal spec fn Partition.keeps_jobs_from(self, before: Partition<Task>, resume_at: Int) -> Bool {
  @dispatcher.jobs.size == before.dispatcher.jobs.size
    and every i, was in before.dispatcher.jobs { @dispatcher.jobs[i].keeps_from(was, resume_at) }
}

// Whether each job that was released after the partition's last tick before `now` is still to be
// done, unless its task finished it at `now`.
internal spec fn Partition.has_kept_new_jobs(
  self,
  before: Partition<Task>,
  timetable: Timetable,
  now: Tick,
) -> Bool {
  @dispatcher.jobs.size == before.dispatcher.jobs.size and every i, was in before.dispatcher.jobs {
    job = @dispatcher.jobs[i]
    every release: Instant {
      not was.comes_at(release.tick)
        or has_tick(timetable, @id.index, release.tick, now - release.tick)
        or job.comes_at(release.tick)
        or (@members[i].history.finished_at == some(now)
          and job.release == release.tick + job.period)
    }
  }
}
