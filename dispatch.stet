// Chooses which of a partition's tasks runs, and finds the jobs that are late.

import ./schedule { clock_ran_out }
import ./units { Instant, Span, Tick, last_tick, longest_span }

type Release = Int where 0 <= it <= last_tick + longest_span

// A task's present job, or its next one if `release` is still to come.
pub data Job { period: Span, deadline: Span, release: Release, steps_taken: Tick = 0 }

// Whether this job, or a later one of its task, is released at this tick.
pub spec fn Job.comes_at(self, tick: Int) -> Bool {
  tick >= @release and tick % @period == @release % @period
}

// Whether this is the job `before`, or a later one of the same task.
pub spec fn Job.follows(self, before: Job) -> Bool {
  @period == before.period and @deadline == before.deadline and before.comes_at(@release)
}

// Whether the task still has each job that it had in `before` from the tick `resume_at` on.
pub spec fn Job.keeps_from(self, before: Job, resume_at: Int) -> Bool {
  every release: Instant {
    release.tick < resume_at or not before.comes_at(release.tick) or @comes_at(release.tick)
  }
}

// The jobs are in order of priority, highest first. The other fields let most ticks skip any
// search. A release only ever moves later, so they stay true when a job ends or is dropped.
pub type Dispatcher {
  pub readonly jobs: List<Job>,
  asleep: Size = 0,  // This many jobs at the front aren't released before `wake_at`.
  wake_at: Int = 0,
  first_due: Int = 0,  // No job is late before this.
}
  claim @asleep <= @jobs.size
  claim every i in 0..@asleep { @jobs[i].release >= @wake_at }
  claim every job in @jobs { job.release + job.deadline >= @first_due }

pub fn Dispatcher.new(take jobs: List<Job>) -> Dispatcher {
  claim result.jobs == old jobs

  Dispatcher { jobs }
}

// Returns the released job that has the highest priority.
pub fn Dispatcher.pick(edit self, now: Tick) -> Size? {
  claim @jobs == old @jobs
  claim if result is some(task) { task < @jobs.size and @jobs[task].release <= now }
  claim every i in 0..(result else @jobs.size) { @jobs[i].release > now }

  if now >= @wake_at {
    @asleep = 0
    @wake_at = Int.max_value()
  }

  while @asleep < @jobs.size {
    release = @jobs[@asleep].release
    if release <= now { return @asleep }
    @wake_at = min(@wake_at, release)
    @asleep += 1
  }

  none
}

// Returns false if no job is late. Otherwise the caller has to try `is_late` on each.
pub fn Dispatcher.has_late_job(edit self, now: Tick) -> Bool {
  claim @jobs == old @jobs
  claim result == any job in @jobs { job.release + job.deadline <= now }

  if now < @first_due { return false }
  var first_due = Int.max_value()
  for job in @jobs { first_due = min(first_due, job.release + job.deadline) }
  @first_due = first_due
  now >= first_due
}

pub fn Dispatcher.is_late(self, task: Size, now: Tick) -> Bool {
  now >= @jobs[task].release + @jobs[task].deadline
}

// Counts a step that left its job unfinished.
pub fn Dispatcher.count_step(edit self, task: Size) {
  require task < @jobs.size

  spec before = old @jobs[task]

  claim @jobs.size == old @jobs.size
  claim every i in 0..@jobs.size { i == task or @jobs[i] == old @jobs[i] }
  claim @jobs[task] == Job { ..before, steps_taken: before.steps_taken + 1 }

  edit job = @jobs[task]
  if job.steps_taken == last_tick { clock_ran_out() }
  job.steps_taken += 1
}

// Ends a job that's done. The next is released one period after this one was.
pub fn Dispatcher.finish_job(edit self, task: Size) {
  require task < @jobs.size and @jobs[task].release <= last_tick

  spec before = old @jobs[task]

  claim @jobs.size == old @jobs.size
  claim every i in 0..@jobs.size { i == task or @jobs[i] == old @jobs[i] }
  claim @jobs[task] == Job { ..before, release: before.release + before.period, steps_taken: 0 }
  claim @jobs[task].follows(before) and @jobs[task].keeps_from(before, before.release + 1)

  edit job = @jobs[task]
  job.steps_taken = 0
  job.release += job.period
}

// Abandons a task's job, and waits for its first release at or after `resume_at`. The releases stay
// a whole number of periods from the task's offset.
pub fn Dispatcher.drop_job(edit self, task: Size, resume_at: Tick) {
  require task < @jobs.size

  spec before = old @jobs[task]

  claim @jobs.size == old @jobs.size
  claim every i in 0..@jobs.size { i == task or @jobs[i] == old @jobs[i] }
  claim @jobs[task] == Job { ..before, release: @jobs[task].release, steps_taken: 0 }
  claim if before.release >= resume_at {
    @jobs[task].release == before.release
  } else {
    resume_at <= @jobs[task].release < resume_at + before.period
      and (@jobs[task].release - before.release) % before.period == 0
  }

  claim @jobs[task].follows(before) and @jobs[task].keeps_from(before, resume_at)

  edit job = @jobs[task]
  job.steps_taken = 0
  if job.release < resume_at {
    job.release += (resume_at - job.release).round_up(job.period)
  }
}
