// Keeps a partition's place among its start-up tasks, which do one job each, in order.

import ./schedule { clock_ran_out }
import ./units { StepLimit, Tick, last_tick }

pub type Startup {
  pub readonly first_member: Size,       // Where the first one is among all the partition's tasks.
  pub readonly limits: List<StepLimit>,  // There's one for each task.
  pub readonly finished: Size = 0,       // This many tasks at the front have done their jobs.
  pub readonly steps_taken: Tick = 0,    // By the next task, in its present try.
}
  claim @finished <= @limits.size
  claim @finished == @limits.size or @steps_taken < @limits[@finished]

pub fn Startup.new(first_member: Size, take limits: List<StepLimit>) -> Startup {
  Startup { first_member, limits }
}

pub fn Startup.is_under_way(self) -> Bool { @finished < @limits.size }

// Returns the member of the partition whose turn it is.
pub fn Startup.pick(self) -> Size {
  proved require @is_under_way()

  @first_member + @finished
}

// Whether the next task's job has to end with the step that it's taking.
pub fn Startup.is_on_last_step(self) -> Bool {
  proved require @is_under_way()

  @steps_taken + 1 == @limits[@finished]
}

// Counts a step that left its job unfinished.
pub fn Startup.count_step(edit self) {
  proved require @is_under_way() and not @is_on_last_step()

  if @steps_taken == last_tick { clock_ran_out() }
  @steps_taken += 1
}

pub fn Startup.finish_job(edit self) {
  proved require @is_under_way()

  @finished += 1
  @steps_taken = 0
}

// Has the next task begin again. The earlier ones stay done.
pub fn Startup.drop_job(edit self) { @steps_taken = 0 }

pub fn Startup.begin_again(edit self) {
  @finished = 0
  @steps_taken = 0
}
