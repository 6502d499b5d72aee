const stop_at_once = Recovery { ladder: [:stop_partition] }

test "a window has to fit in the frame and beside the others" {
  var plan = Plan<u8>.new(frame: 10)
  sound = plan.add_partition(stop_at_once)
  plan.add_window(sound, start: 6, length: 4)
  expect plan.add_window(sound, start: 10, length: 1) fails :window_outside_frame
  expect plan.add_window(sound, start: 1 << 56, length: 1 << 56) fails :window_outside_frame
  expect plan.add_window(sound, start: 0, length: 7) fails :windows_overlap
  plan.add_window(sound, start: 0, length: 6)
  expect plan.bookings.timetable().windows.size == 2
}

test "a task needs a deadline within its period, and a window to run in" {
  var plan = Plan<u8>.new(frame: 10)
  _ = plan.add_partition(stop_at_once)
  sound = plan.add_partition(stop_at_once)
  expect plan.add_task(sound, 0, period: 10, deadline: 11) fails :deadline_after_period
  plan.check_tasks_can_run()

  plan.add_task(sound, 0, period: 10, deadline: 10)
  expect plan.check_tasks_can_run() fails :no_window(PartitionId { index: 1 })
  expect "{PlanError.no_window(sound)}" == "partition 1 has tasks but no window"
  plan.add_window(sound, start: 0, length: 1)
  plan.check_tasks_can_run()
}

test "a partition that isn't in the plan is refused everywhere" {
  var plan = Plan<u8>.new(frame: 10)
  known = plan.add_partition(stop_at_once)
  unknown = PartitionId.new(1)
  expect plan.add_window(unknown, 0, 1) fails :unknown_partition
  expect plan.add_task(unknown, 0, period: 1) fails :unknown_partition
  expect plan.add_startup_task(unknown, 0, limit: 1) fails :unknown_partition
  expect plan.set_recovery(unknown, :bad_port, stop_at_once) fails :unknown_partition
  for (a, b) in [(known, unknown), (unknown, known)] {
    expect plan.add_sampling_port(a, [b], max_size: 1, max_age: 1) fails :unknown_partition
    expect plan.add_queuing_port(a, b, max_size: 1, capacity: 1) fails :unknown_partition
  }

  expect plan.ports.sampling.is_empty() and plan.ports.queuing.is_empty()
}

test "a task starts at once, at priority 0, and nobody has memory unless the plan gives some" {
  var plan = Plan<u8>.new(frame: 10)
  plan.add_task(plan.add_partition(stop_at_once), 7, period: 5)
  first_job = Job { period: 5, deadline: 5, release: 0 }
  expect plan.partitions[0].tasks == [TaskPlan<u8> { task: 7, priority: 0, first_job, memory: 0 }]
  expect plan.partitions[0].memory == 0
}
