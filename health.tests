const three_strikes: List<Action> = [:restart_task, :restart_partition, :stop_partition]

// The task finishes a job in the tick after each fault.
fn actions(recovery: Recovery, times: [Tick]) -> List<Action> {
  health = HealthTable.new(recovery)
  var history = History {}
  times.map(now => {
    action = history.escalate(health, :task_failed, now)
    history.finished_at = now + 1
    action
  })
}

test "repeated faults climb the ladder, and stay on its last rung" {
  expect actions(Recovery { ladder: three_strikes }, [0, 0, 1_000_000, 1_000_001])
    == three_strikes + [:stop_partition]
}

expect Recovery { ladder: three_strikes }.forget_after is none

test "only a full quiet spell is forgiven" {
  recovery = Recovery { ladder: three_strikes, forget_after: 10 }
  expect actions(recovery, [0, 10, 20]) == three_strikes
  expect actions(recovery, [0, 10, 21]) == [:restart_task, :restart_partition, :restart_task]
}

test "a quiet spell only forgives a task that has finished a job since its fault" {
  health = HealthTable.new(Recovery { ladder: three_strikes, forget_after: 10 })
  var history = History {}
  expect history.escalate(health, :deadline_missed, 5) == :restart_task
  history.finished_at = each<Tick?>(none, 4, 5, 6)
  is_forgiven = history.finished_at is some(5 | 6)
  expect (history.escalate(health, :deadline_missed, 1_000) == :restart_task) == is_forgiven
}

test "each kind of fault has its own row and its own count" {
  var health = HealthTable.new(Recovery { ladder: three_strikes }), history = History {}
  health.set(:bad_address, Recovery { ladder: [:stop_partition] })
  expect history.escalate(health, :task_failed, 0) == :restart_task
  expect history.escalate(health, :deadline_missed, 1) == :restart_task
  expect history.escalate(health, :bad_address, 2) == :stop_partition
  expect history.escalate(health, :task_failed, 3) == :restart_partition
}
