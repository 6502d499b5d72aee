// A kernel is only made if every job has a tick in which to run.

import playout { Kernel, Plan, Recovery }
import random
import tasks
import ./model { TaskSpec, can_serve }
import ./rig { Rig }

const carry_on = Recovery { ladder: [:restart_task] }

fn verdict<Task: Plain>(plan: Plan<Task>) -> Text {
  _ = Kernel.new(plan) catch error { return "{error}" }
  "accepted"
}

fn refusal(task: Int, partition: Int) -> Text {
  "task {task} of partition {partition} has a job that no window can serve"
}

test "a kernel is refused if a partition has tasks but no window" {
  var plan = Plan<u8>.new(frame: 4)
  ids = List.filled_by(3, _ => plan.add_partition(carry_on))
  forgotten = ids[each(0..3)]
  for i, id in ids {
    if id != forgotten { plan.add_window(id, start: i, length: 1) }
  }

  // Without tasks it has no need of one.
  expect Kernel.new(plan) succeeds
  plan.add_task(forgotten, 0, period: 4)
  expect Kernel.new(plan) fails :no_window(named) and named == forgotten
  plan.add_window(forgotten, start: 3, length: 1)
  expect Kernel.new(plan) succeeds
}

test "a refused window or task leaves nothing behind in the plan" {
  var rig = Rig.new(first: 0, last: 3)
  expect rig.plan.add_window(rig.id, start: 3, length: 2) fails overlap
    and "{overlap}" == "the window overlaps another"
  expect rig.plan.add_window(rig.id, start: 8, length: 3) fails overhang
    and "{overhang}" == "the window doesn't end within the frame"
  expect rig.plan.add_task(rig.id, 'x', period: 10, deadline: 11) fails too_long
    and "{too_long}" == "the task's deadline is longer than its period"

  rig.plan.add_window(rig.id, start: 4, length: 6)
  rig.plan.add_task(rig.id, 'a', period: 10)
  run = rig.run_until(11, (_, edit machine) => if machine.steps_taken < 9 { :busy } else { :done })
  expect run.chart() == "a0 a1 a2 a3 a4 a5 a6 a7 a8 a9 a10" and run.incidents.is_empty()
}

test "a job has to have a tick before the one at which it's late" {
  var hopeless = Rig.new(first: 6, last: 9), tight = Rig.new(first: 6, last: 9)
  hopeless.plan.add_task(hopeless.id, 'a', period: 10, deadline: 6)
  expect verdict(hopeless.plan) == "task 0 of partition 0 has a job that no window can serve"

  tight.plan.add_task(tight.id, 'a', period: 10, deadline: 7)
  run = tight.run_until(20, (_, edit _) => :done)
  expect run.chart() == "a6 a16" and run.incidents.is_empty()
}

test "a later job counts too, and tasks are numbered in the order they were added" {
  deadline = each(5, 6)
  var rig = Rig.new(first: 0, last: 3)
  rig.plan.add_task(rig.id, 'a', period: 10)
  rig.plan.add_task(rig.id, 'b', period: 15, deadline: deadline, priority: 1)
  if deadline == 5 {
    expect verdict(rig.plan) == refusal(task: 1, partition: 0)
  } else {
    expect rig.run_until(40, (_, edit _) => :done).ticks_of('b') == [0, 20, 30]
  }
}

test "a start-up task needs a window, but isn't among the tasks that are checked and counted" {
  var plan = Plan<Char>.new(frame: 10)
  id = plan.add_partition(carry_on)
  plan.add_startup_task(id, 'S', limit: 10)
  expect verdict(plan) == "partition 0 has tasks but no window"

  plan.add_window(id, start: 6, length: 4)
  expect verdict(plan) == "accepted"

  plan.add_task(id, 'M', period: 10, deadline: 6)
  expect verdict(plan) == "task 0 of partition 0 has a job that no window can serve"
}

test "a job that's very far ahead is found without a search" {
  (deadline, expected) = each((1_000, refusal(0, 0)), (1_001, "accepted"))
  frame = 1_000_000_000_000
  var plan = Plan<u8>.new(frame)
  id = plan.add_partition(carry_on)
  plan.add_window(id, start: 0, length: frame - 1_000)
  plan.add_task(id, 0, period: 1_000_003, deadline: deadline)

  // A test measures CPU time by counting calls and loop passes, so this is the same on any machine.
  expect tasks.isolated(limits: tasks.Limits { cpu: :total(1ms) }, () => verdict(plan)) == expected
}

test "the lowest partition's lowest task is named, unless any partition has no window" {
  var plan = Plan<u8>.new(frame: 12)
  ids = List.filled_by(4, _ => plan.add_partition(carry_on))
  for i in 0..3 { plan.add_window(ids[i], start: 2 - i, length: 1) }
  plan.add_task(ids[0], 0, period: 12)
  plan.add_task(ids[2], 0, period: 1)
  for period in [12, 6, 4, 1] { plan.add_task(ids[1], 0, period, priority: -period) }
  expect verdict(plan) == refusal(task: 1, partition: 1)

  plan.add_task(ids[3], 0, period: 12)
  expect verdict(plan) == "partition 3 has tasks but no window"
}

// Each tick is a window of its own, or joins the one before it.
fn plan_of(owners: [Size?], planned: [TaskSpec], joins: Bool) -> Plan<u8> {
  var plan = Plan<u8>.new(frame: owners.size), start = 0
  ids = List.filled_by(2, _ => plan.add_partition(carry_on))
  for tick, owner in owners {
    if joins and tick + 1 < owners.size and owners[tick + 1] == owner { continue }
    if owner is some(i) { plan.add_window(ids[i], start, length: tick + 1 - start) }
    start = tick + 1
  }

  for TaskSpec { partition, period, offset, deadline, priority, .. } in planned {
    plan.add_task(ids[partition], 0, period, offset, deadline, priority)
  }

  plan
}

test "a plan is refused for just the tasks that the model can't serve" (seed: u64, joins: Bool) {
  var rng = random.new(seed), owners: List<Size?> = [0, 1]
  for _ in 0..rng.below(23) {
    owners.push(if rng.below(3) == 0 { none } else { rng.below(2) })
  }

  rng.shuffle(edit owners)

  // Most periods share a factor with the frame, and so leave out some of its ticks.
  var planned = List.filled_by(12, _ => {
    period = (1 + rng.below(3)) * owners.size.gcd(rng.below(owners.size)) + rng.below(5) / 4
    TaskSpec {
      partition: rng.below(2),
      period,
      deadline: 1 + rng.below(min(period, 8)),
      offset: rng.below(3 * owners.size),
      priority: rng.below(3),
      memory: 0,
    }
  })

  // Each task that's named is taken out, until the plan is accepted.
  for partition in 0..2 {
    while planned.find_where(it => it.partition == partition and not can_serve(owners, it))
        is some(i) {
      number = planned[..i].count(it => it.partition == partition)
      expect verdict(plan_of(owners, planned, joins)) == refusal(number, partition)
      planned.remove(i)
    }
  }

  expect verdict(plan_of(owners, planned, joins)) == "accepted"
}

test "the longest frame, period and offset are checked exactly" {
  longest = 1 << 56
  (period, deadline, is_served) =
    each((longest, longest, true), (longest, longest - 1, false), (longest - 1, longest - 1, false))

  var plan = Plan<u8>.new(frame: longest)
  id = plan.add_partition(carry_on)
  plan.add_window(id, start: longest - 1, length: 1)
  plan.add_task(id, 0, period, offset: longest, deadline: deadline)
  expect verdict(plan) == if is_served { "accepted" } else { refusal(0, 0) }
}
