// A tick that looped over the partitions, the windows or the ports would
// take hundreds of times as long here, and go over its limit. test/slowest_tick.stet looks for a
// single slow tick, which a total like this would hide.

import playout { Fault, Kernel, Plan, Progress, Recovery }
import tasks

const size = 4_000
const frames = 5

// What a partition's task does in each step. The last kind of partition has no job to do.
type Conduct = finishes | overruns | keeps_failing | gets_stopped | sleeps

fn conduct_of(partition: Int) -> Conduct { Conduct.all[partition % Conduct.all.size] }

// Each of `owners` partitions has one tick of the frame, with a gap after it. Returns how many
// steps were taken in `ticks` ticks.
fn run_large_system(owners: Int, ticks: Int) -> Int {
  frame = 2 * owners + 1
  var plan = Plan<Conduct>.new(frame)
  for i in 0..size {
    conduct = conduct_of(i)
    id = plan.add_partition(Recovery {
      ladder: [if conduct == :gets_stopped { :stop_partition } else { :restart_partition }],
    })

    _ = plan.add_sampling_port(id, [id], max_size: 1, max_age: 1)
    _ = plan.add_queuing_port(id, id, max_size: 1, capacity: 1)
    if i >= owners { continue }
    plan.add_window(id, start: 2 * i, length: 1)
    plan.add_task(
      id,
      conduct,
      period: frame,
      offset: if conduct == :sleeps { ticks } else { 2 * i },
    )
  }

  var kernel = Kernel.new(plan), steps = 0
  for _ in 0..ticks {
    turn = kernel.tick((conduct, edit _) => step(conduct), _ => {})
    if turn.task is not none { steps += 1 }
  }

  steps
}

fn step(conduct: Conduct) -> Progress fails Fault {
  match conduct {
    :finishes | :sleeps => :done
    :overruns => :busy
    :keeps_failing | :gets_stopped => fail :task_failed
  }
}

test "ticks stay quick among very many partitions, windows and ports" {
  // With few owners, the frame also starts again very often.
  owners = each(5, size)
  rounds = frames * size / owners

  // A test measures CPU time by counting calls and loop passes, so this doesn't depend on the
  // machine. The run needs less than 5 ms of it.
  steps = tasks.isolated(
    limits: tasks.Limits { cpu: :total(30ms) },
    () => run_large_system(owners, ticks: rounds * (2 * owners + 1)),
  )

  // Of each five partitions, three take a step in every frame, and one takes a single step.
  expect steps == owners / 5 * (3 * rounds + 1)
}

test "ticks stay quick while a partition with very many tasks of both kinds starts up" {
  var plan = Plan<Int>.new(frame: 1)
  id = plan.add_partition(Recovery { ladder: [:stop_partition] })
  plan.add_window(id, start: 0, length: 1)
  for i in 0..size {
    plan.add_startup_task(id, i, limit: 1)
    plan.add_task(id, size + i, period: size)
  }

  // Each task has one step, in order.
  in_order = tasks.isolated(limits: tasks.Limits { cpu: :total(10ms) }, () => {
    var kernel = Kernel.new(plan), count = 0
    for now in 0..2 * size {
      if kernel.tick((_, edit _) => :done, _ => {}).task == now { count += 1 }
    }

    count
  })

  expect in_order == 2 * size
}
