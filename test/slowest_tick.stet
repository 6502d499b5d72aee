// Times each tick of a very large system in the built program, and fails if any one is slow.

import playout { Kernel, Plan, Recovery }

const partitions = 100_000
const windows = 400_000
const memory = 32 << 20

// A tick takes well under a microsecond, and one pass over any of the above takes more than 100.
const limit = 30us

// A tick's best time counts, so that a busy machine doesn't fail the test.
const frames = 7

fn large_kernel() -> Kernel<u8> {
  // The windows are a tick long, with a gap after each.
  var plan = Plan<u8>.new(frame: 2 * windows)
  recovery = Recovery { ladder: [:restart_task] }
  ids = List.filled_by(
    partitions,
    i => plan.add_partition(recovery, if i == 0 { memory } else { 0 }),
  )
  for i in 0..windows {
    plan.add_window(ids[i % partitions], start: 2 * i, length: 1)
  }

  for i, id in ids {
    own_memory = if i == 0 { memory } else { 0 }
    plan.add_task(id, 0, period: 2 * partitions, offset: 2 * i, memory: own_memory)
    _ = plan.add_sampling_port(id, [id], max_size: 1, max_age: 1)
    _ = plan.add_queuing_port(id, id, max_size: 1, capacity: 1)
  }

  Kernel.new(plan)
}

fn main() -> u8 {
  var kernel = large_kernel(), best = List.filled(2 * windows, 1h), steps = 0
  give_up_at = Clock.monotonic() + 30s
  for _ in 0..frames {
    for edit time in best {
      start = Clock.monotonic()
      turn = kernel.tick((_, edit _) => :done, _ => panic("no job should be late"))
      time = min(time, Clock.monotonic() - start)
      if turn.task is not none { steps += 1 }
      if start > give_up_at {
        Log.line("the ticks were too slow to finish")
        return 1
      }
    }
  }

  if steps != frames * windows { panic("every window should have had a step") }
  slowest = best.max() else panic("the frame isn't empty")
  Console.print("the slowest tick took {slowest}, and may take {limit}")
  if slowest <= limit { 0 } else { 1 }
}
