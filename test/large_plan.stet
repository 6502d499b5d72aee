// Times the startup of very large systems in the built program. A test can't, since it counts
// calls and loop passes, and so doesn't see the cost of moving a list's items.

import playout { Kernel, Plan, Recovery }

const size = 600_000

// Each takes a fraction of a second, and would take a minute if the work grew as the square.
const limit = 5s

fn main() -> u8 {
  give_up_at = Clock.monotonic() + limit
  var plan = Plan<u8>.new(frame: size)
  for first in 0..3 {
    id = plan.add_partition(Recovery { ladder: [:restart_task] })
    for start in first..size by 3 {
      plan.add_window(id, start, length: 1)
      if Clock.monotonic() > give_up_at {
        Console.print("planning took more than {limit}")
        return 1
      }
    }
  }

  _ = Kernel.new(plan)
  0
}
