// The operating system only finds memory for a page when it's first written, which no claim about
// allocating can see. This checks that a built program has all its memory before its first tick.

import playout { Kernel, Plan, Recovery }
import runtime
import tasks

const size = 32 << 20

// The runtime's own use varies a little.
const most_growth = 1 << 20

fn resident_bytes() -> Int {
  _ = tasks.sleep(100ms)  // The runtime samples it every 10 ms.
  runtime.read(:resident) else panic("a built program knows its resident memory")
}

fn main() -> u8 {
  var plan = Plan<u8>.new(frame: 1)
  id = plan.add_partition(Recovery { ladder: [:restart_partition] }, memory: size)
  plan.add_window(id, start: 0, length: 1)
  plan.add_task(id, 0, period: 1)
  var kernel = Kernel.new(plan)

  at_startup = resident_bytes()
  kernel.tick((_, edit _) => fail :task_failed, _ => {})
  growth = resident_bytes() - at_startup

  Console.print("it grew by {growth} bytes in {kernel.now()} ticks")
  if growth <= most_growth { 0 } else { 1 }
}
