// The operating system only finds memory for a page when it's first written, which no claim about
// allocating can see. This checks that a built program has all its memory before its first tick.

import playout { Kernel, Plan, Recovery }
import runtime
import tasks

// Each case makes one of a plan's sizes large, so that an area or a port takes about 16 MB.
table Case   | own: Size | setup: Size | common: Size | value: Size | message: Size | slots: Size {
  task       | 16 << 20  | 0           | 0            | 0           | 0             | 1
  startup    | 0         | 16 << 20    | 0            | 0           | 0             | 1
  partition  | 0         | 0           | 16 << 20     | 0           | 0             | 1
  sampling   | 0         | 0           | 0            | 16 << 20    | 0             | 1
  wide_queue | 0         | 0           | 0            | 0           | 1 << 20       | 16
  long_queue | 0         | 0           | 0            | 0           | 0             | 2 << 20
}

// The runtime's own use varies a little.
const most_growth = 1 << 20

fn resident_bytes() -> Int {
  _ = tasks.sleep(100ms)  // The runtime samples it every 10 ms.
  runtime.read(:resident) else panic("a built program knows its resident memory")
}

// Fills the ports, and has a restart write to every area. Returns the memory that this took.
fn growth_after_startup(case: Case, bytes: [u8], edit kept: List<Kernel<u8>>) -> Int {
  var plan = Plan<u8>.new(frame: 1)
  id = plan.add_partition(Recovery { ladder: [:restart_partition] }, memory: case.common)
  plan.add_window(id, start: 0, length: 1)
  plan.add_task(id, 0, period: 1, memory: case.own)
  if case == :startup { plan.add_startup_task(id, 1, limit: 1, memory: case.setup) }
  latest = plan.add_sampling_port(id, [id], max_size: case.value, max_age: 1)
  passed_on = plan.add_sampling_port(id, [id], max_size: case.value, max_age: 1)
  queue = plan.add_queuing_port(id, id, max_size: case.message, capacity: case.slots)
  var kernel = Kernel.new(plan), is_filled = false

  at_startup = resident_bytes()
  kernel.tick(
    (_, edit machine) => {
      machine.write(latest, bytes[..case.value])
      _ = machine.pass_on(latest, passed_on)
      while machine.send(queue, bytes[..case.message]) == :sent {}
      is_filled = true
      fail :task_failed
    },
    _ => {},
  )

  if not is_filled { panic("no call should have been refused") }
  growth = resident_bytes() - at_startup

  // If it were freed, the next case could be given pages that this one had already written.
  kept.push(kernel)
  growth
}

fn main() -> u8 {
  bytes = List.filled(16 << 20, u8(1))
  var kept = List<Kernel<u8>>(), code = u8(0)
  for case in Case.all {
    growth = growth_after_startup(case, bytes, edit kept)
    Console.print("{case.name}: it grew by {growth >> 10} KB after startup")
    if growth > most_growth { code = 1 }
  }

  code
}
