// Times the startup of very large systems in the built program. A test can't, since it counts
// calls and loop passes, and so doesn't see the cost of moving a list's items.

import playout { Kernel, PartitionId, Plan, Recovery }
import random

const size = 600_000
const frame = 2 * size
const carry_on = Recovery { ladder: [:restart_task] }

// Each takes under two seconds, and would take a minute or more if the work grew as the square.
const limit = 8s

// What a plan has very many of, and the order of their times or priorities.
type Part = windows | tasks | startup_tasks | windows_and_tasks | partitions | ports
type Order = ascending | descending | interleaved | shuffled

fn numbers_in(order: Order) -> List<Size> {
  var numbers = List.filled_by(size, i => Size(i)), rng = random.new(1)
  match order {
    :ascending => {}
    :descending => numbers.reverse()
    :interleaved => numbers.sort_by_int(number => number % 3)
    :shuffled => rng.shuffle(edit numbers)
  }

  numbers
}

fn add(edit plan: Plan<u8>, part: Part, id: PartitionId, number: Size) {
  match part {
    :windows => plan.add_window(id, start: number, length: 1)
    :tasks => plan.add_task(id, 0, period: frame, offset: number, priority: number)
    :startup_tasks => plan.add_startup_task(id, 0, limit: number + 1)
    // Every period is different, and every gap is as long as a deadline, though no job falls in
    // one.
    :windows_and_tasks => {
      plan.add_window(id, start: 2 * number, length: 1)
      plan.add_task(id, 0, period: 2 * (number + 1), offset: 2 * number, deadline: 1)
    }
    :partitions => {
      added = plan.add_partition(carry_on)
      plan.set_recovery(added, :bad_port, carry_on)
      plan.add_window(added, start: number, length: 1)
      plan.add_task(added, 0, period: frame)
    }
    :ports => {
      _ = plan.add_sampling_port(id, [id], max_size: 1, max_age: number)
      _ = plan.add_queuing_port(id, id, max_size: 1, capacity: 1)
    }
  }
}

fn starts_in_time(part: Part, order: Order) -> Bool {
  numbers = numbers_in(order)
  give_up_at = Clock.monotonic() + limit
  var plan = Plan<u8>.new(frame)
  id = plan.add_partition(carry_on)
  plan.add_window(id, start: frame - 1, length: 1)
  for number in numbers {
    add(edit plan, part, id, number)
    if Clock.monotonic() > give_up_at { return false }
  }

  _ = Kernel.new(plan)
  Clock.monotonic() <= give_up_at
}

fn main() -> u8 {
  cases = Order.all.flat_map(order => [(Part.windows, order), (Part.tasks, order)])
    + [(Part.windows_and_tasks, Order.shuffled), (Part.startup_tasks, Order.ascending)]
    + [(Part.partitions, Order.shuffled), (Part.ports, Order.ascending)]
  var code = u8(0)
  for (part, order) in cases {
    if starts_in_time(part, order) { continue }
    Console.print("{order.name} {part.name} took more than {limit}")
    code = 1
  }

  code
}
