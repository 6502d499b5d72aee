// A tick frees nothing. `claim never frees` can't say so, since it goes by types, and counts the
// drop of a step's emptied machine. So these tests watch the heap, which a test counts exactly.

import runtime
import sim
import tasks
import ./playout { Plan, Recovery }

// The runtime only keeps its count under a limit.
fn with_counted_heap<E: Copy>(work: fn() fails E) {
  tasks.isolated(limits: tasks.Limits { memory: 1 << 30 }, work)
}

fn memory_left() -> Int {
  runtime.read(:memory_left) else panic("the heap is being counted")
}

// An allocation counts too, since it could hide a free of the same size.
fn touches_heap(work: fn()) -> Bool {
  before = memory_left()
  allocated = sim.bytes_allocated(work)
  allocated > 0 or memory_left() != before
}

test "freeing a single byte is noticed, even if another takes its place" {
  with_counted_heap(() => {
    var bytes = List.filled(1, u8(1))
    expect not touches_heap(() => bytes[0] = 2)
    expect touches_heap(() => bytes = List.filled(1, u8(3))) and bytes == [3]
    expect touches_heap(() => bytes = []) and bytes.is_empty()
  })
}

type Role = mixer | meter

const three_strikes = Recovery {
  ladder: [:restart_task, :restart_partition, :stop_partition],
  forget_after: 1_000,
}

test "no tick of README.md's example frees anything" {
  with_counted_heap(() => {
    var plan = Plan<Role>.new(frame: 10)
    sound = plan.add_partition(three_strikes)
    monitoring = plan.add_partition(three_strikes)
    plan.add_window(sound, start: 0, length: 6)
    plan.add_window(monitoring, start: 6, length: 4)
    plan.add_task(sound, :mixer, period: 10)
    plan.add_task(monitoring, :meter, period: 10, offset: 6)
    level = plan.add_sampling_port(sound, [monitoring], max_size: 1, max_age: 10)

    // The example prints, which allocates, so this only counts its lines.
    var kernel = Kernel.new(plan), buffer = [u8(0); 1], fresh = 0, silent = 0, incidents = 0
    for _ in 0..30 {
      expect not touches_heap(() => {
        kernel.tick(
          (role, edit machine) => {
            match role {
              :mixer => if machine.now < 10 {
                machine.write(level, [23])
              } else {
                fail :task_failed
              }
              :meter => match machine.read(level, edit buffer) {
                :fresh(_) => fresh += 1
                :stale(_) | :empty => silent += 1
              }
            }

            :done
          },
          _ => incidents += 1,
        )
      })
    }

    expect (fresh, silent, incidents) == (1, 2, 2)
  })
}

// Two partitions with two periodic tasks each, and a tick that's nobody's. Each has its end of four
// ports.
fn busy_kernel(startups: Size) -> Kernel<Int> {
  var plan = Plan<Int>.new(frame: 5)
  ids = List.filled_by(2, _ => plan.add_partition(three_strikes, memory: 16))
  for i, id in ids {
    plan.add_window(id, start: 2 * i, length: 2)
    for task in 0..2 { plan.add_task(id, task, period: 5, memory: 16) }
    for task in 0..startups { plan.add_startup_task(id, 2 + task, limit: 2, memory: 16) }
    _ = plan.add_sampling_port(id, [ids[1 - i]], max_size: 8, max_age: 3)
    _ = plan.add_queuing_port(id, ids[1 - i], max_size: 8, capacity: 2)
  }

  Kernel.new(plan)
}

// The steps take turns at these. The host's restarts keep the partitions from staying stopped.
test "no tick frees anything, whatever its step does" (steps: List<(List<Call>, Ending)>) {
  startups = each(0, 2)
  with_counted_heap(() => {
    var kernel = busy_kernel(startups), buffer = [u8(0); 8]
    script = steps + [([], :returns(:busy))]
    for now in 0..100 {
      if now % 20 == 19 { kernel.restart(PartitionId.new(now / 20 % 2)) }
      (calls, ending) = script[now % script.size]
      expect not touches_heap(() => _ = any_tick(edit kernel, calls, edit buffer, ending))
    }
  })
}
