// Times the kernel on systems of several sizes.

import playout { Kernel, Plan, Recovery }

const ticks = 50_000_000
const carry_on = Recovery { ladder: [:restart_task] }

// Every tick is a window switch, and runs a whole job. A partition has `windows / partitions` of
// the windows, and its task is released at the start of each.
fn time_switches(partitions: Int, windows: Int) {
  var plan = Plan<u8>.new(frame: windows)
  ids = List.filled_by(partitions, _ => plan.add_partition(carry_on))
  for i, id in ids { plan.add_task(id, 0, period: partitions, offset: i) }
  for i in 0..windows { plan.add_window(ids[i % partitions], start: i, length: 1) }
  time_empty_jobs("{partitions} partitions, {windows} windows", plan)
}

// One partition has all the tasks, and each has one step to take in every frame.
fn time_tasks(count: Int) {
  var plan = Plan<u8>.new(frame: count)
  id = plan.add_partition(carry_on)
  plan.add_window(id, start: 0, length: count)
  for i in 0..count { plan.add_task(id, 0, period: count, priority: i) }
  time_empty_jobs("{count} tasks in one partition", plan)
}

// The plan has to give every tick a job, which is done in one step.
fn time_empty_jobs(name: Str, take plan: Plan<u8>) {
  var kernel = Kernel.new(plan), steps = 0

  start = Clock.monotonic()
  for _ in 0..ticks {
    kernel.tick(
      (_, edit _) => {
        steps += 1
        :done
      },
      _ => panic("no job should be late"),
    )
  }

  print_time(name, start, steps)
}

type End = sender | receiver

// Every tick sends or receives one message of 64 bytes.
fn time_messages() {
  var plan = Plan<End>.new(frame: 2)
  ids = End.all.map(_ => plan.add_partition(carry_on))
  for i, end in End.all {
    plan.add_window(ids[i], start: i, length: 1)
    plan.add_task(ids[i], end, period: 2)
  }

  port = plan.add_queuing_port(ids[0], ids[1], max_size: 64, capacity: 16)
  var kernel = Kernel.new(plan), buffer = [u8(7); 64], calls = 0

  start = Clock.monotonic()
  for _ in 0..ticks {
    kernel.tick(
      (end, edit machine) => {
        calls += match end {
          :sender => Int(machine.send(port, buffer) == :sent)
          :receiver => Int(machine.receive(port, edit buffer) is not none)
        }

        :done
      },
      _ => panic("no call should be a fault"),
    )
  }

  print_time("a 64-byte message sent or received", start, calls)
}

fn print_time(name: Str, start: MonotonicTime, busy_ticks: Int) {
  nanoseconds = (Clock.monotonic() - start).float_seconds() * 1e9 / F64(ticks)
  if busy_ticks != ticks { panic("every tick should have done its work") }
  Console.print("{nanoseconds.to_fixed(1).pad_start(6)} ns a tick  {name}")
}

fn main() {
  time_switches(partitions: 3, windows: 3)
  time_switches(partitions: 3, windows: 3_000_000)
  time_switches(partitions: 1_000, windows: 1_000)
  time_switches(partitions: 100_000, windows: 100_000)
  time_tasks(10)
  time_tasks(10_000)
  time_messages()
}
