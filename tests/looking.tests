// How a receiver tells old messages from new ones, and loses none to a fault.

import playout {
  Action, Delivery, Fault, Kernel, Machine, PartitionId, Plan, Progress, QueuingPort, Recovery,
  Tick,
}

type End = sender | receiver

// The sender has the even ticks, and sends the number of each. The receiver has the odd ones.
type Link {
  kernel: Kernel<End>,
  sender: PartitionId,
  receiver: PartitionId,
  port: QueuingPort,
  sends: List<(Int, Delivery)> = [],
}

// The ladder is the receiver's.
fn Link.new(ladder: [Action] = [:restart_task]) -> Link {
  var plan = Plan<End>.new(frame: 2)
  sender = plan.add_partition(Recovery { ladder: [:restart_task] })
  receiver = plan.add_partition(Recovery { ladder: copy ladder })
  plan.add_window(sender, start: 0, length: 1)
  plan.add_window(receiver, start: 1, length: 1)
  plan.add_task(sender, :sender, period: 2)
  plan.add_task(receiver, :receiver, period: 2, offset: 1)
  port = plan.add_queuing_port(sender, receiver, max_size: 8, capacity: 4)
  Link { kernel: Kernel.new(plan), sender, receiver, port }
}

// Runs the ticks before `end`, with `step` as the receiver's.
fn Link.run_to(edit self, end: Tick, step: fn(edit Machine, QueuingPort) fails Fault) {
  while @kernel.now() < end {
    @kernel.tick(
      (task, edit machine) => {
        match task {
          :sender => @sends.push((machine.now, machine.send(@port, u64(machine.now).le_bytes())))
          :receiver => step(edit machine, @port)
        }

        :done
      },
      _ => {},
    )
  }
}

fn number_in(message: [u8]) -> Int { message.le_i64(0) else panic("a message is one Int") }

const max_age = 6

// A receiver that puts subtitles on air.
fn show_lines(edit machine: Machine, port: QueuingPort, show: fn([u8]) fails Fault) fails Fault {
  var buffer = [u8(0); 8]
  while machine.receive(port, edit buffer) is some(size) { show(buffer[..size]) }
}

test "a receiver that was stopped for a long time puts no old line on air" {
  var link = Link.new([:stop_partition]), shown = List<Int>()
  link.run_to(10_000, (edit _, _) => fail :task_failed)
  link.kernel.restart(link.receiver)
  link.run_to(10_004, (edit machine, port) => {
    show_lines(edit machine, port, line => shown.push(number_in(line)))
  })

  expect shown == [10_002]
}

test "a receiver that fails while it works on a line still shows it" {
  var link = Link.new(), shown = List<Int>()
  link.run_to(6, (edit machine, port) => {
    now = machine.now
    show_lines(edit machine, port, line => {
      if now == 1 { fail :task_failed }
      shown.push(number_in(line))
    })
  })

  expect shown == [0, 2, 4]
}

// What happens in one frame. A receiver that fails has first shown this many lines.
type Lines = Int where 0 <= it <= 3
data Frame { restarted: End?, fails_after: Lines? }

test "whatever fails or is restarted, just the lines that are young enough go on air" (
  first: Action,
  later: List<Action>,
  frames: List<Frame>,
) {
  var link = Link.new([first] + later), shown = List<Int>()
  for frame in frames + [Frame { restarted: :receiver, fails_after: none }] {
    if frame.restarted is some(end) {
      link.kernel.restart(if end == :sender { link.sender } else { link.receiver })
    }

    now = link.kernel.now() + 1
    earlier = shown.size
    var has_finished = false
    link.run_to(now + 1, (edit machine, port) => {
      show_lines(edit machine, port, line => {
        if frame.fails_after == shown.size - earlier { fail :task_failed }
        shown.push(number_in(line))
      })

      has_finished = true
    })

    expect shown[earlier..].all(sent_at => now - sent_at <= max_age)
    expect not has_finished or link.sends.all(((sent_at, delivery)) => {
      delivery == :full or now - sent_at > max_age or shown.has(sent_at)
    })
  }

  expect shown.is_sorted() and Set.of(shown).size == shown.size
}
