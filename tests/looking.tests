// How a receiver tells old messages from new ones, and loses none to a fault.

import playout {
  Action, Capacity, Delivery, Fault, Machine, Message, PartitionId, Plan, QueuingPort, Recovery,
  Span, Tick,
}
import ./rig { Rig }
import ./run { Run }

type End = sender | receiver

// The sender has the even ticks, and sends the number of each. The receiver has the odd ones.
type Link {
  run: Run<End>,
  sender: PartitionId,
  receiver: PartitionId,
  port: QueuingPort,
  sends: List<(Int, Delivery)> = [],
}

// A link with no tasks yet.
data LinkPlan { plan: Plan<End>, sender: PartitionId, receiver: PartitionId, port: QueuingPort }

fn LinkPlan.new(
  sender_ladder: [Action],
  receiver_ladder: [Action],
  capacity: Capacity,
) -> LinkPlan {
  var plan = Plan<End>.new(frame: 2)
  sender = plan.add_partition(Recovery { ladder: copy sender_ladder })
  receiver = plan.add_partition(Recovery { ladder: copy receiver_ladder })
  plan.add_window(sender, start: 0, length: 1)
  plan.add_window(receiver, start: 1, length: 1)
  port = plan.add_queuing_port(sender, receiver, max_size: 8, capacity: capacity)
  LinkPlan { plan, sender, receiver, port }
}

// The ladder, the period and the offset are the receiver's.
fn Link.new(
  ladder: [Action] = [:restart_task],
  period: Span = 2,
  offset: Size = 1,
  capacity: Capacity = 4,
) -> Link {
  var it = LinkPlan.new([:restart_task], ladder, capacity)
  it.plan.add_task(it.sender, :sender, period: 2)
  it.plan.add_task(it.receiver, :receiver, period, offset)
  Link { run: Run.new(it.plan), sender: it.sender, receiver: it.receiver, port: it.port }
}

// Adds the sender's step to the receiver's, which is `step`.
fn Link.run_until(edit self, end: Tick, step: fn(edit Machine, QueuingPort) fails Fault) {
  @run.until(end, (task, edit machine) => {
    match task {
      :sender => @sends.push((machine.now, machine.send(@port, u64(machine.now).le_bytes())))
      :receiver => step(edit machine, @port)
    }

    :done
  })
}

// The ticks whose message found room.
fn Link.sent_at(self) -> List<Int> {
  @sends.filter(((_, delivery)) => delivery == :sent).map(((at, _)) => at)
}

fn number_in(message: [u8]) -> Int { message.le_i64(0) else panic("a message is one Int") }

// The tick of a look, and the number and the age of the message that it found.
type Sighting = (Int, Int, Int)

// Returns whether there was a message.
fn look(machine: Machine, port: QueuingPort, edit seen: List<Sighting>) -> Bool fails Fault {
  var buffer = [u8(0); 8]
  message = machine.look(port, edit buffer) else return false
  seen.push((machine.now, number_in(buffer[..message.size]), message.age))
  true
}

fn receive(edit machine: Machine, port: QueuingPort) -> Int? fails Fault {
  var buffer = [u8(0); 8]
  size = try machine.receive(port, edit buffer)
  number_in(buffer[..size])
}

test "messages age while their receiver is stopped, and none is dropped" {
  var link = Link.new([:stop_partition]), seen = List<Sighting>()
  link.run_until(10_000, (edit _, _) => fail :task_failed)
  link.run.kernel.restart(link.receiver)
  link.run_until(10_004, (edit machine, port) => {
    while look(machine, port, edit seen) { _ = receive(edit machine, port) }
  })

  expect link.sent_at() == [0, 2, 4, 6, 10_002]
  expect link.sends.size == 5_002
  expect seen == [
    (10_001, 0, 10_001),
    (10_001, 2, 9_999),
    (10_001, 4, 9_997),
    (10_001, 6, 9_995),
    (10_003, 10_002, 1),
  ]
}

test "a slow receiver's messages age in a full queue" {
  var link = Link.new(period: 6, offset: 5, capacity: 2), seen = List<Sighting>()
  link.run_until(24, (edit machine, port) => {
    expect look(machine, port, edit seen)
    _ = receive(edit machine, port)
  })

  expect link.sent_at() == [0, 2, 6, 12, 18] and link.sends.size == 12
  expect seen == [(5, 0, 5), (11, 2, 9), (17, 6, 11), (23, 12, 11)]
}

test "what a start-up task sent at its limit outlasts its restart and its partition's stop" {
  var it = LinkPlan.new([:restart_task, :stop_partition], [:restart_task], capacity: 4)
  it.plan.add_startup_task(it.sender, :sender, limit: 1)
  it.plan.add_task(it.receiver, :receiver, period: 10, offset: 5)
  var run = Run.new(it.plan), seen = List<Sighting>()
  run.until(6, (task, edit machine) => {
    if task == :sender {
      expect machine.send(it.port, u64(machine.now).le_bytes()) == :sent
      return :busy
    }

    while look(machine, it.port, edit seen) { _ = receive(edit machine, it.port) }
    :done
  })

  expect seen == [(5, 0, 5), (5, 2, 3)]
  expect run.faults() == [
    (0, :sender, :deadline_missed, :restart_task),
    (2, :sender, :deadline_missed, :stop_partition),
  ]
}

test "a message that was only looked at outlasts a fault, and its sender's restart" {
  var link = Link.new(), seen = List<Sighting>(), received = List<Int?>()
  for end in [2, 6] {
    link.run_until(end, (edit machine, port) => {
      expect look(machine, port, edit seen)
      if machine.now == 1 { fail :task_failed }
      received.push(receive(edit machine, port))
    })

    link.run.kernel.restart(link.sender)
  }

  expect seen == [(1, 0, 1), (3, 0, 3), (5, 2, 3)] and received == [0, 2]
}

test "a message that always makes its receiver fail stays queued, and goes on aging" {
  var link = Link.new([:restart_task, :restart_partition, :stop_partition]), seen = List<Sighting>()
  for end in [8, 10] {
    link.run_until(end, (edit machine, port) => {
      expect look(machine, port, edit seen)
      fail :task_failed
    })

    expect link.run.kernel.is_stopped(link.receiver) == (end == 8)
    link.run.kernel.restart(link.receiver)
  }

  expect seen == [(1, 0, 1), (3, 0, 3), (5, 0, 5), (9, 0, 9)]
}

test "a look is refused as a receive is, and one that finds no bytes leaves the buffer alone" {
  var link = Link.new(), buffer = [u8(9); 8], answers = List<Message?>()
  port = link.port
  link.run.until(4, (task, edit machine) => {
    match task {
      :sender => {
        expect machine.look(port, edit buffer) fails :bad_port
        expect machine.look(port, edit buffer[..7]) fails :bad_port
        if machine.now == 2 { expect machine.send(port, "") == :sent }
      }
      :receiver => {
        expect machine.look(port, edit buffer[..7]) fails :bad_size
        for _ in 0..2 { answers.push(machine.look(port, edit buffer)) }
      }
    }

    :done
  })

  blank = Message { size: 0, age: 1 }
  expect answers == [none, none, blank, blank] and buffer == [9; 8]
  expect link.run.incidents.is_empty()
}

test "a message that's looked at in the step that sent it has age 0" {
  var rig = Rig.new(first: 3, last: 3), buffer = [u8(0); 8], answer: Message? = none
  rig.plan.add_task(rig.id, 'a', period: 10)
  port = rig.plan.add_queuing_port(rig.id, rig.id, max_size: 8, capacity: 4)
  _ = rig.run_until(4, (_, edit machine) => {
    expect machine.send(port, "Moi") == :sent
    answer = machine.look(port, edit buffer)
    :done
  })

  expect answer == Message { size: 3, age: 0 } and buffer[..3] == "Moi".bytes
}

const max_age = 6

// README.md's receiver, which puts subtitles on air.
fn show_lines(edit machine: Machine, port: QueuingPort, show: fn([u8]) fails Fault) fails Fault {
  var buffer = [u8(0); 8]
  while machine.look(port, edit buffer) is some(message) {
    if message.age <= max_age { show(buffer[..message.size]) }
    _ = machine.receive(port, edit buffer)
  }
}

test "a receiver that was stopped for a long time puts no old line on air" {
  var link = Link.new([:stop_partition]), shown = List<Int>()
  link.run_until(10_000, (edit _, _) => fail :task_failed)
  link.run.kernel.restart(link.receiver)
  link.run_until(10_004, (edit machine, port) => {
    show_lines(edit machine, port, line => shown.push(number_in(line)))
  })

  expect shown == [10_002]
}

test "a receiver that fails while it works on a line still shows it" {
  var link = Link.new(), shown = List<Int>()
  link.run_until(6, (edit machine, port) => {
    now = machine.now
    show_lines(edit machine, port, line => {
      if now == 1 { fail :task_failed }
      shown.push(number_in(line))
    })
  })

  expect shown == [0, 2, 4]
}

// What happens in one frame. A receiver that fails has first shown this many lines.
type Lines = Int where 0 <= it <= 3
data Frame { restarted: End?, fails_after: Lines? }

test "whatever fails or is restarted, just the lines that are young enough go on air" (
  first: Action,
  later: List<Action>,
  frames: List<Frame>,
) {
  var link = Link.new([first] + later), shown = List<Int>()
  for frame in frames + [Frame { restarted: :receiver, fails_after: none }] {
    if frame.restarted is some(end) {
      link.run.kernel.restart(if end == :sender { link.sender } else { link.receiver })
    }

    now = link.run.kernel.now() + 1
    earlier = shown.size
    var has_finished = false
    link.run_until(now + 1, (edit machine, port) => {
      show_lines(edit machine, port, line => {
        if frame.fails_after == shown.size - earlier { fail :task_failed }
        shown.push(number_in(line))
      })

      has_finished = true
    })

    expect shown[earlier..].all(sent_at => now - sent_at <= max_age)
    expect not has_finished or link.sends.all(((sent_at, delivery)) => {
      delivery == :full or now - sent_at > max_age or shown.has(sent_at)
    })
  }

  expect shown.is_sorted() and Set.of(shown).size == shown.size
}
