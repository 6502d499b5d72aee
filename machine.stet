// All that a task can reach while it takes a step. Whatever a task passes, a call either works or
// fails with a fault and changes nothing.

import ./health { Fault }
import ./latest { Latest, Reading }
import ./queue { Message, Queue }
import ./units { Tick }

// A task has memory of its own, and memory that it shares with the rest of its partition.
pub type Area = task | partition

// Why a task last started. It holds until the task is next restarted, alone or with its partition.
pub type StartReason = power_on | task_restart | partition_restart | host_restart

// These name ports. Knowing one gives a task no right to it.
pub type SamplingPort { internal index: Size }
pub type QueuingPort { internal index: Size }

// What `send` did. A full queue isn't a fault, or a dead receiver could get its sender restarted.
pub type Delivery = sent | full

// What the kernel keeps for a port: who has its ends, and what it holds.
internal data SamplingPortState { writer: Size, readers: List<Size>, latest: Latest }
internal data QueuingPortState { sender: Size, receiver: Size, queue: Queue }

// Messages are kept here and not in a partition, which puts them out of a restart's reach.
internal data Ports { sampling: List<SamplingPortState> = [], queuing: List<QueuingPortState> = [] }

// A machine is only the kernel's loan to one step. A closure that's given a `check` can't edit
// another that it has captured, so a step can't trade its machine for a second kernel's.
check Loan {}

// It's unique so that a task can't keep a copy, and later act as another partition or undo a send.
// That and the loan leave a step with nothing but the methods (test/misuse.sh).
pub unique type Machine {
  pub readonly now: Tick,
  // The steps that this job took before the present one.
  pub readonly steps_taken: Tick,
  pub readonly start_reason: StartReason,
  internal readonly partition: Size,
  // These are lent for one step, so no other task's memory is ever in the machine.
  internal readonly ports: Ports,
  internal readonly task_memory: List<u8>,
  internal readonly partition_memory: List<u8>,
  _loan: Loan,
}
  // No call lets a task change the time or who it is, or disturb another partition's data.
  claim every pub method {
    @now == old @now
      and @steps_taken == old @steps_taken
      and @start_reason == old @start_reason
      and @partition == old @partition
      and @ports.respect_others(old @ports, @partition, @now)
  }
  // No call resizes an area, and only a store changes one.
  claim every pub method {
    @task_memory.size == old @task_memory.size
      and @partition_memory.size == old @partition_memory.size
  }
  claim every pub method except [store, store_int] {
    @task_memory == old @task_memory and @partition_memory == old @partition_memory
  }
  // Only a write makes a new value, only that or passing one on changes a port's value or its age,
  // and only a send or a receive changes a queue.
  claim every pub method except [write] { @ports.have_no_new_value(old @ports, @partition) }
  claim every pub method except [write, pass_on] { identical(@ports.sampling, old @ports.sampling) }
  claim every pub method except [send, receive] { identical(@ports.queuing, old @ports.queuing) }

// Moves the ports and a task's memory into a machine for one step, without copying them. The kernel
// doesn't keep a machine between steps, or it would hold a `check` too, and its host couldn't store
// it.
internal fn Machine.lend(
  partition: Size,
  now: Tick,
  steps_taken: Tick,
  start_reason: StartReason,
  edit ports: Ports,
  edit task_memory: List<u8>,
  edit partition_memory: List<u8>,
) -> Machine {
  Machine {
    now,
    steps_taken,
    start_reason,
    partition,
    ports: replace(edit ports, Ports {}),
    task_memory: replace(edit task_memory, []),
    partition_memory: replace(edit partition_memory, []),
    _loan: Loan {},
  }
}

// Ends the step. All that this drops is the empty lists that `lend` left behind.
internal fn Machine.give_back(
  take self,
  edit ports: Ports,
  edit task_memory: List<u8>,
  edit partition_memory: List<u8>,
) {
  proved require ports.sampling.is_empty() and ports.queuing.is_empty()
  proved require task_memory.is_empty() and partition_memory.is_empty()

  ports = take @ports
  task_memory = take @task_memory
  partition_memory = take @partition_memory
}

// Replaces a sampling port's value, and stamps it with the present tick.
pub fn Machine.write(edit self, port: SamplingPort, value: [u8]) fails Fault {
  spec before = old @ports.sampling

  claim succeeds
    == (port.index < before.size
      and before[port.index].writer == @partition
      and value.size <= before[port.index].latest.max_size())
  claim if succeeds {
    latest = @ports.sampling[port.index].latest
    latest.value() == value and latest.written_at == some(@now)
  } else {
    identical(@ports, old @ports)
  }

  claim every i in 0..before.size { i == port.index or identical(@ports.sampling[i], before[i]) }

  claim never panics

  edit state = @ports.sampling.get(port.index) else fail :bad_port
  if state.writer != @partition { fail :bad_port }
  if value.size > state.latest.max_size() { fail :bad_size }
  state.latest.write(value, @now)
}

// Copies a sampling port's value to the start of `buffer`. The buffer has to fit the port's longest
// value, so that a writer can't cause a fault in a reader by what it writes.
pub fn Machine.read(self, port: SamplingPort, edit buffer: [u8]) -> Reading fails Fault {
  spec sampling = @ports.sampling

  claim succeeds
    == (port.index < sampling.size
      and sampling[port.index].readers.has(@partition)
      and buffer.size >= sampling[port.index].latest.max_size())
  claim if succeeds {
    sampling[port.index].latest.is_reported_by(result, buffer, @now)
  }

  // The task learns nothing but the value, and nothing at all if it's refused.
  claim every i, byte in old buffer {
    buffer[i] == byte
      or (succeeds and result != :empty and i < sampling[port.index].latest.value().size)
  }

  claim never panics

  state = @ports.sampling.get(port.index) else fail :bad_port
  if not state.readers.has(@partition) { fail :bad_port }
  if buffer.size < state.latest.max_size() { fail :bad_size }
  state.latest.read(edit buffer, @now)
}

// Copies one sampling port's value to another, and returns its size. If `source` has never had a
// value, this returns none and leaves `target` alone. The value keeps its age. As with `read`, the
// target has to fit the source's longest value.
pub fn Machine.pass_on(edit self, source: SamplingPort, target: SamplingPort) -> Size? fails Fault {
  spec before = old @ports.sampling
  spec has_both_ends = source.index < before.size
    and target.index < before.size
    and before[source.index].readers.has(old @partition)
    and before[target.index].writer == old @partition

  claim if not has_both_ends {
    fails :bad_port
  } else if before[target.index].latest.max_size() < before[source.index].latest.max_size() {
    fails :bad_size
  } else {
    succeeds
  }

  claim if succeeds {
    (result is none) == (before[source.index].latest.written_at is none)
  }

  claim if succeeds and result is some(size) {
    given = before[source.index].latest
    latest = @ports.sampling[target.index].latest
    latest.value() == given.value()
      and latest.written_at == given.written_at
      and size == given.value().size
  } else {
    identical(@ports, old @ports)
  }

  claim every i in 0..before.size {
    i == target.index or identical(@ports.sampling[i], before[i])
  }

  claim never panics

  from = @ports.sampling.get(source.index) else fail :bad_port
  to = @ports.sampling.get(target.index) else fail :bad_port
  if not from.readers.has(@partition) or to.writer != @partition { fail :bad_port }
  if to.latest.max_size() < from.latest.max_size() { fail :bad_size }

  // A port that's passed on to itself already has the value.
  if source.index != target.index {
    @ports.sampling.edit_two(source.index, target.index, (edit giver, edit taker) => {
      taker.latest.copy_from(giver.latest)
    })
  }

  @ports.sampling[source.index].latest.value_size()
}

// Adds a message to a queuing port, and stamps it with the present tick. Once it's `:sent`, only
// the receiver can remove it.
pub fn Machine.send(edit self, port: QueuingPort, message: [u8]) -> Delivery fails Fault {
  spec before = old @ports.queuing

  claim succeeds
    == (port.index < before.size
      and before[port.index].sender == @partition
      and message.size <= before[port.index].queue.max_size)
  claim if succeeds {
    (result == :sent) == (before[port.index].queue.count < before[port.index].queue.capacity())
  }

  claim if succeeds and result == :sent {
    queue = @ports.queuing[port.index].queue
    queue.count == before[port.index].queue.count + 1
      and queue.message(queue.count - 1) == message
      and queue.sent_at(queue.count - 1) == @now
  } else {
    identical(@ports, old @ports)
  }

  claim every i in 0..before.size { @ports.queuing[i].queue.extends(before[i].queue) }
  claim every i in 0..before.size { i == port.index or identical(@ports.queuing[i], before[i]) }

  claim never panics

  edit state = @ports.queuing.get(port.index) else fail :bad_port
  if state.sender != @partition { fail :bad_port }
  if message.size > state.queue.max_size { fail :bad_size }
  if state.queue.push(message, @now) { :sent } else { :full }
}

// Copies a queuing port's oldest message to the start of `buffer`, and leaves it queued. Returns
// its size and its age, or none if the queue is empty. It's refused just as `receive` would be.
pub fn Machine.look(self, port: QueuingPort, edit buffer: [u8]) -> Message? fails Fault {
  spec queuing = @ports.queuing

  claim if not @is_receiver_of(port) {
    fails :bad_port
  } else if buffer.size < queuing[port.index].queue.max_size {
    fails :bad_size
  } else {
    succeeds
  }

  claim if succeeds {
    queuing[port.index].queue.is_reported_by(result, buffer, @now)
  }

  // The task learns nothing but the message, and nothing at all if it's refused.
  claim every i, byte in old buffer {
    buffer[i] == byte or (succeeds and result is some(found) and i < found.size)
  }

  claim never panics

  @check_receiving(port, buffer.size)
  @ports.queuing[port.index].queue.look(edit buffer, @now)
}

// Moves a queuing port's oldest message to the start of `buffer`, and returns its size, or none if
// the queue is empty. As with `read`, the buffer has to fit the port's longest message.
pub fn Machine.receive(edit self, port: QueuingPort, edit buffer: [u8]) -> Size? fails Fault {
  spec before = old @ports.queuing

  claim if not (old self).is_receiver_of(port) {
    fails :bad_port
  } else if buffer.size < before[port.index].queue.max_size {
    fails :bad_size
  } else {
    succeeds
  }

  claim if succeeds { (result is none) == (before[port.index].queue.count == 0) }
  claim if succeeds and result is some(size) {
    was = before[port.index].queue
    queue = @ports.queuing[port.index].queue
    size <= buffer.size
      and buffer[..size] == was.message(0)
      and queue.count == was.count - 1
      and every i in 0..queue.count { queue.has_same(i, was, i + 1) }
  } else {
    identical(@ports, old @ports)
  }

  claim every i in 0..before.size { i == port.index or identical(@ports.queuing[i], before[i]) }

  // The task learns nothing but the message, and nothing at all if it's refused.
  claim every i, byte in old buffer {
    buffer[i] == byte or (succeeds and result is some(size) and i < size)
  }

  claim never panics

  @check_receiving(port, buffer.size)
  @ports.queuing[port.index].queue.pop(edit buffer)
}

fn Machine.check_receiving(self, port: QueuingPort, buffer_size: Size) fails Fault {
  state = @ports.queuing.get(port.index) else fail :bad_port
  if state.receiver != @partition { fail :bad_port }
  if buffer_size < state.queue.max_size { fail :bad_size }
}

// Fills `buffer` with the bytes that start at `address`.
pub fn Machine.load(self, area: Area, address: Int, edit buffer: [u8]) fails Fault {
  claim succeeds == (address >= 0 and address + buffer.size <= @bytes_of(area).size)
  claim if succeeds {
    buffer == @bytes_of(area)[address..address + buffer.size]
  } else {
    buffer == old buffer
  }

  claim never panics

  memory = @memory(area)
  check_range(memory, address, buffer.size)
  buffer.copy_from(memory[address..address + buffer.size])
}

pub fn Machine.store(edit self, area: Area, address: Int, bytes: [u8]) fails Fault {
  claim succeeds == (address >= 0 and address + bytes.size <= @bytes_of(area).size)
  claim if succeeds { @bytes_of(area)[address..address + bytes.size] == bytes }
  claim @differs_only_in(old self, area, address, if succeeds { bytes.size } else { 0 })
  claim never panics

  edit memory = @memory(area)
  check_range(memory, address, bytes.size)
  memory[address..address + bytes.size].copy_from(bytes)
}

// An Int takes eight bytes, in little-endian order, and needn't be aligned.
pub fn Machine.load_int(self, area: Area, address: Int) -> Int fails Fault {
  claim succeeds == (address >= 0 and address + 8 <= @bytes_of(area).size)
  claim never panics

  @memory(area).le_i64(address) else fail :bad_address
}

pub fn Machine.store_int(edit self, area: Area, address: Int, value: Int) fails Fault {
  claim succeeds == (address >= 0 and address + 8 <= @bytes_of(area).size)
  claim if succeeds { @load_int(area, address) == value }
  claim @differs_only_in(old self, area, address, if succeeds { 8 } else { 0 })
  claim never panics

  @store(area, address, u64.wrap(value).le_bytes())
}

fn Machine.memory(self, area: Area) -> edit List<u8> {
  match area {
    :task => @task_memory
    :partition => @partition_memory
  }
}

fn check_range(memory: [u8], address: Int, size: Size) fails Fault {
  if not 0 <= address <= memory.size - size { fail :bad_address }
}

spec fn Machine.is_receiver_of(self, port: QueuingPort) -> Bool {
  port.index < @ports.queuing.size and @ports.queuing[port.index].receiver == @partition
}

spec fn Machine.bytes_of(self, area: Area) -> [u8] {
  if area == :task { @task_memory } else { @partition_memory }
}

// Whether the ports and both areas are as they were, apart from `size` bytes at `address`.
spec fn Machine.differs_only_in(
  self,
  before: Machine,
  area: Area,
  address: Int,
  size: Int,
) -> Bool {
  identical(@ports, before.ports) and every each: Area {
    @bytes_of(each).size == before.bytes_of(each).size and every i, byte in before.bytes_of(each) {
      (each == area and address <= i < address + size) or @bytes_of(each)[i] == byte
    }
  }
}

// Whether the ports could have come from `before` by the work of this partition alone, at the tick
// `now`. It can't rewire a port or change its limits, write in another's name or at another time,
// pass on what it may not read, or remove, alter or redate a message that waits for another.
internal spec fn Ports.respect_others(self, before: Ports, partition: Int, now: Int) -> Bool {
  @have_layout_of(before)
    and (every i in 0..@sampling.size {
      @sampling[i].is_kept_or_passed_on(before, i, partition)
        or @sampling[i].is_written_by(partition, now)
    })
    and every i in 0..@queuing.size { @queuing[i].respects_others(before.queuing[i], partition) }
}

// Whether these are the same ports as in `before`, with the same ends and the same limits.
internal spec fn Ports.have_layout_of(self, before: Ports) -> Bool {
  @sampling.size == before.sampling.size
    and @queuing.size == before.queuing.size
    and (every i, was in before.sampling {
      @sampling[i].writer == was.writer
        and @sampling[i].readers == was.readers
        and @sampling[i].latest.max_age == was.latest.max_age
        and @sampling[i].latest.max_size() == was.latest.max_size()
    })
    and every i, was in before.queuing {
      @queuing[i].sender == was.sender
        and @queuing[i].receiver == was.receiver
        and @queuing[i].queue.max_size == was.queue.max_size
        and @queuing[i].queue.capacity() == was.queue.capacity()
    }
}

// Whether each value, and its age, is as it was in `before` or was passed on by this partition.
internal spec fn Ports.have_no_new_value(self, before: Ports, partition: Int) -> Bool {
  @sampling.size == before.sampling.size
    and every i in 0..@sampling.size { @sampling[i].is_kept_or_passed_on(before, i, partition) }
}

spec fn SamplingPortState.is_kept_or_passed_on(
  self,
  before: Ports,
  i: Int,
  partition: Int,
) -> Bool {
  (0 <= i < before.sampling.size and identical(@latest, before.sampling[i].latest))
    or (@writer == partition and before.have_source_of(@latest, partition))
}

spec fn SamplingPortState.is_written_by(self, partition: Int, now: Int) -> Bool {
  @writer == partition and @latest.written_at is some(at) and at == now
}

// Whether some port that this partition may read has the same value as `latest`, of the same age.
internal spec fn Ports.have_source_of(self, latest: Latest, partition: Int) -> Bool {
  any source in @sampling {
    (any reader in source.readers { reader == partition }) and latest.is_copy_of(source.latest)
  }
}

spec fn QueuingPortState.respects_others(self, before: QueuingPortState, partition: Int) -> Bool {
  (@receiver == partition or @queue.extends(before.queue))
    and (@sender == partition or @queue.is_rest_of(before.queue))
    and (@receiver == partition or @sender == partition or identical(@queue, before.queue))
}
