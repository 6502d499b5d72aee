// All that a task can reach while it takes a step. Whatever a task passes, a call either works or
// fails with a fault and changes nothing.

import ./health { Fault }
import ./units { Tick }

// A task has memory of its own, and memory that it shares with the rest of its partition.
pub type Area = task | partition

// It's unique so that a task can't keep a copy, and later act as another partition or undo a send.
pub unique type Machine {
  pub readonly now: Tick = 0,
  // The steps that this job took before the present one.
  pub readonly steps_taken: Tick = 0,
  partition: Size = 0,
  // These are lent for one step, so no other task's memory is ever in the machine.
  task_memory: List<u8> = [],
  partition_memory: List<u8> = [],
}

internal fn Machine.new() -> Machine { Machine {} }

// Says whose step comes next.
internal fn Machine.enter(edit self, partition: Size, now: Tick, steps_taken: Tick) {
  @partition = partition
  @now = now
  @steps_taken = steps_taken
}

// Lends a task's memory to the machine, without copying it. A second call takes it back.
internal fn Machine.swap_memory(edit self, edit task: List<u8>, edit partition: List<u8>) {
  swap(edit @task_memory, edit task)
  swap(edit @partition_memory, edit partition)
}

// Fills `buffer` with the bytes that start at `address`.
pub fn Machine.load(self, area: Area, address: Int, edit buffer: [u8]) fails Fault {
  claim never panics

  memory = @memory(area)
  check_range(memory, address, buffer.size)
  buffer.copy_from(memory[address..address + buffer.size])
}

pub fn Machine.store(edit self, area: Area, address: Int, bytes: [u8]) fails Fault {
  claim never panics

  edit memory = @memory(area)
  check_range(memory, address, bytes.size)
  memory[address..address + bytes.size].copy_from(bytes)
}

// An Int takes eight bytes, in little-endian order, and needn't be aligned.
pub fn Machine.load_int(self, area: Area, address: Int) -> Int fails Fault {
  claim never panics

  @memory(area).le_i64(address) else fail :bad_address
}

pub fn Machine.store_int(edit self, area: Area, address: Int, value: Int) fails Fault {
  claim never panics

  @store(area, address, u64.wrap(value).le_bytes())
}

fn Machine.memory(self, area: Area) -> edit List<u8> {
  match area {
    :task => @task_memory
    :partition => @partition_memory
  }
}

fn check_range(memory: [u8], address: Int, size: Size) fails Fault {
  if not 0 <= address <= memory.size - size { fail :bad_address }
}
