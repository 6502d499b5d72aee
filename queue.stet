// The storage of a queuing port: a ring of slots, each large enough for the longest message.

import ./storage { zeros }
import ./units { Tick }

// What a look found. The message is the first `size` bytes of the receiver's buffer, and was sent
// `age` ticks ago.
pub data Message { size: Size, age: Int }

pub type Queue {
  pub readonly max_size: Size,
  bytes: List<u8>,
  sizes: List<Size>,   // The size of the message in each slot.
  stamps: List<Tick>,  // The tick in which it was sent.
  first: Size,         // The slot of the oldest message.
  pub readonly count: Size,
}
  claim @first < @sizes.size and @count <= @sizes.size
  claim @bytes.size == @sizes.size * @max_size and @stamps.size == @sizes.size
  claim every size in @sizes { size <= @max_size }

pub fn Queue.new(capacity: Size, max_size: Size) -> Queue {
  require capacity > 0

  claim result.count == 0 and result.capacity() == capacity and result.max_size == max_size

  Queue {
    max_size,
    bytes: zeros(capacity * max_size, u8(0)),
    sizes: zeros(capacity, Size(0)),
    stamps: zeros(capacity, Tick(0)),
    first: 0,
    count: 0,
  }
}

pub fn Queue.capacity(self) -> Size { @sizes.size }

// Adds a message at the back. Returns false if the queue is full.
pub fn Queue.push(edit self, message: [u8], now: Tick) -> Bool {
  require message.size <= @max_size

  claim result == (old @count < @capacity())
  claim if result { @count == old @count + 1 and @message(old @count) == message }
  claim if not result { identical(self, old self) }
  claim every i in 0..old @count { @message(i) == (old self).message(i) }
  claim @max_size == old @max_size and @capacity() == (old self).capacity()
  claim never panics

  if @count == @sizes.size { return false }
  slot = @slot(@count)
  start = slot * @max_size
  @bytes[start..start + message.size].copy_from(message)
  @sizes[slot] = message.size
  @stamps[slot] = now
  @count += 1
  true
}

// Copies the oldest message to the start of `buffer`, and leaves it queued.
pub fn Queue.look(self, edit buffer: [u8], now: Tick) -> Message? {
  require buffer.size >= @max_size

  if @count == 0 { return none }
  Message { size: @copy_oldest(edit buffer), age: now - @stamps[@first] }
}

// Moves the oldest message to the start of `buffer`, and returns its size.
pub fn Queue.pop(edit self, edit buffer: [u8]) -> Size? {
  require buffer.size >= @max_size

  claim (result is none) == (old @count == 0)
  claim if result is some(size) {
    size <= buffer.size and buffer[..size] == (old self).message(0) and @count == old @count - 1
  } else {
    identical(self, old self)
  }

  claim every i in 0..@count { @message(i) == (old self).message(i + 1) }
  claim @max_size == old @max_size and @capacity() == (old self).capacity()
  claim never panics

  if @count == 0 { return none }
  size = @copy_oldest(edit buffer)
  @first = @slot(1)
  @count -= 1
  size
}

fn Queue.copy_oldest(self, edit buffer: [u8]) -> Size {
  size = @sizes[@first]
  start = @first * @max_size
  buffer[..size].copy_from(@bytes[start..start + size])
  size
}

// Returns the slot that's this many places behind the oldest message.
fn Queue.slot(self, position: Int) -> Int {
  slot = @first + position
  if slot < @sizes.size { slot } else { slot - @sizes.size }
}

// The message that has `position` older ones in front of it.
pub spec fn Queue.message(self, position: Int) -> [u8] {
  if not 0 <= position < @count { return [] }
  slot = if @first + position < @sizes.size {
    @first + position
  } else {
    @first + position - @sizes.size
  }

  @bytes[slot * @max_size..slot * @max_size + @sizes[slot]]
}

// Whether every message of `before` is still here, unchanged and in the same place in line.
pub spec fn Queue.extends(self, before: Queue) -> Bool {
  @count >= before.count and every i in 0..before.count { @message(i) == before.message(i) }
}

// Whether this is `before` with some of its oldest messages gone, and none added or changed.
pub spec fn Queue.is_rest_of(self, before: Queue) -> Bool {
  gone = before.count - @count
  gone >= 0 and every i in 0..@count { @message(i) == before.message(gone + i) }
}
