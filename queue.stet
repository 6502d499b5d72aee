// The storage of a queuing port: a ring of slots, each large enough for the longest message.

import ./storage { zeros }
import ./units { Tick }

// What a look found. The message is the first `size` bytes of the receiver's buffer, and was sent
// `age` ticks ago.
pub data Message { size: Size, age: Int }

pub type Queue {
  pub readonly max_size: Size,
  bytes: List<u8>,
  sizes: List<Size>,   // The size of the message in each slot.
  stamps: List<Tick>,  // The tick in which it was sent.
  first: Size,         // The slot of the oldest message.
  pub readonly count: Size,
}
  claim @first < @sizes.size and @count <= @sizes.size
  claim @bytes.size == @sizes.size * @max_size and @stamps.size == @sizes.size
  claim every size in @sizes { size <= @max_size }

pub fn Queue.new(capacity: Size, max_size: Size) -> Queue {
  require capacity > 0

  claim result.count == 0 and result.capacity() == capacity and result.max_size == max_size

  Queue {
    max_size,
    bytes: zeros(capacity * max_size, u8(0)),
    sizes: zeros(capacity, Size(0)),
    stamps: zeros(capacity, Tick(0)),
    first: 0,
    count: 0,
  }
}

pub fn Queue.capacity(self) -> Size { @sizes.size }

// Adds a message at the back. Returns false if the queue is full.
pub fn Queue.push(edit self, message: [u8], now: Tick) -> Bool {
  require message.size <= @max_size

  claim result == (old @count < @capacity())
  claim if result {
    @count == old @count + 1 and @message(old @count) == message and @sent_at(old @count) == now
  }

  claim if not result { identical(self, old self) }
  claim every i in 0..old @count { @has_same(i, old self, i) }
  claim @max_size == old @max_size and @capacity() == (old self).capacity()
  claim never panics

  if @count == @sizes.size { return false }
  slot = @slot(@count)
  start = slot * @max_size
  @bytes[start..start + message.size].copy_from(message)
  @sizes[slot] = message.size
  @stamps[slot] = now
  @count += 1
  true
}

// Copies the oldest message to the start of `buffer`, and leaves it queued.
pub fn Queue.look(self, edit buffer: [u8], now: Tick) -> Message? {
  require buffer.size >= @max_size

  claim @is_reported_by(result, buffer, now)
  claim never panics

  if @count == 0 { return none }
  Message { size: @copy_oldest(edit buffer), age: now - @stamps[@first] }
}

// Moves the oldest message to the start of `buffer`, and returns its size.
pub fn Queue.pop(edit self, edit buffer: [u8]) -> Size? {
  require buffer.size >= @max_size

  claim (result is none) == (old @count == 0)
  claim if result is some(size) {
    size <= buffer.size and buffer[..size] == (old self).message(0) and @count == old @count - 1
  } else {
    identical(self, old self)
  }

  claim every i in 0..@count { @has_same(i, old self, i + 1) }
  claim @max_size == old @max_size and @capacity() == (old self).capacity()
  claim never panics

  if @count == 0 { return none }
  size = @copy_oldest(edit buffer)
  @first = @slot(1)
  @count -= 1
  size
}

fn Queue.copy_oldest(self, edit buffer: [u8]) -> Size {
  size = @sizes[@first]
  start = @first * @max_size
  buffer[..size].copy_from(@bytes[start..start + size])
  size
}

// Returns the slot that's this many places behind the oldest message.
fn Queue.slot(self, position: Int) -> Int {
  slot = @first + position
  if slot < @sizes.size { slot } else { slot - @sizes.size }
}

// The message that has `position` older ones in front of it.
pub spec fn Queue.message(self, position: Int) -> [u8] {
  if not 0 <= position < @count { return [] }
  slot = @slot_of(position)
  @bytes[slot * @max_size..slot * @max_size + @sizes[slot]]
}

// The tick in which that message was sent.
pub spec fn Queue.sent_at(self, position: Int) -> Int {
  if 0 <= position < @count { @stamps[@slot_of(position)] } else { 0 }
}

spec fn Queue.slot_of(self, position: Int) -> Int {
  if @first + position < @sizes.size { @first + position } else { @first + position - @sizes.size }
}

// Whether the message at `position` has the bytes and the age of the one at `earlier` in `before`.
pub spec fn Queue.has_same(self, position: Int, before: Queue, earlier: Int) -> Bool {
  @message(position) == before.message(earlier) and @sent_at(position) == before.sent_at(earlier)
}

// Whether a look's answer and its buffer tell the truth about this queue at the time `now`.
pub spec fn Queue.is_reported_by(self, answer: Message?, buffer: [u8], now: Int) -> Bool {
  found = answer else return @count == 0
  @count > 0
    and found.size <= buffer.size
    and buffer[..found.size] == @message(0)
    and found.age == now - @sent_at(0)
}

// Whether every message of `before` is still here, unchanged and in the same place in line.
pub spec fn Queue.extends(self, before: Queue) -> Bool {
  @count >= before.count and every i in 0..before.count { @has_same(i, before, i) }
}

// Whether this is `before` with some of its oldest messages gone, and none added or changed.
pub spec fn Queue.is_rest_of(self, before: Queue) -> Bool {
  gone = before.count - @count
  gone >= 0 and every i in 0..@count { @has_same(i, before, gone + i) }
}
