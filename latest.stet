// The storage of a sampling port: the latest value, and when it was written.

import ./storage { zeros }
import ./units { Tick }

// What a read found. The value is the first `size` bytes of the reader's buffer, and there's no way
// to read it without also learning whether it's stale.
pub type Reading = empty | fresh(Size) | stale(Size)

pub type Latest {
  pub readonly max_age: Size,
  pub readonly written_at: Tick?,
  bytes: List<u8>,
  size: Size,
}
  claim @size <= @bytes.size

pub fn Latest.new(max_size: Size, max_age: Size) -> Latest {
  claim result.written_at is none and result.max_size() == max_size and result.max_age == max_age

  Latest { max_age, written_at: none, bytes: zeros(max_size, u8(0)), size: 0 }
}

pub fn Latest.max_size(self) -> Size { @bytes.size }

// This is none if there has never been a value.
pub fn Latest.value_size(self) -> Size? {
  if @written_at is none { none } else { @size }
}

pub fn Latest.write(edit self, value: [u8], now: Tick) {
  require value.size <= @max_size()

  claim @value() == value and @written_at == some(now)
  claim @max_age == old @max_age and @max_size() == (old self).max_size()
  claim never panics

  @bytes[..value.size].copy_from(value)
  @size = value.size
  @written_at = now
}

// Takes on the value of `source`, if it has one. The time stamp comes with it, or a dead writer's
// last value would stay fresh for as long as it was being passed on.
pub fn Latest.copy_from(edit self, source: Latest) {
  require source.max_size() <= @max_size()

  claim if source.written_at is none { identical(self, old self) } else { @is_copy_of(source) }
  claim @max_age == old @max_age and @max_size() == (old self).max_size()
  claim never panics

  if source.written_at is some(at) { @write(source.bytes[..source.size], at) }
}

// Copies the value to the start of `buffer`. Its age is worked out here and never stored, so it
// goes stale even if its writer never runs again.
pub fn Latest.read(self, edit buffer: [u8], now: Tick) -> Reading {
  require buffer.size >= @max_size()

  claim @is_reported_by(result, buffer, now)
  claim never panics

  written_at = @written_at else return :empty
  buffer[..@size].copy_from(@bytes[..@size])
  if now - written_at > @max_age { :stale(@size) } else { :fresh(@size) }
}

pub spec fn Latest.value(self) -> [u8] { @bytes[..@size] }

// Whether `source` has a value, and this has the same one, of the same age.
pub spec fn Latest.is_copy_of(self, source: Latest) -> Bool {
  source.written_at is not none and @written_at == source.written_at and @value() == source.value()
}

// Whether a reading and its buffer tell the truth about this port at the time `now`.
pub spec fn Latest.is_reported_by(self, reading: Reading, buffer: [u8], now: Int) -> Bool {
  written_at = @written_at else return reading is :empty
  is_too_old = now > written_at + @max_age
  match reading {
    :empty => false
    :fresh(size) => not is_too_old and size <= buffer.size and buffer[..size] == @value()
    :stale(size) => is_too_old and size <= buffer.size and buffer[..size] == @value()
  }
}
