// Says which partition owns each tick. Nothing here depends on what a partition does.

import ./units { Span, Tick, last_tick }

// A window covers the ticks of each frame from `start` up to, but not including, `end`.
pub data Window { partition: Size, start: Size, end: Size } where start < end

// The windows of one frame, in order and without overlaps. Ticks between them belong to nobody.
pub type Timetable { pub readonly frame: Span, pub readonly windows: List<Window> }
  claim every window in @windows { window.end <= @frame }
  claim every j in 0..@windows.size {
    every i in 0..j { @windows[i].end <= @windows[j].start }
  }

pub fn Timetable.new(frame: Span, take windows: List<Window>) -> Timetable {
  proved require every window in windows { window.end <= frame }
  proved require every j in 0..windows.size {
    every i in 0..j { windows[i].end <= windows[j].start }
  }

  Timetable { frame, windows }
}

// Whether the timetable gives this tick to this partition.
pub spec fn Timetable.gives(self, tick: Int, partition: Int) -> Bool {
  any window in @windows {
    window.partition == partition and window.start <= tick % @frame < window.end
  }
}

// A clock that keeps its place in the timetable, so that it never has to search.
pub type Schedule {
  pub readonly timetable: Timetable,
  pub readonly now: Tick,
  offset: Size,  // The position of `now` in its frame.
  next: Size,    // The first window that hasn't ended in this frame.
}
  claim @offset == @now % @timetable.frame
  claim @next <= @timetable.windows.size
  claim every i, window in @timetable.windows { (i < @next) == (window.end <= @offset) }

pub fn Schedule.new(take timetable: Timetable) -> Schedule {
  claim result.now == 0 and identical(result.timetable, old timetable)

  Schedule { timetable, now: 0, offset: 0, next: 0 }
}

// Returns the partition that owns the present tick.
pub fn Schedule.owner(self) -> Size? {
  claim every partition: Size {
    (result == some(partition)) == @timetable.gives(@now, partition)
  }

  window = try @timetable.windows.get(@next)
  if window.start <= @offset { window.partition } else { none }
}

// Moves to the next tick. Together with `owner`, this is all that a window switch does.
pub fn Schedule.advance(edit self) {
  claim @now == old @now + 1 and identical(@timetable, old @timetable)

  if @now == last_tick { clock_ran_out() }
  @now += 1
  @offset += 1
  if @offset == @timetable.frame {
    @offset = 0
    @next = 0
  } else if @next < @timetable.windows.size and @timetable.windows[@next].end == @offset {
    @next += 1
  }
}

pub fn clock_ran_out() -> never { panic("the clock has run for 2^62 ticks") }
