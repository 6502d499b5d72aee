// The windows of a plan that's still being made, which may be added in any order.

import sorted { SortedMap }
import ./schedule { Timetable, Window }
import ./units { Span }

pub type Bookings { pub readonly frame: Span, by_end: SortedMap<Int, Window> }
  claim @by_end.is_valid()
  claim every entry in @by_end.entries() { entry.key == entry.value.end and entry.key <= @frame }
  claim every first in @by_end.entries() {
    every second in @by_end.entries() { second.key <= first.key or first.key <= second.value.start }
  }

pub fn Bookings.new(frame: Span) -> Bookings {
  claim result.frame == frame and result.windows().is_empty()

  Bookings { frame, by_end: SortedMap.new() }
}

// Returns false, and changes nothing, if the window shares a tick with another.
pub fn Bookings.add(edit self, window: Window) -> Bool {
  require window.end <= @frame

  spec before = (old self).windows()

  claim result == every other in before { other.end <= window.start or window.end <= other.start }
  claim if result {
    is_permutation(@windows(), before + [window])
  } else {
    identical(self, old self)
  }

  claim @frame == old @frame

  var later = @by_end.iter().greater_than(window.start)
  if later.next() is some(next) and next.value.start < window.end { return false }
  _ = @by_end.put(window.end, window)
  true
}

pub fn Bookings.timetable(self) -> Timetable {
  claim result.frame == @frame and result.windows == @windows()

  Timetable.new(@frame, @by_end.values())
}

// The windows, in order of time.
pub spec fn Bookings.windows(self) -> [Window] { @by_end.entries().map(entry => entry.value) }
