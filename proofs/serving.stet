// Why it's enough to look for each task's jobs within one stride.

part of serving

// Whether a copy of the gap holds all the `length` ticks that begin at `tick`.
spec fn Gap.holds(self, tick: Int, length: Int, cycle: Span) -> Bool {
  tick % cycle + length <= @end_for(tick % cycle, cycle)
}

// Whether `end` claims no more than some gap gives, for a job at this phase.
spec fn is_reached(end: Int, gaps: [Gap], stride: Span, phase: Int) -> Bool {
  end <= 0 or any gap in gaps { end <= gap.end_for(phase, stride) }
}

// Whether the stretches of time in which the partition has no tick are just those that a gap holds.
spec fn are_gaps_of(gaps: [Gap], timetable: Timetable, partition: Int) -> Bool {
  every start: Instant {
    every length: Span {
      start.tick < 0
        or has_tick(timetable, partition, start.tick, length)
          != any gap in gaps { gap.holds(start.tick, length, timetable.frame) }
    }
  }
}

proof fn gaps_are_exact(timetable: Timetable, partition: Int, own: [Window], gaps: [Gap]) {
  require is_share(own, timetable, partition), lie_between(gaps, own, timetable.frame)

  claim are_gaps_of(gaps, timetable, partition)

  prove every start: Instant {
    every length: Span {
      if start.tick >= 0 and not has_tick(timetable, partition, start.tick, length) {
        any gap in gaps { gap.holds(start.tick, length, timetable.frame) }
      }
    }
  } by {
    wait_is_in_gap(timetable, partition, own, gaps, start.tick, length)
  }
}

// Where a tick at most a frame after `start` lies in its frame.
proof fn place_after(start: Int, ticks: Int, frame: Int) {
  require start >= 0, 0 <= ticks <= frame, frame > 0

  spec sum = start % frame + ticks

  claim (start + ticks) % frame == if sum < frame { sum } else { sum - frame }
}

// The last window that begins by this place in the frame, or -1 if there's none.
spec fn last_begun(own: [Window], place: Int, count: Int) -> Int {
  require 0 <= count <= own.size

  claim -1 <= result < count and (result < 0 or own[result].start <= place)
  claim every i in result + 1..count { own[i].start > place }

  if count == 0 or own[count - 1].start <= place {
    count - 1
  } else {
    last_begun(own, place, count - 1)
  }
}

// A job with no tick lies in the gap after the last window that began before it.
proof fn wait_is_in_gap(
  timetable: Timetable,
  partition: Int,
  own: [Window],
  gaps: [Gap],
  start: Int,
  length: Span,
) {
  require is_share(own, timetable, partition), lie_between(gaps, own, timetable.frame)
  require start >= 0, not has_tick(timetable, partition, start, length)

  claim any gap in gaps { gap.holds(start, length, timetable.frame) }

  frame = timetable.frame
  place = start % frame
  last = last_begun(own, place, own.size)
  i = if last < 0 { own.size - 1 } else { last }
  next = if last + 1 < own.size { own[last + 1] } else { own[0] }
  wait = next.start - place + if last + 1 < own.size { 0 } else { frame }
  prove not timetable.gives(start, partition)
  place_after(start, wait, frame)
  prove timetable.gives(start + wait, partition)
  prove gaps[i].start % frame == if gaps[i].start == frame { 0 } else { gaps[i].start }
}

// Euclid's algorithm, with the multiples of a and b that add up to their common divisor.
spec data Bezout { divisor: Int, of_a: Int, of_b: Int, in_a: Int, in_b: Int }

spec fn bezout(a: Int, b: Int) -> Bezout {
  require a > 0, b >= 0
  decreases b

  claim result.divisor > 0 and result.divisor == result.of_a * a + result.of_b * b
  claim a == result.in_a * result.divisor and b == result.in_b * result.divisor

  if b == 0 {
    return Bezout { divisor: a, of_a: 1, of_b: 0, in_a: 1, in_b: 0 }
  }

  rest = bezout(b, a % b)
  Bezout {
    divisor: rest.divisor,
    of_a: rest.of_b,
    of_b: rest.of_a - a / b * rest.of_b,
    in_a: a / b * rest.in_a + rest.in_b,
    in_b: rest.in_a,
  }
}

proof fn gcd_is_bezout(frame: Span, period: Span) {
  claim frame.gcd(period) == bezout(frame, period).divisor
}

// A release of the task that's at the same place in its frame as `tick`.
spec fn release_like(job: Job, frame: Span, tick: Int) -> Int {
  found = bezout(frame, job.period)
  strides = tick / found.divisor - job.release / found.divisor
  periods = strides * found.of_b
  job.release + (if periods >= 0 { periods } else { periods - periods * frame }) * job.period
}

// A task's jobs come at every place in the frame that's a whole number of strides from its offset.
proof fn every_stride_is_reached(job: Job, frame: Span, tick: Int) {
  require tick >= 0, tick % frame.gcd(job.period) == job.release % frame.gcd(job.period)

  claim job.comes_at(release_like(job, frame, tick))
  claim release_like(job, frame, tick) % frame == tick % frame

  gcd_is_bezout(frame, job.period)
  found = bezout(frame, job.period)
  strides = tick / found.divisor - job.release / found.divisor
  prove tick == job.release + strides * found.divisor
}

proof fn same_in_stride(a: Int, b: Int, cycle: Int, stride: Int) {
  require a >= 0, b >= 0, cycle > 0, stride > 0, cycle % stride == 0, a % cycle == b % cycle

  claim a % stride == b % stride
}

// How far `tick` is past the start of the gap's last copy.
spec fn Gap.depth(self, tick: Int, cycle: Span) -> Int {
  @length - (@end_for(tick % cycle, cycle) - tick % cycle)
}

proof fn depth_leads_there(gap: Gap, tick: Int, cycle: Span) {
  require tick >= 0

  claim 0 <= gap.depth(tick, cycle) < cycle
  claim (gap.start + gap.depth(tick, cycle)) % cycle == tick % cycle
}

proof fn depth_is_least(gap: Gap, tick: Int, cycle: Span, ticks: Int) {
  require tick >= 0, ticks >= 0, (gap.start + ticks) % cycle == tick % cycle

  claim gap.depth(tick, cycle) <= ticks
}

proof fn job_in_gap_shows_in_stride(gap: Gap, job: Job, frame: Span, demand: Demand, release: Int) {
  require demand.is_for(job, frame), job.comes_at(release), gap.holds(release, job.deadline, frame)

  claim gap.holds(job.release, job.deadline, demand.stride)

  depth = gap.depth(release, frame)
  depth_leads_there(gap, release, frame)
  same_in_stride(gap.start + depth, release, frame, demand.stride)
  same_in_stride(release, job.release, job.period, demand.stride)
}

proof fn gap_in_stride_has_job(gap: Gap, job: Job, frame: Span, demand: Demand) {
  require demand.is_for(job, frame), gap.holds(job.release, job.deadline, demand.stride)

  spec release = release_like(job, frame, gap.start + gap.depth(job.release, demand.stride))

  claim job.comes_at(release) and gap.holds(release, job.deadline, frame)

  depth = gap.depth(job.release, demand.stride)
  every_stride_is_reached(job, frame, gap.start + depth)
  depth_is_least(gap, release, frame, depth)
}

// A task has a job with no tick just when its place in the stride falls in a gap.
proof fn stride_decides(
  timetable: Timetable,
  partition: Int,
  gaps: [Gap],
  job: Job,
  demand: Demand,
) {
  require are_gaps_of(gaps, timetable, partition), demand.is_for(job, timetable.frame)

  claim serves(timetable, partition, job) == not demand.falls_in(gaps)

  frame = timetable.frame
  if gaps.first_where(gap => gap.holds(job.release, job.deadline, demand.stride)) is some(gap) {
    gap_in_stride_has_job(gap, job, frame, demand)
  } else {
    prove every release: Instant {
      every gap in gaps {
        if job.comes_at(release.tick) and gap.holds(release.tick, job.deadline, frame) { false }
      }
    } by {
      job_in_gap_shows_in_stride(gap, job, frame, demand, release.tick)
    }
  }
}
