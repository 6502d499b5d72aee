// Finds a task with a job that its partition's windows give no tick.
//
// Such a job lies wholly in a gap between two windows. There may be too many jobs to try, but they
// follow a pattern. Call the greatest common divisor of a task's period and the frame its *stride*.
// Over all frames, its jobs are released at every place in the frame that's a whole number of
// strides from its offset, and nowhere else. So only the place of a job or a gap within a stride
// matters.

part proofs/serving

import ./dispatch { Job }
import ./schedule { Timetable, Window }
import ./units { Instant, Span }

// A timetable's windows, sorted out by partition.
pub type Shares { pub readonly timetable: Timetable, windows: Map<Size, List<Window>> }
  claim every window in @timetable.windows { @windows.has(window.partition) }
  claim every partition, own in @windows { is_share(own, @timetable, partition) }

// The ticks from the end of a partition's window to the start of its next, perhaps a frame later.
data Gap { start: Size, length: Size }

// A task's jobs come `phase` ticks into a stride.
data Demand { number: Size, stride: Span, phase: Size, deadline: Span }

pub fn Shares.new(take timetable: Timetable) -> Shares {
  claim identical(result.timetable, old timetable)

  windows = timetable.windows.group_by(window => window.partition)
  Shares { timetable, windows }
}

pub fn Shares.has_window(self, partition: Size) -> Bool {
  claim result == any window in @timetable.windows { window.partition == partition }

  @windows.has(partition)
}

// Returns the position of the first task that has a job with no tick, given each one's first job.
// This makes one pass over the gaps for each stride, and not for each task.
pub fn Shares.first_unserved(self, partition: Size, jobs: [Job]) -> Size? {
  require @has_window(partition)

  claim if result is some(i) { i < jobs.size and not serves(@timetable, partition, jobs[i]) }
  claim every i in 0..(result else jobs.size) { serves(@timetable, partition, jobs[i]) }

  frame = @timetable.frame
  var gaps = gaps_between(frame, @windows[partition])
  proof gaps_are_exact(@timetable, partition, @windows[partition], gaps)
  gaps.sort_by_int(gap => -gap.length)
  demands = List.filled_by(jobs.size, i => Demand.new(i, jobs[i], frame))
  prove are_gaps_of(gaps, @timetable, partition)
  prove every i in 0..jobs.size {
    serves(@timetable, partition, jobs[i]) == not demands[i].falls_in(gaps)
  } by {
    stride_decides(@timetable, partition, gaps, jobs[i], demands[i])
  }

  first_of_any_stride(gaps, demands)
}

fn gaps_between(frame: Span, windows: [Window]) -> List<Gap> {
  proved require is_in_order(windows, frame)

  claim lie_between(result, windows, frame)

  List.filled_by(windows.size, i => {
    next = if i + 1 < windows.size { windows[i + 1].start } else { windows[0].start + frame }
    Gap { start: windows[i].end, length: next - windows[i].end }
  })
}

fn Demand.new(number: Size, job: Job, frame: Span) -> Demand {
  claim result.number == number and result.is_for(job, frame)

  stride = frame.gcd(job.period)
  Demand { number, stride, phase: job.release % stride, deadline: job.deadline }
}

fn first_of_any_stride(gaps: [Gap], demands: [Demand]) -> Size? {
  proved require is_longest_first(gaps)
  proved require every demand in demands { demand.phase < demand.stride }

  claim is_first_in_gap(result, demands, gaps)

  groups = demands.group_by(demand => demand.stride)
  var first: Size? = none
  for stride, group in groups {
    invariant if first is some(number) {
      any demand in demands { demand.number == number and demand.falls_in(gaps) }
    }

    invariant every demand in demands {
      _rest.has(demand.stride)
        or not demand.falls_in(gaps)
        or (first is some(number) and number <= demand.number)
    }

    if first_in_gap(gaps, stride, group) is some(number) { first = min(first else number, number) }
  }

  first
}

// Returns the lowest number of these tasks that has a job in a gap.
fn first_in_gap(gaps: [Gap], stride: Span, take demands: List<Demand>) -> Size? {
  proved require is_longest_first(gaps)
  proved require every demand in demands { demand.stride == stride and demand.phase < stride }

  claim is_first_in_gap(result, old demands, gaps)

  demands.sort_by_int(demand => demand.phase)
  shortest = try demands.map(demand => demand.deadline).min()
  long_gaps = gaps[..gaps.partition_point(gap => gap.length >= shortest)]
  ends = latest_ends(long_gaps, stride, demands)
  var first: Size? = none
  for i, demand in demands {
    invariant is_first_in_gap(first, demands[..i], gaps)

    if demand.phase + demand.deadline <= ends[i] {
      first = min(first else demand.number, demand.number)
    }
  }

  first
}

// Lays a copy of each gap in every stride. For each task, in order of phase, returns the latest end
// of those that begin by its phase, counted from the start of the stride.
fn latest_ends(gaps: [Gap], stride: Span, demands: [Demand]) -> List<Int> {
  proved require every demand in demands { demand.stride == stride and demand.phase < stride }
  proved require every j in 0..demands.size {
    every i in 0..j { demands[i].phase <= demands[j].phase }
  }

  claim result.size > demands.size
  claim every i, demand in demands {
    demand.falls_in(gaps) == (demand.phase + demand.deadline <= result[i])
  }

  var ends = List.filled(demands.size + 1, 0)
  for done, gap in gaps {
    // No end is later than some gap's, and each gap's is noted for this task or an earlier one.
    invariant every i, demand in demands { is_reached(ends[i], gaps, stride, demand.phase) }
    invariant every k in 0..done {
      every i, demand in demands {
        any j in 0..=i { gaps[k].end_for(demand.phase, stride) <= ends[j] }
      }
    }

    start = gap.start % stride
    i = demands.partition_point(demand => demand.phase < start)
    ends[i] = max(ends[i], start + gap.length)
    ends[0] = max(ends[0], start + gap.length - stride)  // The copy in the stride before.
  }

  spec own = ends
  for i in 1..demands.size {
    invariant every k, demand in demands { is_reached(ends[k], gaps, stride, demand.phase) }
    invariant every k in 0..i {
      every j in 0..=k { own[j] <= ends[k] }
    }

    ends[i] = max(ends[i], ends[i - 1])
  }

  ends
}

// Whether the partition has a tick for this job, and for every later one of the same task.
pub spec fn serves(timetable: Timetable, partition: Int, job: Job) -> Bool {
  every release: Instant {
    if job.comes_at(release.tick) { has_tick(timetable, partition, release.tick, job.deadline) }
  }
}

// Whether the partition has any of the `length` ticks that begin at `start`.
pub spec fn has_tick(timetable: Timetable, partition: Int, start: Int, length: Int) -> Bool {
  any tick in start..start + length { timetable.gives(tick, partition) }
}

// Whether the windows end within the frame, and each ends by the start of the next.
spec fn is_in_order(windows: [Window], frame: Int) -> Bool {
  (every window in windows { window.end <= frame }) and every j in 0..windows.size {
    every i in 0..j { windows[i].end <= windows[j].start }
  }
}

// Whether these are just the partition's windows, in order, and it has some.
spec fn is_share(own: [Window], timetable: Timetable, partition: Int) -> Bool {
  own.size > 0
    and is_in_order(own, timetable.frame)
    and (every window in own {
      window.partition == partition and timetable.windows.has(window)
    })
    and every window in timetable.windows { window.partition != partition or own.has(window) }
}

// Whether each gap runs from its window to the next, and the last into the next frame.
spec fn lie_between(gaps: [Gap], windows: [Window], frame: Int) -> Bool {
  gaps.size == windows.size and every i, gap in gaps {
    gap.start == windows[i].end
      and gap.start + gap.length
        == if i + 1 < windows.size { windows[i + 1].start } else { windows[0].start + frame }
  }
}

spec fn is_longest_first(gaps: [Gap]) -> Bool {
  every j in 0..gaps.size {
    every i in 0..j { gaps[i].length >= gaps[j].length }
  }
}

// With a copy of the gap in every cycle, the end of the last one that begins by `place`.
spec fn Gap.end_for(self, place: Int, cycle: Span) -> Int {
  start = @start % cycle
  start + @length - if place < start { cycle } else { 0 }
}

spec fn Demand.is_for(self, job: Job, frame: Span) -> Bool {
  @stride == frame.gcd(job.period) and @phase == job.release % @stride and @deadline == job.deadline
}

// Whether a copy of some gap holds one of the task's jobs, from its release until it's late.
spec fn Demand.falls_in(self, gaps: [Gap]) -> Bool {
  any gap in gaps { @phase + @deadline <= gap.end_for(@phase, @stride) }
}

// Whether this is the lowest number of a task with a job in a gap, or is none because none has one.
spec fn is_first_in_gap(first: Size?, demands: [Demand], gaps: [Gap]) -> Bool {
  if first is some(number) {
    (any demand in demands { demand.number == number and demand.falls_in(gaps) })
      and every demand in demands { number <= demand.number or not demand.falls_in(gaps) }
  } else {
    every demand in demands { not demand.falls_in(gaps) }
  }
}
