import ./bookings { Bookings }

// Draws the owner of each tick as a digit, or as a dot if there's none.
fn chart(bookings: Bookings, ticks: Int) -> Text {
  var schedule = Schedule.new(bookings.timetable()), out = ""
  for _ in 0..ticks {
    out.add(if schedule.owner() is some(partition) { "{partition}" } else { "." })
    schedule.advance()
  }

  out
}

test "windows repeat in every frame, in whatever order they were added" {
  var bookings = Bookings.new(8)
  expect bookings.add(Window { partition: 0, start: 7, end: 8 })
  expect bookings.add(Window { partition: 0, start: 1, end: 3 })
  expect bookings.add(Window { partition: 1, start: 3, end: 5 })
  expect chart(bookings, 18) == ".0011..0.0011..0.0"
}

test "a frame can be empty, or one tick long" {
  var bookings = Bookings.new(1)
  expect chart(bookings, 3) == "..."
  expect bookings.add(Window { partition: 4, start: 0, end: 1 })
  expect chart(bookings, 3) == "444"
}

type Offset = Int where 0 <= it < 12

test "it agrees with an owner written down for each tick" (wanted: List<(Offset, Offset)>) {
  var bookings = Bookings.new(12), owners = List<Text>.filled(12, ".")
  for i, (a, b) in wanted {
    window = Window { partition: i % 10, start: min(a, b), end: max(a, b) + 1 }
    is_free = owners[window.start..window.end].all(owner => owner == ".")
    expect bookings.add(window) == is_free
    if is_free {
      for tick in window.start..window.end { owners[tick] = "{i % 10}" }
    }
  }

  expect chart(bookings, 36) == owners.join("").repeat(3)
}

// A switch that scanned the timetable would take billions of steps here, and run out of time.
test "switching stays quick among very many windows" {
  count = 200_000
  windows = List.filled_by(count, i => Window { partition: i, start: i, end: i + 1 })
  var schedule = Schedule.new(Timetable { frame: count, windows })
  for tick in 0..2 * count {
    expect schedule.owner() == tick % count
    schedule.advance()
  }
}
