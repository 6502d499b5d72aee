import ./units { last_tick }

test "a value is fresh up to its limit, and stale from the next tick on" {
  var latest = Latest.new(max_size: 4, max_age: 10), buffer = [u8(0); 4]
  expect latest.read(edit buffer, 0) == :empty
  latest.write("loud", 5)
  expect latest.read(edit buffer, 15) == :fresh(4)
  expect latest.read(edit buffer, 16) == :stale(4)
  expect latest.read(edit buffer, last_tick) == :stale(4)
  expect buffer[..] == "loud".bytes
}

test "a new value replaces a stale one" {
  var latest = Latest.new(max_size: 4, max_age: 0), buffer = [u8(0); 4]
  latest.write("loud", 0)
  expect latest.read(edit buffer, 1) == :stale(4)
  latest.write("ok", 1)
  expect latest.read(edit buffer, 1) == :fresh(2) and buffer[..2] == "ok".bytes
}
