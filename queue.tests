fn Queue.pop_text(edit self) -> Text? {
  var buffer = [u8(0); 8]
  size = try @pop(edit buffer)
  buffer[..size].utf8_lossy()
}

test "a full queue refuses the new message and keeps the old ones" {
  var queue = Queue.new(2, 3)
  expect queue.push("one", now: 0) and queue.push("", now: 0) and not queue.push("six", now: 0)
  expect queue.pop_text() == "one"
  expect queue.push("ab", now: 0)
  expect queue.pop_text() == "" and queue.pop_text() == "ab" and queue.pop_text() is none
}

type Step = push(u8) | pop
type Capacity = Int where 1 <= it <= 4

test "it behaves like a bounded list" (capacity: Capacity, steps: List<Step>) {
  var queue = Queue.new(capacity, 3), model = Deque<(Text, Int)>()
  for now, step in steps {
    match step {
      :push(n) => {
        expect queue.push("{n}", now) == (model.size < capacity)
        if model.size < capacity { model.push_back(("{n}", now)) }
      }
      :pop => expect queue.pop_text() == model.pop_front().map(((text, _)) => text)
    }

    var buffer = [u8(0); 3]
    oldest = queue.look(edit buffer, now).map(it => (buffer[..it.size].utf8_lossy(), now - it.age))
    expect oldest == model.first()
    expect queue.count == model.size
  }
}
