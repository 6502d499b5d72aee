fn new_machine(take ports: Ports, task: Size, partition: Size) -> Machine {
  var task_memory = List.filled(task, u8(0)), partition_memory = List.filled(partition, u8(0))
  Machine.lend(0, 0, 0, :power_on, edit ports, edit task_memory, edit partition_memory)
}

fn machine_with_memory(task: Size, partition: Size) -> Machine {
  new_machine(Ports {}, task, partition)
}

test "the two areas hold separate bytes" (value: Int) {
  var machine = machine_with_memory(task: 9, partition: 4), buffer = [u8(9); 4]
  machine.store_int(:task, 1, value)
  machine.store(:partition, 2, "ab")
  machine.load(:partition, 0, edit buffer)
  expect buffer == [0, 0, 'a', 'b'] and machine.load_int(:task, 1) == value
}

test "an access that leaves its area is a fault, and changes nothing" {
  address = each(-1, 2, 9, Int.min_value(), Int.max_value())
  var machine = machine_with_memory(task: 9, partition: 100), buffer = [u8(0); 8]
  expect machine.store_int(:task, address, -1) fails :bad_address
  expect machine.load_int(:task, address) fails :bad_address
  expect machine.load(:task, address, edit buffer) fails :bad_address
  expect machine.task_memory.all(byte => byte == 0)
}

const level = SamplingPort { index: 0 }
const cues = QueuingPort { index: 0 }

// Partition 0 writes to both ports, 1 reads both, and 2 may only read the level.
fn machine_with_ports() -> Machine {
  ports = Ports {
    sampling: [SamplingPortState { writer: 0, readers: [1, 2], latest: Latest.new(4, max_age: 3) }],
    queuing: [QueuingPortState { sender: 0, receiver: 1, queue: Queue.new(1, max_size: 4) }],
  }

  new_machine(ports, task: 0, partition: 0)
}

// Goes on to another partition's step.
fn Machine.enter(edit self, partition: Size, now: Tick) {
  @partition = partition
  @now = now
}

test "values and messages cross from one partition to another" {
  var machine = machine_with_ports(), buffer = [u8(0); 4]
  machine.enter(0, now: 5)
  machine.write(level, "-23")
  expect machine.send(cues, "Moi") == :sent and machine.send(cues, "Hei") == :full

  machine.enter(1, now: 8)
  expect machine.read(level, edit buffer) == :fresh(3) and buffer[..3] == "-23".bytes
  expect machine.receive(cues, edit buffer) == 3 and buffer[..3] == "Moi".bytes
  expect machine.receive(cues, edit buffer) is none

  machine.enter(2, now: 9)
  expect machine.read(level, edit buffer) == :stale(3)
}

test "a partition can use only its own end of a port" {
  var machine = machine_with_ports(), buffer = [u8(0); 4]
  expect machine.read(level, edit buffer) fails :bad_port
  expect machine.receive(cues, edit buffer) fails :bad_port

  machine.enter(2, now: 0)
  expect machine.write(level, "") fails :bad_port
  expect machine.send(cues, "") fails :bad_port
  expect machine.receive(cues, edit buffer) fails :bad_port
}

test "a short buffer is a fault even if the message would fit, and doesn't cost the message" {
  var machine = machine_with_ports(), buffer = [u8(0); 4]
  expect machine.write(level, "12345") fails :bad_size
  expect machine.send(cues, "12345") fails :bad_size
  expect machine.send(cues, "1") == :sent

  machine.enter(1, now: 0)
  expect machine.read(level, edit buffer[..3]) fails :bad_size
  expect machine.receive(cues, edit buffer[..3]) fails :bad_size
  expect machine.receive(cues, edit buffer) == 1
}

test "a port that doesn't exist is a fault" {
  var machine = machine_with_ports(), buffer = [u8(0); 4]
  expect machine.write(SamplingPort { index: 1 }, "") fails :bad_port
  expect machine.read(SamplingPort { index: 1 }, edit buffer) fails :bad_port
  expect machine.send(QueuingPort { index: 1 }, "") fails :bad_port
  expect machine.look(QueuingPort { index: 1 }, edit buffer) fails :bad_port
  expect machine.receive(QueuingPort { index: 1 }, edit buffer) fails :bad_port
}

test "passing on from or to a port that doesn't exist is a fault" {
  var machine = machine_with_ports()
  expect machine.pass_on(SamplingPort { index: 1 }, level) fails :bad_port
  expect machine.pass_on(SamplingPort { index: 1 }, SamplingPort { index: 1 }) fails :bad_port

  machine.enter(1, now: 0)
  expect machine.pass_on(level, SamplingPort { index: 1 }) fails :bad_port
}

test "an Int is stored with its lowest byte first" {
  var machine = machine_with_memory(task: 8, partition: 0)
  machine.store_int(:task, 0, -2 - (1 << 8))
  expect machine.task_memory == [254, 254, 255, 255, 255, 255, 255, 255]
}
