fn machine_with_memory(task: Size, partition: Size) -> Machine {
  Machine { task_memory: List.filled(task, u8(0)), partition_memory: List.filled(partition, u8(0)) }
}

test "the two areas hold separate bytes" (value: Int) {
  var machine = machine_with_memory(task: 9, partition: 4), buffer = [u8(9); 4]
  machine.store_int(:task, 1, value)
  machine.store(:partition, 2, "ab")
  machine.load(:partition, 0, edit buffer)
  expect buffer == [0, 0, 'a', 'b'] and machine.load_int(:task, 1) == value
}

test "an access that leaves its area is a fault, and changes nothing" {
  address = each(-1, 2, 9, Int.min_value(), Int.max_value())
  var machine = machine_with_memory(task: 9, partition: 100), buffer = [u8(0); 8]
  expect machine.store_int(:task, address, -1) fails :bad_address
  expect machine.load_int(:task, address) fails :bad_address
  expect machine.load(:task, address, edit buffer) fails :bad_address
  expect machine.task_memory.all(byte => byte == 0)
}
