import ./health { Recovery }
import ./machine { Area, Ports }

// A partition with no kernel around it, so that a test can look inside. Its tasks, 'a' and 'b', are
// each released every four ticks, and 'a' has the higher priority.
type TaskPair { partition: Partition<Char>, ports: Ports, now: Tick = 0, log: List<Text> = [] }

fn TaskPair.new(ladder: [Action]) -> TaskPair {
  first_job = Job { period: 4, deadline: 4, release: 0 }
  plan = PartitionPlan<Char> {
    health: HealthTable.new(Recovery { ladder: copy ladder }),
    memory: 8,
    tasks: [
      TaskPlan { task: 'b', priority: 0, first_job, memory: 8 },
      TaskPlan { task: 'a', priority: 1, first_job, memory: 8 },
    ],
  }

  TaskPair { partition: Partition.new(PartitionId.new(0), plan), ports: Ports {} }
}

// Each step counts itself in both areas, and then does what the script says for its tick: 'x' is a
// fault, '+' is busy and anything else is done. Returns who ran in each tick.
fn TaskPair.play(edit self, script: Str) -> Text {
  var ran = "", log = List<Text>()
  for order in script.chars {
    task = @partition.run(
      edit @ports,
      @now,
      (_, edit machine) => {
        for area in Area.all { machine.store_int(area, 0, machine.load_int(area, 0) + 1) }
        if order == 'x' { fail Fault.task_failed }
        if order == '+' { :busy } else { :done }
      },
      incident => log.push(
        "{incident.at} {incident.task} {incident.fault.name} {incident.action.name}"
      ),
    )
    ran.push_char(task else '.')
    @now += 1
  }

  @log.append(log)
  ran
}

// The counts in the memory of 'a', 'b' and the partition.
fn TaskPair.counts(self) -> List<u8> {
  [@partition.members[0].memory[0], @partition.members[1].memory[0], @partition.memory[0]]
}

test "a job can use every tick up to its deadline" {
  var pair = TaskPair.new([:stop_partition])
  expect pair.play("++------") == "aaabab.."
  expect pair.log.is_empty() and pair.counts() == [4, 2, 6]
}

test "faults restart the task, then the partition, and then stop it" {
  var pair = TaskPair.new([:restart_task, :restart_partition, :stop_partition])
  expect pair.play("x---") == "ab.." and pair.counts() == [0, 1, 2]
  expect pair.play("x---") == "a..." and pair.counts() == [0, 0, 0]
  expect pair.play("x-------") == "a......." and pair.partition.is_stopped
  expect pair.log == [
    "0 a task_failed restart_task",
    "4 a task_failed restart_partition",
    "8 a task_failed stop_partition",
  ]

  pair.partition.start_afresh(pair.now)
  expect pair.play("x---") == "ab.." and pair.log.last() == "16 a task_failed restart_task"
}

test "one overrun takes each late task up one rung, and costs no tick" {
  var pair = TaskPair.new([:restart_task, :stop_partition])
  expect pair.play("++++----") == "aaaaab.."
  expect pair.log == ["4 a deadline_missed restart_task", "4 b deadline_missed restart_task"]
}

test "a partition that restarts or stops for one late job isn't blamed for the others" {
  (action, ran) = each((Action.restart_partition, "aaaaab"), (Action.stop_partition, "aaaa.."))
  var pair = TaskPair.new([action])
  expect pair.play("++++--") == ran and pair.log == ["4 a deadline_missed {action.name}"]
}
