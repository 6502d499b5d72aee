import ./health { Recovery }
import ./machine { Area, Channels }

// Two tasks, 'a' and 'b', that are each released every four ticks. 'a' has the higher priority.
type Rig { partition: Partition<Char>, channels: Channels, now: Tick = 0, log: List<Text> = [] }

fn Rig.new(ladder: [Action]) -> Rig {
  first_job = Job { period: 4, deadline: 4, release: 0 }
  plan = PartitionPlan<Char> {
    health: HealthTable.new(Recovery { ladder: copy ladder }),
    memory: 8,
    tasks: [
      TaskPlan { task: 'b', priority: 0, first_job, memory: 8 },
      TaskPlan { task: 'a', priority: 1, first_job, memory: 8 },
    ],
  }

  Rig { partition: Partition.new(PartitionId.new(0), plan), channels: Channels {} }
}

// Each step counts itself in both areas, and then does what the script says for its tick: 'x' is a
// fault, '+' is busy and anything else is done. Returns who ran in each tick.
fn Rig.play(edit self, script: Str) -> Text {
  var ran = "", log = List<Text>()
  for order in script.chars {
    task = @partition.run(
      edit @channels,
      @now,
      (_, edit machine) => {
        for area in Area.all { machine.store_int(area, 0, machine.load_int(area, 0) + 1) }
        if order == 'x' { fail Fault.task_failed }
        if order == '+' { :busy } else { :done }
      },
      incident => log.push(
        "{incident.at} {incident.task} {incident.fault.name} {incident.action.name}"
      ),
    )
    ran.push_char(task else '.')
    @now += 1
  }

  @log.append(log)
  ran
}

// The counts in the memory of 'a', 'b' and the partition.
fn Rig.counts(self) -> List<u8> {
  [@partition.members[0].memory[0], @partition.members[1].memory[0], @partition.memory[0]]
}

test "a job can use every tick up to its deadline" {
  var rig = Rig.new([:stop_partition])
  expect rig.play("++------") == "aaabab.."
  expect rig.log.is_empty() and rig.counts() == [4, 2, 6]
}

test "faults restart the task, then the partition, and then stop it" {
  var rig = Rig.new([:restart_task, :restart_partition, :stop_partition])
  expect rig.play("x---") == "ab.." and rig.counts() == [0, 1, 2]
  expect rig.play("x---") == "a..." and rig.counts() == [0, 0, 0]
  expect rig.play("x-------") == "a......." and rig.partition.is_stopped
  expect rig.log == [
    "0 a task_failed restart_task",
    "4 a task_failed restart_partition",
    "8 a task_failed stop_partition",
  ]

  rig.partition.start_afresh(rig.now)
  expect rig.play("x---") == "ab.." and rig.log.last() == "16 a task_failed restart_task"
}

test "one overrun takes each late task up one rung, and costs no tick" {
  var rig = Rig.new([:restart_task, :stop_partition])
  expect rig.play("++++----") == "aaaaab.."
  expect rig.log == ["4 a deadline_missed restart_task", "4 b deadline_missed restart_task"]
}

test "a partition that restarts or stops for one late job isn't blamed for the others" {
  (action, ran) = each((Action.restart_partition, "aaaaab"), (Action.stop_partition, "aaaa.."))
  var rig = Rig.new([action])
  expect rig.play("++++--") == ran and rig.log == ["4 a deadline_missed {action.name}"]
}
