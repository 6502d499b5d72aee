// A test only simulates a CPU limit. This shows that in a built program too, one turns an endless
// loop in a step into one task's fault. Don't copy it for work that may wait, which also needs a
// deadline. README.md has that whole remedy, and silent_feed.sh runs it.

import playout { Fault, Kernel, Machine, Plan, Progress, QueuingPort, Recovery }
import tasks

type Role = decoder | mixer

// Follows a feed's links to its end mark, and so never returns if they form a ring.
fn find_end(links: [u8]) -> Size {
  var at = 0
  while links[at] != 255 { at = links[at] }
  at
}

fn decode(edit machine: Machine, lines: QueuingPort) -> Progress fails Fault {
  _ = machine.send(lines, [1])
  limits = tasks.Limits { cpu: :total(100ms) }
  _ = tasks.isolated(limits, () => find_end([1, 0, 255])) catch tasks.StopReport(report) {
    if report.reason != :cpu { panic("only the CPU limit should have stopped it") }
    fail :task_failed
  }

  :done
}

fn main() -> u8 {
  var plan = Plan<Role>.new(frame: 2)
  ids = Role.all.map(_ => plan.add_partition(Recovery { ladder: [:restart_task, :stop_partition] }))
  for i, role in Role.all {
    plan.add_window(ids[i], start: i, length: 1)
    plan.add_task(ids[i], role, period: 2, offset: i)
  }

  lines = plan.add_queuing_port(ids[0], ids[1], max_size: 1, capacity: 1)
  var kernel = Kernel.new(plan), log = List<Text>(), buffer = [u8(0)]
  for _ in 0..6 {
    var faults = List<Text>()
    kernel.tick(
      (role, edit machine) => match role {
        :decoder => decode(edit machine, lines)
        :mixer => {
          log.push(if machine.receive(lines, edit buffer) is none { "nothing" } else { "a line" })
          :done
        }
      },
      incident => faults.push(incident.action.name),
    )

    log.append(faults)
  }

  Console.print(log.join(", "))
  if log == ["restart_task", "a line", "stop_partition", "a line", "nothing"] { 0 } else { 1 }
}
