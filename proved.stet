// Laws about whole ticks, and about the host's restart. This file is only here for its proofs, and
// the package's users can't import it.
//
// The laws about a tick are all about `any_tick`. Each subject has a function of its own, since a
// law slows the proofs of those beside it, and with them all on one function the prover gives up.

import ./machine { Area, Machine, QueuingPort, SamplingPort }
import ./partition { Partition, recovery_took }
import ./playout { Fault, Kernel, Incident, PartitionId, Progress, Turn }
import ./schedule { clock_ran_out }

// Everything that a task can ask of the machine, with any arguments. `read`, `look`, `load` and
// `load_int` can't edit it.
pub type Call =
  | write(SamplingPort, List<u8>)
  | read(SamplingPort)
  | pass_on(SamplingPort, SamplingPort)
  | send(QueuingPort, List<u8>)
  | look(QueuingPort)
  | receive(QueuingPort)
  | store(Area, Int, List<u8>)
  | load(Area, Int)
  | store_int(Area, Int, Int)
  | load_int(Area, Int)

pub type Ending = returns(Progress) | gives_up(Fault)

// Who can change a port, and how.
pub fn port_laws(edit kernel: Kernel<Int>, calls: [Call], edit buffer: [u8], ending: Ending) {
  spec before = old kernel.ports
  spec timetable = old kernel.schedule.timetable
  spec now = old kernel.now()
  spec receives = calls.any(call => call is :receive(_))
  spec writes = calls.any(call => call is :write(_, _))

  // A message that has been delivered stays, unless the receiver asks for it in its own tick.
  claim every i, port in before.queuing {
    (receives and timetable.gives(now, port.receiver))
      or kernel.ports.queuing[i].queue.extends(port.queue)
  }

  // Nobody can add a message, or bring one back, outside the sender's own tick.
  claim every i, port in before.queuing {
    timetable.gives(now, port.sender) or kernel.ports.queuing[i].queue.is_rest_of(port.queue)
  }

  // A value and its time stamp stay, unless the writer replaces them in its own tick. Even the
  // writer can't date a value later than that, to keep it fresh, and only a `write` can date one
  // anew. Otherwise both come from a port that the writer may read.
  claim every i, port in before.sampling {
    latest = kernel.ports.sampling[i].latest
    identical(latest, port.latest)
      or (timetable.gives(now, port.writer)
        and ((writes and latest.written_at == some(now))
          or before.have_source_of(latest, port.writer)))
  }

  // The ends and the limits decide which port calls are refused, and nobody can change them.
  claim kernel.ports.have_layout_of(before)

  // The kernel itself never touches a port, whatever it restarts.
  claim if calls.is_empty() { identical(kernel.ports, before) }

  // Tasks stamp and age values by the kernel's own clock, and act as the owner of the tick.
  claim before make_call(machine, _, _) {
    machine.now == now and timetable.gives(machine.now, machine.partition)
  }

  // What a step wrote, sent or passed on stays, even if it then fails and its partition is
  // restarted.
  claim every any_step(_, machine, _, _, _) returned _ { identical(kernel.ports, machine.ports) }
  claim every any_step(_, machine, _, _, _) failed _ { identical(kernel.ports, machine.ports) }

  _ = any_tick(edit kernel, calls, edit buffer, ending)
}

// What a step is lent, and what becomes of each task's and partition's memory.
pub fn memory_laws(
  edit kernel: Kernel<Int>,
  calls: [Call],
  edit buffer: [u8],
  ending: Ending,
) -> Turn<Int> {
  // A step is lent its own task's memory and its own partition's, and told its own job's count and
  // its own task's reason for starting.
  claim before any_step(task, machine, _, _, _) {
    machine.partition < old kernel.partitions.size
      and (old kernel).partitions[machine.partition].has_lent_own_state_to(
        task,
        machine,
        had_fault(),
      )
  }

  // No area grows or shrinks, and a task can't write to another's, even in its own partition.
  claim every i, was in old kernel.partitions { kernel.partitions[i].has_layout_of(was) }
  claim every i, was in old kernel.partitions {
    kernel.partitions[i].keeps_other_tasks_memory(was, result.task, had_fault())
  }

  // A step that doesn't fail keeps what it stored, and its job goes on or ends as it said, unless
  // it's busy and then misses its deadline. `fault_laws` shows that only a start-up task can.
  claim after any_step(task, machine, _, _, _) returned progress {
    (machine.partition < kernel.partitions.size
        and kernel.partitions[machine.partition].holds_results_of_step(task, machine, progress))
      or (progress == :busy
        and any Partition<Int>.recover returned incident {
          incident.task == task and incident.fault == :deadline_missed
        })
  }

  // Without a fault, a tick that has no step changes nothing.
  claim every i, was in old kernel.partitions {
    had_fault() or result.task is not none or kernel.partitions[i].has_same_memory_and_tasks_as(was)
  }

  any_tick(edit kernel, calls, edit buffer, ending)
}

// How a tick moves jobs on, and which it may drop.
pub fn job_laws(
  edit kernel: Kernel<Int>,
  calls: [Call],
  edit buffer: [u8],
  ending: Ending,
) -> Turn<Int> {
  spec timetable = old kernel.schedule.timetable
  spec now = old kernel.now()

  // A tick's turn says whether it had a step. That it has one at most is in `resource_laws`.
  claim (result.task is none) == any_step never called

  // Without a fault, a periodic task's step only moves its own job on.
  claim had_fault() or every any_step(task, machine, _, _, _) returned progress {
    i = machine.partition
    i < kernel.partitions.size
      and (not (old kernel).partitions[i].has_started_up()
        or kernel.partitions[i].has_advanced_one_job_since(
          old kernel.partitions[i],
          task,
          progress,
        ))
  }

  // No tick costs a task a job that's still to be released.
  claim every i, was in old kernel.partitions { kernel.partitions[i].keeps_jobs_from(was, now + 1) }

  // Only a failed step or a start-up can cost a task a job for which its partition hasn't had a
  // tick before.
  claim every i, was in old kernel.partitions {
    any_step failed _
      or (timetable.gives(now, i) and was.had_to_start_up())
      or kernel.partitions[i].has_kept_new_jobs(was, timetable, now)
  }

  any_tick(edit kernel, calls, edit buffer, ending)
}

// What causes a fault, who is charged with it, and what counts toward forgiveness.
pub fn fault_laws(
  edit kernel: Kernel<Int>,
  calls: [Call],
  edit buffer: [u8],
  ending: Ending,
) -> Turn<Int> {
  spec timetable = old kernel.schedule.timetable
  spec now = old kernel.now()

  // A step's fault is charged to its own task, and the host is told of every fault.
  claim after any_step(task, _, _, _, _) failed fault {
    any Partition<Int>.recover returned incident {
      incident.task == task and incident.fault == fault
    }
  }

  claim after Partition<Int>.recover returned incident { any_report(incident) called }

  // Nothing is restarted or stopped unless its own step failed, its own job was late or it was
  // still busy at its limit. Once a tick's step is taken, no periodic job is found late.
  claim before Partition<Int>.recover(owner, i, fault, _, _, _) {
    timetable.gives(now, owner.id.index)
      and (any_step failed fault
        or (fault == :deadline_missed
          and if any_step called {
            owner.is_at_limit(i) and any_step returned :busy
          } else {
            owner.is_late(i, now)
          }))
  }

  // Only its health table stops a partition.
  claim every i, was in old kernel.partitions {
    was.is_stopped or not kernel.partitions[i].is_stopped or recovery_took<Int>(:stop_partition)
  }

  // A task's count of one kind of fault only changes when it has that fault. No success forgives
  // it.
  claim every i, was in old kernel.partitions {
    kernel.partitions[i].has_only_counted_faults_since(was)
  }

  // A task has finished a job, and so may be forgiven, just when its own step has said so.
  claim every i, was in old kernel.partitions {
    if timetable.gives(now, i) and any_step returned :done {
      result.task is some(task) and kernel.partitions[i].has_one_job_finished_since(was, task, now)
    } else {
      kernel.partitions[i].has_finished_nothing_since(was)
    }
  }

  any_tick(edit kernel, calls, edit buffer, ending)
}

// Which task an incident names as having held a job up.
pub fn holding_up_laws(
  edit kernel: Kernel<Int>,
  calls: [Call],
  edit buffer: [u8],
  ending: Ending,
) -> Turn<Int> {
  spec timetable = old kernel.schedule.timetable
  spec now = old kernel.now()

  // A partition remembers which task stepped in its own tick, however that step ended.
  claim every i, was in old kernel.partitions {
    if timetable.gives(now, i) and not was.is_stopped {
      kernel.partitions[i].remembers_step_of(result.task)
    }
  }

  // A job that's found late, which is before the step, was held up by the task that was remembered,
  // unless that's its own. No other fault was held up by any.
  claim before Partition<Int>.recover(owner, i, _, _, _, holder) {
    if any_step called {
      holder is none
    } else {
      owner.id.index < old kernel.partitions.size
        and (old kernel).partitions[owner.id.index].was_held_up_by(i, holder)
    }
  }

  any_tick(edit kernel, calls, edit buffer, ending)
}

// How a partition starts up, and which reason for starting its tasks are told.
pub fn startup_laws(edit kernel: Kernel<Int>, calls: [Call], edit buffer: [u8], ending: Ending) {
  spec timetable = old kernel.schedule.timetable
  spec now = old kernel.now()

  // The start-up tasks step in order, and no periodic task steps until they've all finished.
  claim before any_step(task, machine, _, _, _) {
    machine.partition < old kernel.partitions.size
      and (old kernel).partitions[machine.partition].startup_lets_step(task, machine.steps_taken)
  }

  // A start-up task has finished just when its own step has said so, and only a restart of the
  // partition undoes that.
  claim every i, was in old kernel.partitions {
    kernel.partitions[i].startup.finished
      == if not timetable.gives(now, i) {
        was.startup.finished
      } else if was.had_to_start_up() and any_step returned :done {
        was.finished_unless_restarted() + 1
      } else {
        was.finished_unless_restarted()
      }
  }

  // However long a start-up took, it leaves no periodic job that has lost a tick to it.
  claim every i, was in old kernel.partitions {
    if timetable.gives(now, i) and was.had_to_start_up() and kernel.partitions[i].has_started_up() {
      kernel.partitions[i].has_only_jobs_after(now)
    }
  }

  // A task's reason for starting changes just when it's restarted, alone or with its partition.
  claim every i, was in old kernel.partitions {
    if timetable.gives(now, i) { was.allows_start_reasons_in(kernel.partitions[i]) }
  }

  _ = any_tick(edit kernel, calls, edit buffer, ending)
}

// What a tick may cost its host.
pub fn resource_laws(edit kernel: Kernel<Int>, calls: [Call], edit buffer: [u8], ending: Ending) {
  claim never allocates
  claim never panics except [clock_ran_out]
  claim terminates

  // A tick has one step at most. This belongs in `job_laws`, but the prover can only count calls
  // beside the two claims above.
  claim any_step.calls.size <= 1

  _ = any_tick(edit kernel, calls, edit buffer, ending)
}

// What the host's restart keeps, and what it may cost.
pub fn restart_laws(edit kernel: Kernel<Int>, partition: PartitionId) {
  require partition.index < kernel.partitions.size

  claim kernel.partitions[partition.index].has_layout_of(old kernel.partitions[partition.index])
  claim never allocates
  claim never frees
  claim never panics

  kernel.restart(partition)
}

// A tick in which the task makes any calls at all, and then ends in any way. Each fault may restart
// or stop its partition, as any health table says.
fn any_tick(
  edit kernel: Kernel<Int>,
  calls: [Call],
  edit buffer: [u8],
  ending: Ending,
) -> Turn<Int> {
  kernel.tick(
    (task, edit machine) => any_step(task, edit machine, calls, edit buffer, ending),
    any_report,
  )
}

spec fn had_fault() -> Bool { Partition<Int>.recover called }

fn any_step(
  _task: Int,
  edit machine: Machine,
  calls: [Call],
  edit buffer: [u8],
  ending: Ending,
) -> Progress fails Fault {
  spec entered = machine
  for call in calls {
    invariant machine.ports.respect_others(entered.ports, entered.partition, entered.now)
    invariant calls.any(each => each is :write(_, _))
      or machine.ports.have_no_new_value(entered.ports, entered.partition)

    make_call(edit machine, call, edit buffer)
  }

  match ending {
    :returns(progress) => progress
    :gives_up(fault) => fail fault
  }
}

fn any_report(_incident: Incident<Int>) {}

fn make_call(edit machine: Machine, call: Call, edit buffer: [u8]) fails Fault {
  claim never frees

  match call {
    :write(port, value) => machine.write(port, value)
    :read(port) => _ = machine.read(port, edit buffer)
    :pass_on(source, target) => _ = machine.pass_on(source, target)
    :send(port, message) => _ = machine.send(port, message)
    :look(port) => _ = machine.look(port, edit buffer)
    :receive(port) => _ = machine.receive(port, edit buffer)
    :store(area, address, bytes) => machine.store(area, address, bytes)
    :load(area, address) => machine.load(area, address, edit buffer)
    :store_int(area, address, value) => machine.store_int(area, address, value)
    :load_int(area, address) => _ = machine.load_int(area, address)
  }
}
