# playout
A time-partitioning kernel for a simulated computer, as a Stet package. It lets a broadcaster's sound, subtitles and monitoring share one machine without one failure silencing the rest. Each *partition*, an isolated group of tasks, gets fixed windows in a repeating frame, and talks to the others only through ports. A health table decides whether a fault restarts a task, restarts its partition or stops it.

## Using it
Add it with `stet add PATH/TO/THIS/FOLDER local/playout`. Then describe your system in a `Plan`, and call `tick` once for each tick of simulated time.

```stet
import local/playout { Kernel, Plan, Recovery }

type Role = mixer | meter

fn main() {
  var plan = Plan<Role>.new(frame: 10)
  recovery = Recovery {
    ladder: [:restart_task, :restart_partition, :stop_partition],
    forget_after: 1_000,
  }

  sound = plan.add_partition(recovery)
  monitoring = plan.add_partition(recovery)
  plan.add_window(sound, start: 0, length: 6)
  plan.add_window(monitoring, start: 6, length: 4)
  plan.add_task(sound, :mixer, period: 10)
  plan.add_task(monitoring, :meter, period: 10, offset: 6)
  level = plan.add_sampling_port(sound, [monitoring], max_size: 1, max_age: 10)

  var kernel = Kernel.new(plan), buffer = [u8(0); 1]
  for _ in 0..30 {
    kernel.tick((role, edit machine) => {
      match role {
        :mixer => if machine.now < 10 { machine.write(level, [23]) } else { fail :task_failed }
        :meter => match machine.read(level, edit buffer) {
          :fresh(_) => Console.print("level {buffer[0]}")
          :stale(_) | :empty => Console.print("no sound")
        }
      }

      :done
    }, incident => Console.print("tick {incident.at}: {incident.action.name}"))
  }
}
```
```text
level 23
tick 10: restart_task
no sound
tick 20: restart_partition
no sound
```

demo/main.stet is a fuller broadcast, with a queue, task memory, a hang, an operator's restart and a start-up after each restart of a partition. Build it with `stet build demo/main.stet -o tmp/demo`, and run `tmp/demo`.

**Don't use one plan's partitions or ports with another plan or its kernel.** They're known only by number, so each is silently taken for the other plan's one with that number, if there is one.

### Time
A *periodic task*, which `add_task` adds, has a *job* to do at the tick `offset`, and every `period` ticks after that. In each tick of a partition's windows, its waiting job with the highest `priority` takes one *step*, which is one call of your closure. The step answers `:busy` if the job needs another, or `:done`. A tick that a partition doesn't use is never given to another.

A job that isn't done within its `deadline`, which is the period unless you give a shorter one, is a fault. Deadlines run on outside the partition's windows, so line a task's `offset` and `period` up with them.

`Kernel.new` refuses a plan in which any job, however far ahead, has no tick of its partition's windows from its release up to, but not including, the tick at which it's late. The error is `:unserved_job(partition, task)`, which reads "task 1 of partition 0 has a job that no window can serve". A partition's periodic tasks are counted from 0 in the order that you added them. **One tick is enough,** since the kernel can't know how many steps a job needs. So a plan that's accepted can still miss deadlines, if a job needs more steps or another task takes its ticks.

### What a step can do
| On the `Machine` | |
|-|-|
| `now`, `steps_taken` | The tick, and how many steps this job has already taken |
| `start_reason` | Why this task last started (see Starting up) |
| `write(port, value)` | Replaces a sampling port's value |
| `read(port, edit buffer)` | Answers `:empty`, `:fresh(size)` or `:stale(size)`. A value is stale once it's more than `max_age` ticks old |
| `pass_on(source, target)` | Copies one sampling port's value to another, and returns its size, or none (see Passing a value on) |
| `send(port, message)` | Adds to a queuing port, and answers `:sent` or `:full`. A message is delivered once it's `:sent` |
| `look(port, edit buffer)` | Copies the oldest message and leaves it queued. Returns its `size` and `age`, or none (see Looking before receiving) |
| `receive(port, edit buffer)` | Takes the oldest message, and returns its size, or none |
| `load`, `store`, `load_int`, `store_int` | Use the `:task` memory or the shared `:partition` memory, whose sizes are in the plan |

A call that isn't allowed fails with `:bad_port`, `:bad_size` or `:bad_address`. A buffer has to fit the port's `max_size`. A step that lets a failure out, or says `fail :task_failed`, has a fault.

### Passing a value on
A step that never looks at a value can give it to another sampling port with one copy, and no buffer.

```stet
fn relay(edit machine: Machine, chosen: SamplingPort, out: SamplingPort) -> Progress fails Fault {
  _ = machine.pass_on(chosen, out)
  :done
}
```

If the source has a value, even one of no bytes, the target now holds it in place of its own, and the call returns its size. If the source has never had one, the call returns none and leaves the target as it was. It's a copy and not a link, so what's later written to the source only reaches the target when it's passed on too. The copy can be passed on again, and stays even if the step then fails.

The partition has to be a reader of the source and the writer of the target, or the call fails with `:bad_port`. Then the target's `max_size` has to be at least the source's, however short the present value is, or it fails with `:bad_size`. Both are checked even if the source is empty.

**The value keeps its age,** which counts from the `write` that made it, and a reader of the target judges it by the target's `max_age`. So a dead studio's last block goes stale at the transmitter, however often it's passed on. Give the target a `max_age` that allows for the whole way. This differs from a `read` and then a `write`, which makes a new value.

### Looking before receiving
A message that you've received is gone, even if the step then fails. And one that has waited for a stopped receiver may be very old. So look at a message, do your work, and only then receive it.

```stet
const max_age = 6

fn show_lines(edit machine: Machine, port: QueuingPort, show: fn([u8]) fails Fault) fails Fault {
  var buffer = [u8(0); 8]
  while machine.look(port, edit buffer) is some(message) {
    if message.age <= max_age { show(buffer[..message.size]) }
    _ = machine.receive(port, edit buffer)
  }
}
```

A message's `age` is the present tick less the tick in which it was sent, whatever has been restarted since. The kernel drops nothing, so the receiver decides what's too old, and throws that away by receiving it, as above. If the queue is empty, `look` returns none and leaves the buffer alone. It's refused exactly when `receive` would be, with the same fault.

In that order, no fault or restart loses a message. But take care:
- **A message that always makes its receiver fail stays queued,** in front of all the others, and can take the receiver to the top of its ladder. The example only gets past one when it has grown too old.
- **A message may be worked on twice,** if a fault or a restart comes between the work and the `receive`.
- The work has to outlast a restart, as a `send` or a `write` does. What it only stored in memory may be zeroed.
- If the work takes several steps, have just one task receive from the port. Another could take the message meanwhile, and your `receive` would then remove the next.

### Recovery
A `Recovery` is a ladder of actions. A task climbs one rung each time it has the same kind of fault, and the last rung repeats. It starts again at the bottom only if `forget_after` whole ticks lie between two such faults, and it has also finished a job between them. So a task that never works is never forgiven, except by the host's restart. `add_partition` gives every kind the same ladder, and `set_recovery` changes one.

| Action | What it does |
|-|-|
| `:restart_task` | Zeroes the task's memory and abandons its job |
| `:restart_partition` | Does that to every task, and zeroes the partition's memory |
| `:stop_partition` | Leaves its windows idle, until the host calls `kernel.restart(partition)` |

None of them touches a port.

The host is given an `Incident` for each fault, which has its tick (`at`), `partition`, `task`, `fault` and `action`. A healthy task can be late because another hangs, so for a periodic job that's found late, `held_up_by` names the task that took the step in the partition's previous tick of its own. It's none if that was the late task itself. It's also none in every other incident, including a start-up task's missed deadline and a step that fails with `:deadline_missed`. **It's only a hint, since it goes by one tick:** the task that it names may have taken just that one step. The fault is still the late task's, and so is the ladder that's climbed.

After a missed deadline, each restarted task resumes with its first job that was released after the partition's previous tick of its own. That job may take a step in the same tick, and keeps its usual deadline. After a failed step, or the host's restart, a task resumes with the next job whose start is still to come. A start-up passes over more jobs, as the next section says.

### Starting up
A restart zeroes a partition's memory, so put the work that sets it up in *start-up tasks*. A partition may have any number. Each has a name, memory of its own and a `limit` of at least 1, which is the most steps that its job may take. It has no period, offset or priority, and it isn't checked or counted for `:unserved_job`, but its partition needs a window.

```stet
import local/playout { Kernel, Plan, Recovery }

type Role = setup | mixer

fn main() {
  var plan = Plan<Role>.new(frame: 10)
  sound = plan.add_partition(Recovery { ladder: [:restart_partition] }, memory: 8)
  plan.add_window(sound, start: 0, length: 4)
  plan.add_startup_task(sound, :setup, limit: 5)
  plan.add_task(sound, :mixer, period: 10)

  var kernel = Kernel.new(plan)
  for _ in 0..40 {
    kernel.tick((role, edit machine) => {
      match role {
        :setup => machine.store_int(:partition, 0, 48_000)
        :mixer => {
          if machine.now == 20 { fail :task_failed }
          rate = machine.load_int(:partition, 0)
          Console.print("tick {machine.now}: {rate} Hz after {machine.start_reason.name}")
        }
      }

      :done
    }, incident => Console.print("tick {incident.at}: {incident.action.name}"))
  }
}
```
```text
tick 10: 48000 Hz after power_on
tick 20: restart_partition
tick 30: 48000 Hz after partition_restart
```

Such a partition is *starting* at tick 0, and again after every restart of the partition by its health table or the host, even one in the middle of starting. Its start-up tasks then do one job each, in the order that you added them, with one step in each of the partition's own ticks. They use memory and ports as any step does, and `tick`'s result names them. If a periodic task's missed deadline caused the restart, the first step is in that same tick. Restarting one periodic task runs no start-up task.

Meanwhile the periodic tasks take no step and are never late. Once the last start-up job is done, the partition is *running*, and each periodic task resumes with its first job that's released after that tick. That's why the mixer above has no step until tick 10. The jobs passed over aren't faults. This is the one exception to keeping new jobs after a missed deadline, since a job that has lost ticks to a start-up could be late again.

A start-up step that fails is a fault as usual. One that answers `:busy` on the last step of its limit has missed its deadline, in that same tick. Each start-up task has its own count of faults, and climbs and is forgiven by the usual rules. Finishing its job counts for that task alone. From the partition's next own tick:

| Action | What it does to a start-up |
|-|-|
| `:restart_task` | That task begins again, with its memory zeroed and its whole limit. Earlier ones stay done, and the partition's memory is kept |
| `:restart_partition` | It begins again from the first start-up task, with all the memory zeroed |
| `:stop_partition` | The windows are idle, as usual |

Any step, in any partition, can read `machine.start_reason`, which is `:power_on`, `:task_restart`, `:partition_restart` or `:host_restart`. It holds until that task is next restarted, alone or with its partition. The demo's mixer uses it to play line-up tone only at power-on.

The host can ask `kernel.state(partition)`, which is `:starting`, `:running` or `:stopped`. A partition without start-up tasks is never starting, and `is_stopped` is false for one that's starting.

### What the kernel can't do for you
A step is ordinary code in your program, and takes one simulated tick however long it really runs.
- The kernel can't reset or protect a variable that your closure captures, so keep a task's state in its memory.
- A panic, an endless loop or an endless wait in a step stops your whole program, so it's the task's own job to prevent them.

Against panics, the first choice is to begin the step with `claim never panics`, as the demo's steps do. `stet prove` then shows that nothing in it can panic, or says what could. That allocates nothing, since a claim never runs.

```stet
fn count_block(edit machine: Machine) -> Progress fails Fault {
  claim never panics

  // A plain `+ 1` could overflow, so the claim would be refused.
  blocks = machine.load_int(:task, 0).checked_add(1) else fail :task_failed
  machine.store_int(:task, 0, blocks)
  :done
}
```

### Work that may never end
Work that you can't prove, like decoding an outside feed, may panic, loop or wait for ever. It's the task's own job to guard against all three, and to turn each into `:task_failed`. `tasks.isolated` contains a panic, and its CPU limit ends a loop. **Waiting uses no CPU, so the work also needs a deadline,** which `tasks.within` gives it.

```stet
import io
import local/playout { Fault, Kernel, Plan, Recovery }
import tasks

type Role = sound | decoder

fn decode() -> Text {
  line = io.read_stdin_line(max_line_bytes: 80) else fail Fault.task_failed
  line.utf8_lossy()
}

fn decode_within_limits() -> Text fails Fault {
  limits = tasks.Limits { cpu: :total(100ms) }
  outcome = tasks.isolated(limits, () => tasks.within(100ms, decode)) catch _ { fail :task_failed }

  // A decoder that ran out of time may still have returned part of its work.
  :whole(line) = outcome else fail :task_failed
  line
}

fn main() {
  var plan = Plan<Role>.new(frame: 2)
  for i, role in Role.all {
    partition = plan.add_partition(Recovery { ladder: [:restart_task] })
    plan.add_window(partition, start: i, length: 1)
    plan.add_task(partition, role, period: 2, offset: i)
  }

  var kernel = Kernel.new(plan)
  for _ in 0..6 {
    kernel.tick((role, edit machine) => {
      output = match role {
        :sound => "sound"
        :decoder => decode_within_limits()
      }

      Console.print("tick {machine.now}: {output}")
      :done
    }, incident => Console.print("tick {incident.at}: {incident.fault.name}"))
  }
}
```
With a feed that stays open and sends nothing, as in `sleep 1 | ./program`, it prints this.
```text
tick 0: sound
tick 1: task_failed
tick 2: sound
tick 3: task_failed
tick 4: sound
tick 5: task_failed
```

The remedy has limits.
- **The whole kernel waits in real time** until the work returns or is stopped. No tick is lost, but here each of the decoder's steps can delay the sound by about 200 ms, if it waits out its deadline and then loops. CPU time is sampled, so allow at least 50 ms of it, and a busy computer takes longer to supply that.
- **Some waits ignore the deadline,** and still stop the sound: a print or a log line that nobody is reading, a file on a disk that has stopped answering, and a wait inside `tasks.uncanceled` or a cleanup. See `stet doc TASKS.limits`.
- **Work that's stopped isn't undone.** What it had read is gone, such as the first half of a line.
- **The work can't edit the machine,** or anything else that it captures. Have it return its result, and then write or send that. The call allocates.
- **Some hosts can't use it,** and the compiler refuses them. One is a host that calls `tick` where nothing may wait: in a shared type's method, an `atomic` block or a port's operation that has no `within`. Call `tick` from an ordinary function instead. The others are a JavaScript or Wasm build, and a library that's built for another language, since only a native program can limit CPU time. Such a host has to decode in another process, and give its steps only what has already arrived.

## What's proved
These hold for any windows, any health table, and steps that make any calls of the machine with any arguments (proved.stet). The proofs use `Int` as the type of task names. "Where the proofs stop", below, says which parts are only tested.

**Plans**
- Each call of a `Plan` adds just what you asked for. It's refused exactly when it names an unknown partition, or its window or deadline doesn't fit.
- A kernel starts with the plan's windows, ports, health tables, tasks, limits and sizes of memory. It's refused exactly when a partition has tasks but no window, or some periodic job has no tick before it's late.

**Time**
- Who owns a tick depends only on the clock and the windows in the plan. A tick changes no other partition's memory, tasks or counts of faults.
- If a running partition has no late job, its tick goes to the waiting job with the highest priority. Until there's a fault or a restart, a task's jobs come just one period apart.

**Starting up**
- A periodic task never takes a step until all its partition's start-up tasks have finished since the partition's last restart, or since tick 0. Until then, each of the partition's ticks goes to the first unfinished start-up task, and only that task's own `:done` finishes it.
- The host is told `:starting` exactly when a start-up task is unfinished and the partition isn't stopped.
- No periodic job is late while its partition is starting. When the start-up ends, each periodic task is waiting for its first job that's released after that tick.
- A step is told its own task's `start_reason`. That's `:power_on` at first, each restart sets it as Starting up says, and nothing else changes it.

**Ports**
- A read gives the port's last value, and marks it stale exactly when it's older than the port's limit, by the kernel's clock. Only the writer's `write` or `pass_on` changes the value or its age, and a `write` stamps it with that tick.
- A partition can pass on only what it may read, and only to a port that it may write. Otherwise the fault is `:bad_port`, even if the target is also too small.
- When a value is passed on, the target gets the source's bytes and their age exactly, the call returns their size, and no other port changes. It returns none exactly when the source has never had a value. Then, or if it's refused, nothing changes.
- Messages come out whole, once and in order. Only the sender can add one, and only the receiver's own calls remove one. A full queue isn't a fault for the sender.
- Only a port's receiver can look at its messages, and looking changes no port. A look gives the oldest message, or none exactly when the queue is empty, and it's refused just as a receive is, with the same fault.
- A message's age is the ticks since its `send`, by the kernel's clock, whatever has been restarted since.
- No restart or stop changes any port, even after a step that sent and then failed. Nothing changes a port's limits, or who may use it.
- A port call is refused exactly when the partition may not use the port in that way, or a size is wrong. A refused call puts nothing in the task's buffer.

**Memory**
- A step gets its own task's memory and its partition's, and can't write to another task's. What it stores is kept, unless it fails or is a start-up task that's still busy at its limit. Nothing is zeroed in a tick without a fault.
- A load or a store is refused exactly when it goes outside the memory that it names, and otherwise touches just those bytes.
- In a tick or a restart, no task's or partition's memory changes size, and the kernel allocates nothing. Nor does it panic, except to say that its clock has run out, at 2^62 ticks, or that it has no such partition as the host asked it to restart. No call of the machine, recovery or restart frees anything.

**Faults**
- A failed step is a fault of that task, and so is a start-up task's `:busy` on the last step of its limit. A partition with a late job has a fault in its next tick. Nothing else causes a fault, and each fault that the kernel acts on is reported to the host.
- Each recovery takes the ladder's action for the task's count of such faults, and a restart zeroes the memory of what it restarts.
- A periodic job that's found late was held up by the task that stepped in the last tick that its partition had while it wasn't stopped, unless that was the late task itself. Every other fault was held up by none.
- Only the health table stops a partition, and it then stays stopped until the host restarts it.
- Recovering from a missed deadline never throws away a job that was released since the partition's previous tick, unless the partition then has a start-up to do. A partition that's still running afterward has no late job.
- A task goes back down its ladder only when the host restarts its partition, or when `forget_after` whole ticks have passed since it last had that fault and it has finished a job since. Only its own step's `:done` finishes a job.

The demo's four steps are proved never to panic, so long as the log that one of them writes to doesn't.

### Where the proofs stop
The proofs only cover a step's calls of the machine. It's the compiler's rules for `unique` and `check` types that stop a step from doing anything else with it, such as copying it or swapping it for another kernel's. test/misuse.sh tries those tricks, and expects each to be refused.

What each recovery does is proved, but not all of how it fits into its tick. These are only tested:
- The memory that a fault's restart zeroed is still zero at the task's next step, and nothing more was zeroed or abandoned.
- A fault is counted and reported just once, and a failed step is held against no other task.
- A fault is recorded with the right tick. That's the one that the host is told, and that `forget_after` counts from.
- `held_up_by` tells apart two tasks that share a name, and is never about a step from before a stop.
- Saying which task held a job up changes no step, action or count of faults.

Which fault a refused call gives, and so which ladder it climbs, is proved only for `pass_on`, `look` and `receive`, and tested for the other calls.

That a whole tick frees nothing is only tested, because the compiler counts dropping a step's emptied `Machine` as a free. proved.tests counts the heap around each tick of the first example above, and of a system with generated calls and faults, with and without start-up tasks. Whatever your own closures allocate, or however long they take, isn't covered either.

## What's only tested
Random systems with random faults, with and without start-up tasks, are compared with a plain model (tests/model.tests). That's what checks which task wins a tie of priorities, which job runs in a tick that began with a late one (even if it's a start-up's first), which of several late jobs are reported, just which job a restarted task resumes with, and which reason a task is left with when one tick restarts both it and its partition. Random plans check which partition and task a refusal names. tests/looking.tests runs the receiver from "Looking before receiving" through generated faults and restarts, and checks that it loses no line and shows none that's too old. A plain test checks an Int's byte order. test/silent_feed.sh builds the example under "Work that may never end" from this page, and runs it with decoders that wait, loop and panic.

A window switch takes constant time: moving the clock on and finding the tick's owner have no loop. tests/large.tests counts the work of whole ticks among thousands of partitions, windows and ports, and test/slowest_tick.stet times each tick of a far larger system. Finding the next job or a late one, ending a start-up and zeroing memory take longer in a larger partition, and are done in that partition's own ticks.

Numbers outside their types' ranges, such as a period or a limit of 0, and an empty ladder are the caller's mistakes, and panic at run time while the plan is being built. Giving `state`, `is_stopped` or `restart` a partition number that the kernel doesn't have also ends the program, with "the kernel has no such partition". A host under `must only panic explicitly` has nothing to prove about that, and test/careful_host.sh releases one that makes every call of the package.

Making a kernel writes to all the memory that the plan asks for, so a plan that needs more than there is ends the program then, and not on air. test/fixed_memory.stet checks that using it takes no more. The operating system can still swap it out. test/large_plan.stet checks that plans with 600,000 windows, tasks, start-up tasks, partitions or ports start within seconds, as does one with that many windows and different periods in one partition. Checking the jobs takes a pass over a partition's gaps for each different greatest common divisor of a period and the frame, and skips the gaps that are shorter than those tasks' deadlines. A plan with 600,000 windows, thousands of such divisors, and deadlines no longer than its gaps took 9 s. With 61,440 divisors, one was still being checked after about 7 minutes.

## Speed
bench/main.stet measured about 14 ns for a tick that switches windows and runs a job, with 3 windows or 3 million, and 25 ns if it also moves a 64-byte message. With 100,000 partitions, which no longer fit in the cache, it was 27 ns, though an earlier run took 70 ns. Checking for a start-up has since added about 1 ns to a tick, and up to 5 ns with that many partitions.
