# playout
This Stet package is a time-partitioning kernel for a simulated computer. It lets a broadcaster's sound, subtitles and monitoring share one machine without one failure silencing the rest. Each *partition*, an isolated group of tasks, gets fixed windows in a repeating frame, and talks to the others only through ports. A health table decides whether a fault restarts a task, restarts its partition or stops it.

## Using it
Add the package with `stet add PATH/TO/THIS/FOLDER local/playout`. Your program, the *host*, describes its system in a `Plan`, and calls `tick` once for each tick of simulated time. Save this as src/main.stet, and `stet run` prints the lines below it.

```stet
import local/playout { Kernel, Plan, Recovery }

type Role = mixer | meter

fn main() {
  var plan = Plan<Role>.new(frame: 10)
  recovery = Recovery {
    ladder: [:restart_task, :restart_partition, :stop_partition],
    forget_after: 1_000,
  }

  sound = plan.add_partition(recovery)
  monitoring = plan.add_partition(recovery)
  plan.add_window(sound, start: 0, length: 6)
  plan.add_window(monitoring, start: 6, length: 4)
  plan.add_task(sound, :mixer, period: 10)
  plan.add_task(monitoring, :meter, period: 10, offset: 6)
  level = plan.add_sampling_port(sound, [monitoring], max_size: 1, max_age: 10)

  var kernel = Kernel.new(plan), buffer = [u8(0); 1]
  for _ in 0..30 {
    kernel.tick((role, edit machine) => {
      match role {
        :mixer => if machine.now < 10 { machine.write(level, [23]) } else { fail :task_failed }
        :meter => match machine.read(level, edit buffer) {
          :fresh(_) => Console.print("level {buffer[0]}")
          :stale(_) | :empty => Console.print("no sound")
        }
      }

      :done
    }, incident => Console.print("tick {incident.at}: {incident.action.name}"))
  }
}
```
```text
level 23
tick 10: restart_task
no sound
tick 20: restart_partition
no sound
```

`stet run demo/main.stet` plays a fuller broadcast, with a queue, memory, start-up tasks and an operator's restart.

### The plan's calls
| Call | What it does |
|-|-|
| `Plan<Task>.new(frame)` | Starts a plan whose windows repeat every `frame` ticks. `Task` is your type for tasks' names |
| `add_partition(recovery, memory = 0)` | Returns a new partition, whose tasks share `memory` bytes, with one `recovery` for every kind of fault |
| `set_recovery(partition, fault, recovery)` | Changes that for one kind |
| `add_window(partition, start, length)` | Gives the partition those ticks of every frame |
| `add_task(partition, task, period, offset = 0, deadline = none, priority = 0, memory = 0)` | Adds a periodic task, with `memory` bytes of its own |
| `add_startup_task(partition, task, limit, memory = 0)` | Adds a start-up task |
| `add_sampling_port(writer, readers, max_size, max_age)` | Returns a port that holds the latest value |
| `add_queuing_port(sender, receiver, max_size, capacity)` | Returns a port that queues up to `capacity` messages |

A call that's refused fails with a `PlanError`, and leaves the plan as it was.

| Refusal | From | When |
|-|-|-|
| `:unknown_partition` | Any call that takes a partition | The partition isn't in the plan |
| `:window_outside_frame` | `add_window` | The window doesn't end within the frame |
| `:windows_overlap` | `add_window` | It shares a tick with another |
| `:deadline_after_period` | `add_task` | The deadline is longer than the period |
| `:no_window(partition)` | `Kernel.new` | The partition has tasks of either kind, but no window |
| `:unserved_job(partition, task)` | `Kernel.new` | A job, however far ahead, has no tick of its partition's windows from its release until it's late. Periodic tasks are numbered from 0, as they were added |

One tick is enough to serve a job, so a plan that's accepted can still miss deadlines.

### The kernel's calls
| Call | What it does |
|-|-|
| `Kernel.new(plan)` | Takes all the memory that the kernel will ever use |
| `tick(step, report)` | Runs one tick, which calls `step` at most once and gives `report` an `Incident` for each fault. It returns a `Turn`, which has the tick (`at`), the `partition` that owned it, or none, and the `task` that stepped, or none |
| `now()` | Returns the next tick to run |
| `state(partition)` | Answers `:starting`, `:running` or `:stopped` |
| `is_stopped(partition)` | Says whether that's `:stopped` |
| `restart(partition)` | Restarts it, even if it's stopped, and forgets its faults |

### The machine's calls
| Call | What it does |
|-|-|
| `now`, `steps_taken` | Give the tick, and how many steps this job has already taken |
| `start_reason` | Says why this task last started: `:power_on`, `:task_restart`, `:partition_restart` or `:host_restart` |
| `write(port, value)` | Replaces a sampling port's value |
| `read(port, edit buffer)` | Answers `:empty`, `:fresh(size)` or `:stale(size)`. A value is stale once it's more than `max_age` ticks old |
| `pass_on(source, target)` | Copies one sampling port's value to another, and returns its size, which may be 0. If the source has never had a value, it returns none and changes nothing |
| `send(port, message)` | Answers `:sent`, which means delivered, or `:full`, which isn't a fault. The kernel drops nothing, even for a stopped receiver |
| `look(port, edit buffer)` | Copies the oldest message, leaves it queued, and returns its `size` and its `age` in ticks. If the queue is empty, it returns none and leaves the buffer alone |
| `receive(port, edit buffer)` | Takes the oldest message, and returns its size, or none |
| `load`, `store`, `load_int`, `store_int` | Use the `:task` memory or the shared `:partition` memory |

A call fails with `:bad_port` if the partition doesn't have that end of the port, and otherwise with `:bad_size` if the data is longer than the port's `max_size` or a buffer is shorter. One that goes outside its memory fails with `:bad_address`. A refused call changes nothing, and the step may catch it. A step that lets a failure out, or says `fail :task_failed`, has a fault.

## How it behaves
### Time
A *periodic task* has a *job* released at the tick `offset`, and every `period` ticks after that. In each tick of a partition's windows, its waiting job with the highest `priority` takes one *step*, and a tie goes to the task that was added first. The step answers `:busy` if the job needs another, or `:done`. An unused tick is never given to another partition.

A job that isn't done within its `deadline`, or else its period, is a fault in the partition's next own tick. Deadlines run on outside the windows, so line a task's `offset` and `period` up with them.

### Passing a value on
To pass a value on, a partition has to be a reader of the source and the writer of the target. The target's `max_size` also has to be at least the source's, or the fault is `:bad_size`. Both are checked even if the source is empty. The target gets a copy, which later writes to the source don't reach, and which can be passed on again.

**The value keeps its age,** which counts from the `write` that made it, and is judged by the target's `max_age`. So allow there for the whole way. A `read` and then a `write` would make a new value.

### Looking before receiving
A message that you've received is gone, even if the step then fails, and one that has waited may be very old. So look at it, do your work, and only then receive it. Receiving is also how you throw an old one away.

```stet
const max_age = 6

fn show_lines(edit machine: Machine, port: QueuingPort, show: fn([u8]) fails Fault) fails Fault {
  var buffer = [u8(0); 8]
  while machine.look(port, edit buffer) is some(message) {
    if message.age <= max_age { show(buffer[..message.size]) }
    _ = machine.receive(port, edit buffer)
  }
}
```

In that order, no fault or restart loses a message, but take care.
- **A message that always makes its receiver fail stays in front of the others,** and can take the receiver to the top of its ladder.
- **A message may be worked on twice,** if a fault or a restart comes before the `receive`.
- The work has to outlast a restart, as a `send` or a `write` does and memory doesn't.
- If the work takes several steps, have just one task receive from the port, or another could take the message meanwhile.

### Recovery
A `Recovery` is a `ladder` of actions. A task climbs one rung each time it has the same kind of fault, and the last rung repeats. If you give `forget_after`, it starts again at the bottom when that many whole ticks lie between two such faults, counting neither's own, and it has also finished a job between them.

| Action | What it does |
|-|-|
| `:restart_task` | Zeroes the task's memory and abandons its job |
| `:restart_partition` | Does that to every task, and zeroes the partition's memory |
| `:stop_partition` | Leaves its windows idle, until the host restarts it |

None of them touches a port, so what a step wrote, sent or passed on before its fault stays done.

After a late job, each restarted task resumes with its first job that was released after the partition's previous own tick. That job may step in the same tick, and keeps its deadline. After a failed step or the host's restart, a task resumes with the next job whose start is still to come.

An `Incident` has the fault's tick (`at`), `partition`, `task`, `fault` and `action`. For a periodic job that's found late, `held_up_by` names the task that stepped in the partition's previous own tick, unless that was the late task. Otherwise it's none. **It's only a hint,** since it goes by one tick, and the fault is still the late task's.

### Starting up
A restart zeroes a partition's memory, so set that up in *start-up tasks*. Only a partition that has some is ever *starting*, which it is at tick 0, and afresh after every restart of the whole partition. Those tasks then do one job each, in the order that you added them, with a step in each of the partition's ticks. If a late periodic job caused the restart, the first step is in that same tick.

Meanwhile the periodic tasks take no step and are never late. Once the last start-up job is done, the partition is *running*, and each resumes with its first job that's released after that tick. The jobs passed over aren't faults.

A start-up task's `limit` is the most steps that its job may take. If it answers `:busy` on the last, it has missed its deadline in that tick. It has faults and is forgiven as any task is, and recovers from the partition's next tick. After `:restart_task` it begins again with its whole limit, and the earlier start-up tasks stay done.

## What the kernel can't do for you
A step is ordinary code, and takes one simulated tick however long it really runs. The kernel can't reset or protect a variable that your closure captures, so keep a task's state in its memory. **A panic, an endless loop or an endless wait in a step stops your whole program.** To rule out panics, begin the step with `claim never panics`, as the demo does, and run `stet prove`.

### Work that may never end
Turn work that you can't prove, like decoding an outside feed, into `:task_failed` when it goes wrong. `tasks.isolated` contains a panic, and its CPU limit ends a loop. **Waiting uses no CPU, so the work also needs a deadline,** which `tasks.within` gives it.

```stet
import io
import local/playout { Fault, Kernel, Plan, Recovery }
import tasks

type Role = sound | decoder

fn decode() -> Text {
  line = io.read_stdin_line(max_line_bytes: 80) else fail Fault.task_failed
  line.utf8_lossy()
}

fn decode_within_limits() -> Text fails Fault {
  limits = tasks.Limits { cpu: :total(100ms) }
  outcome = tasks.isolated(limits, () => tasks.within(100ms, decode)) catch _ { fail :task_failed }

  // A decoder that ran out of time may still have returned part of its work.
  :whole(line) = outcome else fail :task_failed
  line
}

fn main() {
  var plan = Plan<Role>.new(frame: 2)
  for i, role in Role.all {
    partition = plan.add_partition(Recovery { ladder: [:restart_task] })
    plan.add_window(partition, start: i, length: 1)
    plan.add_task(partition, role, period: 2, offset: i)
  }

  var kernel = Kernel.new(plan)
  for _ in 0..6 {
    kernel.tick((role, edit machine) => {
      output = match role {
        :sound => "sound"
        :decoder => decode_within_limits()
      }

      Console.print("tick {machine.now}: {output}")
      :done
    }, incident => Console.print("tick {incident.at}: {incident.fault.name}"))
  }
}
```
With a silent feed, as in `sleep 1 | ./program`, it prints this.
```text
tick 0: sound
tick 1: task_failed
tick 2: sound
tick 3: task_failed
tick 4: sound
tick 5: task_failed
```

The remedy has limits.
- **The whole kernel waits in real time,** here for up to about 200 ms a step, or longer on a busy computer. No tick is lost. CPU time is sampled, so allow at least 50 ms.
- **Some waits ignore the deadline:** output that nobody is reading, a disk that has stopped answering, and a wait inside `tasks.uncanceled` or a cleanup. See `stet doc TASKS.limits`.
- **Work that's stopped isn't undone,** so what it had read is gone.
- **The work can't edit the machine** or anything else that it captures, so have it return its result. The call allocates.
- **The compiler refuses some hosts.** One that ticks in a shared type's method, an `atomic` block or a port's operation with no `within` should tick from an ordinary function instead. A JavaScript or Wasm build, or a library for another language, has to decode in another process.

### Your own mistakes
- **Don't use one plan's partitions or ports with another plan or its kernel.** They're known only by number, so each is silently taken for the other's with that number.
- A number outside its type's range, such as a period or a limit of 0, or an empty ladder, panics while the plan is being built.
- `state`, `is_stopped` and `restart` panic with "the kernel has no such partition" if given an unknown one. A host under `must only panic explicitly` has nothing to prove about that.

## What's proved
These hold for any windows, any health table, and steps that make any calls of the machine with any arguments. The laws in proved.stet use `Int` as the type of task names. The next section says where the proofs stop.

**Plans**
- Each call of a `Plan` adds just what you asked for, and a kernel starts with just what its plan has.
- Those calls and `Kernel.new` are refused exactly in the cases listed above.

**Time**
- Who owns a tick depends only on the clock and the plan's windows. A tick changes no other partition's memory, tasks or counts of faults.
- If a running partition has no late job, its tick goes to the waiting job with the highest priority. Until there's a fault or a restart, a task's jobs come just one period apart.

**Starting up**
- While a partition is starting, each of its ticks goes to the first unfinished start-up task, which only its own `:done` finishes. The host is told `:starting` exactly when there's such a task and the partition isn't stopped.
- Meanwhile no periodic task steps or is late. Afterward each is waiting for its first job that's released after the start-up.
- A step is told its own task's `start_reason`, which each restart of that task sets and nothing else changes.

**Ports**
- A read gives the port's last value, and marks it stale exactly when it's older than the port's limit. Only the writer can change the value or its age, and a `write` stamps it with that tick.
- Passing on gives the target the source's bytes and age exactly, returns their size, and changes no other port. It returns none, and changes nothing, exactly when the source has never had a value.
- Messages come out whole, once and in order. Only the sender can add one, and only the receiver can look at or remove one. A full queue isn't a fault.
- A look changes no port. It gives the oldest message and the ticks since its `send`, or none exactly when the queue is empty.
- No restart or stop changes any port, and nothing changes a port's limits or who may use it.
- A port call is refused exactly when the partition may not use the port in that way, or a size is wrong. It then changes no port or buffer.

**Memory**
- A step gets its own task's memory and its partition's, and can't write to another task's. What it stores is kept, unless it fails or is still busy at its limit. Nothing is zeroed in a tick without a fault.
- A load or a store is refused exactly when it goes outside its memory, and otherwise touches just those bytes.
- In a tick or a restart, no memory changes size, and the kernel allocates nothing. It only panics for an unknown partition, or when its clock runs out at 2^62 ticks. No call of the machine, recovery or restart frees anything.

**Faults**
- A failed step is a fault of that task, and so is a start-up task's `:busy` at its limit. A partition with a late job has a fault in its next tick. Nothing else causes one, and each that the kernel acts on is reported.
- Each recovery takes the ladder's action for the task's count of such faults, and a restart zeroes the memory of what it restarts. `held_up_by` is as Recovery says.
- Only the health table stops a partition, and it then stays stopped until the host restarts it.
- Recovering from a late job never throws away a job that was released since the partition's previous tick, unless a start-up follows. A partition that's still running afterward has no late job.
- A task goes back down its ladder only by the host's restart, or as Recovery says. Only its own step's `:done` finishes a job.

The demo's four steps are proved never to panic, so long as the log that one of them writes to doesn't.

## What's only tested
Random systems with random faults are compared with a plain model, tests/model.tests. That and the plain tests check these:
- The memory that a restart zeroed is still zero at the task's next step, and nothing more was zeroed or abandoned.
- A fault is counted and reported just once, with the right tick, and a failed step is held against no other task.
- Ties of priority go to the right task, and a restarted task resumes with the right job.
- A tick that begins with late jobs reports the right ones, runs the right job, and leaves the right `start_reason` if it restarts both a task and its partition.
- `held_up_by` tells apart tasks that share a name, is never about a step from before a stop, and changes no step, action or count of faults.
- A refused plan gives the right error, partition and task, and a refused call gives the right fault. The fault is only proved for `pass_on`, `look` and `receive`.
- An Int is stored with its lowest byte first.

These have tests of their own:
- A step can't copy or swap its machine, or do anything but call it, which the proofs take for granted (test/misuse.sh).
- A window switch takes constant time (tests/large.tests and test/slowest_tick.stet).
- A whole tick frees nothing (proved.tests), and using the plan's memory takes no more (test/fixed_memory.stet). Your own closures aren't covered.
- The receiver above loses no line and shows none that's too old (tests/looking.tests).
- This page's two programs print what it says, the second with decoders that wait, loop and panic (test/first_example.sh and test/silent_feed.sh).
- A host under `must only panic explicitly` can make every call (test/careful_host.sh).

## Speed and size
On a shared four-core computer, the best of 14 runs of bench/main.stet gave these times. Other runs took up to twice as long.

| A tick that runs a job | Time |
|-|-|
| With a window switch, among 3 partitions and 3 windows | 16 ns |
| The same with 3 million windows | 19 ns |
| The same with 100,000 partitions, which don't fit in the cache | 29 ns |
| With a switch and a 64-byte message | 25 ns |
| Among 10,000 tasks in one partition | 21 ns |

Finding the next job or a late one, ending a start-up and zeroing memory take longer in a larger partition, in that partition's own ticks.

`Kernel.new` writes to all the plan's memory, so a plan that needs too much ends the program then, and not on air. The operating system can still swap that memory out. Plans with 600,000 windows, tasks, partitions or ports start within seconds (test/large_plan.stet). But checking the jobs takes a pass over a partition's gaps for each different greatest common divisor of a period and the frame. With 600,000 windows and deadlines no longer than the gaps, thousands of such divisors take about 9 s, and 61,440 take over 7 minutes.
