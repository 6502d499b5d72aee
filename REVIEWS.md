# Reviews
## 2027-01-07, of commit 02b12be
**No bug was found.**

### What was tried
All of it was done from a separate project that added the package with `stet add`.
- 20,000 random plans were compared with a new model in Python. The 18,198 that were accepted ran for 250 ticks each, and every refusal, step, answer, incident and state agreed. They had start-up tasks, host restarts, tied priorities, tasks that share a name, every call of the machine, and the largest periods, offsets, ages, priorities and addresses.
- README.md's two programs print what it says. The first, with its `relay` and `count_block` added, proves and releases.
- About 20 ways to print, copy, keep, forge or swap a `Machine` or a `Kernel` were tried, through patterns, ports, generics, `Frozen` and `tasks.isolated`. None got at another partition's data.
- With 3 GB of ports and memory, and 10,000 tasks, a tick that filled them all and restarted the partition took no more memory.

### Gaps for the owner to decide
Each follows README.md or NOTES.md, but could hurt a user. The worst are first.
1. **One step's panic or endless loop silences everything.** Sound owns tick 0 and subtitles tick 1, in a frame of 2. When the subtitles indexed past the end of a list, the program exited with 101. When they looped, it hung until it was killed. Either way the sound never had its second tick, though SPEC.md wants no failure to silence the rest. Nothing makes a step use `claim never panics` or `tasks.isolated`.
2. **A message is lost if its receiver fails just after taking it.** Messages 0, 2 and 4 were sent. The receiver took 0 and failed in that step, and after its restart it got only 2 and 4. The fault is reported, but the loss isn't. A receiver has no way to look at a message and leave it queued.
3. **Another plan's port or partition is silently taken for this plan's.** A write to another plan's port 0 replaced this plan's port 0, and `restart` with another plan's partition 0 restarted this one's. A host with a main and a reserve kernel could do that by mistake.
4. **Passing on can turn stale into fresh, or replace fresh with stale.** A value was written at 0 to a port with a limit of 5. At 50 it was passed on to a port with a limit of 100, where it read as fresh. Passed on to a port that had just been written, it replaced the new value and read as stale. `pass_on` returns only the size, so a changeover can't tell that its source is dead without a `read`, which needs the buffer that the ticket wanted to be rid of. See also the open question in NOTES.md.
5. **A plan that can never work is accepted.** A partition had one tick in a frame of 10, two tasks of period 10, and the ladder `restart_task`, `stop_partition`. Every step answered `:done`, yet the second task never ran, and the partition was stopped at tick 20.

### Slow, but only at sizes that no real plan should have
- With n tasks in one partition, each due at a different tick and the last added first, a frame of n ticks took 0.17 s for n = 10,000, and 29 s for 100,000.
- `Kernel.new` was given a frame of 64,115,177,484,758,400 ticks, and a task with a deadline of 1 for each of its 61,440 divisors. It took 33 s to refuse that with 60,000 windows, and was stopped after about 7 minutes with 600,000.

### What the claims leave out
These slips were made in scratch copies. With each, `stet prove` still proved all 282 claims. The tests failed in each copy, and the committed code has none of the slips.
- In `Partition.run`, recovering from a failed step before `give_back`, so that the restart leaves the task's and the partition's memory unzeroed.
- Recovering twice from one failed step, so that the task climbs two rungs.
- Passing the wrong tick to `recover`, so that a fault is reported, and its quiet spell counted, from the wrong time. In the same copy, `write` failed with `:bad_size` for `:bad_port`.

## 2027-01-07, second review, of commit 236d243
**No bug was found.** This review looked where the first didn't. It didn't check what README.md calls proved, as its issue asked.

### What was tried
As before, the callers were in a separate project.
- 3,000 random plans ran twice for 2,000 ticks, with different calls, faults and host restarts in one partition that could read every sampling port but had no port to the others. What the other two partitions saw never differed. Development, plain, release and JavaScript builds gave the same hash of it.
- Nine types of task name gave the same schedule and incidents, though the proofs only use `Int`. They included optionals with `none` as a name, NaN, an empty record and a 32 KB record.
- Kernels made from one constant plan shared no ports or memory. With a 512 MB area or port of each kind, memory peaked at 513 MB, so startup makes no second copy.
- Programs that tick a second kernel from a step or from `report`, or restart its partition from `report`, all release.
- Four tasks ticked one shared kernel a million times, while two more made 100,000 restarts. All 500,000 messages arrived once and in order, and no window moved.
- In `tasks.isolated`, endless recursion, a list that grows for ever, a 16 TB allocation and a bad index each became one task's fault.
- Plans with 300,000 windows and tasks, out of order and at multiples of large powers of two, started in 0.15 s. A tick with a read of a port that has 100,000 readers took 6 µs.
- A copy of the package passes `stet release --scripts` and `stet publish`, and the separate project passes `stet prove deps`.

### More gaps for the owner to decide
Each was reproduced, and breaks no rule in SPEC.md, README.md or NOTES.md. The worst are first, and the numbers go on from the first review's.

6. **A silent feed stops the sound, even with README.md's remedy.** README.md says to put work "that may never end, like decoding an outside feed" in `tasks.isolated` with a CPU limit. A decoder that did so, with 100 ms, read from a pipe that sent nothing. Waiting uses no CPU, so the sound had tick 0 and no other until the program was killed 10 s later. Adding `tasks.limit_waits` ended a read of standard input, but README.md doesn't mention it. And if the kernel is ticked in a `shared type`'s method, the compiler refuses `tasks.isolated` in a step altogether.
7. **A healthy task is blamed for its neighbor's hang.** The window is 0 to 3 in a frame of 10. A has priority 1 and period 100, and always answers `:busy`. B has period 10, and needs one step. With the ladder `restart_task`, `restart_partition`, `stop_partition`, the incidents were at 10, 20 and 110. All three named B, and the last stopped the partition. A was never named, so an operator would mend the wrong task.
8. **A task can be off air for ever and never be reported.** With the same window, A and B both have period 10, and A has the higher priority and fails every step. The ladder is the demo's for sound: `restart_task`, then `restart_partition`. In 1,000 frames B took one step, since each restart dropped its job. No incident named B, and the partition was `:running`.
9. **Old messages go on air with no mark.** A sender queued a message every 2 ticks, in a port that holds 4. Its receiver was stopped at tick 1, and the host restarted it at 10,000. It then got the messages from ticks 0, 2, 4 and 6, while those from 8 to 10,000 had been refused as `:full`. A message has no age, so subtitles would be shown long after their programme.
10. **The shortest start-up costs a slow task a whole period.** With a start-up task of one step, a task with period 1,000,000 and offset 0 first ran at tick 1,000,000, with no incident. The ticket asked for this, but a daily task would miss its first day.
11. **A host under `must only panic explicitly` couldn't be released.** It kept a `PartitionId` beside its kernel, as the demo does, and called `is_stopped` and `restart`. They require `partition.index < @partitions.size`, as `state` does. That field is internal, so the host couldn't prove it, test it, or state it in a `where` or a `claim`.
12. **A step can say `fail :deadline_missed`,** as it might when its CPU limit runs out. The incident looks like the kernel's own, but the restart is a failed step's. With the window 6 to 9 and `restart_partition`, such a step at tick 6 cost another task its job from tick 0, which a real missed deadline would have kept (rule 9).

### Also noticed
`stet publish` passes, but says that users will have to prove the package's claims again themselves. Its reason is `malformed-claim` at serving.stet:17, where a claim of `Shares` calls `is_share` from the proofs folder. `stet prove deps` took 2 minutes.
