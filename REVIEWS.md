# Reviews
## 2027-01-07, of commit 02b12be
**No bug was found.**

### What was tried
All of it was done from a separate project that added the package with `stet add`.
- 20,000 random plans were compared with a new model in Python. The 18,198 that were accepted ran for 250 ticks each, and every refusal, step, answer, incident and state agreed. They had start-up tasks, host restarts, tied priorities, tasks that share a name, every call of the machine, and the largest periods, offsets, ages, priorities and addresses.
- README.md's two programs print what it says. The first, with its `relay` and `count_block` added, proves and releases.
- About 20 ways to print, copy, keep, forge or swap a `Machine` or a `Kernel` were tried, through patterns, ports, generics, `Frozen` and `tasks.isolated`. None got at another partition's data.
- With 3 GB of ports and memory, and 10,000 tasks, a tick that filled them all and restarted the partition took no more memory.

### Gaps for the owner to decide
Each follows README.md or NOTES.md, but could hurt a user. The worst are first.
1. **One step's panic or endless loop silences everything.** Sound owns tick 0 and subtitles tick 1, in a frame of 2. When the subtitles indexed past the end of a list, the program exited with 101. When they looped, it hung until it was killed. Either way the sound never had its second tick, though SPEC.md wants no failure to silence the rest. Nothing makes a step use `claim never panics` or `tasks.isolated`.
2. **A message is lost if its receiver fails just after taking it.** Messages 0, 2 and 4 were sent. The receiver took 0 and failed in that step, and after its restart it got only 2 and 4. The fault is reported, but the loss isn't. A receiver has no way to look at a message and leave it queued.
3. **Another plan's port or partition is silently taken for this plan's.** A write to another plan's port 0 replaced this plan's port 0, and `restart` with another plan's partition 0 restarted this one's. A host with a main and a reserve kernel could do that by mistake.
4. **Passing on can turn stale into fresh, or replace fresh with stale.** A value was written at 0 to a port with a limit of 5. At 50 it was passed on to a port with a limit of 100, where it read as fresh. Passed on to a port that had just been written, it replaced the new value and read as stale. `pass_on` returns only the size, so a changeover can't tell that its source is dead without a `read`, which needs the buffer that the ticket wanted to be rid of. See also the open question in NOTES.md.
5. **A plan that can never work is accepted.** A partition had one tick in a frame of 10, two tasks of period 10, and the ladder `restart_task`, `stop_partition`. Every step answered `:done`, yet the second task never ran, and the partition was stopped at tick 20.

### Slow, but only at sizes that no real plan should have
- With n tasks in one partition, each due at a different tick and the last added first, a frame of n ticks took 0.17 s for n = 10,000, and 29 s for 100,000.
- `Kernel.new` was given a frame of 64,115,177,484,758,400 ticks, and a task with a deadline of 1 for each of its 61,440 divisors. It took 33 s to refuse that with 60,000 windows, and was stopped after about 7 minutes with 600,000.

### What the claims leave out
These slips were made in scratch copies. With each, `stet prove` still proved all 282 claims. The tests failed in each copy, and the committed code has none of the slips.
- In `Partition.run`, recovering from a failed step before `give_back`, so that the restart leaves the task's and the partition's memory unzeroed.
- Recovering twice from one failed step, so that the task climbs two rungs.
- Passing the wrong tick to `recover`, so that a fault is reported, and its quiet spell counted, from the wrong time. In the same copy, `write` failed with `:bad_size` for `:bad_port`.
