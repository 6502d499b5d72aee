# Notes
## Rules that must always hold
1. A partition's windows begin and end on the same ticks, whatever the others do and however long a start-up takes.
2. A value older than its port's limit is always marked stale. A value's age counts from the `write` that made it, and a message's from its `send`, whatever has been passed on or restarted since.
3. Restarting a partition never removes a message that it had delivered. Each one arrives once, whole and in order. Looking changes no port, so a receiver that looks, works and only then receives loses nothing to a fault or a restart.
4. A partition can use only its own ends of a port. It can't write or send in another's name, look at or take another's messages, or pass on what it may not read.
5. When a value is passed on, the target gets the source's bytes exactly, and no other port changes.
6. A partition can't touch another's memory, or get another restarted by its own fault.
7. A fault counts against its own task and gets the action that the health table gives it, whichever task held that one up. A stopped partition stays stopped until the host restarts it.
8. A task that never finishes a job is never forgiven, except by the host's restart.
9. In a plan that's accepted, every job has at least one tick of its partition's windows in which to run.
10. Recovering from a late job never throws away a job that was released since the partition's previous tick. The one exception is a job that's passed over for a start-up, which could otherwise be late again.
11. A periodic task takes no step, and is never late, until all its partition's start-up tasks have finished since that partition's last restart, or since tick 0 if there was none.
12. The kernel has all its memory at startup, and no tick allocates or frees any. A window switch takes constant time.

## Other rules that a user would notice
- Dealing with a late job costs no simulated time. So one tick can have a periodic task's missed deadline, and then that of the start-up task that it set off.
- An overrun that makes several tasks late takes each up one rung. Once one of them restarts or stops the partition, the rest aren't reported.
- The jobs that a restart abandons or passes over aren't reported as faults, even if that keeps a healthy task from ever running.
- A job that's finished in the tick in which a missed deadline was noticed counts as coming after that fault.
- A step that fails with `:deadline_missed` climbs that fault's ladder, but its restart is a failed step's, which abandons the jobs that were waiting.
- Tasks that share a name are still different tasks, so an incident's `held_up_by` can be the late task's own name.
- A restart before the first start-up has ended is a restart like any other, so even the periodic tasks' first steps are told `:partition_restart` or `:host_restart`. That includes a host's restart before tick 0.
- A stale value is passed on like any other, and replaces even a newer one.
- A partition that both reads and writes a port may pass it on to itself. That answers as usual, and changes nothing, not even the value's age.
- A step can run a kernel of its own, but that kernel's steps can't edit the outer machine. The compiler refuses it.
- If several tasks have a job that no window can serve, the error names the lowest such partition, and its lowest such task. "Has tasks but no window" comes first, for any partition. A job counts even if it's later than the clock's last tick.
