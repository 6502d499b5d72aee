# Notes
## Rules that must always hold
1. My partition's windows begin and end on the same ticks, whatever the others do.
2. A value older than its port's limit is always marked stale. Its age counts from the `write` that made it, however often it has been passed on since.
3. Restarting a partition never removes a message that it had delivered. Each one arrives once, whole and in order.
4. Another partition can't touch my memory, write in my name, take my messages or get me restarted by its own fault.
5. A fault gets the action that the health table gives it, and a stopped partition stays stopped until the host restarts it.
6. The kernel has all its memory at startup, and no tick allocates or frees any. A window switch takes constant time.
7. A task that never finishes a job is never forgiven, except by the host's restart.
8. In a plan that's accepted, every job has at least one tick of its partition's windows in which to run.
9. Recovering from a missed deadline never throws away a job that was released since the partition's previous tick. The one exception is a job that's passed over for a start-up, which could otherwise be late again.
10. A periodic task never takes a step unless all its partition's start-up tasks have finished since that partition's last restart, or since tick 0 if there was none.
11. However long a start-up takes, no window moves, and it makes no periodic job late.
12. A partition can pass on only what it may read, and only to a port that it may write.
13. When a value is passed on, the target gets the source's bytes exactly, and no other port changes.
14. Only a port's receiver can look at its messages, and looking changes no port. So a receiver that looks, works and only then receives loses nothing to a fault or a restart.
15. A message's age is always the ticks since it was sent, whatever has been restarted since.
16. Saying which task held a job up changes no step, action or count of faults.

## Other rules that a user would notice
- A periodic task's missed deadline is noticed in the partition's next own tick, and dealing with it costs no simulated time. A start-up task's is noticed just after the last step of its limit, so a tick can have one of each.
- A start-up task's limit counts its own steps, and not the ticks in which its partition is away. What it wrote, sent or passed on in the step that used up its limit stays done.
- A start-up task's fault that restarts the partition at power-on is a restart like any other, so even the periodic tasks' first steps are told `:partition_restart`. A host's restart before tick 0 is likewise told as `:host_restart`.
- A partition that's stopped in the middle of starting is `:stopped`, and the host's restart begins again from its first start-up task.
- The jobs that a restarted task passes over aren't reported as faults.
- Faults are counted for each task, so an overrun that makes several tasks late takes each up one rung. Once one of them restarts or stops the partition, the rest aren't reported.
- Tasks that share a name are still different tasks, so an incident's `held_up_by` can be the late task's own name.
- A quiet spell is the ticks between two faults, and includes neither's own. With `forget_after: 10`, faults at ticks 0 and 10 climb the ladder, and faults at 0 and 11 don't, if the task finished a job between them.
- A job that's finished in the tick in which a missed deadline was noticed counts as coming after that fault.
- A panic, an endless loop or an endless wait in a step isn't a fault. It ends or hangs the whole program, and is the task's own job to prevent.
- A message is delivered once `send` answers `:sent`, even if the receiver hasn't run since. A restart touches no port, so a partition's own unread messages survive it too.
- Partitions and ports are known by number. One from another plan is taken for this plan's one with that number, if there is one. A task still only gets its own partition's ends of a port.
- What a step wrote, sent or passed on before its fault stays done.
- A value that was passed on is judged by the target's limit alone, so it can be stale in one port and fresh in the other. A stale value is passed on like any other, and replaces even a newer one.
- A partition that both reads and writes a port may pass it on to itself. That answers as usual, and changes nothing, not even the value's age.
- A task may catch a refused call and carry on. The call changed nothing, and there's no fault.
- A step can run a kernel of its own, but that kernel's steps can't edit the outer machine. The compiler refuses it.
- A stopped partition's queues fill up, and then their senders get `:full`. Nothing is dropped.
- A plan is refused if a window overlaps another or crosses the end of the frame, if a deadline is longer than its period, or if a partition has tasks of either kind but no window.
- If several tasks have a job that no window can serve, the error names the lowest such partition, and its lowest such task, counting periodic tasks only. "Has tasks but no window" comes first, for any partition. A job counts even if it's later than the clock's last tick.
