# Notes
## Open questions
- **When is a message "delivered"?** Taken to be as soon as `send` answers `:sent`, even if the receiver hasn't run since. A restart touches no port at all, so a partition's own unread messages survive it too.
- **Should a panic in a task's code count as a fault?** The kernel can't catch one without allocating, so it doesn't. A task that may panic or loop forever has to do that work inside `tasks.isolated`.

## Rules that must always hold
1. My partition's windows begin and end on the same ticks, whatever the others do.
2. A value older than its port's limit is always marked stale.
3. Restarting a partition never removes a message that it had delivered. Each one arrives once, whole and in order.
4. Another partition can't touch my memory, write in my name, take my messages or get me restarted by its own fault.
5. A fault gets the action that the health table gives it, and a stopped partition stays stopped until the host restarts it.
6. No memory is allocated after startup, and a window switch takes constant time.

## Other rules that a user would notice
- A missed deadline is noticed in the partition's next own tick, and dealing with it costs no simulated time.
- A restarted task resumes at its first release that isn't in the past, so it never starts with a job that's already partly late. The jobs that it passes over aren't reported as faults.
- Faults are counted for each task, so an overrun that makes several tasks late takes each up one rung. Once one of them restarts or stops the partition, the rest aren't reported.
- Only a quiet spell or the host's `restart` clears a task's count of faults. A restart by the health table doesn't.
- What a step wrote or sent before its fault stays done.
- A task may catch a refused call and carry on. The call changed nothing, and there's no fault.
- A step can run a kernel of its own, but that kernel's steps can't edit the outer machine. The compiler refuses it.
- A stopped partition's queues fill up, and then their senders get `:full`. Nothing is dropped.
- A plan is refused if a window overlaps another or crosses the end of the frame, if a deadline is longer than its period, or if a partition has tasks but no window. Whether the jobs fit in their windows isn't checked beforehand.
- Partitions and ports are known by number, so one from another plan is only refused if this plan has none with that number.
