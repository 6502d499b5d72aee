# Notes
## Open questions
- **When is a message "delivered"?** Taken to be as soon as `send` answers `:sent`, even if the receiver hasn't run since. A restart touches no port at all, so a partition's own unread messages survive it too.
- **Should a panic in a task's code count as a fault?** The kernel can't catch one without allocating, so it doesn't. A task that may panic or loop forever has to do that work inside `tasks.isolated`.

## Rules that must always hold
1. My partition's windows begin and end on the same ticks, whatever the others do.
2. A value older than its port's limit is always marked stale.
3. Restarting a partition never removes a message that it had delivered. Each one arrives once, whole and in order.
4. Another partition can't touch my memory, write in my name, take my messages or get me restarted by its own fault.
5. A fault gets the action that the health table gives it, and a stopped partition stays stopped until the host restarts it.
6. No memory is allocated after startup, and a window switch takes constant time.
