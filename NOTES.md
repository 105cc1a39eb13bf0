# Notes

## Open questions
- **Must a change finish while one of its shards is down?** The spec gives each slot one owner, so
  nothing is replicated. A dead coordinator holds nothing up. But if a node that owns one of the
  change's slots dies, the others may have to wait for it to restart.
- **Does a read "still hold" if the slot was changed and then changed back?** Here it doesn't, and
  the change is aborted.

## Rules that must always hold
1. **Changes happen in order.** The timetable is what you'd get by making the committed changes one
   at a time in timestamp order, and each of them read just what the earlier ones left.
2. **Nobody is double-booked.** Of two schedulers who both saw a room or a teacher free, at most one
   gets it.
3. **A lesson moves everywhere or nowhere,** whichever nodes crash, the coordinator included.
4. **Nobody sees half a move.** Whatever a scheduler reads is the timetable at one moment.
5. **What I'm told is true.** If I hear "committed" my change is never lost, and if I hear "aborted"
   it leaves no trace.
6. **Nothing stays stuck.** Once the network works and the nodes are up, every scheduler gets her
   answer and no slot stays held.
7. **A run can be replayed.** The same command and seed give the same run.
