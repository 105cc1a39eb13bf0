# Notes

## Rules that must always hold
1. **Changes happen in order.** The timetable is what you'd get by making the committed changes one
   at a time in timestamp order, and each of them read just what the earlier ones left.
2. **Nobody is double-booked.** Of two schedulers who both saw a room or a teacher free, at most one
   gets it, and so does at most one part of a job.
3. **A lesson moves everywhere or nowhere,** and all parts of a job take effect at one timestamp or
   none does, whatever is lost or repeated and whichever nodes crash, the coordinator included.
4. **Nobody sees half a move,** or only some parts of a job. Whatever a scheduler reads is the
   timetable at one moment.
5. **What I'm told is true, and a job takes effect at most once,** whatever is lost, repeated or
   crashes. If I hear "committed", my change is never lost, and its timestamp is the one at which it
   took effect. If I hear "aborted", "not submitted" or "dropped", it never takes effect.
6. **Nothing stays stuck.** Once the network works and the nodes are up, every scheduler gets her
   answer, even among rivals who all began together, and no slot stays held. That's so after an outage
   of any length, and the outage itself plays in seconds.
7. **A run can be replayed.** The same command and seed give the same run.
8. **A move or a cancel takes one whole lesson,** its teacher and its room, and leaves every other
   lesson as it was, whatever they're called. So every lesson is always one teacher and one room, in
   one period.
9. **A view shows each teacher with the room that she's really in.**
10. **A job is refused only if it can't be made** in the timetable that its scheduler read. Its parts
    happen together, so their order never decides that.
11. **My job is aborted only if someone's committed change wrote one of its slots after I read it.**
12. **Views can't hold off a change, and changes can't hold off a reading,** for as long as they keep
    coming, if the network works and the nodes are up. That's so for any number of schedulers, whatever
    their clocks say.
13. **A patience drops a job only when that's due and safe.** No job is dropped before its patience has
    run out, or while its submitted change is undecided, so none ends with its outcome unknown. A job
    that outlasts its patience ends as committed or aborted if it would have anyway, and is dropped
    where she'd have tried again. A dropped job never holds up her later ones, and nobody's earlier
    jobs make her stop asking sooner where asking could help.

## Other rules that a user would notice
- A scheduler does one job at a time, in the order that she's given them.
- A retry comes ahead of her queued jobs, and isn't submitted if her latest reading rules it out.
- A read that a shard holds back already counts as a use of all of its slots there, even if its job is
  then dropped. So it can cost an earlier change a retry.
- A crowded job on many shards may slow down. Once a job on more than four shards has found a slot held
  three times, its scheduler and its shards allow each retry one timeout for every four shards, and
  she pauses for twice that after each such refusal.
- In `random`, she makes up her next job within one timeout of the last one's ending.
- A retry's timestamp is twice as far ahead at each refusal, so it may be well ahead of every clock, and
  later jobs' timestamps follow on from it. A scheduler who drops her job while she waits for that retry
  doesn't follow on from it.
- A job has one ending, which is printed and counted once. Earlier tries show only under `--trace`.
- A slot that was changed and changed back has changed.
- The timetable starts empty. Each booking makes a lesson of its own, which stays that lesson through
  every move. Its name is only a label, and may repeat, even within a job. A lesson that's canceled
  and booked again is a new one, so its slots have changed. A slot that keeps its lesson is only read.
- A move or a cancel means whichever lesson of that name has the teacher and the room that it starts
  from. If they belong to two lessons of that name, it isn't submitted, "as Hall mon-9 has another
  Maths". That comes before any obstacle at the destination, where such a room just "has Maths".
- A refusal names the first obstacle: every part's start in written order, then every destination,
  and each time the teacher before the room. At one slot, what it holds comes before "is given up
  twice" or "is wanted twice". Only a job of several parts adds "(part N)", and an abort never does.
- `and` joins parts only after a whole book, move or cancel, or as a line's first word. Anywhere else
  it's a name or a period, so every word after `view` is a period. A part can't span two lines.
- `--parts` is 1 by default, and 1000 at most. Above 1, up to half of the made-up changes have several
  parts, and most of those have four at most. A small school limits them further.
- A view lists each lesson by itself: by period as they were asked for, and then in the order that
  the teachers and rooms were declared. The printed timetable shows only names.
- A node owns teachers, or rooms, or nothing. No teacher has the same name as a room.
- A scripted crash lasts until a scripted restart. A node that crashes by chance restarts by itself.
- If jobs are waiting for a shard that never restarts, the run ends and counts them as unfinished.
  That breaks no rule. It excuses only a change with a slot on that shard, a job that needs one of the
  shard's slots or one that such a change holds, and the jobs that are queued behind that one.
- A standstill begins after 10 timeouts with no timed line, and no job ending but by a drop. Once a
  run's standstills have lasted 2,000 timeouts in all, or shards have held back reads of a million slots
  in them, requests that an outage makes futile are no longer sent, traced or counted. Asking goes on at
  its old pace when it can help again, or at once if that's over 100,000 timeouts later.
- A control character in a name is printed as U+FFFD.
- The printed timetable is that of the changes that some node or scheduler knows to have committed.
  Its periods are in alphabetical order, whatever their capitals and accents, so p10 comes before p2.
  Those with no lesson are left out. A free slot is a dot, so a lesson called `.` is put in quotes.
- LF, CR LF and a lone CR each end one line of a script, even mixed.
- In a school with no teachers or rooms, a view reads nothing, and is printed without its periods.
