# lessons

Several campuses share one timetable. Each node owns some teachers' schedules or some rooms'
bookings, and together the nodes commit competing lesson changes whole and in timestamp order. This
program runs the nodes on a simulated network that loses, delays and repeats messages while they
crash and restart, and then audits the run.

## Running it

    stet build                                   # writes tmp/main

    tmp/main play examples/race.txt              # a race for a room, and a coordinator that dies
    tmp/main play examples/race.txt --trace      # the same, message by message
    tmp/main play examples/race.txt --loss 30 --crash 5 --delay 4 --runs 1000
    tmp/main play examples/swap.txt              # two lessons swap, as one change
    tmp/main random --seed 7                     # a made-up school, with every kind of fault
    tmp/main random --campuses 3 --schedulers 8 --runs 50
    tmp/main random --parts 6                    # with swaps, rings and other jobs of up to 6 parts
    tmp/main random --patience 50                # every scheduler drops a job after 50 ticks
    tmp/main random --help

The same command and seed always give the same run. `--runs` tries seeds in turn, and names the first
that breaks a rule. The exit code is 0 if every rule held, 1 if one broke, 2 for a bad option or
script, and 3 if a run's output was lost. A closed pipe, as after `| head`, ends it quietly with 141.

| Default | `--loss` | `--repeat` | `--crash` | `--delay` | `--until` |
|-|-|-|-|-|-|
| `play` | 0 | 0 | 0 | 1 | 1,000 ticks after the script's last tick |
| `random` | 10 | 10 | 1 | 5 | 10,000 |

A script declares its nodes and schedulers, and then says what happens at which tick. Names and
periods are any words, and `#` starts a comment.

    node NAME [teachers NAME... | rooms NAME...]
    scheduler NAME via NODE [clock TICKS] [patience TICKS]
    TICK SCHEDULER book LESSON TEACHER ROOM PERIOD
    TICK SCHEDULER move LESSON TEACHER ROOM PERIOD to TEACHER ROOM PERIOD
    TICK SCHEDULER cancel LESSON TEACHER ROOM PERIOD
    TICK SCHEDULER view PERIOD...
    TICK crash NODE
    TICK restart NODE

A scheduler's NODE is her first coordinator, and `clock` is her clock's error.

A job may have any number of books, moves and cancels, joined by `and`. A line that begins with `and`
continues the job before it. This is a swap:

    50 ann move Maths Ada Hall mon-9 to Ada Hall mon-10
       and move Art Ben Hall mon-10 to Ben Hall mon-9

The parts happen together or not at all. Each move or cancel names a lesson where it is before the job.
Each slot that a part goes to must be empty, or be one that some part starts from. No two parts may
start from the same slot, or go to the same slot. A refusal names the first obstacle, and its part:

    not submitted, as Hall mon-9 is wanted twice (part 3)

`random` makes up such jobs too, if `--parts` is above its default of 1. The most is 1000.

A scheduler with a `patience`, from 1 to 10^12, drops a job that many ticks after she starts it, and
gets on with her next. `random --patience TICKS` gives one to every scheduler. By default they have none.

    28  ann: book Maths Ada Lab mon-9: dropped as too slow, with nothing changed

A change that she has already submitted may commit without her, so she first waits for its outcome,
however long that takes. The job then ends as committed or aborted, or is dropped where she'd have
tried again. If any job was dropped, the `jobs:` line ends with `, N dropped`.

## How it works

- **Timestamps** come from each scheduler's hybrid logical clock, and are printed as `52.ann`. A wrong
  clock can cost a retry or a second read, but nothing worse (src/scheduler.stet).
- **A lesson** has an id, the timestamp at which its booking read the timetable and the number of
  the part that booked it, and keeps it through every move. Its teacher's slot and its room's both hold
  that id, so names may repeat (src/moves.stet).
- **A job of several parts** is one change to all of their slots. The nodes know nothing of parts.
- **A scheduler reads** all of her slots as of one timestamp. A shard holds its answer back while an
  earlier change to those slots is in doubt. From the moment that she asks, it refuses any new write
  with an earlier timestamp, so she waits only for the changes that were there before her. Empty slots
  are treated like any other (src/history.stet).
- **She submits** her change, with a later timestamp and the versions that she read, to any node. Each
  shard checks those reads, saves its vote, and holds the slots to be written (src/shard.stet).
- **A change commits exactly when all of its shards vote yes.** The coordinator only counts the votes.
  If it dies, the scheduler asks another node, or a waiting shard counts them itself (src/node.stet).
- **She tries again** if a slot was only held, or used at a later timestamp, and reads again first. Only
  a slot that has changed aborts her job. Four things get a retry through:
  - It's offered to its shards one by one, in a fixed order, so rivals can't each hold a part of what
    the others need (src/node.stet).
  - Its timestamp is ahead of hers, by twice as much at each refusal, so it soon outruns any viewer's
    clock (src/scheduler.stet).
  - A reader who meets it at one slot waits there before she takes its timestamp to any other, so she
    can't overtake it at a shard that it has yet to reach (src/shard.stet and src/scheduler.stet).
  - If a job on more than four shards keeps finding slots held, its retries get time to pass every
    shard, and she pauses between them so as not to overtake a rival's (src/scheduler.stet).
- **A dropped job leaves nothing in her way.** If it had a refused try, her later reads say so, in case a
  shard missed the news and still holds its slots. If she was waiting for someone's retry, she forgets
  both the wait and that retry's timestamp, so she neither stalls nor overtakes it (src/scheduler.stet).
- **The audit** replays the committed changes one at a time, and compares that with what every
  scheduler read and heard, and with the disks. It also checks that no committed change and no view has
  only part of a lesson, and that every part of a committed job took effect (src/audit.stet).

Votes and old versions are never discarded, and the audit keeps the whole run, so memory grows by
about 4 KB a job in the default school, and by megabytes a view with thousands of teachers. A run of
210,000 jobs and 5 million messages takes about 10 seconds.

Timeouts don't back off, so the simulator leaves out the futile ones of a long outage. Once a run has
stood still for 2,000 timeouts in all, whoever is asking only nodes that are down, or that have nothing
new to say, rests until a restart or an outcome changes that (src/futility.stet). So an outage's length
costs nothing, and the `messages:` line counts only what was played. Asking that could help is played
for 100,000 timeouts in which no job ends, so at `--loss 99` each job can still take a while to play.

## What's proved

These are proved of the nodes' and the schedulers' real code, for any number of each, any jobs and any
clocks. Messages may be lost, delayed or repeated, and at any moment a node may crash, anyone may time
out, or a patience may run out. src/cluster.stet and src/run.stet describe that network.

A change counts as committed once all of its shards have voted yes, even if nobody knows that yet.

Of changes and readings (src/guarantees.stet):

- Each committed change read just what the committed changes with earlier timestamps left.
- Two changes that saw the same version of a slot, empty or not, never both commit a write to it.
- No two nodes, and no two answers to a scheduler, disagree on whether a change committed.
- Every write of a committed change is on its shard's disk for good, applied or held until that shard
  hears. No other write is ever applied.
- A job that has ended read all of its slots, unless it was dropped. What it read is the timetable as
  of one timestamp, so it never has half a change.
- The outcome that a scheduler reports is the true outcome of her own change, which is every part
  of the job that she was given.
- A job ends as aborted only for a slot of its own that a committed change wrote after the job's last
  reading, in timestamp order. The reason is never that the slot was held, or used later.
- A job takes effect at most once, and not at all if it ends as aborted or not submitted. Each
  committed change is one that its author is still waiting on, or that ended her job as committed.
- A dropped job never changes the timetable: each change that she submitted for it has been refused for
  good. A shard that missed the refusal may still hold its slots, though, and keep others waiting.

Of lessons, whatever they're called (src/lessons.stet):

- At every timestamp, each lesson in the timetable is one teacher and one room, in one period. It's
  where its booking, or its last committed move, put it, and a canceled one is nowhere.
- No teacher and no room ever has two lessons in one period.
- All parts of a committed job take effect at its timestamp. Each part's lesson is at the part's start
  just before, or nowhere if it's a booking, and at its destination just after, or nowhere if it's a
  cancel.
- Unless she drops it, a scheduler refuses a job if, and only if, it's impossible at the timestamp that
  she read: there's no lesson of the right name just where a part starts, a lesson that no part starts
  from has a slot that a part is going to, or two parts start from one slot or go to one. Exchanging two
  parts never changes that. A job that commits is still possible at its own timestamp.
- A view that isn't dropped has each lesson of its periods with its own teacher and its own room, and
  nowhere else.

Along the way:

- No two changes share a timestamp, and each read goes to the slot's owner.
- A job submits one change at a time, and another only after that one is aborted. A scheduler doesn't
  ignore her change's outcome, or the answer that completes her reading (src/scheduler.stet).
- She drops a job only after she's told that her patience with it has run out. If she's reading, she
  drops it at once. If she has submitted a change, she drops it only on hearing a refusal that she'd have
  retried. Dropping sends no message (src/scheduler.stet). The tick at which she's told is only tested.
- A refusal names the first obstacle and its part: every start before any destination, the parts in
  written order, and the teacher before the room. A slot that keeps its lesson is only read
  (src/moves.stet).
- A shard votes yes to a new change unless one of its slots has changed since it was read, is held by
  another change, or is to be written but is marked as read at that timestamp or later. Its no names
  such a slot, and the true reason (src/shard.stet and src/history.stet).
- A shard's answer to a read includes a timestamp for the reader to catch up with. It's at least as late
  as every write to those slots, committed or in doubt (src/shard.stet).
- A node marks each slot that it's asked to read, even if it holds its answer back. A slot's mark never
  goes back, and no new write before it gets to hold the slot (src/node.stet and src/history.stet).
- A node answers whenever a coordinator asks for its vote, and a coordinator tells the scheduler as soon
  as a vote decides her change (src/node.stet). That a retry is passed from shard to shard is only tested.
- A node answers every read, unless its shard says that the read must wait (src/node.stet). That it waits
  only for an earlier change in doubt is only tested.
- At each timeout a node asks again for the missing votes, and takes over any change that was already in
  doubt at the last one (src/node.stet).

### Where the proofs stop

- They assume that messages aren't forged or damaged, that schedulers have different ids and don't
  crash, and that a node's disk saves a step whole, before its messages go out, and keeps it.
- They're about jobs whose places are each a declared teacher and room in one period, and views that
  leave nobody out, in a school where no two teachers or rooms share a name. That's proved of every
  script that's accepted (src/script.stet). For `random`, it's only tested.
- They don't say that a job ever ends, even if its scheduler has a patience. They'd all still hold of a
  scheduler who never sent her requests, or a node that ignored a submitted change.
- They don't say that a reading is up to date. A view or a refusal is right as of its timestamp, which
  could be before a commit that was already reported.
- They aren't about the simulator, or what's printed, including the final timetable.

## What's only tested

- That changes do commit, and that every job ends once the faults stop and the shards are up, even if
  a coordinator never comes back. And that a dead shard holds up only the work that waits for it.
- That one of a crowd of rivals commits, that views can't hold off a change, and that views still end.
  src/contention.tests and test/run.sh try thousands of rivals and viewers, and all sorts of clocks.
  For jobs on dozens of shards, they try 300 rivals.
- That a stream of changes can't hold off a view or another job, whatever anyone's clock says.
- That a patience runs out at the right tick and in the right order, that a run lasts until then, and
  that one that never runs out changes nothing.
- That a dropped job doesn't hold up her later ones or make anyone stop asking sooner, that she ignores
  late answers to it, and that viewers who drop their views can't hold off a change either.
- That `random --parts` commits each kind of job, and how many ticks, messages and seconds a job takes.
- That a job sees every commit that was reported before it began.
- That a long outage plays quickly, that the simulator skips only what couldn't have got anywhere, and
  that waiting work goes on promptly. src/outages.tests and src/run.tests draw scripts full of outages,
  and test/outages.sh times large ones.
- That the simulator takes only the steps that the proofs cover. src/run.tests replays its events on
  their network, and compares the reports and the disks.
- The words of a refusal and a view. src/model.tests compares them with a plain list of lessons.
- The words of an abort.
- That a seed replays its run. The compiler does check that a run uses no real clock or randomness.
- The simulator's faults, the audit, the rest of a script's meaning, the output, and exit codes 0 to 3.

On every run, the audit also checks that jobs saw earlier commits unless they were dropped, and ended
unless they wait for a dead shard. It checks again that outcomes agree, that reads and disks fit the
committed changes, that each abort had a real write behind it, that no job took effect unreported or
only in part, and that lessons are whole.
