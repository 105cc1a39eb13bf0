# lessons

Several campuses share one timetable. Each node owns some teachers' schedules or some rooms'
bookings, and together the nodes commit competing lesson changes whole and in timestamp order. This
program runs the nodes on a simulated network that loses, delays and repeats messages while they
crash and restart, and then audits the run.

## Running it

    stet build                                   # writes tmp/main

    tmp/main play examples/race.txt              # a race for a room, and a coordinator that dies
    tmp/main play examples/race.txt --trace      # the same, message by message
    tmp/main play examples/race.txt --loss 30 --crash 5 --delay 4 --runs 1000
    tmp/main random --seed 7                     # a made-up school, with every kind of fault
    tmp/main random --campuses 3 --schedulers 8 --runs 50
    tmp/main random --help

The same command and seed always give the same run. `--runs` tries seeds in turn, and names the first
that breaks a rule. The exit code is 0 if every rule held, 1 if one broke, 2 for a bad option or
script, and 3 if output was lost.

| Default | `--loss` | `--repeat` | `--crash` | `--delay` | `--until` |
|-|-|-|-|-|-|
| `play` | 0 | 0 | 0 | 1 | 1,000 ticks after the script's last tick |
| `random` | 10 | 10 | 1 | 5 | 10,000 |

A script declares its nodes and schedulers, and then says what happens at which tick. Names and
periods are any words, and `#` starts a comment.

    node NAME [teachers NAME... | rooms NAME...]
    scheduler NAME via NODE [clock TICKS]       # her first coordinator, and her clock's error
    TICK SCHEDULER book LESSON TEACHER ROOM PERIOD
    TICK SCHEDULER move LESSON TEACHER ROOM PERIOD to TEACHER ROOM PERIOD
    TICK SCHEDULER cancel LESSON TEACHER ROOM PERIOD
    TICK SCHEDULER view PERIOD...
    TICK crash NODE
    TICK restart NODE

## How it works

- **Timestamps** come from each scheduler's hybrid logical clock, and are printed as `52.ann`. A wrong
  clock can cost an abort or a second read, but nothing worse (src/scheduler.stet).
- **A lesson** has an id, the timestamp at which its booking read the timetable, and keeps it through
  every move. Its teacher's slot and its room's both hold that id, so names may repeat (src/moves.stet).
- **A scheduler reads** all of her slots as of one timestamp. A shard holds its answer back while an
  earlier change to those slots is in doubt, and once it has answered, it refuses any write with an
  earlier timestamp. Empty slots are treated like any other (src/history.stet).
- **She submits** her change, with a later timestamp and the versions that she read, to any node. Each
  shard checks those reads, saves its vote, and holds the slots to be written (src/shard.stet).
- **A change commits exactly when all of its shards vote yes.** The coordinator only counts the votes.
  If it dies, the scheduler asks another node, or a waiting shard counts them itself (src/node.stet).
- **The audit** replays the committed changes one at a time, and compares that with what every
  scheduler read and heard, and with the disks. It also checks that no committed change and no view has
  only part of a lesson (src/audit.stet).

Votes and old versions are never discarded, and the audit keeps the whole run, so memory grows by
about 4 KB a job. A run of 230,000 jobs and 5 million messages takes about 12 seconds. Retries don't
back off, so an outage that keeps work waiting takes about half a second per million ticks.

## What's proved

These are proved of the nodes' real code, for any number of nodes and changes, and any order of lost,
delayed and repeated messages, timeouts and crashes. src/guarantees.stet states them, and
src/cluster.stet is the network that they're about.

- Each committed change read just what the committed changes with earlier timestamps left.
- Two changes that saw the same version of a slot, empty or not, never both commit a write to it.
- No two nodes, and no two answers to a scheduler, disagree on whether a change committed.
- Every write of a committed change is on its shard's disk for good, applied or held until that shard
  hears. No other write is ever applied.
- Every answer to a read is the timetable as of that read's timestamp, so it never has half a change.

They assume that no two changes share a timestamp, that a read goes to the slot's owner, that messages
aren't forged or damaged, and that a node's disk saves a step whole, before its messages go out, and
keeps it. The simulated disk does just that.

It's also proved that the change which a scheduler plans keeps each lesson whole, whatever the lessons
are called. A lesson that was whole in the timetable that she read ends up at the move's destination
and nowhere else, if the move starts from its teacher and its room. Any other stays just where it was.
That assumes that the lesson was booked before she read, and that no teacher is given as a room.

Three smaller things are proved too. The timestamps that a scheduler issues only go up, and carry her
id. A move's change has all of the move's slots, and no others. A shard votes yes to any new change
that none of its slots conflicts with.

## What's only tested

- That changes do commit, and that every job ends once the faults stop and the shards are up, even if
  a coordinator never comes back.
- That a scheduler puts the shards' answers together properly, reports the outcome that she was sent,
  and sees every commit that was reported before she began.
- That each booking's id is new, so that lessons stay whole over a whole run.
- That a move is refused only when it should be, and for the right reason, and that a view lists each
  teacher with her own room. src/model.tests compares those with a plain list of lessons.
- That a seed replays its run, and the simulator, the audit, the scripts and the output themselves.

The audit checks the first three of those, and the proved rules, again on every run.
