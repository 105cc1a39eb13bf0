# lessons

Several campuses share one timetable, which is split among nodes. Each node keeps a shard of it: some
teachers' schedules or some rooms' bookings. The people who change it are called schedulers. This
program has the rules by which the nodes commit their competing changes, whole and in order. It plays
those rules on a simulated network, where messages can be lost, delayed or repeated and nodes can
crash, and then it audits the run.

## A first run

This script is examples/first.txt. It declares two nodes and two schedulers, and then gives the
schedulers their jobs. Each job begins with its tick, which is the simulated time.

    node staff teachers Ada Ben
    node north rooms Hall Lab
    scheduler ann via staff
    scheduler bob via north

    10 ann book Maths Ada Hall mon-9
    10 bob book Art Ben Hall mon-9  # Both of them see the hall free.
    30 ann move Maths Ada Hall mon-9 to Ada Lab tue-9
    50 bob view mon-9 tue-9

Build the program, and play the script:

    stet build
    tmp/main play examples/first.txt

It prints how each job ended and at which tick, then the final timetable and the totals:

        16  ann: book Maths Ada Hall mon-9: 12.ann committed
        20  bob: book Art Ben Hall mon-9: not submitted, as Hall mon-9 has Maths
        36  ann: move Maths Ada Hall mon-9 to Ada Lab tue-9: 32.ann committed
        52  bob: view mon-9 tue-9: as of 50.bob, Maths (Ada Lab tue-9)

          tue-9
    Ada   Maths
    Ben   .
    Hall  .
    Lab   Maths

    jobs: 2 committed, 0 aborted, 1 not submitted, 1 viewed, 0 unfinished
    messages: 41 sent, 0 lost, 0 repeated
    crashes: 0
    audit: every rule held

`12.ann` is a timestamp: tick 12 by ann's clock, with her name to break ties. Committed changes take
effect in the order of their timestamps. A slot, such as `Hall mon-9`, is one period of one room or
teacher. Bob's first try found the hall held for ann's booking, so he read it again, saw her lesson and
submitted nothing more. A job can also end as "aborted", if a slot changes after it was read.

## Writing a script

    node NAME [teachers NAME... | rooms NAME...]
    scheduler NAME via NODE [clock TICKS] [patience TICKS]
    TICK SCHEDULER book LESSON TEACHER ROOM PERIOD
    TICK SCHEDULER move LESSON TEACHER ROOM PERIOD to TEACHER ROOM PERIOD
    TICK SCHEDULER cancel LESSON TEACHER ROOM PERIOD
    TICK SCHEDULER view PERIOD...
    TICK crash NODE
    TICK restart NODE

The declarations come first. Names and periods are any words, and `#` starts a comment. A scheduler's
NODE is the first that she asks to coordinate a change, and `clock` is her clock's error.

A job may have any number of books, moves and cancels, joined by `and`. A line that begins with `and`
continues the job before it. This is the swap in examples/swap.txt:

    50 ann move Maths Ada Hall mon-9 to Ada Hall mon-10
       and move Art Ben Hall mon-10 to Ben Hall mon-9

The parts happen together or not at all. Each move or cancel names a lesson where it is before the job.
Each slot that a part goes to must be empty, or be one that some part starts from. No two parts may
start from the same slot, or go to the same slot.

A scheduler with a `patience`, from 1 to 10^12, drops a job that many ticks after she starts it, and
gets on with her next. It's printed as "dropped as too slow, with nothing changed", and the `jobs:` line
then ends with `, N dropped`. If she has already submitted its change, she first waits for the outcome.
A scheduler who isn't given a patience waits for as long as it takes.

## Faults and made-up runs

    tmp/main play examples/race.txt --trace      # a coordinator dies; print every message
    tmp/main play examples/race.txt --loss 30 --crash 5 --delay 4 --runs 1000
    tmp/main random --seed 7                     # make up a school and its jobs
    tmp/main random --parts 6 --patience 50      # with jobs of up to 6 parts, and a patience for all
    tmp/main random --help                       # list every option

`--loss`, `--repeat` and `--crash` are percentages, and those faults stop at the tick `--until`. A
message takes up to `--delay` ticks. Whoever is waiting asks again after a timeout, which is four times
`--delay`, plus one tick.

| Default | `--loss` | `--repeat` | `--crash` | `--delay` | `--until` |
|-|-|-|-|-|-|
| `play` | 0 | 0 | 0 | 1 | 1,000 ticks after the script's last tick |
| `random` | 10 | 10 | 1 | 5 | 10,000 |

The same command and seed always give the same run. `--runs` tries seeds in turn, and names the first
that breaks a rule. The exit code is 0 if every rule held, 1 if one broke, 2 for a bad option or
script, and 3 if a run's output was lost. A closed pipe, as after `| head`, ends it quietly with 141.

## What's proved

These are proved of the nodes' and the schedulers' real code, for any number of each, any jobs and any
clocks, whatever is lost, delayed or repeated and whenever nodes crash. A change counts as committed
once all of its shards have voted yes, even if nobody knows that yet.

- **Changes happen in timestamp order.** Each committed change read just what the earlier ones left.
- **Nobody is double-booked.** Two changes that saw the same version of a slot, even an empty one,
  never both write it. No teacher or room ever has two lessons in one period.
- **A job happens everywhere or nowhere.** All parts of a committed job take effect at its timestamp.
  Its writes are on their shards' disks for good, and no other write is ever applied.
- **Nobody sees half a move.** Whatever a scheduler reads is the timetable as of one timestamp.
- **What a scheduler is told is true.** No two parties disagree on an outcome. A job takes effect at
  most once, and never if it ends as aborted, not submitted or dropped.
- **Lessons stay whole,** even if they share a name. Each is one teacher and one room in one period,
  where its last committed job put it, and a view shows it that way.
- **A job fails only for a real reason.** It's aborted only if a committed change wrote one of its
  slots after its last reading. It's dropped only after its scheduler is told that her patience has run
  out. Unless it's dropped, it ends as not submitted if, and only if, it's impossible in the timetable
  that she read, whatever the order of its parts.

The proofs are in src/guarantees.stet, src/lessons.stet and src/scheduler.stet. They rest on smaller
claims about each step, such as that a shard's no names a slot that's really in the way, and that a
refusal names the first obstacle. `stet prove --list-claims` lists them all.

### Where the proofs stop

- They assume that messages aren't forged or damaged, that schedulers have different ids and don't
  crash, and that a node's disk saves a step whole, before its messages go out, and keeps it.
- They're about jobs whose places are each a declared teacher and room in one period, and views that
  leave nobody out, in a school where no two teachers or rooms share a name. That's proved of every
  script that's accepted. For `random`, it's only tested.
- They don't say that a job ever ends, even if its scheduler has a patience. They'd all still hold of a
  scheduler who never sent her requests, or a node that ignored a submitted change.
- They don't say that a reading is up to date. A view or a refusal is right as of its timestamp, which
  could be before a commit that was already reported.
- They aren't about the simulator, or what's printed, including the final timetable.

## What's only tested

- Every job ends once the faults stop and its shards are up, even if a coordinator never comes back. A
  dead shard holds up only the work that waits for it.
- One of a crowd of rivals commits, views can't hold off a change, and changes can't hold off a reading.
  The tests try thousands of rivals and viewers, with all sorts of clocks, and 300 rivals on dozens of
  shards.
- A job sees every commit that was reported before it began.
- A retry is passed from shard to shard, and a read waits only for an earlier change that's in doubt.
- A patience runs out at the right tick, and one that never runs out changes nothing. A dropped job
  doesn't hold up her later ones, or make anyone stop asking sooner.
- A long outage plays quickly, and the simulator skips only asking that couldn't have got anywhere.
  Large reads that wait behind an undecided change are timed too, while other work goes on.
- The simulator takes only the steps that the proofs cover, and a seed replays its run. The compiler
  does check that a run uses no real clock or randomness.
- The faults, the made-up jobs, the audit, the rest of a script's meaning, the printed words and exit
  codes 0 to 3 are also only tested.

The audit checks every run as well. It replays the committed changes one at a time, and compares that
with the disks and with what each scheduler read and heard. It also checks that jobs saw earlier commits
unless they were dropped, and ended unless they wait for a dead shard.

## Limits

- **Nothing is replicated.** A change may wait for a dead shard of its own, even if a live node knows its
  outcome. So does any job that needs a slot that the change holds.
- **A patience doesn't always free her.** If a shard dies after she has submitted a change to it, that
  job and all those queued behind it may wait until it's back.
- **A dropped job can still hold a slot against others,** if the slot's shard missed the refusal and
  can't reach a shard that knows. That lasts until such a shard is back, or until she next reads there.
- **A very bad network can leave a run nearly empty.** If no job ends and no timed line comes for 100,000
  timeouts, nobody retries until the next such line, the end of the faults or the end of someone's
  patience. Nothing warns of that, so `random --loss 99 --until 1000000000000` does only five jobs.
- **A long outage isn't played in full.** After about 2,000 timeouts of standing still, futile requests
  are left out of the run, its trace and its `messages:` line.
- **There's no cap on a run's size, and nothing is discarded.** Memory grows by about 4 KB a job in the
  default school, and by megabytes a view with thousands of teachers. A run of 210,000 jobs takes about
  10 seconds. Some work grows with the square of a job's size: one of 50,000 bookings plays in under a
  second, but can take a minute if it's left waiting for a node that never restarts.

## How it works

1. A scheduler reads all of her job's slots as of one timestamp (src/look.stet). From then on they
   refuse any new write with an earlier one, even if they're empty (src/history.stet). A shard holds its
   answer back while an earlier change to them is in doubt. A wrong clock can cost a retry or a second
   read, but nothing worse.
2. She plans one change to all of those slots (src/moves.stet), and submits it with a later timestamp
   and the versions that she read (src/scheduler.stet). Each shard checks those reads, saves its vote,
   and holds the slots to be written (src/shard.stet).
3. The change commits exactly when all of its shards vote yes. The coordinator only counts the votes. If
   it dies, she asks another node, or a waiting shard counts them itself (src/node.stet).
4. If a slot was only held, or used at a later timestamp, she reads and tries again. A retry visits its
   shards in a fixed order, so rivals can't each hold a part of what the others need. Its timestamp is
   further ahead at each refusal, so it outruns any viewer's clock (src/tries.stet).

src/simulation.stet plays a run, and src/audit.stet judges it. NOTES.md has the rules that must always
hold, and the finer points of what the program does.
