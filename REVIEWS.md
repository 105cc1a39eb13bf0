# Reviews

## 2027-01-07, of 4c33ef9

I found two bugs, both with a long patience. Nothing was lost, double-booked or half moved.

What I tried:
- About 9,500 mixes of `random`'s options, each for 2 or 5 seeds. All passed the audit.
- About 120,000 made-up scripts with crashes, dead shards, wrong clocks and patiences. A separate model
  checked each drop's tick and, where every job ended, the commits, the views and the timetable.
- About 2,800 crowds of rivals or of viewers, patient and not, on up to 40 shards. Every change ended.
- 150 traced runs, which match the build from before `patience`, with none and with the longest.
- Bad patiences, odd names, a byte order mark, an empty script, a folder as a script, and a full disk.

Bug 1 and the gaps begin with these lines:

    node staff teachers Ada Ben
    node north rooms Hall
    node south rooms Lab

### Bug 1. A dropped job makes her next one be dropped, although its shards are up

    scheduler ann via staff patience 1000000
    5 crash south
    10 ann book Maths Ada Lab mon
    10 ann book Art Ben Hall mon

Play it with `--loss 90 --until 10000000 --seed 2`.

**Right:** Maths is dropped, and Art commits a few thousand ticks later. It needs nothing from south,
and "a dropped job never holds up its scheduler's later ones" (the ticket, and rule 15). Without the
Maths line, Art commits at tick 1722, and on all of 50 seeds. It also commits on all 50 with a
*shorter* patience, of 400000.

**It did:**

    1000010  ann: book Maths Ada Lab mon: dropped as too slow, with nothing changed
    2000010  ann: book Art Ben Hall mon: dropped as too slow, with nothing changed

The audit says that every rule held. The trace shows that she asks for 520 ticks, and then sends nothing
until her patience ends. Art is dropped on 33 of 50 seeds. On seed 1 it commits only at tick 10000004,
once the faults have stopped. At `--loss 80` and below, it committed on all 50.

NOTES.md does describe this silence ("Standstills that outlast a patience share those 100,000"). But here
it changes how a job ends, against a rule that must always hold.

### Bug 2. A long patience takes minutes to play, if the stuck job is a view of a week

Three schedulers view 40 periods while a campus of 100 rooms is down:

    { echo "node staff teachers Ada"; echo "node south rooms" $(seq -f r%g 100)
      for s in 1 2 3; do echo "scheduler s$s via staff patience 1000000000000"; done
      echo "5 crash south"
      for s in 1 2 3; do echo "10 s$s view" $(seq -f p%g 40); done; } | tmp/main play -

**Right:** three drops within seconds, since the ticket says that "even the longest patience plays in
seconds". With no patience, or one of 1000, it takes under half a second.

**It did:** the three drops, after 118 seconds. One such viewer alone takes 37.

Many small jobs are slow too, with that patience and their room's node down. 300 schedulers who each view
one period take about 30 seconds. 100 who begin 1,000 ticks apart, with 50 bookings each, take 45.

### Gaps for the owner to decide

NOTES.md names each of these, so they aren't counted as bugs.

1. **A campus that dies just after her reading still holds up her whole queue,** which is what the ticket
   wanted to end. It's the open question in NOTES.md. Here nothing is dropped, and both jobs are left
   unfinished, although Art needs nothing from south:

       scheduler ann via staff patience 18
       10 ann book Maths Ada Lab mon-9
       11 ann book Art Ben Hall mon-9
       12 crash south

2. **A job that's dropped "with nothing changed" can still hold a slot against other schedulers.** Ann
   drops hers at tick 28. Bob's booking needs only live shards, but waits for Ada until ann next reads
   at staff or a dead node is back, so it's left unfinished:

       node office
       scheduler ann via office patience 18
       scheduler bob via staff
       10 ann book Maths Ada Lab mon-9
       12 bob cancel Art Ben Lab mon-9
       15 crash staff
       17 crash south
       17 crash office
       18 restart staff
       50 bob book Art Ada Hall mon-9

3. **A slot can stay held although a live node knows the outcome.** Ann hears "committed" from north, but
   staff missed it and asks only south, which is dead. Bob is never told that Ada is taken:

       scheduler ann via north
       scheduler bob via staff
       10 ann book Maths Ada Lab mon-9
       15 crash staff
       15 crash south
       20 restart staff
       30 bob book Art Ada Hall mon-9

## 2027-01-07, of 44d6206

The code is the same as in the review above. This one looked mostly at runs without a patience. I found
two bugs, and again nothing was lost, double-booked or half moved.

What I tried:
- A view among schedulers who keep making changes, with 2 to 20 of them and all sorts of clocks.
- About 12,800 made-up crowds whose jobs only partly overlap, on up to 120 shards in shuffled order, with
  dead coordinators, wrong clocks and busy viewers. Every job ended, and no change outlasted the views.
- Long outages, a job of 100,000 parts, one on 4,000 shards, 100,000 schedulers, and 200,000 changes to
  one slot. Also `random` with a million periods, 100,000 teachers, or each fault at 100%.
- Control characters in the timetable, a name of a megabyte, odd ways to write a tick, a script given
  twice or through a link, and the program's output as its script.

### Bug 1. A fast clock stalls a view for as long as other schedulers keep working

Six schedulers each book and cancel a lesson of their own. Nothing is lost, and no node is down.

    { echo "node staff teachers" $(seq -f t%g 6); echo "node north rooms" $(seq -f r%g 6)
      echo "scheduler head via staff clock 3600 patience 5000"
      for s in $(seq 6); do echo "scheduler s$s via staff"; done
      for s in $(seq 6); do for n in $(seq 500); do
        echo "$s s$s book Maths t$s r$s mon"; echo "$s s$s cancel Maths t$s r$s mon"; done; done
      echo "50 head view mon"; } | tmp/main play - | grep head

**Right:** the view ends within a few timeouts. README.md says that "a wrong clock can cost a retry or a
second read, but nothing worse". With a true clock it ends at tick 64, and with `clock -3600` at 59.

**It did** this, and the audit said that every rule held:

    5050  head: view mon: dropped as too slow, with nothing changed

With no patience, she times out 1,191 times, and the view ends at tick 6009, just after the others' last
job. The wait is about twice her clock's error, unless they stop first: `clock 60` ends at 184, and
`clock 600` at 1264. With `clock 1000000` and ten times the work, it ends at 60012.

Her own clock needn't be wrong. Give her neither a clock nor a patience, and add these lines, the first
among the schedulers. Her view of mon then ends at tick 3624:

    scheduler fast via staff clock 3600
    10 fast view tue
    20 head view tue

A longer `--delay` eases it. At 5, with 20 busy schedulers, the view ended at ticks 752 to 1259 on three
seeds, against 103 to 108 with a true clock.

### Bug 2. One large job takes a minute and a half to play through an outage

This is like bug 2 above, but it needs no patience and no view. The job books 5,000 lessons, the size
that an earlier ticket asked for.

    { echo "node staff teachers" $(seq -f t%g 125); echo "node north rooms" $(seq -f r%g 125)
      echo "scheduler ann via staff"; echo "13 crash north"; echo "500000 restart north"; printf "10 ann"
      for n in $(seq 125); do for p in $(seq 40); do echo " book Maths t$n r$n p$p"; done; done |
        sed '2,$s/^/and/'; } | tmp/main play - | tail -n 4

**Right:** seconds at most, for 200,007 messages. README.md gives 10 seconds for 5 million, and the job
takes 0.2 seconds if north restarts at tick 1000.

**It did:** the right commit, after 91 seconds. That's with the crash just after her reading. With the
crash at tick 5, before it, it took 64.

### Gaps for the owner to decide

NOTES.md allows each of these, so they aren't counted as bugs.

1. **One stuck job makes a script with far-apart ticks slow,** since each timed line starts the 100,000
   timeouts afresh. This takes 98 seconds. Without the crash it takes 0.02, and with the lines 1,000
   ticks apart, 0.2:

       { echo "node staff teachers Ada Ben"; echo "node north rooms Hall"; echo "node south rooms Lab"
         echo "scheduler ann via staff"; echo "scheduler bob via staff"
         echo "5 crash south"; echo "10 ann book Maths Ada Lab mon"
         for n in $(seq 1000); do echo "${n}000000 bob book Art Ben Hall p$n"; done; } | tmp/main play -

2. **A long run on a very bad network can test almost nothing, and not say so.** After 100,000 timeouts
   in which no job ends, nobody retries until the faults stop. `random --loss 99 --until 1000000000000`
   does five jobs in all, and says that every rule held.

3. **There's no cap on a run's size, but some work grows with its square.** A job of 50,000 bookings
   plays in 0.6 seconds. If only its last part needs a node that dies for good at tick 13, just after
   her reading, it takes 58, with under 1,000 messages. If that part is written first, it takes 4.
