# Reviews

## 2027-01-07, of 4c33ef9

I found two bugs, both with a long patience. Nothing was lost, double-booked or half moved.

What I tried:
- About 9,500 mixes of `random`'s options, each for 2 or 5 seeds. All passed the audit.
- About 120,000 made-up scripts with crashes, dead shards, wrong clocks and patiences. A separate model
  checked each drop's tick and, where every job ended, the commits, the views and the timetable.
- About 2,800 crowds of rivals or of viewers, patient and not, on up to 40 shards. Every change ended.
- 150 traced runs, which match the build from before `patience`, with none and with the longest.
- Bad patiences, odd names, a byte order mark, an empty script, a folder as a script, and a full disk.

Bug 1 and the gaps begin with these lines:

    node staff teachers Ada Ben
    node north rooms Hall
    node south rooms Lab

### Bug 1. A dropped job makes her next one be dropped, although its shards are up

    scheduler ann via staff patience 1000000
    5 crash south
    10 ann book Maths Ada Lab mon
    10 ann book Art Ben Hall mon

Play it with `--loss 90 --until 10000000 --seed 2`.

**Right:** Maths is dropped, and Art commits a few thousand ticks later. It needs nothing from south,
and "a dropped job never holds up its scheduler's later ones" (the ticket, and rule 15). Without the
Maths line, Art commits at tick 1722, and on all of 50 seeds. It also commits on all 50 with a
*shorter* patience, of 400000.

**It did:**

    1000010  ann: book Maths Ada Lab mon: dropped as too slow, with nothing changed
    2000010  ann: book Art Ben Hall mon: dropped as too slow, with nothing changed

The audit says that every rule held. The trace shows that she asks for 520 ticks, and then sends nothing
until her patience ends. Art is dropped on 33 of 50 seeds. On seed 1 it commits only at tick 10000004,
once the faults have stopped. At `--loss 80` and below, it committed on all 50.

NOTES.md does describe this silence ("Standstills that outlast a patience share those 100,000"). But here
it changes how a job ends, against a rule that must always hold.

### Bug 2. A long patience takes minutes to play, if the stuck job is a view of a week

Three schedulers view 40 periods while a campus of 100 rooms is down:

    { echo "node staff teachers Ada"; echo "node south rooms" $(seq -f r%g 100)
      for s in 1 2 3; do echo "scheduler s$s via staff patience 1000000000000"; done
      echo "5 crash south"
      for s in 1 2 3; do echo "10 s$s view" $(seq -f p%g 40); done; } | tmp/main play -

**Right:** three drops within seconds, since the ticket says that "even the longest patience plays in
seconds". With no patience, or one of 1000, it takes under half a second.

**It did:** the three drops, after 118 seconds. One such viewer alone takes 37.

Many small jobs are slow too, with that patience and their room's node down. 300 schedulers who each view
one period take about 30 seconds. 100 who begin 1,000 ticks apart, with 50 bookings each, take 45.

### Gaps for the owner to decide

NOTES.md names each of these, so they aren't counted as bugs.

1. **A campus that dies just after her reading still holds up her whole queue,** which is what the ticket
   wanted to end. It's the open question in NOTES.md. Here nothing is dropped, and both jobs are left
   unfinished, although Art needs nothing from south:

       scheduler ann via staff patience 18
       10 ann book Maths Ada Lab mon-9
       11 ann book Art Ben Hall mon-9
       12 crash south

2. **A job that's dropped "with nothing changed" can still hold a slot against other schedulers.** Ann
   drops hers at tick 28. Bob's booking needs only live shards, but waits for Ada until ann next reads
   at staff or a dead node is back, so it's left unfinished:

       node office
       scheduler ann via office patience 18
       scheduler bob via staff
       10 ann book Maths Ada Lab mon-9
       12 bob cancel Art Ben Lab mon-9
       15 crash staff
       17 crash south
       17 crash office
       18 restart staff
       50 bob book Art Ada Hall mon-9

3. **A slot can stay held although a live node knows the outcome.** Ann hears "committed" from north, but
   staff missed it and asks only south, which is dead. Bob is never told that Ada is taken:

       scheduler ann via north
       scheduler bob via staff
       10 ann book Maths Ada Lab mon-9
       15 crash staff
       15 crash south
       20 restart staff
       30 bob book Art Ada Hall mon-9
