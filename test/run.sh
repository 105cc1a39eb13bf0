#!/bin/sh
# Runs the built program, $PROGRAM, on more and larger runs than the tests do.
set -eu

# The first argument is what follows "0 unfinished" in the totals.
audited_with() {
  ending=$1
  shift
  "$PROGRAM" "$@" > out || { echo "$*:"; tail -n 20 out; exit 1; }
  grep -q "^jobs: [1-9][0-9]* committed, .* 0 unfinished$ending\$" out
  grep -q '^audit: every rule held' out
}

audited() { audited_with '' "$@"; }
audited_with_drops() { audited_with ', [1-9][0-9]* dropped' "$@"; }

# Many seeds: as it comes, crowded, and on a dreadful network.
audited random --runs 200
audited random --runs 300 --until 2000 --campuses 1 --teachers 2 --rooms 2 --periods 2 --schedulers 8
audited random --runs 100 --loss 50 --repeat 50 --crash 10 --skew 1000000000000

# A large school, and a long run.
audited random --campuses 10 --teachers 20 --rooms 20 --periods 40 --schedulers 50 --until 5000
audited random --until 500000

# Jobs of several parts: as they come, crowded, on a dreadful network, and as large as they can be.
audited random --parts 5 --runs 100
audited random --parts 4 --runs 200 --until 2000 --campuses 1 --teachers 2 --rooms 2 --periods 2 --schedulers 8
audited random --parts 8 --runs 100 --loss 50 --repeat 50 --crash 10 --skew 1000000000000
audited random --parts 1000 --campuses 10 --teachers 20 --rooms 20 --periods 40 --schedulers 50 --until 2000

# One job books 5,000 lessons on 100 shards, and another moves them all. That should take under two
# seconds. The limit here leaves room for a slow machine, and still catches quadratic work.
awk 'function place(n) { return "t" n % 50 " r" n % 50 " p" int(n / 50) }
BEGIN {
  for (n = 0; n < 50; n++) print "node a" n " teachers t" n "\nnode b" n " rooms r" n
  print "scheduler ann via a0"
  for (n = 0; n < 5000; n++) print (n ? "and" : "10 ann") " book Maths " place(n)
  for (n = 0; n < 5000; n++) printf "%s move Maths %s to %s", n ? " and" : "50 ann", place(n), place(n + 2501)
}' > week.txt
began=$(date +%s)
audited play week.txt
test $(($(date +%s) - began)) -le 4
grep -q '^jobs: 2 committed' out

# A long script in which every lesson is called Maths.
awk 'function any(count) { seed = seed * 16807 % 2147483647; return seed % count }
function place() { return "t" any(3) " r" any(3) " p" any(2) }
BEGIN {
  seed = 1
  print "node staff teachers t0 t1 t2\nnode rooms rooms r0 r1 r2"
  for (who = 0; who < 4; who++) print "scheduler s" who " via staff"
  for (tick = 0; tick < 100000; tick += 5) {
    kind = any(10)
    if (kind == 0) job = "view p0 p1"
    else if (kind == 1) job = "cancel Maths " place()
    else if (kind < 4) job = "book Maths " place()
    else job = "move Maths " place() " to " place()
    print tick, "s" any(4), job
  }
}' > maths.txt
audited play maths.txt --loss 10 --repeat 10 --crash 1 --delay 3
grep -q 'has another Maths$' out

# 5,000 rivals make the same move across four shards at once, while 100 others keep viewing.
awk 'BEGIN {
  print "node a teachers Ben\nnode b rooms Lab\nnode c teachers Ada\nnode d rooms Hall"
  for (who = 0; who < 5100; who++) print "scheduler s" who " via a clock " who % 100
  print "0 s0 book Maths Ben Lab mon"
  for (who = 0; who < 5000; who++) print "1000 s" who " move Maths Ben Lab mon to Ada Hall tue"
  for (view = 0; view < 5000; view++) print "1000 s" 5000 + view % 100 " view mon tue"
}' > crowd.txt
audited play crowd.txt --delay 20
grep -q '^jobs: 2 committed' out
sed -n '/ move .* committed$/,$p' out | grep -c ': view ' > later
test "$(cat later)" -gt 2500

# Impatient schedulers: as they come, crowded, on a dreadful network, and in a long run.
audited_with_drops random --patience 40 --parts 4 --runs 100
audited_with_drops random --patience 15 --runs 200 --until 2000 --campuses 1 --teachers 2 --rooms 2 --periods 2 --schedulers 8
audited_with_drops random --patience 200 --runs 100 --loss 50 --repeat 50 --crash 10 --skew 1000000000000
audited random --patience 1000000000000 --until 200000

# 80,000 jobs each wait out the longest patience, which takes the run past tick 2^56.
awk 'BEGIN {
  print "node staff teachers Ada\nnode north rooms Hall\nnode south rooms Lab"
  print "scheduler ann via staff patience 1000000000000\n5 crash south"
  for (n = 0; n < 80000; n++) print "10 ann book Maths Ada Lab mon"
  print "10 ann book Art Ada Hall mon"
}' > queue.txt
audited_with ', 80000 dropped' play queue.txt
grep -q '^80000000000000016  ann: book Art Ada Hall mon: 80000000000000012.ann committed$' out

# Two processes replay the same run.
"$PROGRAM" random --seed 42 --trace > first
"$PROGRAM" random --seed 42 --trace > second
cmp first second

# Output that can't be written ends a run, or a search, with 3.
for runs in 1 2; do
  code=0
  "$PROGRAM" random --runs $runs >&- 2> errors || code=$?
  test $code = 3
  grep -q '^lessons: output was lost' errors
done
