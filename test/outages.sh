#!/bin/sh
# Plays long outages through the built program, $PROGRAM. Each should take under a second, and the
# limit here leaves room for a slow machine.
set -eu

# Plays standard input into the file `out`, with any options.
quickly() {
  cat > script.txt
  timeout 5 "$PROGRAM" play script.txt "$@" > out || { echo "exit $?:"; cut -c -99 script.txt | tail; exit 1; }
}

prints() { grep -q "$1" out || { echo "expected $1:"; cut -c -99 out | tail; exit 1; }; }

# Some schedulers with some patience view 40 periods, while a campus of 100 rooms is down.
week_of_views() {
  echo "node staff teachers Ada"
  echo "node south rooms" $(seq -f r%g 100)
  seq -f "scheduler s%g via staff patience $2" "$1"
  echo "5 crash south"
  seq -f "10 s%g view $(seq -s ' ' -f p%g 40)" "$1"
}

# This is short enough to be played in full, so all of its output is fixed.
week_of_views 40 9000 | quickly
{
  echo "     5  south crashes"
  seq -f "  9010  s%g: view $(seq -s ' ' -f p%g 40): dropped as too slow, with nothing changed" 40
  printf '\nThe timetable is empty.\n\n'
  echo "jobs: 0 committed, 0 aborted, 0 not submitted, 0 viewed, 0 unfinished, 40 dropped"
  printf 'messages: 72120 sent, 0 lost, 0 repeated\ncrashes: 1\nstill down: south\n'
  echo "audit: every rule held"
} | cmp - out

# Some schedulers each book 5,000 lessons in one job, at tick 10.
large_jobs() {
  echo "node staff teachers" $(seq -f t%g 125)
  echo "node north rooms" $(seq -f r%g 125)
  seq -f "scheduler s%g via staff" "$1"
  awk -v jobs="$1" 'BEGIN {
    for (who = 1; who <= jobs; who++) for (n = 0; n < 5000; n++)
      print n ? "and" : "10 s" who, "book Maths t" n % 125 + 1, "r" n % 125 + 1, "p" who "-" int(n / 125)
  }'
}

# Asking again costs the same however large the job is, at whichever step either node dies, and if
# it's the network that's down.
for node in staff north; do
  for tick in 10 12 13 14 15; do
    { large_jobs 8; echo "$tick crash $node"; echo "9000 restart $node"; } | quickly
    prints '^jobs: 8 committed'
  done
done

large_jobs 8 | quickly --loss 100 --until 9000
prints '^jobs: 8 committed'
