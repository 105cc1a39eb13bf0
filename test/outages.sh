#!/bin/sh
# Plays long outages through the built program, $PROGRAM. Each may take 5 seconds. Most take
# a tenth of that.
set -eu

# Plays standard input into the file `out`, with any options.
quickly() {
  cat > script.txt
  timeout 5 "$PROGRAM" play script.txt "$@" > out || { echo "exit $?:"; cut -c -99 script.txt | tail; exit 1; }
}

prints() { grep -q "$1" out || { echo "expected $1:"; cut -c -99 out | tail; exit 1; }; }

# Some schedulers with some patience view 40 periods, while a campus of 100 rooms is down.
week_of_views() {
  echo "node staff teachers Ada"
  echo "node south rooms" $(seq -f r%g 100)
  seq -f "scheduler s%g via staff patience $2" "$1"
  echo "5 crash south"
  seq -f "10 s%g view $(seq -s ' ' -f p%g 40)" "$1"
}

# This is short enough to be played in full, so all of its output is fixed.
week_of_views 40 9000 | quickly
{
  echo "     5  south crashes"
  seq -f "  9010  s%g: view $(seq -s ' ' -f p%g 40): dropped as too slow, with nothing changed" 40
  printf '\nThe timetable is empty.\n\n'
  echo "jobs: 0 committed, 0 aborted, 0 not submitted, 0 viewed, 0 unfinished, 40 dropped"
  printf 'messages: 72120 sent, 0 lost, 0 repeated\ncrashes: 1\nstill down: south\n'
  echo "audit: every rule held"
} | cmp - out

# Some schedulers each book 5,000 lessons in one job, at tick 10.
large_jobs() {
  echo "node staff teachers" $(seq -f t%g 125)
  echo "node north rooms" $(seq -f r%g 125)
  seq -f "scheduler s%g via staff" "$1"
  awk -v jobs="$1" 'BEGIN {
    for (who = 1; who <= jobs; who++) for (n = 0; n < 5000; n++)
      print n ? "and" : "10 s" who, "book Maths t" n % 125 + 1, "r" n % 125 + 1, "p" who "-" int(n / 125)
  }'
}

# Asking again costs the same however large the job is, at whichever step either node dies, and if
# it's the network that's down.
for node in staff north; do
  for tick in 10 12 13 14 15; do
    { large_jobs 8; echo "$tick crash $node"; echo "9000 restart $node"; } | quickly
    prints '^jobs: 8 committed'
  done
done

large_jobs 8 | quickly --loss 100 --until 9000
prints '^jobs: 8 committed'

# However long an outage lasts, drops keep their ticks, and the rest goes on once it's over.
week_of_views 3 1000000000000 | quickly
test "$(grep -c '^1000000000010  .* dropped as too slow' out)" = 3

{ large_jobs 1; echo "13 crash north"; echo "500000 restart north"; } | quickly
prints '^50000[0-6]  s1: book .* 12.s1 committed$'

# Some schedulers with the longest patience, and a campus that never restarts.
south_dies() {
  printf 'node staff teachers Ada Ben\nnode north rooms Hall\nnode south rooms Lab\n'
  printf 'scheduler ann via staff\nscheduler bob via staff\n'
  seq -f "scheduler s%g via staff patience 1000000000000" "$1"
  echo "5 crash south"
}

{ south_dies 300; seq -f "10 s%g view mon" 300; } | quickly
test "$(grep -c '^1000000000010  .* dropped as too slow' out)" = 300

{ south_dies 100; for n in $(seq 100); do yes "${n}000 s$n book Maths Ada Lab mon" | head -n 50; done; } | quickly
prints '^50000000100000  s100: .* dropped as too slow'
prints ' 5000 dropped$'

far_apart() { for n in $(seq 1000); do echo "${n}000000 bob book Art Ben Hall p$n"; done; }

{ south_dies 0; echo "10 ann book Maths Ada Lab mon"; far_apart; } | quickly
prints '^1000000006  bob: .* committed$'
prints '^jobs: 1000 committed, .* 1 unfinished$'

# 100 changes are stuck with their votes half counted, on nodes that bob keeps using.
{ south_dies 100 | sed 's/^5 crash/13 crash/'; seq 100 | sed 's/.*/10 s& book Maths Ada Lab q&/'; far_apart; } | quickly
prints '^jobs: 1000 committed, .* 100 unfinished$'

# A live shard holds back 40 views of a week, for a change whose other shard is down.
{
  week_of_views 40 9000 | sed 's/^5 crash south/scheduler ann via south/'
  printf '0 ann book Maths Ada r100 p40\n3 crash staff\n'
} | quickly
prints '^jobs: 0 committed, .* 1 unfinished, 40 dropped$'

# 100 changes are stuck, while a node that they don't need keeps going down and coming back.
{
  south_dies 100 | sed 's/^5 crash/13 crash/'
  seq 100 | sed 's/.*/10 s& book Maths Ada Lab q&/'
  for n in $(seq 1000); do echo "${n}000000 crash north"; echo "${n}500000 restart north"; done
} | quickly
prints '^jobs: 0 committed, .* 100 unfinished$'
