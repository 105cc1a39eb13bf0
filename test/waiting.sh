#!/bin/sh
# Times the built program, $PROGRAM, on outages in which large reads wait behind an undecided change.
# Machines vary, so each is timed against a yardstick: the same outage, with many more reads of one
# slot each. They should take about half as long as that, and fail if they take longer.
# Only `stet test --thorough --scripts` times the code that `stet build` makes.
set -eu

# South dies while ann's booking of the given teacher and period is undecided. Schedulers s1 and on
# are left to wait for it. Bob's jobs keep it from being a standstill, so all their asking is played.
outage() {
  held_teacher=$1 held_period=$2 waiting=$3 ticks=$4
  echo "node staff teachers" $(seq -f t%g 100)
  echo "node north rooms" $(seq -f r%g 100)
  printf 'node south rooms Lab\nscheduler ann via staff\nscheduler bob via staff\n'
  seq -f "scheduler s%g via staff" "$waiting"
  echo "10 ann book Maths $held_teacher Lab $held_period"
  echo "14 crash south"
  echo "$ticks restart south"
  seq -f "%g bob book Art t2 r2 sat" 100 80 "$ticks"
  seq -f "%g bob cancel Art t2 r2 sat" 140 80 "$ticks"
}

# Plays a script into the file `out`, and prints the milliseconds of processor time that it took.
play_time() {
  "$PROGRAM" play "$1" > out || { echo "$1: exit $?" >&2; exit 1; }
  times > times.txt
  awk -F '[ms ]+' 'NR == 2 { print int(1000 * (60 * ($1 + $3) + $2 + $4)) }' times.txt
}

{ outage t1 p1 100 80000; seq -f "30 s%g book Drama t1 r1 p1" 100; } > yardstick.txt

# Plays standard input into `out`. Other scripts run beside this one, so it gets three tries.
within_yardstick() {
  cat > script.txt
  for _ in 1 2 3; do
    allowed=$(play_time yardstick.txt)
    taken=$(play_time script.txt)
    if [ "$taken" -le "$allowed" ]; then return; fi
  done

  echo "$1 took $taken ms, and the yardstick took $allowed ms"
  exit 1
}

prints() { grep -q "$1" out || { echo "expected $1:"; cut -c -99 out | tail; exit 1; }; }

# Three schedulers view a week, whose first, middle or last slot on staff is held.
for held in "t1 p1" "t50 p20" "t100 p40"; do
  { outage $held 3 11000; seq -f "30 s%g view $(seq -s ' ' -f p%g 40)" 3; } |
    within_yardstick "views that wait for $held"
  prints '^jobs: 274 committed, .* 3 viewed, 0 unfinished$'
  prints '^messages: 22837 sent'
done

# Three schedulers each make 2,001 bookings in one job, whose first, middle or last part is held up.
for held in 1 1001 2001; do
  {
    outage t1 p1 3 20000
    awk -v held="$held" 'BEGIN {
      for (who = 1; who <= 3; who++) for (n = 1; n <= 2001; n++) {
        place = n == held ? "t1 r" who " p1" : "t" n % 100 + 1 " r" n % 100 + 1 " q" who "-" int(n / 100)
        print (n == 1 ? "30 s" who : "and"), "book Drama", place
      }
    }'
  } | within_yardstick "jobs whose part $held waits"
  prints '^jobs: 499 committed, 0 aborted, 3 not submitted, 0 viewed, 0 unfinished$'
  prints '^messages: 29500 sent'
done
