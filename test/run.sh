#!/bin/sh
# Runs the built program, $PROGRAM, on more and larger runs than the tests do.
set -eu

audited() {
  "$PROGRAM" "$@" > out || { echo "$*:"; tail -n 20 out; exit 1; }
  grep -q '^jobs: [1-9][0-9]* committed, .* 0 unfinished$' out
  grep -q '^audit: every rule held' out
}

# Many seeds: as it comes, crowded, and on a dreadful network.
audited random --runs 200
audited random --runs 300 --until 2000 --campuses 1 --teachers 2 --rooms 2 --periods 2 --schedulers 8
audited random --runs 100 --loss 50 --repeat 50 --crash 10 --skew 1000000000000

# A large school, and a long run.
audited random --campuses 10 --teachers 20 --rooms 20 --periods 40 --schedulers 50 --until 5000
audited random --until 500000

# Two processes replay the same run.
"$PROGRAM" random --seed 42 --trace > first
"$PROGRAM" random --seed 42 --trace > second
cmp first second
