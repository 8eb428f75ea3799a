#!/bin/bash
# What real jobs leave running has its whole minute, and no more. This takes two minutes. Run it in an
# empty folder, with the built program's whole path in PROGRAM.
set -eu
. "$(dirname "$0")/../test/helpers.sh"

# The minute starts when the command ends.
in_time() {
  "$PROGRAM" q add sim sh -c '(sleep 67; echo late) & sleep 10'
  "$PROGRAM" q work 2> log
  printf 'sim: starting\nsim: finished\n' | diff - log
  test "$(cat q/results/sim/stdout)" = late
}

# This child would go on changing the output, and holds a lock for as long as it lives.
endless() {
  cat > litter <<'END'
flock -n held true || exit 9
setsid flock held sh -c 'trap "" TERM; sleep 65; echo late; sleep 100' &
exit $1
END
  "$PROGRAM" q add a sh litter "$1"
  if [ "$1" = 0 ]; then "$PROGRAM" q add b sh litter 0; fi
  SECONDS=0
  "$PROGRAM" q work 2> log
  test $SECONDS -ge 120 -a $SECONDS -lt 130
  flock -n held true
  if [ "$1" = 0 ]; then
    for name in a b; do
      printf "$name: %s\n" starting 'killed what it left running' finished
      test ! -s q/results/$name/stdout
    done | diff - log
  else
    for start in starting 'starting its solo trial'; do
      printf 'a: %s\n' "$start" 'killed what it left running' 'exited with code 3'
    done | diff - log
  fi
}

# A stop that comes just before the minute is up still allows ten seconds.
stopped_late() {
  "$PROGRAM" q add --limit 57s sim bash -c '(trap "sleep 7; echo tidied" TERM; sleep 99 & wait) &'
  "$PROGRAM" q work 2> log
  printf 'sim: starting\nsim: ran past its time limit\n' | diff - log
  test "$(cat q/failed/sim/stdout)" = tidied
}

start_case in_time
start_case endless 0
start_case endless 3
start_case stopped_late
wait_for_cases
