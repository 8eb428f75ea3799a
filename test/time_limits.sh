#!/bin/bash
# Real jobs run past their time limits. Each case has a folder of its own.
set -eu
. "$(dirname "$0")/helpers.sh"

expect_set_aside() {
  expect_report q <<'END'
Set aside after failing alone, with output in failed/ (1)
  sim: ran past its time limit
END
}

# The job hangs, and on SIGTERM it saves and exits with 0. From its checkpoint, it needs 2 seconds.
resumed() {
  cat > sim.sh <<'END'
echo started >> starts
if [ "$CULPRIT_CHECKPOINT" = 1 ]; then exec sleep 2; fi
echo stuck
trap '"$PROGRAM" "$CULPRIT_QUEUE" checkpoint; exit 0' TERM
sleep 30 & wait
END
  cat > check.sh <<'END'
gives() { want=$1; shift; "$PROGRAM" q "$@"; [ $? = "$want" ] || exit 3; }
[ "$*" = "--limit 0" ] || exit 4
[ "$(cat starts)" = started ] || exit 5
[ "$(cat q/failed/sim/stdout)" = stuck ] || exit 6
gives 0 add --limit 60m check sh check.sh --limit 0
gives 1 add --limit 2s sim sh sim.sh
gives 1 add sim sh sim.sh
gives 2 add --limit 90 other true
gives 2 add --limit 1.5h other true
gives 2 add --limit 0s other true
END
  "$PROGRAM" q add --limit 1s sim sh sim.sh
  "$PROGRAM" q add --limit 1h check sh check.sh --limit 0
  "$PROGRAM" q work 2> log
  grep -qx 'sim: ran past its time limit' log
  expect_report q <<'END'
Finished, with output in results/ (1)
  check
Set aside after failing alone, with output in failed/ (1)
  sim: ran past its time limit
Saved at a checkpoint (1)
  sim: checkpoint 1
END
  "$PROGRAM" q retry sim --limit 1m --resume
  "$PROGRAM" q work 2> log
  grep -qx 'sim: starting from checkpoint 1' log
  printf 'Finished, with output in results/ (2)\n  sim\n  check\n' | expect_report q
}

# It ignores SIGTERM, and so does a part of it that has left for a session of its own.
stubborn() {
  "$PROGRAM" q add --limit 1s sim sh -c 'trap "" TERM; setsid flock held sleep 60 & wait'
  SECONDS=0
  "$PROGRAM" q work
  test $SECONDS -ge 11 -a $SECONDS -lt 50
  flock -n held true
  expect_set_aside
}

# The worker is killed once it has written the overrun down.
killed() {
  "$PROGRAM" q add --limit 1s sim sh -c 'trap "" TERM; sleep 60'
  start_worker q
  wait_for grep -qs overran q/running/sim/note
  kill -KILL $worker
  expect_status 137 $worker
  "$PROGRAM" q work
  expect_set_aside
}

# The job ends in time, but its worker is paused until the limit has passed.
paused() {
  "$PROGRAM" q add --limit 3s sim sh -c 'touch up; until [ -e paused ]; do sleep 0.05; done'
  start_worker q
  wait_for test -e up
  sleep 0.2
  kill -STOP $worker
  touch paused
  sleep 4
  kill -CONT $worker
  expect_status 0 $worker
  printf 'Finished, with output in results/ (1)\n  sim\n' | expect_report q
}

# These are too long for a 64-bit count of nanoseconds, of microseconds and of seconds.
endless() {
  for limit in 18446744074s 18446744073710s "$(printf '9%.0s' $(seq 6000))h"; do
    "$PROGRAM" q add --limit "$limit" "sim.${#limit}" sleep 1
  done
  "$PROGRAM" q work
  test "$("$PROGRAM" q report | head -n 1)" = 'Finished, with output in results/ (3)'
}

for case in resumed stubborn killed paused endless; do start_case $case; done
wait_for_cases
