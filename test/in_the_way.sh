#!/bin/bash
# Real jobs write where their results will go.
set -eu
. "$(dirname "$0")/helpers.sh"

"$PROGRAM" lab add run1 sh -c 'mkdir -p lab/results/run1; echo half > lab/results/run1/x; exit 1'
"$PROGRAM" lab work 2> log
grep -q solo log
expect_report lab <<'END'
Set aside after failing alone, with output in failed/ (1)
  run1: exited with code 1
END

"$PROGRAM" lab add run2 sh -c 'mkdir -p lab/results/run2; echo mine > lab/results/run2/x; echo done'
"$PROGRAM" lab work 2> log
grep -q displaced/1/run2 log
expect_report lab <<'END'
Finished, with output in results/ (1)
  run2
Set aside after failing alone, with output in failed/ (1)
  run1: exited with code 1
END
test "$(cat lab/results/run2/stdout)" = done
test "$(cat lab/displaced/1/run2/x)" = mine
test "$(cat lab/results/run1/x)" = half

"$PROGRAM" stop add halfway sh -c 'mkdir -p stop/results/halfway; touch up; sleep 60'
start_worker stop
wait_for test -e up
kill -TERM $worker
expect_status 143 $worker
printf 'Waiting (1)\n  halfway\n' | expect_report stop
