#!/bin/bash
# Real jobs write where their results will go.
set -eu
. "$(dirname "$0")/helpers.sh"

"$PROGRAM" lab add run1 sh -c 'mkdir -p lab/results/run1; echo half > lab/results/run1/x; exit 1'
"$PROGRAM" lab work 2> log
grep -q solo log
expect_report lab <<'END'
Set aside after failing alone, with output in failed/ (1)
  run1: exited with code 1
END

"$PROGRAM" lab add run2 sh -c 'mkdir -p lab/results/run2; echo mine > lab/results/run2/x; echo done'
"$PROGRAM" lab work 2> log
grep -q displaced/1/run2 log
expect_report lab <<'END'
Finished, with output in results/ (1)
  run2
Set aside after failing alone, with output in failed/ (1)
  run1: exited with code 1
END
test "$(cat lab/results/run2/stdout)" = done
test "$(cat lab/displaced/1/run2/x)" = mine
test "$(cat lab/results/run1/x)" = half

"$PROGRAM" stop add halfway sh -c 'mkdir -p stop/results/halfway; touch up; sleep 60'
start_worker stop
wait_for test -e up
kill -TERM $worker
expect_status 143 $worker
printf 'Waiting (1)\n  halfway\n' | expect_report stop

# None of these is followed or opened, even a link that leads out of the queue.
"$PROGRAM" odd add outside sh -c 'mkdir -p odd/results; ln -s "$PWD/lab/results/run2" odd/results/outside'
"$PROGRAM" odd add broken ln -s /nowhere odd/results/broken
"$PROGRAM" odd add loop ln -s loop odd/results/loop
"$PROGRAM" odd add pipe mkfifo odd/results/pipe
long=$(printf 'x%.0s' $(seq 255))
"$PROGRAM" odd add "$long" touch "odd/results/$long"
"$PROGRAM" odd work
for name in outside broken loop pipe "$long"; do test -f "odd/results/$name/stderr"; done
test "$(cat odd/displaced/1/outside/stdout)" = done
test "$(readlink odd/displaced/2/broken)" = /nowhere
test -L odd/displaced/3/loop -a -p odd/displaced/4/pipe -a -f "odd/displaced/5/$long"

# Nor is a link in the job's other places.
mkdir -p kept/output && touch kept/lock kept/output/x
"$PROGRAM" linked add a false
mkdir linked/running linked/failed
ln -s "$PWD/kept" linked/running/a
ln -s "$PWD/kept" linked/failed/a
"$PROGRAM" linked work
test -f kept/output/x -a -L linked/displaced/1/a -a -L linked/displaced/2/a

# She has linked results/ to a bigger disk, where the queue may not write. No work is wasted on that.
"$PROGRAM" roomy add a touch ran
ln -s "$PWD/kept" roomy/results
start_worker roomy
expect_status 1 $worker
test ! -e ran

# Nor is any output moved through a link that leaves the queue, even one that comes back to it.
"$PROGRAM" round add a true
mkdir round/inside
ln -s ../round/inside round/results
start_worker round
expect_status 1 $worker
test -z "$(ls -A round/inside)"

# A success waits until there's somewhere to put her folder. This job would fail if it ran twice.
"$PROGRAM" blocked add once sh -c 'mkdir once.ran && echo done'
mkdir -p blocked/results/once
touch blocked/results/once/mine blocked/displaced
for _ in 1 2; do
  start_worker blocked 2> log
  expect_status 1 $worker
  grep -q '^culprit: .*displaced' log
  printf 'Waiting (1)\n  once\n' | expect_report blocked
done
rm blocked/displaced
"$PROGRAM" blocked work
printf 'Finished, with output in results/ (1)\n  once\n' | expect_report blocked
test "$(cat blocked/results/once/stdout)" = done -a -f blocked/displaced/1/once/mine

# A failure's output has nowhere to go. She can still read the report, and nothing else goes on.
"$PROGRAM" nolog add a sh -c 'echo dying; exit 3'
"$PROGRAM" nolog add b true
touch nolog/failed
start_worker nolog
expect_status 1 $worker
"$PROGRAM" nolog report > blocked.report 2> log &
expect_status 1 $!
printf 'Waiting for a solo trial (1)\n  a: exited with code 3\nWaiting (1)\n  b\n' | diff - blocked.report
test "$(cat log)" = "culprit: \"nolog/failed\": it isn't a folder"
for command in work forget 'add c true' 'remove b'; do
  "$PROGRAM" nolog $command &
  expect_status 1 $!
done
rm nolog/failed
expect_report nolog < blocked.report
test "$(cat nolog/failed/a/stdout)" = dying
