#!/bin/bash
# Real jobs go on running after the queue has lost hold of them.
set -eu
. "$(dirname "$0")/helpers.sh"

# She starts over without stopping her worker, and the old job writes where the new one's output is.
"$PROGRAM" again add a timeout 40 sh -c \
  'touch up; until [ -e added ]; do sleep 0.1; done
  sleep 2; echo old > "$CULPRIT_OUT/answer"'
start_worker again
wait_for test -e up
rm -r again
"$PROGRAM" again add a sh -c 'echo new > "$CULPRIT_OUT/answer"; sleep 3'
touch added
"$PROGRAM" again work
expect_status 1 $worker
test "$(cat again/results/a/files/answer)" = new

# `kill -KILL $(pidof culprit)` kills the worker and the process that tracks its job. The job's
# child lives on without the lock, since it was started as Python's subprocess would start it.
cat > parent <<'END'
echo $PPID > tracker
flock -n held timeout 40 sh -c 'touch started; until [ -e killed ]; do sleep 0.1; done; sleep 2' \
  100>&- || touch met
END
"$PROGRAM" pidof add a bash parent
start_worker pidof
wait_for test -e started
kill_worker_and_tracker
expect_status 137 $worker
touch killed
"$PROGRAM" pidof work
test ! -e met
