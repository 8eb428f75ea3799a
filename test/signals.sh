#!/bin/bash
# Stops and kills real workers.
set -eu
. "$(dirname "$0")/helpers.sh"

# A job that exits with 0 when it's told to stop has no result, and hasn't failed either.
"$PROGRAM" stop add polite sh -c 'trap "sleep 0.3; touch tidied; exit 0" TERM; touch up; sleep 60 & wait'
start_worker stop
wait_for test -e up
kill -TERM $worker
expect_status 143 $worker
test -e tidied
printf 'Waiting (1)\n  polite\n' | expect_report stop

# A shutdown signals the worker, the job and the process that tracks the job, all at once.
"$PROGRAM" down add victim sh -c 'echo $$ $PPID > pids.new; mv pids.new pids; exec sleep 60'
start_worker down
wait_for test -e pids
kill -TERM $(cat pids) $worker
expect_status 143 $worker
printf 'Waiting (1)\n  victim\n' | expect_report down

# systemd stops a service just after the kernel has killed one of its processes for its memory.
"$PROGRAM" oom add hog sh -c 'touch hog.ran; kill -KILL $$'
"$PROGRAM" oom add next true
for _ in 1 2; do
  rm -f hog.ran
  start_worker oom
  wait_for test -e hog.ran
  sleep 0.5
  kill -TERM $worker
  expect_status 143 $worker
  "$PROGRAM" oom report | grep -qx '  hog: was killed by SIGKILL'
done
"$PROGRAM" oom work
expect_report oom <<'END'
Finished, with output in results/ (1)
  next
Set aside after failing alone, with output in failed/ (1)
  hog: was killed by SIGKILL
END

# A job dies with its worker, even a part of it that has left for a session of its own. That part
# holds a lock, so the solo trial fails if it's still there.
cat > escape <<'END'
if [ -e escaped ]; then exec flock -n held true; fi
setsid flock held sh -c 'touch escaped; sleep 60' &
wait
END
"$PROGRAM" killed add escaper sh escape
start_worker killed
wait_for test -e escaped
kill -KILL $worker
expect_status 137 $worker
"$PROGRAM" killed work
printf 'Finished, with output in results/ (1)\n  escaper\n' | expect_report killed

# If the tracking process is killed instead, what's left of the job lives on. Its claim has to last
# until that ends, or the solo trial would run beside it. That holds even if it reuses the low file
# descriptors, as shell scripts do. The next job waits too, or it would be taken for its company.
cat > orphan <<'END'
exec 3>&- 4>&- 5>&- 6>&- 7>&- 8>&- 9>&-
if [ -e orphaned ]; then exec flock -n held true; fi
flock held sh -c 'touch orphaned; sleep 5' &
while [ ! -e orphaned ]; do sleep 0.1; done
kill -KILL $PPID
wait
END
"$PROGRAM" orphans add orphaner sh orphan
"$PROGRAM" orphans add next true
"$PROGRAM" orphans work
printf 'Finished, with output in results/ (2)\n  orphaner\n  next\n' | expect_report orphans
