#!/bin/bash
# However a live job's lock is lost, nothing starts beside it, and the queue goes on once it ends.
set -eu
. "$(dirname "$0")/helpers.sh"

# The first run leaves its work to a child that has none of its descriptors. Later runs look for it.
cat > job <<'END'
if [ -e started ]; then flock -ns held true || touch met; exit 0; fi
echo $PPID > tracker
flock held timeout 40 sh -c 'touch started; until [ -e lost ]; do sleep 0.1; done; sleep 3' \
  100>&- > /dev/null 2>&1
END

add_jobs() { for name in "$@"; do "$PROGRAM" q add "$name" bash ../job; done; }

kill_tracker() { kill -KILL "$(cat tracker)"; }
delete_lock() { rm q/running/a/lock; }
delete_attempt() { rm -r q/running/a; }
delete_running() { rm -r q/running; }
delete_board() { rm q/board.json; }
delete_queue() { rm -r q; }

# try LOSS NAME...: loses the lock of the job `a`, and then adds these jobs and runs them.
try() {
  add_jobs a
  start_worker q
  wait_for test -e started
  "$1"
  touch lost
  add_jobs "${@:2}"
  "$PROGRAM" q report > report
  # If the job is still there after the report, the report has to show it as running.
  flock -ns held true || grep -A1 '^Running' report | grep -qx '  a'
  timeout 50 "$PROGRAM" q work
  wait
  if [ -e met ]; then echo "a job started beside the first, after $*"; exit 1; fi
  for name in "${@:2}"; do test -d "q/results/$name"; done
}

for loss in kill_tracker kill_worker_and_tracker delete_{lock,attempt,running,board,queue}; do
  for names in "a b" b; do start_case try $loss $names; done
done
wait_for_cases
