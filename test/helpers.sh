# Helpers for the scripts beside this one.

# wait_for TEST...: waits up to half a minute for the test to pass.
wait_for() {
  for _ in $(seq 300); do
    if "$@"; then return; fi
    sleep 0.1
  done
  echo "still not true: $*"
  exit 1
}

# start_worker QUEUE: starts one in the background, and puts its process id in $worker.
start_worker() {
  "$PROGRAM" "$1" work &
  worker=$!
}

# Kills $worker and the process that tracks its job, whose id the job has put in the file `tracker`.
# The worker is paused first, so that it can't see the other die. The job's own processes live on.
kill_worker_and_tracker() {
  kill -STOP $worker
  kill -KILL "$(cat tracker)" $worker
}

# expect_status CODE PID: waits for a worker to end, and checks how it did.
expect_status() {
  status=0
  wait "$2" || status=$?
  if [ "$status" != "$1" ]; then echo "expected status $1, but got $status"; exit 1; fi
}

# expect_report QUEUE: compares the queue's report with standard input.
expect_report() {
  "$PROGRAM" "$1" report > report
  diff - report
}

# start_case FUNCTION ARGUMENT...: runs it in the background, in a folder of its own.
cases=()
start_case() {
  mkdir "$*"
  (cd "$*"; trap 'kill -KILL $(jobs -p) 2> /dev/null || true' EXIT; "$@") &
  cases+=($!)
}

# Each case gets to clean up after itself, even if another has failed.
wait_for_cases() {
  failures=0
  for case in "${cases[@]}"; do wait "$case" || failures=$((failures + 1)); done
  if [ $failures != 0 ]; then echo "$failures of ${#cases[@]} cases failed"; exit 1; fi
}

# A script that fails leaves no workers behind, and their jobs die with them.
trap 'kill -KILL $(jobs -p) 2> /dev/null || true' EXIT
