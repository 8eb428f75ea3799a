#!/bin/bash
# Saves and restores 500 MB and 10,000 files, while other commands use the queue.
set -eu
. "$(dirname "$0")/helpers.sh"

cat > job <<'END'
set -e
if [ "$CULPRIT_CHECKPOINT" = 0 ]; then
  (cd "$CULPRIT_OUT"; yes | head -c 500M > data; mkdir many; cd many; seq 10000 | xargs touch)
  sh -c 'echo $$ > saver; exec "$PROGRAM" "$CULPRIT_QUEUE" checkpoint'
  touch saved
  sleep 60
fi
yes | head -c 500M | cmp - "$CULPRIT_OUT/data"
test "$(ls "$CULPRIT_OUT/many" | wc -l)" = 10000
END

# freeze_at PATH PID: suspends the process once it has copied the data and got to that folder.
freeze_at() {
  timeout 30 sh -c 'until [ -e "$1" ]; do sleep 0.01; done' - "$1"
  pid=$(eval "$2")
  kill -STOP "$pid"
  timeout 20 "$PROGRAM" q report > report
  timeout 20 "$PROGRAM" q forget
  test "$(awk '/^VmHWM/ { print $2 }' "/proc/$pid/status")" -lt 100000
  kill -CONT "$pid"
}

"$PROGRAM" q add big sh job
start_worker q
freeze_at q/running/big/draft/files/many 'cat saver'
wait_for test -e saved
kill $worker
expect_status 143 $worker
"$PROGRAM" q report > report

start_worker q
freeze_at q/running/big/output/files/many "echo $worker"
expect_status 0 $worker
printf 'Finished, with output in results/ (1)\n  big\n' | expect_report q
