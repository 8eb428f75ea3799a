#!/bin/bash
# Nobody reads a real command's log. Each case has a folder of its own.
set -eu
. "$(dirname "$0")/helpers.sh"

# The job fills its worker's log, so the line that says it has finished can't be written.
filled() {
  mkfifo pipe
  exec 7<> pipe
  "$PROGRAM" q add a sh -c 'timeout 0.5 cat /dev/zero > pipe; exit 0'
  "$PROGRAM" q work 2> pipe &
  wait_for test -e q/results/a
  sleep 0.5
  timeout 20 "$PROGRAM" q add b true
  timeout 20 "$PROGRAM" q work
  printf 'Finished, with output in results/ (2)\n  a\n  b\n' | expect_report q
}

# start_stalled pipe|terminal ARGUMENT...: starts the program with a log that takes nothing, and puts
# its process id in the file pid.
start_stalled() {
  stall=$1
  { echo 'echo $$ > pid; until [ -e stalled ]; do sleep 0.05; done'
    echo "exec \"\$PROGRAM\" ${*:2} > /dev/null"; } > start
  mkfifo pipe
  exec 7<> pipe
  if [ "$stall" = pipe ]; then
    dd if=/dev/zero of=pipe bs=1 oflag=nonblock 2> /dev/null || true
    sh start 2> pipe 7>&- &
    stalled=$!
  else
    script -qefc 'exec sh start' /dev/null < pipe > written &
    stalled=$!
    wait_for test -s pid
    printf '\023' >&7  # Ctrl-S
    sleep 0.5
  fi
  touch stalled
}

resume() {
  test ! -s written
  if [ "$stall" = pipe ]; then cat pipe > written & else printf '\021' >&7; fi
}

log_is() { [ "$(tr -d '\0\r' < written)" = "$(printf '%s\n' "$@")" ]; }
report_has() { timeout 20 "$PROGRAM" q report 2> /dev/null | grep -qxF "$1"; }

# Any command may be the one that examines a claim, and logs how it ended.
examiner() {
  "$PROGRAM" q add a sh -c '[ -e up ] || { touch up; sleep 50; }'
  start_worker q
  wait_for test -e up
  kill -KILL $worker
  expect_status 137 $worker
  flock -w 20 q/running/a/lock true
  start_stalled "$1" q "${@:3}"
  wait_for grep -qE 'worker_died|finished' q/board.json
  timeout 20 "$PROGRAM" q work
  test -d q/results/a
  resume
  expect_status "$2" $stalled
  wait_for grep -qa 'a: its worker died' written
}

# One worker does all of this with its log stalled, and afterward has every line, in order.
busy() {
  cat > long <<'END'
[ "$CULPRIT_CHECKPOINT" = 0 ] || exec sleep 50
trap 'touch made_way; exit' TERM
touch up
until [ -e suspected ]; do sleep 0.05; done
"$PROGRAM" "$CULPRIT_QUEUE" checkpoint
sleep 50 & wait
END
  "$PROGRAM" q add --limit 8s long sh long
  start_stalled "$1" q work
  wait_for test -e up
  "$PROGRAM" q add bad sh -c '[ -e tried ] || { touch tried; sleep 50; }; exit 3'
  start_worker q
  wait_for test -e tried
  kill -KILL $worker
  expect_status 137 $worker
  wait_for report_has 'Waiting for a solo trial (1)'
  mkdir -p q/failed/long
  touch q/failed/long/mine suspected
  wait_for test -e made_way
  wait_for grep -q 'set_aside":"overran' q/board.json  # A report might examine the claim first.
  resume
  expect_status 0 $stalled
  wait_for log_is 'long: starting' 'long: making way for a solo trial' \
    "long: given back, which doesn't count against it" 'bad: starting its solo trial' \
    'bad: exited with code 3' 'long: starting from checkpoint 1' \
    "long: failed/long was in the way, so it's now displaced/1/long" 'long: ran past its time limit'
}

# Late lines don't wait for the job to end, and a log that stalls doesn't keep a worker from stopping.
stopped() {
  "$PROGRAM" q add a sh -c 'touch up; sleep 50'
  start_stalled "$1" q work
  wait_for test -e up
  if [ "$2" = resumed ]; then resume; wait_for log_is 'a: starting'; fi
  SECONDS=0
  kill -TERM "$(cat pid)"
  wait_for test ! -e "/proc/$(cat pid)/exe"
  test $SECONDS -lt 10
  printf 'Waiting (1)\n  a\n' | expect_report q
}

start_case filled
for stall in pipe terminal; do
  for command in '0 work' '0 report' '0 add b true' '0 forget' '1 retry a' '1 remove b'; do
    start_case examiner $stall $command
  done
  start_case busy $stall
  for log in resumed stalled; do start_case stopped $stall $log; done
done
wait_for_cases
