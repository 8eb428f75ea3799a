#!/bin/bash
# Nobody reads a real command's log. Each case has a folder of its own.
set -eu
. "$(dirname "$0")/helpers.sh"

# The job fills its worker's log, so the line that says it has finished can't be written.
filled() {
  mkfifo pipe
  exec 7<> pipe
  "$PROGRAM" q add a sh -c 'timeout 0.5 cat /dev/zero > pipe; exit 0'
  "$PROGRAM" q work 2> pipe &
  wait_for test -e q/results/a
  sleep 0.5
  timeout 20 "$PROGRAM" q add b true
  timeout 20 "$PROGRAM" q work
  printf 'Finished, with output in results/ (2)\n  a\n  b\n' | expect_report q
}

start_case filled
wait_for_cases
