#!/bin/bash
# The report gives a name's own bytes in each of its parts, even if they aren't UTF-8.
set -eu
. "$(dirname "$0")/helpers.sh"

spelled() {
  n=$(printf "$1")
  "$PROGRAM" q add "$n.1" sh -c 'touch up; until [ -e ran ]; do sleep 0.05; done'
  printf 'Waiting (1)\n  %s\n' "$n.1" | expect_report q
  start_worker q
  wait_for test -e up
  "$PROGRAM" q add "$n.2" sh -c '[ -e ran ] || { touch ran; exit 3; }'
  "$PROGRAM" q work
  expect_status 0 $worker

  # The first report can't save what it finds.
  "$PROGRAM" q add "$n" sh -c '"$PROGRAM" "$CULPRIT_QUEUE" checkpoint; exit 4'
  mv q/failed earlier
  touch q/failed
  start_worker q
  expect_status 1 $worker
  cat > wanted <<END
Finished, with output in results/ (2)
  $n.1
  $n.2
Kept apart after failing only in company (1)
  $n + $n ($n.2: exited with code 3 beside $n.1)
Waiting for a solo trial (1)
  $n: exited with code 4
Saved at a checkpoint (1)
  $n: checkpoint 1
END
  "$PROGRAM" q report > unsaved &
  expect_status 1 $!
  cmp wanted unsaved
  rm q/failed
  expect_report q < wanted
  test -d "q/results/$n.1" -a -d "q/failed/$n"
}

# The last is valid UTF-8, for the character that Stet holds the byte e9 as.
for name in 'n\351' '\377\376' '\330\263\331' 'n\364\217\273\251'; do start_case spelled "$name"; done
wait_for_cases
