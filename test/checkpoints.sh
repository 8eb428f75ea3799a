#!/bin/bash
# Real jobs save checkpoints, fail or are stopped, and carry on. Each case has a folder of its own.
set -eu
. "$(dirname "$0")/helpers.sh"

# It fails after each of its two checkpoints. Exit code 1 means that something was restored wrongly.
cat > sim <<'END'
set -e
cd "$CULPRIT_OUT"
spoil() { echo lost; echo lost >&2; echo torn >> deep/series; rm latest; touch junk; }
case $CULPRIT_CHECKPOINT in
0) echo one; echo warning >&2; mkdir deep; echo 1 > deep/series; ln -s deep/series latest
   "$PROGRAM" "$CULPRIT_QUEUE" checkpoint; spoil; exit 3;;
1) test -L latest; test ! -e junk; test "$(cat latest)" = 1
   echo two; echo 2 >> deep/series
   "$PROGRAM" "$CULPRIT_QUEUE" checkpoint; spoil; exit 4;;
2) echo three; echo 3 >> deep/series;;
*) exit 5;;
esac
END

fail_twice() {
  "$PROGRAM" q add sim sh ../sim
  "$PROGRAM" q work
  expect_report q <<'END'
Set aside after failing alone, with output in failed/ (1)
  sim: exited with code 4
Saved at a checkpoint (1)
  sim: checkpoint 2
END
}

fresh() {
  fail_twice
  "$PROGRAM" q retry sim
  printf 'Waiting (1)\n  sim\n' | expect_report q
}

resumed() {
  fail_twice
  "$PROGRAM" q retry sim --resume
  "$PROGRAM" q work 2> log
  grep -qx 'sim: starting from checkpoint 2' log
  printf 'Finished, with output in results/ (1)\n  sim\n' | expect_report q
  test "$(xargs < q/results/sim/stdout)" = 'one two three'
  test "$(cat q/results/sim/stderr)" = warning
  test "$(xargs < q/results/sim/files/latest)" = '1 2 3'
  test ! -e q/results/sim/files/junk -a ! -e q/checkpoints/sim
}

# The long job saves a checkpoint once flaky is a suspect, and would then run for too long.
making_way() {
  cat > long <<'END'
if [ "$CULPRIT_CHECKPOINT" = 1 ]; then exec test -e q/results/flaky; fi
touch long.ran
until "$PROGRAM" q report | grep -q 'Waiting for a solo trial'; do sleep 0.1; done
"$PROGRAM" "$CULPRIT_QUEUE" checkpoint
sleep 30
END
  "$PROGRAM" q add long sh long
  "$PROGRAM" q add flaky sh -c \
    'until [ -e long.ran ]; do sleep 0.05; done; [ -e flaky.ran ] || { touch flaky.ran; exit 3; }'
  start_worker q
  "$PROGRAM" q work
  expect_status 0 $worker
  expect_report q <<'END'
Finished, with output in results/ (2)
  long
  flaky
Kept apart after failing only in company (1)
  flaky + long (flaky: exited with code 3 beside long)
END
}

stopped() {
  "$PROGRAM" q add sim sh -c \
    'trap "\"\$PROGRAM\" \"\$CULPRIT_QUEUE\" checkpoint; exit 0" TERM; sleep 30 & touch up; wait'
  start_worker q
  wait_for test -e up
  kill $worker
  expect_status 143 $worker
  printf 'Waiting (1)\n  sim\nSaved at a checkpoint (1)\n  sim: checkpoint 1\n' | expect_report q
  "$PROGRAM" q checkpoint 2> log &
  expect_status 1 $!
  test "$(cat log)" = 'culprit: only a running job of this queue can save a checkpoint'
}

# The job's child outlives the worker and the tracking process, and still has the attempt's lock.
leftover() {
  cat > job <<'END'
echo $PPID > tracker
(touch up; for _ in $(seq 300); do [ -e killed ] || sleep 0.1; done
 "$PROGRAM" "$CULPRIT_QUEUE" checkpoint 2> log; echo $? > status.new; mv status.new status) &
wait
END
  "$PROGRAM" q add a bash job
  start_worker q
  wait_for test -e up
  kill_worker_and_tracker
  expect_status 137 $worker
  touch killed
  wait_for test -e status
  test "$(cat status)" = 1 -a ! -e q/checkpoints
  grep -q 'only a running job' log
}

# The save comes from a child that has none of the job's descriptors, as Python would start it.
odd_files() {
  cat > job <<'END'
set -e
cd "$CULPRIT_OUT"
describe() { find . -printf '%p %y %m %T@ %n %l\n' | sort; find . -type f -exec cksum {} + | sort; }
if [ "$CULPRIT_CHECKPOINT" = 1 ]; then describe | diff "$OLDPWD/before" -; exit; fi
mkdir -p empty read-only/deep "$(printf 'd/%.0s' $(seq 1500))"
for name in ' ' $'a\nb' $'\377' 'a\b' .partial-tree-of-x .culprit-stamp "$(printf 'x%.0s' $(seq 255))"
do echo "$name" > "$name"; done
echo 1 > read-only/deep/data; ln read-only/deep/data twin; chmod 2551 twin
ln -s /etc outside; ln -s ../.././nowhere broken; ln -s $'\376' bytes; ln -s loop loop
truncate -s 50M sparse
touch -h -d '2001-02-03 04:05:06.789' twin outside empty
chmod 500 read-only/deep read-only; chmod 1777 empty
describe > "$OLDPWD/before"
"$PROGRAM" "$CULPRIT_QUEUE" checkpoint 100>&-
test "$(du -sk "$CULPRIT_QUEUE"/checkpoints/*/files/sparse | cut -f1)" -lt 1000
mkfifo pipe
if "$PROGRAM" "$CULPRIT_QUEUE" checkpoint 2> "$OLDPWD/log"; then exit 0; fi
exit 3
END
  name=$'sim\377'
  "$PROGRAM" 'my q' add "$name" bash job
  "$PROGRAM" 'my q' work
  grep -q 'files/pipe' log
  test -d "my q/results/$name" -a ! -e "my q/results/$name/files/pipe"
  test ! -s "my q/results/$name/stdout" -a ! -s "my q/results/$name/stderr"
  test -z "$(ls -A 'my q/checkpoints')"
  chmod -R u+w 'my q'
}

for case in fresh resumed making_way stopped leftover odd_files; do start_case $case; done
wait_for_cases
