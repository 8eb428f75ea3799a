#!/bin/bash
# Real jobs leave processes running when their commands end. Each case has a folder of its own.
set -eu
. "$(dirname "$0")/helpers.sh"

# The shell doesn't wait for its filters, and this one ends a second after it.
filtered() {
  "$PROGRAM" q add zip bash -c \
    'seq 100000 > >(gzip | { cat > held.gz; sleep 1; cp held.gz "$CULPRIT_OUT/o.gz"; })'
  "$PROGRAM" q work
  test "$(gzip -dc q/results/zip/files/o.gz | wc -l)" = 100000
}

# However it was left and however the command ended, a process gets to write its last line, and the
# job isn't judged before that.
whole() {
  cat > job <<'END'
late() { sleep 1; grep -A1 ^Running <("$PROGRAM" "$queue" report); echo last >> "$out"; }
relay() { sleep 0.2; if [ "$1" = 0 ]; then late; else setsid -f bash -c "relay $(($1 - 1))"; fi; }
export -f late relay
export out=$CULPRIT_OUT/log queue=$CULPRIT_QUEUE
echo first > "$out"
case $1 in
  background) late & ;;
  filter) exec > >(cat; late) ;;
  session) setsid -f bash -c late ;;
  daemon) (unset CULPRIT_OUT; exec setsid -f bash -c late 100>&- < /dev/null) ;;
  relay) relay 4 ;;
esac
case $2 in
  success) exit 0 ;;
  failure) exit 3 ;;
  crash) kill -KILL $$ ;;
esac
END
  "$PROGRAM" q add sim bash job "$1" "$2"
  "$PROGRAM" q work 2> log
  case $2 in
    success) output=q/results/sim ending=finished ;;
    failure) output=q/failed/sim ending='exited with code 3' ;;
    crash) output=q/failed/sim ending='was killed by SIGKILL' ;;
  esac
  printf 'first\nlast\n' | diff - $output/files/log
  grep -q '^  sim' $output/stdout
  test "$(grep -v '^sim: starting' log | sort -u)" = "sim: $ending"
}

# The command exits at once. What it leaves saves a checkpoint on SIGTERM, and takes a lock.
add_lingering() {
  cat > linger <<'END'
trap '"$PROGRAM" "$CULPRIT_QUEUE" checkpoint; exit' TERM
exec 9> held; flock 9
sleep 0.3; touch up
sleep 50 & wait
END
  "$PROGRAM" q add "${@:2}" sim sh -c "setsid -f bash linger; exit $1"
}

saved='Saved at a checkpoint (1)
  sim: checkpoint 1'

limited() {
  add_lingering "$1" --limit 3s
  timeout 30 "$PROGRAM" q work 2> log
  flock -n held true
  printf 'sim: starting\nsim: ran past its time limit\n' | diff - log
  expect_report q <<END
Set aside after failing alone, with output in failed/ (1)
  sim: ran past its time limit
$saved
END
}

stopped() {
  add_lingering "$1"
  start_worker q
  wait_for test -e up
  kill -TERM $worker
  expect_status 143 $worker
  flock -n held true
  printf 'Waiting (1)\n  sim\n%s\n' "$saved" | expect_report q
}

killed() {
  add_lingering "$1"
  start_worker q
  wait_for test -e up
  kill -KILL $worker
  expect_status 137 $worker
  flock -w 20 held flock -w 20 q/running/sim/lock true
  printf 'Waiting for a solo trial (1)\n  sim: its worker died\n' | expect_report q
}

start_case filtered
for code in 0 3; do
  for case in limited stopped killed; do start_case $case $code; done
done
for way in background filter session daemon relay; do
  for ending in success failure crash; do start_case whole $way $ending; done
done
wait_for_cases
