#!/bin/bash
# Real jobs leave processes running when their commands end. Each case has a folder of its own.
set -eu
. "$(dirname "$0")/helpers.sh"

# The shell doesn't wait for its filters, and this one ends a second after it.
filtered() {
  "$PROGRAM" q add zip bash -c \
    'seq 100000 > >(gzip | { cat > held.gz; sleep 1; cp held.gz "$CULPRIT_OUT/o.gz"; })'
  "$PROGRAM" q work
  test "$(gzip -dc q/results/zip/files/o.gz | wc -l)" = 100000
}

# However it was left and however the command ended, a process gets to write its last line, and the
# job isn't judged before that.
whole() {
  cat > job <<'END'
late() { sleep 1; grep -A1 ^Running <("$PROGRAM" "$queue" report); echo last >> "$out"; }
relay() { sleep 0.2; if [ "$1" = 0 ]; then late; else setsid -f bash -c "relay $(($1 - 1))"; fi; }
export -f late relay
export out=$CULPRIT_OUT/log queue=$CULPRIT_QUEUE
echo first > "$out"
case $1 in
  background) late & ;;
  filter) exec > >(cat; late) ;;
  session) setsid -f bash -c late ;;
  daemon) (unset CULPRIT_OUT; exec setsid -f bash -c late 100>&- < /dev/null) ;;
  relay) relay 4 ;;
esac
case $2 in
  success) exit 0 ;;
  failure) exit 3 ;;
  crash) kill -KILL $$ ;;
esac
END
  "$PROGRAM" q add sim bash job "$1" "$2"
  "$PROGRAM" q work 2> log
  case $2 in
    success) output=q/results/sim ending=finished ;;
    failure) output=q/failed/sim ending='exited with code 3' ;;
    crash) output=q/failed/sim ending='was killed by SIGKILL' ;;
  esac
  printf 'first\nlast\n' | diff - $output/files/log
  grep -q '^  sim' $output/stdout
  test "$(grep -v '^sim: starting' log | sort -u)" = "sim: $ending"
}

start_case filtered
for way in background filter session daemon relay; do
  for ending in success failure crash; do start_case whole $way $ending; done
done
wait_for_cases
