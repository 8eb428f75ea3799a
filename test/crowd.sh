#!/bin/bash
# Three real workers, which are restarted when they die, share a queue with some troublemakers.
set -eu
. "$(dirname "$0")/helpers.sh"

# Every job holds a shared lock on `machine`, so one can tell for itself whether it's alone.
cat > job <<'END'
exec 8> machine 9> memory
flock --shared 8
echo "$1" >> starts
case $1 in
  # There's only room for one of these at a time. The first two make sure that they meet.
  big.*)
    flock -n 9 || { touch met; kill -KILL $$; }
    while [ ! -e met ]; do sleep 0.1; done
    sleep 0.5 ;;
  killer)
    if [ -e struck ] && flock -n 8; then touch was-alone; fi
    touch struck
    kill -KILL "$(cut -d ' ' -f 4 /proc/$PPID/stat)"  # The worker is this job's grandparent.
    sleep 60 ;;
  *) sleep 0.3 ;;
esac
END

add() { for name in "$@"; do "$PROGRAM" q add "$name" sh job "$name"; done; }

run_workers() {
  for _ in 1 2 3; do
    (for _ in 1 2 3; do if "$PROGRAM" q work; then break; fi; done) &
  done
  wait
}

add big.1 big.2
run_workers
add big.3 big.4 big.5 small.1 killer small.{2..9}
run_workers

"$PROGRAM" q report > report
grep -qx 'Finished, with output in results/ (14)' report
test "$(grep -A1 '^Set aside' report | tail -n 1)" = '  killer: its worker died'
grep -qx 'Kept apart after failing only in company (1)' report
grep -qx '  big + big (big\.[12]: was killed by SIGKILL beside big\.[12])' report
test -e was-alone

# Only the two that failed ran again, so the later big jobs never met.
test "$(wc -l < starts)" = 17

# The solo trial didn't have to wait for the rest of the queue.
test "$(tail -n 1 starts)" != killer
