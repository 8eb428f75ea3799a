#!/bin/bash
# What a real job is given, what it leaves behind, and the ways that it can fail to start.
set -eu
. "$(dirname "$0")/helpers.sh"

"$PROGRAM" q add curious sh -c 'echo "$SOLVER_THREADS"; cat'

# This one's child goes on changing its results, and holds a lock for as long as it lives.
cat > litter <<'END'
setsid flock held sh -c 'touch littered; sleep 2; echo late' &
while [ ! -e littered ]; do sleep 0.1; done
END
"$PROGRAM" q add litterer sh litter
"$PROGRAM" q add next flock -n held true
echo 'meant for the worker' | SOLVER_THREADS=4 timeout 50 "$PROGRAM" q work
expect_report q <<'END'
Finished, with output in results/ (3)
  curious
  litterer
  next
END
test "$(cat q/results/curious/stdout)" = 4
test "$(cat q/results/litterer/stdout)" = late

# Each of these would be retried for ever if it were put down to the machine. They get a queue each,
# so that their workers can wait side by side.
touch plain
printf '\0\1\2' > garbage
chmod +x garbage
ln -s loop loop
for name in plain garbage loop; do "$PROGRAM" "$name.q" add job "./$name"; done
mkdir moved
(cd moved && "$PROGRAM" ../moved.q add job true)
rmdir moved

workers=()
for queue in *.q; do
  timeout 50 "$PROGRAM" "$queue" work &
  workers+=($!)
done
for worker in "${workers[@]}"; do expect_status 0 "$worker"; done

expect_not_started() {
  printf '%s\n' 'Set aside after failing alone, with output in failed/ (1)' \
    "  job: couldn't start ($2)" | expect_report "$1.q"
}

expect_not_started plain 'access is denied'
expect_not_started garbage "it isn't a program"
expect_not_started loop 'the path or the operation is invalid'
expect_not_started moved 'its working folder is missing'
