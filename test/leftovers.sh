#!/bin/bash
# Real jobs leave processes running when their commands end. Each case has a folder of its own.
set -eu
. "$(dirname "$0")/helpers.sh"

# The shell doesn't wait for its filters, and this one ends a second after it.
filtered() {
  "$PROGRAM" q add zip bash -c \
    'seq 100000 > >(gzip | { cat > held.gz; sleep 1; cp held.gz "$CULPRIT_OUT/o.gz"; })'
  "$PROGRAM" q work
  test "$(gzip -dc q/results/zip/files/o.gz | wc -l)" = 100000
}

cases=()
for case in filtered; do
  mkdir $case
  (cd $case; trap 'kill -KILL $(jobs -p) 2> /dev/null || true' EXIT; $case) &
  cases+=($!)
done
for case in "${cases[@]}"; do expect_status 0 "$case"; done
