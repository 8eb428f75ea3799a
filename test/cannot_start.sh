#!/bin/bash
# Tells a command that can't be run from a worker that can't run anything.
set -eu
. "$(dirname "$0")/helpers.sh"

# This program's loader is damaged, which the kernel reports with an error of its own.
loader=$(grep -aom1 '/lib[a-z0-9/]*/ld-[a-z0-9._-]*' /bin/true | head -n 1)
damaged=${loader//?/x}
head -c 4096 /dev/zero > "$damaged"
LC_ALL=C sed "s|$loader|$damaged|" /bin/true > unloadable
chmod +x "$damaged" unloadable

"$PROGRAM" q add unloadable ./unloadable
"$PROGRAM" q add below ./unloadable/below
"$PROGRAM" q add endless "$(printf 'x%.0s' $(seq 5000))"
"$PROGRAM" q add next true
timeout 50 "$PROGRAM" q work
expect_report q <<'END'
Finished, with output in results/ (1)
  next
Set aside after failing alone, with output in failed/ (3)
  unloadable: couldn't start (accessing a corrupted shared library)
  below: couldn't start (it isn't a folder)
  endless: couldn't start (no such file or folder)
END

# With so few descriptors, no job can be given its lock.
"$PROGRAM" few add good true
(ulimit -n 64; exec "$PROGRAM" few work 2> log) &
worker=$!
wait_for grep -qs "can't start it now" log
kill -TERM $worker
expect_status 143 $worker
printf 'Waiting (1)\n  good\n' | expect_report few
