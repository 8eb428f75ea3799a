#!/bin/bash
# Runs each command on a queue of 20,000 jobs, nearly all of them finished.
set -eu

path=$(printf '/home/student/tools/bin:%.0s' $(seq 40))/usr/bin
mkdir q
{
  printf '{"jobs":{'
  for n in $(seq 19980); do
    printf '"sweep.%s":{"experiment":{"program":"python3","arguments":["simulate.py","--seed","%s"],' $n $n
    printf '"folder":"/home/student/thesis","search_path":"%s"},"standing":"finished"},' "$path"
  done
  printf '"last":{"experiment":{"program":"true","arguments":[],"folder":"/"}}}}'
} > q/board.json

for n in $(seq 19); do "$PROGRAM" q add "new.$n" true; done
"$PROGRAM" q work &
"$PROGRAM" q work
wait $!
"$PROGRAM" q report > report
test "$(head -n 1 report)" = 'Finished, with output in results/ (20000)'
