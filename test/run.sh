#!/bin/sh
# Tests the built program, $PROGRAM, with real files and processes. It runs in an empty folder.
set -eu

mkdir lab
(cd lab && "$PROGRAM" ../q add hello sh -c 'echo "$1"; echo oops >&2; pwd > "$CULPRIT_OUT/at"' - '-n a')
printf '#!/bin/sh\nprintf %%s "$1"\n' > lab/local
chmod +x lab/local
(cd lab && "$PROGRAM" ../q add سلام ./local "$(printf 'not UTF-8: \377')")
"$PROGRAM" q add untidy sh -c 'mkfifo "$CULPRIT_OUT/pipe"; ln -s nowhere "$CULPRIT_OUT/link"'
"$PROGRAM" q add remover sh -c 'rm -r "$CULPRIT_OUT"'
"$PROGRAM" q add segfault sh -c 'echo dying; kill -SEGV $$'
"$PROGRAM" q add missing ./no-such-program

# A job runs where it was added, wherever its worker is.
mkdir elsewhere
(cd elsewhere && "$PROGRAM" ../q work)
"$PROGRAM" q report > report
diff - report <<'END'
Finished, with output in results/ (4)
  hello
  سلام
  untidy
  remover
Set aside after failing alone, with output in failed/ (2)
  segfault: was killed by SIGSEGV
  missing: couldn't start (no such file or folder)
END

test "$(cat q/results/hello/stdout)" = '-n a'
test "$(cat q/results/hello/stderr)" = oops
test "$(cat q/results/hello/files/at)" = "$(pwd -P)/lab"
test "$(cat q/results/سلام/stdout)" = "$(printf 'not UTF-8: \377')"
test "$(cat q/failed/segfault/stdout)" = dying
test -z "$(ls q/running)"

# Results still count when their project has been moved, and its jobs added from the new place.
mv lab moved
rm q/board.json
(cd moved && "$PROGRAM" ../q add سلام ./local "$(printf 'not UTF-8: \377')")
test "$("$PROGRAM" q work 2>&1)" = 'سلام: finished'
