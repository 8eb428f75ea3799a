#!/bin/bash
# Jobs are added from a shell with a long PATH, and run by a worker that has cron's short one.
set -eu
. "$(dirname "$0")/helpers.sh"

short=/usr/bin:/bin
odd=$PWD/$(printf 'not UTF-8 \377')
mkdir bin "$odd" elsewhere
for program in bin/sim bin/uname "$odd/sim"; do
  printf '#!/bin/sh\necho mine\n' > "$program"
  chmod +x "$program"
done

PATH=$PWD/bin:$short "$PROGRAM" q add direct sim
PATH=$PWD/bin:$short "$PROGRAM" q add wrapped sh -c sim
PATH=$PWD/bin:$short "$PROGRAM" q add namesake uname
PATH=bin:$short "$PROGRAM" q add relative sim
PATH=$odd "$PROGRAM" q add odd sim
PATH=$short "$PROGRAM" q add direct sim
env -u PATH "$PROGRAM" q add pathless printenv PATH

# The worker's PATH isn't searched as well.
PATH=$PWD/bin "$PROGRAM" q add absent true

(cd elsewhere; PATH=$short "$PROGRAM" ../q work)
expect_report q <<'END'
Finished, with output in results/ (6)
  direct
  wrapped
  namesake
  relative
  odd
  pathless
Set aside after failing alone, with output in failed/ (1)
  absent: couldn't start (no such file or folder)
END

for name in direct wrapped namesake relative odd; do test "$(cat q/results/$name/stdout)" = mine; done
test "$(cat q/results/pathless/stdout)" = $short
