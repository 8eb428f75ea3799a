# Reviews

## 2027-01-09, at 44443f9

### What I tried
All of it was on the built program, with real jobs and signals.
- Limits from 1 second to 7 minutes, on jobs that ignore SIGTERM, pause themselves, or save from under
  `sh`, `timeout`, `setsid` or a pipe. Shutdowns just before and after a limit. Each stop was on time.
- Three runs of 40 jobs with limits and checkpoints, under four workers that were killed or stopped at
  random for 90 seconds. No job ran twice at once, lost a saved step, or was rerun or wrongly finished.
- Odd command lines, names and paths, and bytes that aren't UTF-8. Pipes, sockets and deep trees in the
  output. A queue inside a job's output, or reached by a link. A board cut short, lost or restored.
- Workers under `nohup`, or with a closed or full log. 3,000 jobs run to the end, and 32 workers on a
  board of 20,000.

I didn't try a reboot, a full disk, a real memory shortage or any user but root.

### Bugs, worst first
**1. Jobs that overrun just as well alone are reported as "failing only in company", and kept apart.**
With README.md's own `sim.sh`, which needs 30 seconds and saves a checkpoint each second:

    for n in 1 2 3; do culprit lab add --limit 20s sim.$n sh sim.sh; done
    culprit lab work & culprit lab work; wait
    culprit lab report

The right answer has no combination. These jobs only sleep, so none slows another, and one that's alone
in a queue overruns at the same step, 19. Telling those two cases apart is what SPEC.md is for. But
`sim.1` and `sim.2` each finished in a solo trial that carried on from checkpoint 19, and it printed:

    Finished, with output in results/ (2)
      sim.1
      sim.2
    Set aside after failing alone, with output in failed/ (1)
      sim.3: ran past its time limit
    Kept apart after failing only in company (1)
      sim + sim (sim.1: ran past its time limit beside sim.2)
    Saved at a checkpoint (1)
      sim.3: checkpoint 19

From then on the sweep runs one job at a time, and `sim.3` failing alone doesn't undo that. NOTES.md
allows for a flaky job, but these aren't flaky. This bears on its open question too.

**2. A job's limit is never enforced once the process that tracks the job has been killed.**

    culprit q add --limit 2s sim sh -c 'sleep 60; true'
    culprit q add bad false
    culprit q add good true
    culprit q work & sleep 1
    kill -KILL $(pgrep -P $!) $!
    culprit q work

That kills the worker and its `stet-exec`, as README.md's `kill -KILL $(pidof culprit)` does where
`pidof` finds both. Here it did when it was given the program's whole path.

The job should be stopped at about 2 seconds. The ticket and README.md promise that within a second of
the limit, and NOTES.md excepts only a worker that's paused. Instead it ran for all 60. At 40 seconds
the report had `sim` as plain "Running", `bad` waiting for its solo trial and `good` waiting, with no
warning. `remove sim` said "is running, so stop its worker first", though it had none. So a job that
really hangs holds up the queue for good, which is the ticket's complaint. The limit also lapses if only
`stet-exec` is killed, and the job's own worker lives on.

**3. A checkpoint of a large sparse file takes minutes, and can't be saved as the job is stopped.**
A job runs `truncate -s 200G "$CULPRIT_OUT/grid"`, as a solver that sizes its output in advance would,
and then `checkpoint`. That should take a moment: the whole queue holds 60 KB, and `cp -a` copies the
file in 1 ms. It took 80 seconds, and about as long again to restore. With a 40G file and a limit, a job
that runs `checkpoint` on SIGTERM was killed first, and was set aside with no checkpoint.

**4. The report misspells a name that isn't UTF-8.** `culprit q add $'n\xe9' false` is accepted, and
after `work` its output is in `failed/n\xe9`. The report should give those bytes, or an escape as the
worker's log does. It prints the bytes `6e f4 8f bb a9`. No folder has that name, and `retry` with it
says "isn't in the queue".

### For the owner to decide
README.md or NOTES.md gives each of these, so they may be deliberate. I saw each one, and each could hurt.

A wrong result is called finished, with no warning:
- A job that exits with 0 on SIGTERM got that signal 0.3 seconds before its worker was to be stopped.
  Its half-done output became its results.
- After `board.json` was lost, `add j cat in` from another folder, with another `in`, was finished on
  the first folder's results.
- A job that kept its restart file outside `$CULPRIT_OUT` was stopped once, and finished with only steps
  3 and 4 of 4.
- In a folder that had an empty `lock`, and a `results/j` with a `stdout` and a `stderr`, the job
  `false` was finished without running.

The wrong thing is blamed or forgotten:
- `hog` slowed `sim` and ended. Then `tiny`, which is just `true`, ran, and `sim` overran. What's kept
  apart is `sim + tiny`, and `hog` is never named.
- `hog + v` was rightly kept apart for a shortage. `hog.1` later overran alone, for an unrelated reason,
  and the combination was dropped.
- `board.json` was restored after a job's company had ended. The job overran, and was set aside "after
  failing alone" with no trial, against SPEC.md.
- When its folder took no changes from the limit on, an overrun was reported as "its worker died".

The queue is held up, or a limit isn't kept:
- A hung job that had any company, even `true`, takes its limit twice, though the ticket says to spend
  no trial on it. That's NOTES.md's open question. With several workers it's the usual case.
- While its worker was paused, a job with a 2-second limit ran for 6, and was called finished.
- When an overrun's output couldn't be moved to `failed/`, `work` and `remove` both refused, and the job
  behind it didn't start.

## 2027-01-09, a second review, at 12efa5e

The code is the same as above, so those findings stand. I looked where that review didn't.

### What I tried
All of it was on the built program.
- Stand-ins for power cuts: every worker and job was killed at once, and the boot id in the claims was
  changed. In 51 of those, under four workers, no job was wrongly blamed, and none lost or repeated a step.
- 1,062 runs in which `strace` killed a worker at one system call, or failed that with EIO, ENOSPC or
  ENOMEM. No output was lost, and no good job was blamed.
- File permissions, as root with no capabilities: read-only and unreadable output, and odd umasks.
- Checkpoints of a git repository, a Python venv, 100,000 files, and odd names, times, modes and links.
- `remove` and `retry` during another job's trial. A paused terminal, and a log that nobody reads.
- Signals in pairs, and to every process at once. What a job inherits. 100,000 arguments. 32 `add`s at
  once. 64 workers on 20,000 jobs with a large combination, which slowed `report` to 7 seconds at worst.

I too didn't try a real reboot, full disk or memory shortage, or another user.

### Bugs, worst first
**1. One worker whose log is stalled freezes the whole queue, and another worker's job loses its work.**
Ctrl-S in a worker's terminal does it, and so does a full pipe that isn't being read. Here `cat` fills one:

    culprit q add a sleep 2
    culprit q add --limit 4s b sh -c 'trap "culprit q checkpoint; exit" TERM; sleep 99 & wait'
    culprit q add c true
    { culprit q work & sleep 1; cat /dev/zero; } 2>&1 | sleep 60 &
    sleep 0.5; culprit q work &
    sleep 18; culprit q report

The second worker's log is fine, so it should go on, and `report` should answer. README.md says that
`checkpoint` works in the 10 seconds after a stop. With no stall, `b` starts its trial "from checkpoint 1".
Instead `report`, `add` and the second worker all hung until the pipe closed, a minute in. `b` was killed
while its `checkpoint` waited, and started its trial from nothing. The only hint is "waiting for the lock
on q/lock: end the run that has it", which doesn't say which run that is.

A stalled worker also doesn't stop its own job, once that's asked to make way. With the same stall,
`add --limit 5s long sh -c 'sleep 4; culprit q checkpoint; sleep 20'` and `add bad false`, `long` ran for
all 24 seconds while `bad` waited. It should have been stopped within a second of its checkpoint.

**2. Removing or retrying a job that failed alone gets its victim's kind kept apart.**

    culprit q add sim.1 sh -c 'flock memory sleep 1; exit 9'
    culprit q add sim.2 sh -c 'sleep .3; flock -n memory sleep 5'
    culprit q work & culprit q work &
    until culprit q report | grep -q 'Set aside'; do sleep .2; done
    culprit q remove sim.1; wait
    culprit q report

The right answer has no combination. README.md makes one "unless one of those fails alone", and `sim.1`
had already been set aside for that. Without the `remove` there's none. With it, the report has:

    Kept apart after failing only in company (1)
      sim + sim (sim.2: exited with code 1 beside sim.1)

So the rest of the sweep would run one job at a time. Mending `sim.1` and using `retry` in place of
`remove` gave the same. Those are the natural answers to that report, and a real trial lasts for hours.

**3. A job that never ran is counted as company.** This follows README.md's advice for a lost board:

    culprit q add old true; culprit q work; rm q/board.json
    culprit q add sim sh -c 'sleep 2; test -e again || { touch again; exit 1; }'
    culprit q add old true
    culprit q work & culprit q work; wait
    culprit q report

`old` has its results, and rightly isn't rerun. So `sim` failed alone, and there should be no combination.
The report keeps apart `old + sim (sim: exited with code 1 beside old)`. With `--limit 3s sim sleep 100`
there, the hung job got a solo trial, though README.md says that one that ran alone is set aside at once.

**The first review's bug 1 also happens with no time limit.** Take a job that needs 5 steps, saves after
each, and dies by SIGKILL after 3 steps of an attempt, as a leak would make it. It dies just the same
alone. Two of them under two workers were kept apart as `sim + sim`, "after failing only in company".

### For the owner to decide
README.md or NOTES.md gives or allows each of these. I saw each one, and each could hurt.
- What a job leaves running is killed, even its own output filter. The job
  `bash -c 'seq 3000000 > >(xz > "$CULPRIT_OUT/o.xz")'` was called finished with a cut-off `o.xz`. The
  worker logged a warning that names no job, and gives it only once an hour. So the next job, which
  began with `exec > >(tee "$CULPRIT_OUT/log" | sort)`, finished with an empty `stdout` and no warning.
- Without root's rights, one read-only folder in a job's output sends all of that output to `trash/` at
  each interruption. Three stops of a 20 MB job left three copies. Nothing empties or reports `trash/`.
- The exception for SIGKILL misses a solver that runs under a script, since that exits with 137. When its
  worker was stopped 0.3 seconds later, as systemd does after a shortage, the job wasn't blamed.
- If the disk is full or fails just as a failure is written down, the cause is lost. A job that exited
  with 3 was set aside as "its worker died".
- A combination includes bystanders. With four workers, two `big` jobs that clash were kept apart as
  `big + big + ok + ok`, which still lets two `big` jobs run together.
- README.md says that "you can move a project", but that's only for finished jobs. After a project was
  renamed with its queue inside, every waiting job was set aside, and adding one again was refused.
