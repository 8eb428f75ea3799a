# Reviews

## 2027-01-09, at 44443f9

### What I tried
All of it was on the built program, with real jobs and signals.
- Limits from 1 second to 7 minutes, on jobs that ignore SIGTERM, pause themselves, or save from under
  `sh`, `timeout`, `setsid` or a pipe. Shutdowns just before and after a limit. Each stop was on time.
- Three runs of 40 jobs with limits and checkpoints, under four workers that were killed or stopped at
  random for 90 seconds. No job ran twice at once, lost a saved step, or was rerun or wrongly finished.
- Odd command lines, names and paths, and bytes that aren't UTF-8. Pipes, sockets and deep trees in the
  output. A queue inside a job's output, or reached by a link. A board cut short, lost or restored.
- Workers under `nohup`, or with a closed or full log. 3,000 jobs run to the end, and 32 workers on a
  board of 20,000.

I didn't try a reboot, a full disk, a real memory shortage or any user but root.

### Bugs, worst first
**1. Jobs that overrun just as well alone are reported as "failing only in company", and kept apart.**
With README.md's own `sim.sh`, which needs 30 seconds and saves a checkpoint each second:

    for n in 1 2 3; do culprit lab add --limit 20s sim.$n sh sim.sh; done
    culprit lab work & culprit lab work; wait
    culprit lab report

The right answer has no combination. These jobs only sleep, so none slows another, and one that's alone
in a queue overruns at the same step, 19. Telling those two cases apart is what SPEC.md is for. But
`sim.1` and `sim.2` each finished in a solo trial that carried on from checkpoint 19, and it printed:

    Finished, with output in results/ (2)
      sim.1
      sim.2
    Set aside after failing alone, with output in failed/ (1)
      sim.3: ran past its time limit
    Kept apart after failing only in company (1)
      sim + sim (sim.1: ran past its time limit beside sim.2)
    Saved at a checkpoint (1)
      sim.3: checkpoint 19

From then on the sweep runs one job at a time, and `sim.3` failing alone doesn't undo that. NOTES.md
allows for a flaky job, but these aren't flaky. This bears on its open question too.

**2. A job's limit is never enforced once the process that tracks the job has been killed.**

    culprit q add --limit 2s sim sh -c 'sleep 60; true'
    culprit q add bad false
    culprit q add good true
    culprit q work & sleep 1
    kill -KILL $(pgrep -P $!) $!
    culprit q work

That kills the worker and its `stet-exec`, as README.md's `kill -KILL $(pidof culprit)` does where
`pidof` finds both. Here it did when it was given the program's whole path.

The job should be stopped at about 2 seconds. The ticket and README.md promise that within a second of
the limit, and NOTES.md excepts only a worker that's paused. Instead it ran for all 60. At 40 seconds
the report had `sim` as plain "Running", `bad` waiting for its solo trial and `good` waiting, with no
warning. `remove sim` said "is running, so stop its worker first", though it had none. So a job that
really hangs holds up the queue for good, which is the ticket's complaint. The limit also lapses if only
`stet-exec` is killed, and the job's own worker lives on.

**3. A checkpoint of a large sparse file takes minutes, and can't be saved as the job is stopped.**
A job runs `truncate -s 200G "$CULPRIT_OUT/grid"`, as a solver that sizes its output in advance would,
and then `checkpoint`. That should take a moment: the whole queue holds 60 KB, and `cp -a` copies the
file in 1 ms. It took 80 seconds, and about as long again to restore. With a 40G file and a limit, a job
that runs `checkpoint` on SIGTERM was killed first, and was set aside with no checkpoint.

**4. The report misspells a name that isn't UTF-8.** `culprit q add $'n\xe9' false` is accepted, and
after `work` its output is in `failed/n\xe9`. The report should give those bytes, or an escape as the
worker's log does. It prints the bytes `6e f4 8f bb a9`. No folder has that name, and `retry` with it
says "isn't in the queue".

### For the owner to decide
README.md or NOTES.md gives each of these, so they may be deliberate. I saw each one, and each could hurt.

A wrong result is called finished, with no warning:
- A job that exits with 0 on SIGTERM got that signal 0.3 seconds before its worker was to be stopped.
  Its half-done output became its results.
- After `board.json` was lost, `add j cat in` from another folder, with another `in`, was finished on
  the first folder's results.
- A job that kept its restart file outside `$CULPRIT_OUT` was stopped once, and finished with only steps
  3 and 4 of 4.
- In a folder that had an empty `lock`, and a `results/j` with a `stdout` and a `stderr`, the job
  `false` was finished without running.

The wrong thing is blamed or forgotten:
- `hog` slowed `sim` and ended. Then `tiny`, which is just `true`, ran, and `sim` overran. What's kept
  apart is `sim + tiny`, and `hog` is never named.
- `hog + v` was rightly kept apart for a shortage. `hog.1` later overran alone, for an unrelated reason,
  and the combination was dropped.
- `board.json` was restored after a job's company had ended. The job overran, and was set aside "after
  failing alone" with no trial, against SPEC.md.
- When its folder took no changes from the limit on, an overrun was reported as "its worker died".

The queue is held up, or a limit isn't kept:
- A hung job that had any company, even `true`, takes its limit twice, though the ticket says to spend
  no trial on it. That's NOTES.md's open question. With several workers it's the usual case.
- While its worker was paused, a job with a 2-second limit ran for 6, and was called finished.
- When an overrun's output couldn't be moved to `failed/`, `work` and `remove` both refused, and the job
  behind it didn't start.
