# Notes

## Open questions
None.

## Rules that always hold
1. An interruption that only a reboot explains never counts against a job, even one that may have caused
   the reboot. Nor does making way for a solo trial.
2. A job is set aside only after it has failed with no other job running.
3. A waiting solo trial can't be starved by new claims.
4. A job is never run again once it has finished, or once its whole output has been kept, unless the
   owner removes it.
5. A job is called finished only if it exited with 0, all that it started has ended by itself or has had
   its 60 seconds, and its results were saved whole. A power cut never leaves half a result. A
   checkpoint, an attempt that was stopped for its limit, and results that are known to be another
   command's never make a job finished.
6. No job runs twice at once, and none is lost: each ends up finished or set aside.
7. A combination that is kept apart isn't started again.
8. The queue never deletes or overwrites a file of the owner's, apart from the output of a job's own
   attempts.
9. Wherever a power cut or a kill falls, a job carries on from one whole checkpoint of its own, no older
   than the last that it was told was saved, unless the owner has dropped that.
10. No job is stopped for its limit before that attempt has had all of it.
11. No job loses work, outruns its limit or is blamed because a log isn't being read.
12. Nothing that's done with a job that was set aside turns an earlier failure beside it into a
    combination.

## Other rules

### Blame
- A job that takes the whole machine down is retried without end, and keeps its place in the queue. The
  report counts each job's reboots, so that the owner can notice it and remove it.
- A job's company is the jobs that were running when the latest job started, even if some have ended.
- A combination counts kinds, so keeping three `big` jobs apart still lets two run together. One failure
  is enough to make a combination, even if the job was only flaky.
- A job that's set aside explains only the earlier failures beside it. Its victims still get their
  trials, and a later failure beside it counts as usual. Removing a job that wasn't set aside explains
  nothing.
- A command that's missing or can't be run is a failure of the job, even if that's only because its
  program is still being written. If the start fails for a shortage or a disk error, the job is given
  back, and its worker pauses for 5 seconds.
- A disk error ends a worker with exit code 1, and doesn't count against a job that hadn't failed.
- A report that can't save what it found doesn't count as examining a claim, so a reboot can still
  excuse a worker's death or a SIGKILL that it showed.

### Stops and time limits
- A power cut in the 2 seconds after a failure excuses it, as a stop does, and one in the 0.1 after an
  exit with 0 loses that success.
- A stop comes first if the worker hears of it before the last of the job's processes has gone, and
  before it has begun to stop the job for its limit. So while a job's leftovers run, a stop loses a
  success. A power cut then does that too, and excuses any failure. Leftovers that die in a stop aren't
  logged.
- An overrun is written down as the job gets its SIGTERM, and nothing new starts until the job has gone.
- A limit also covers the time that a job's leftovers run, and saving a checkpoint doesn't extend it.
- A limit runs on while a job is paused, but not while the machine is suspended or a checkpoint is being
  restored. A worker that's paused can't stop its job, and believes an exit that came meanwhile.
- A limit may be of any size, and may start with zeros. If `--limit` is given twice, the last counts.
- A job that's added again is compared with the limit that it has now, which `retry` may have replaced.
  `60m` is the same as `1h`. Results and checkpoints count whatever the limit.

### Output
- A job's output is whole once it has been synced and stamped, just after its exit with 0. If it's cut
  off before that, or the sync fails, it reruns.
- A job whose output is kept is reported as waiting, or as waiting for its solo trial, and keeps its
  place. So each worker that reaches it exits with 1 until the way is clear. `remove` deletes that
  output with the job. If the board is lost and the name is given to another command, it's displaced.
- A worker says what it displaces from `results/`, `running/` or `failed/`. Another command's results
  are displaced too. What's in a checkpoint's way is displaced without a word, when the job first saves.
- The output of an interrupted attempt is thrown away, apart from its checkpoint. Any that can't be
  removed goes in `trash/`, with whatever else was in its folder.
- A failure's output replaces that of the job's last failure. If an earlier version saved that, or
  `.culprit.json` has been lost since, it lacks the queue's stamp, so it's displaced and not deleted.

### Checkpoints
- `checkpoint` prints nothing when it succeeds. Saving and restoring lock the queue only for a moment.
- An attempt has ended, as far as `checkpoint` goes, once its worker has died or seen the job end. It
  needs no claim, so a job can go on saving while the board is lost.
- A checkpoint's number is one more than that of the one it replaces, so deleting one by hand starts the
  numbers again. Two `checkpoint` commands of one job take turns, and each gets a number.
- Which of two checkpoints is later goes by their numbers, as the board has them when each attempt is
  claimed. An attempt that an earlier version ran counts as starting from none.
- A `checkpoint` that's under way gets the job's SIGTERM too, and ends. One that's cut short, or meets a
  disk error at its very end, may have been saved without the job being told.
- A checkpoint can't be saved if the job has removed `$CULPRIT_OUT`, or left a file there that it can't
  read.
- A checkpoint keeps permissions, times, links, hard links within the output, and owners where the user
  may set them. Where it may not, a file loses its set-user-ID and set-group-ID bits. Extended
  attributes aren't kept.
- A job makes way for a suspect whose claim nobody has examined yet, but not for a failure that's still
  in its 2 seconds of doubt. If the board can't be read, the job runs on until its next checkpoint.
- `retry` and `remove` delete the checkpoint before they save the board. If one is cut short, the job
  may be where it was, without its checkpoint. A crash as one is deleted may leave its empty folder.
- A file of the owner's beside a checkpoint's `files`, `stdout` and `stderr` stays when the checkpoint
  is deleted, and is displaced when it's replaced.
- A checkpoint outlasts a lost board, and a lost `.culprit.json`. When the id is lost, for the jobs that
  then have one or are running, another queue's checkpoint of the same name and command would be
  believed too.

### Names, commands and workers
- A name is 1 to 255 bytes, with no slash, no ASCII space or control character, and no dot at the start.
  It needn't be UTF-8, though each byte that isn't counts as four. The report prints a name's own bytes,
  and the log escapes those.
- A command is compared word for word, so `./sim` isn't `sim`, and editing a program changes nothing.
- A job gets no input.
- A job keeps the `PATH` that it was first added with, even if it's retried or added again under
  another, and its program is looked for there. To change that, remove it and add it again. Its other
  variables come from its worker, and so does its `PATH` if it was added with none, or by an earlier
  version.
- An empty `PATH` is kept like any other. A relative folder in one starts from the job's folder.
- No command changes a folder that isn't a queue, unless `add` finds it empty.
- A worker exits with 1 if its queue is deleted, moved or made again, or loses `.culprit.json`.
- A command whose log has stalled waits for it before exiting, with no lock held.
- A log that has been closed, or whose disk is full, loses its lines without a word, and work goes on.
