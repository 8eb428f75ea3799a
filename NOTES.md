# Notes

## Open questions
None.

## Rules that always hold
1. An interruption that only a reboot explains never counts against a job, even one that may have
   caused the reboot.
2. A job is set aside only after it has failed with no other job running.
3. A waiting solo trial can't be starved by new claims.
4. Finished results are never rerun, and a power cut never leaves half a result.
5. No job runs twice at once, and none is lost: each ends up finished or set aside.
6. A combination that is kept apart isn't started again.
7. A job is called finished only if it exited with 0 and its results were saved whole.
8. The queue never deletes or overwrites a file of the owner's, apart from the output of a job's own
   attempts.
9. No job is called finished on results that are known to be another command's.
10. A job whose whole output was kept is never run again, unless the owner removes it.
11. Wherever a power cut or a kill falls, a job carries on from one whole checkpoint of its own, no
    older than the last that it was told was saved, unless the owner has dropped that.
12. A checkpoint never makes a job finished, and making way for a solo trial never counts against one.
13. An attempt that's stopped for its limit never makes its job finished.
14. No job is stopped for its limit before that attempt has had all of it.
15. No job is called finished until all that it started has ended by itself, or has had its 60 seconds.
16. No job loses work, outruns its limit or is blamed because a log isn't being read.
17. Nothing that's done with a job that was set aside turns an earlier failure beside it into a
    combination.

## Other rules
- Combinations are kept apart by kind, so what is learned from `fluid.1` and `mesh.1` protects
  `fluid.2` and `mesh.2`.
- Any exit code other than 0 is a failure.
- A job that takes the whole machine down is retried without end, and keeps its place in the queue.
  The report counts each job's reboots, so that the owner can notice it and remove it.
- Jobs start in the order that they were added. One that would complete a combination is passed over.
- A job that fails with no company still gets a solo trial, unless it ran past its time limit.
- A job's company is the jobs that were running when the latest job started, even if some have ended.
- A combination counts kinds, so keeping three `big` jobs apart still lets two run together. One
  failure is enough to make a combination, even if the job was only flaky.
- Which of two checkpoints is later goes by their numbers, as the board has them when each attempt is
  claimed. An attempt that an earlier version ran counts as starting from none.
- SIGTERM, SIGINT or SIGHUP stops a worker. Its job gets SIGTERM, and SIGKILL 10 seconds later.
- A shutdown may reach a job first. So a failure doesn't count if the worker is stopped or the machine
  goes down in the next 2 seconds, and nor does an exit with 0 if that happens in the next 0.1.
- A death by SIGKILL is the exception. If the worker is stopped or killed in those 2 seconds, the job
  "was killed by SIGKILL" all the same, unless the machine reboots before the claim is examined.
- A stop comes first if the worker hears of it before the last of the job's processes has gone, and
  before it has begun to stop the job for its limit.
- A job's output is whole once it has been synced and stamped, just after its exit with 0. If it's cut
  off before that, or the sync fails, it reruns.
- A job whose output is kept is reported as waiting, or as waiting for its solo trial, and keeps its
  place. So each worker that reaches it exits with 1 until the way is clear.
- Killing a worker with SIGKILL counts against its job, since that's what a memory shortage does.
- A command that's missing or can't be run is a failure of the job, even if that's only because its
  program is still being written. If the start fails for a shortage or a disk error, the job is given
  back, and its worker pauses for 5 seconds.
- A disk error ends a worker with exit code 1, and doesn't count against a job that hadn't failed. The
  worker first waits for as long as the disk takes to let it show that.
- A report that can't save what it found doesn't count as examining a claim, so a reboot can still
  excuse a worker's death or a SIGKILL that it showed.
- A job that has no time limit, and saves no more checkpoints, holds up a solo trial and everything
  behind it.
- An overrun is written down as the job gets its SIGTERM. From then on it counts, even if the worker is
  stopped or killed, or the power fails, and nothing new starts until the job has gone.
- A limit runs on while a job is paused, but not while the machine is suspended or a checkpoint is being
  restored. A worker that's paused can't stop its job, and believes an exit that came meanwhile.
- A limit may be of any size, and may start with zeros. If `--limit` is given twice, the last counts.
- A job that's added again is compared with the limit that it has now, which `retry` may have replaced.
- A log that has been closed, or whose disk is full, loses its lines without a word, and work goes on.
- A job gets no input.
- While a job's leftovers run, how its command ended isn't known. So a stop or a power cut then excuses
  a failure, even a death by SIGKILL, and loses a success. Leftovers that die in a stop aren't logged.
- An empty `PATH` is kept like any other. A relative folder in one starts from the job's folder.
- The output of an interrupted attempt is thrown away, apart from its checkpoint. Any that can't be
  removed goes in `trash/`, with whatever else was in its folder.
- A failure's output replaces that of the job's last failure. If an earlier version saved that, or
  `.culprit.json` has been lost since, it lacks the queue's stamp, so it's displaced and not deleted.
- A command is compared word for word, so `./sim` isn't `sim`, and editing a program changes nothing.
- A worker exits with 1 if its queue is deleted, moved or made again, or loses `.culprit.json`.
- A name is 1 to 255 bytes, with no slash, no ASCII space or control character, and no dot at the start.
  It needn't be UTF-8, though each byte that isn't counts as four. The report prints a name's own bytes,
  and the log escapes those.
- An attempt has ended, as far as `checkpoint` goes, once its worker has died or seen the job end. It
  needs no claim, so a job can go on saving while the board is lost.
- Two `checkpoint` commands of one job take turns, and each gets a number.
- A `checkpoint` that's under way gets the job's SIGTERM too, and ends. One that's cut short, or meets a
  disk error at its very end, may have been saved without the job being told.
- A checkpoint can't be saved if the job has removed `$CULPRIT_OUT`, or left a file there that it can't read.
- A checkpoint keeps hard links within the output, and owners where the user may set them. Where it may
  not, a file loses its set-user-ID and set-group-ID bits. Extended attributes aren't kept.
- A checkpoint's number is one more than that of the one it replaces, so deleting one by hand starts the
  numbers again.
- A job makes way for a suspect whose claim nobody has examined yet, but not for a failure that's still
  in its 2 seconds of doubt. If the board can't be read, the job runs on until its next checkpoint.
- `retry` and `remove` delete the checkpoint before they save the board. If one is cut short, the job
  may be where it was, without its checkpoint. A crash as one is deleted may leave its empty folder.
- A file of the owner's beside a checkpoint's `files`, `stdout` and `stderr` stays when the checkpoint
  is deleted, and is displaced when it's replaced.
- A checkpoint outlasts a lost `.culprit.json`. For the jobs that then have one or are running, another
  queue's checkpoint of the same name and command would be believed too.
