# Notes

## Open questions
- **What does it mean to keep jobs apart, when a job that passes its solo trial is finished and never
  runs again?** The combination is applied to jobs of the same *kinds*. A job's kind is its name up to
  the first dot, so what is learned from `fluid.1` and `mesh.1` protects `fluid.2` and `mesh.2`.
- **What about a job that takes the whole machine down?** It looks just like a power cut, and those
  never count, so it is retried without end and keeps its place in the queue. The report counts each
  job's reboots, so that the owner can notice it and remove it.
- **Is an exit code other than 0 a failure?** Yes. Many programs report a lack of memory that way.

## Rules that always hold
1. An interruption that only a reboot explains never counts against a job.
2. A job is set aside only after it has failed with no other job running.
3. A waiting solo trial can't be starved by new claims.
4. Finished results are never rerun, and a power cut never leaves half a result.
5. No job runs twice at once, and none is lost: each ends up finished or set aside.
6. A combination that is kept apart isn't started again.
