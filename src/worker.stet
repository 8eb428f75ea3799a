// A worker, which runs one job at a time until none is left.
import io
import tasks
import ./board { Board, Experiment, Failure }
import ./checkpoints { Slot }
import ./evidence { sigkill }
import ./hold { Hold }
import ./job_log
import ./launch
import ./ownership
import ./results
import ./store { Store }

// How often an idle worker looks for a job, or for a claim that has been abandoned.
const poll_interval = 500ms

const pause_after_refusal = 5s

// A shutdown signals every process, and may reach a job before its worker. So a worker waits this
// long before it believes how its job ended. Nearly every job succeeds, so that wait is kept short.
const doubt_after_failure = 2s
const doubt_after_success = 100ms

type Assignment { hold: Hold, experiment: Experiment, is_solo: Bool }
type Turn = run(Assignment) | wait | all_done

// Canceling the task gives its job back.
pub fn work(store: Store) {
  while not tasks.is_canceled() {
    match take store.change((edit board) => take_turn(store, edit board)) {
      :run(assignment) => run(assignment)
      :wait => { _ = tasks.sleep(poll_interval) }
      :all_done => return
    }
  }
}

// A worker stays while others are busy, in case one of them dies.
fn take_turn(store: Store, edit board: Board) -> Turn {
  // Nothing is claimed beside a job that the board has lost track of, not even a solo trial.
  claim before Board.claim_next(_, boot) {
    boot == store.boot
      and last Store.unclaimed_jobs(_, seen) returned found
      and found.is_empty()
      and identical(seen, old board)
  }

  // A worker only runs the job that it has just claimed, and holds that job's lock.
  claim if succeeds and result is :run(assignment) {
    name = assignment.hold.attempt.name
    not (old board).claims.has(name)
      and board.claims.has(name)
      and assignment.experiment == board.jobs[name].experiment
      and assignment.is_solo == (board.jobs[name].standing is :suspect(_))
      and Hold.begin(store.attempt(name), assignment.experiment) returned _
  }

  // The board knows which checkpoint the job has as it's given out.
  claim if succeeds and result is :run(assignment) {
    attempt = assignment.hold.attempt
    recorded = board.jobs[attempt.name].started_from
    Slot.number(attempt.slot(assignment.experiment)) returned recorded
  }

  // A job whose output was kept isn't run again, and no other job has that output moved for it.
  claim if succeeds and result is :run(_) {
    every Hold.begin(_, _) returned begun { not begun.has_kept_output }
  }

  claim before results.publish_kept_output(published, experiment) {
    published.has_kept_output
      and (old board).jobs.get(published.attempt.name)?.experiment == experiment
      and Hold.begin(published.attempt, experiment) returned _
  }

  // It only leaves when every job has finished or been set aside.
  claim if succeeds {
    (result is :all_done)
      == every _, job in board.jobs { job.standing is :finished | :set_aside(_) }
  }

  if not board.has_pending_jobs() { return :all_done }

  // This spares an idle worker the searches below.
  if board.next_job() is none { return :wait }

  // A job that started now would be recorded as the company of one that has already died.
  if board.claims.any((name, _) => store.attempt(name).has_failed()) { return :wait }

  // The board can't keep a job from running twice, or beside a solo trial, if it has lost its
  // claim.
  if not store.unclaimed_jobs(board).is_empty() { return :wait }

  name = board.claim_next(store.boot) else return :wait
  job = board.jobs[name]

  // The lock is taken before the claim is saved, so nobody can find the claim unlocked too soon.
  hold = Hold.begin(store.attempt(name), job.experiment)

  // If this fails, the claim isn't saved. Either way, no job that starts later has it for company.
  if hold.has_kept_output {
    results.publish_kept_output(hold, job.experiment)
    return :wait
  }

  board.record_start(name, hold.attempt.slot(job.experiment).number())
  :run(Assignment { hold, experiment: job.experiment, is_solo: job.is_suspect() })
}

// This leaves evidence and drops the lock. The claim is then settled as an abandoned one would be,
// by whoever next reads the board.
fn run(take assignment: Assignment) {
  claim before launch.run(experiment, started, _, _) {
    last ownership.has_results(started.attempt, experiment) returned false
  }

  // A job is told the number of the checkpoint that was restored for it, and a trial runs as one.
  claim before launch.run(experiment, started, checkpoint, is_solo) {
    last Hold.restore_checkpoint(started, experiment) returned checkpoint
      and is_solo == assignment.is_solo
  }

  // Without a note, a job can't be blamed for a restore that fails or is cut short.
  claim before Hold.restore_checkpoint(_, _) { Hold.write_note never called }
  claim if Hold.restore_checkpoint failed _ { Hold.write_note never called }

  // A checkpoint is kept until there are results in its place.
  claim before Slot.discard(slot) {
    slot.name == assignment.hold.attempt.name and results.publish(assignment.hold) returned _
  }

  // A job that was stopped for a shutdown or to make way is neither blamed nor called finished.
  claim after launch.run(_, _, _, _) returned :stopped {
    Hold.write_note never called and results.publish never called
  }

  // Nor is one that overran called finished, and its failure is never taken back.
  claim after launch.run(_, _, _, _) returned :overran {
    results.publish never called and Hold.remove_note never called
  }

  // Only a job that exited with 0 has its output saved as results.
  claim before results.publish(published) {
    last launch.run(assignment.experiment, published, _, _) returned :succeeded
      and last is_stopped_within returned false
      and Hold.remove_note(published) returned _
  }

  // A failure is only written down as it was seen, and once a shutdown has been ruled out.
  // No shutdown explains an overrun.
  claim before Hold.write_note(blamed, note) {
    if note is :failed(:overran) {
      launch.has_had_all_of(assignment.experiment.limit)
    } else if note is :failed(failure) {
      last launch.run(_, blamed, _, _) returned :failed(failure)
        and last is_stopped_within returned false
    }
  }

  // A death by SIGKILL is noted exactly when one was seen, and no stop takes that back.
  claim before Hold.write_note(blamed, note) {
    if note is :killed {
      last launch.run(_, blamed, _, _) returned :failed(:killed(9))
    }
  }

  claim if succeeds {
    after launch.run(_, ran, _, _) returned :failed(:killed(9)) {
      Hold.write_note(ran, :killed) returned _ and Hold.remove_note never called
    }
  }

  // Unless the worker is stopped, every success is saved and every failure is written down.
  claim if succeeds and not is_stopped_within returned true {
    after launch.run(_, ran, _, _) returned outcome {
      match outcome {
        :succeeded => results.publish(ran) returned _
        :failed(failure) => Hold.write_note(ran, :failed(failure)) returned _
        :overran => Hold.write_note(ran, :failed(:overran)) returned _
        :stopped | :refused(_) => true
      }
    }
  }

  hold = assignment.hold
  attempt = hold.attempt

  // The results can outlast the board.
  if ownership.has_results(attempt, assignment.experiment) { return }

  // The queue isn't locked for this, and there's no note yet that could get the job blamed.
  checkpoint = hold.restore_checkpoint(assignment.experiment)
  job_log.write_start(attempt.name, assignment.is_solo, checkpoint)
  match launch.run(assignment.experiment, hold, checkpoint, assignment.is_solo) {
    :succeeded => record_success(hold, assignment.experiment)
    :failed(failure) => record_failure(hold, failure)
    :overran => tasks.uncanceled(forever, () => hold.write_overrun())
    :stopped => {}
    :refused(reason) => {
      as_cleanup(() => hold.remove_note())
      job_log.write(attempt.name, "the machine can't start it now ({reason})")
      _ = tasks.sleep(pause_after_refusal)
    }
  }
}

// A job that's told to stop may exit with 0, and leave half a result.
fn record_success(hold: Hold, experiment: Experiment) {
  tasks.uncanceled(forever, () => hold.remove_note())
  if is_stopped_within(doubt_after_success) { return }
  tasks.uncanceled(forever, () => results.publish(hold))

  // Whoever ends the claim deletes what this doesn't, but keeps the queue locked meanwhile.
  hold.attempt.slot(experiment).discard() catch _ {}
}

fn record_failure(hold: Hold, failure: Failure) {
  // A shutdown starts with SIGTERM. A stop that follows SIGKILL is more likely to be its effect.
  is_killed = failure == sigkill
  tasks.uncanceled(forever, () => hold.write_note(if is_killed { :killed } else { :failing }))
  is_shutdown = is_stopped_within(doubt_after_failure)
  if is_shutdown and is_killed { return }
  tasks.uncanceled(forever, () => {
    if is_shutdown { return hold.remove_note() }

    // From here on the failure counts even after a power cut, so its output has to last too.
    if io.exists(hold.attempt.output()) { hold.attempt.sync_output() }
    hold.write_note(:failed(failure))
  })
}

fn is_stopped_within(time: Duration) -> Bool { tasks.sleep(time) is not :woke }
