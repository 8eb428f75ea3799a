// A worker, which runs one job at a time until none is left.
import io
import tasks
import ./attempt { Attempt }
import ./board { Board, Experiment }
import ./launch
import ./report
import ./store { Store }

// How often an idle worker looks for a job, or for a claim that has been abandoned.
const poll_interval = 500ms

type Assignment { attempt: Attempt, experiment: Experiment, is_solo: Bool, lock: io.File }
type Turn = run(Assignment) | wait | all_done

pub fn work(store: Store) {
  loop {
    match take store.change((edit board) => take_turn(store, edit board)) {
      :run(assignment) => run(assignment)
      :wait => { _ = tasks.sleep(poll_interval) }
      :all_done => return
    }
  }
}

// A worker stays while others are busy, in case one of them dies.
fn take_turn(store: Store, edit board: Board) -> Turn {
  if not board.has_pending_jobs() { return :all_done }
  name = board.claim_next(store.boot) else return :wait
  attempt = store.attempt(name)
  job = board.jobs[name]

  // The lock is taken before the claim is saved, so nobody can find the claim unlocked too soon.
  lock = attempt.begin()
  :run(Assignment { attempt, experiment: job.experiment, is_solo: job.is_suspect(), lock })
}

// This leaves evidence and drops the lock. The claim is then settled as an abandoned one would be,
// by whoever next reads the board.
fn run(take assignment: Assignment) {
  attempt = assignment.attempt
  if attempt.has_results() { return }  // The results can outlast the board.
  report.log(attempt.name, if assignment.is_solo { "starting its solo trial" } else { "starting" })
  outcome = launch.run(assignment.experiment, attempt, assignment.lock)
  match outcome {
    :succeeded => {
      attempt.remove_note()
      attempt.publish_results()
    }
    :failed(failure) => attempt.write_note(:failed(failure))
  }
}
