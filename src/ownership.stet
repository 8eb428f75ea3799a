// Decides which output is a job's own, and which only looks like it.
//
// Anyone may write in a queue's areas, so output gets a stamp just before it's moved to one. That's
// a file inside it, which names the queue and the place, and for results, the command that made
// them. Output that has such a stamp is whole, so it's *kept* in running/ until it can be moved.
import io
import ./attempt { Attempt }
import ./board { Experiment }
import ./layout { Area, stderr_in, stdout_in }
import ./stamps { Place, Stamp, kind_at, read_stamp }

pub fn has_results(attempt: Attempt, experiment: Experiment) -> Bool {
  // Results that name a command count for no other, even if the queue has lost its id since.
  claim if succeeds and result {
    last read_stamp(attempt.results()) returned found
      and (found?.command is none or found?.command == [experiment.program] + experiment.arguments)
  }

  // A checkpoint has the shape of results, but counts for none even if it's moved there.
  claim if succeeds and result {
    last read_stamp(attempt.results()) returned found
      and not (found is some(stamp) and stamp.place is :checkpoint(_, _))
  }

  found = read_stamp(attempt.results())
  if found is some(stamp) and stamp.place is :checkpoint(_, _) { return false }
  if found?.command is some(command) and command != experiment.command() { return false }
  is_own(attempt, found, :results(attempt.name))
    or (attempt.has_unstamped_results and seems_published(attempt))
}

// Results from before there were stamps can only be known by their shape. They aren't the queue's
// if the job has been started and its output is still in running/.
pub fn seems_published(attempt: Attempt) -> Bool {
  kind_at(attempt.results()) == :folder
    and kind_at(stdout_in(attempt.results())) == :file
    and kind_at(stderr_in(attempt.results())) == :file
    and not io.exists(stdout_in(attempt.output()))
    and not io.exists(attempt.note_file())
}

// The command that made the kept output, if there is any. The queue's id may have been lost since.
pub fn kept_command(attempt: Attempt) -> List<Text>? {
  if kind_at(attempt.folder()) != :folder { return none }
  found = try read_stamp(attempt.output())
  if found.place == :results(attempt.name) { found.command } else { none }
}

pub fn results_stamp(attempt: Attempt, experiment: Experiment) -> Stamp {
  Stamp { queue_id: attempt.queue_id, place: :results(attempt.name), command: experiment.command() }
}

pub fn failure_stamp(attempt: Attempt) -> Stamp {
  Stamp { queue_id: attempt.queue_id, place: :failed(attempt.name) }
}

pub fn has_stamped_failure(attempt: Attempt) -> Bool {
  found = read_stamp(Area.failed.confined_entry(attempt.top, attempt.name))
  is_own(attempt, found, :failed(attempt.name))
}

fn is_own(attempt: Attempt, found: Stamp?, place: Place) -> Bool {
  found is some(stamp) and stamp.queue_id == attempt.queue_id and stamp.place == place
}
