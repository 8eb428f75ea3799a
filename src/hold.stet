// What the worker that's running an attempt does with its lock and its note.
import io
import json
import tasks
import ./attempt { Attempt }
import ./board { Experiment }
import ./checkpoints { Slot }
import ./clearing
import ./displaced
import ./evidence { Note }
import ./job_log
import ./layout { Area, files_in, note_name, output_name }
import ./ownership
import ./passes { Pass }

// A worker's hold on its attempt, whose lock keeps the claim alive. The note is only changed
// through the open folder, since the path may come to lead nowhere, or to a later attempt.
pub type Hold {
  pub readonly attempt: Attempt,
  pub readonly lock: io.File,
  pub readonly has_kept_output: Bool,
  folder: io.Folder,
}

// Clears away any earlier attempt, unless that has this command's kept output.
pub fn Hold.begin(attempt: Attempt, experiment: Experiment) -> Hold {
  claim if succeeds { result.attempt == attempt }
  claim if succeeds {
    any ownership.kept_command(looked_at) returned kept {
      looked_at == attempt
        and result.has_kept_output == (kept == [experiment.program] + experiment.arguments)
    }
  }

  prepare_for_results(attempt)
  has_kept_output = ownership.kept_command(attempt) == experiment.command()
  if not has_kept_output {
    clearing.discard(attempt)
    displaced.move_aside(attempt.top, :running, attempt.name)
    io.make_folders(attempt.folder())
  }

  // This comes first, since it marks the folder as ours.
  lock = io.open_to_write(attempt.lock_file())
  lock.lock(0s)
  if not has_kept_output {
    // The job may do as it likes with this, even remove it, so it isn't the folder that's renamed.
    io.make_folders(files_in(attempt.output()))
    io.save(attempt.own_stamp(), ownership.results_stamp(attempt, experiment).encode())
  }

  Hold { attempt, lock, has_kept_output, folder: io.Folder.open_to_edit(attempt.folder()) }
}

// No work should be done if its results will have nowhere to go.
fn prepare_for_results(attempt: Attempt) {
  results = Area.results.folder(attempt.top)
  io.make_folders(results)
  if not io.is_within(results, attempt.top) { fail io.error(results, :link) }
}

// Returns the checkpoint's number, or 0 if there's none.
pub fn Hold.restore_checkpoint(self, experiment: Experiment) -> Size {
  claim if succeeds {
    Slot.number(@attempt.slot(experiment)) returned result
      and (result == 0 or Slot.restore(@attempt.slot(experiment), result, _) returned _)
  }

  slot = @attempt.slot(experiment)
  number = slot.number()
  if number == 0 { return 0 }
  slot.restore(number, @folder.subfolder(output_name)) catch e {
    if e.reason is not :canceled {
      job_log.write(slot.name, "checkpoint {number} can't be restored")
    }

    fail e
  }

  number
}

pub fn Hold.issue_pass(self) -> Pass { passes.issue(@folder, @attempt.name) }

pub fn Hold.write_note(self, note: Note) { @folder.save(note_name, json.encode(note)) }

// From here on the overrun counts even after a power cut, so its output has to last too.
pub fn Hold.write_overrun(self) {
  @write_note(:failed(:overran))
  if io.exists(@attempt.output()) { @attempt.sync_output() }
}

// This needs no room on the disk, so it works when nothing else can be saved.
pub fn Hold.remove_note(self) {
  @folder.remove(note_name) catch e {
    // A note that outlasted the lock would have the job blamed for the disk's error.
    if @may_have_note() {
      job_log.write(@attempt.name, "waiting for the disk to take a change")
    }

    while @may_have_note() and tasks.sleep(250ms) is :woke {
      @folder.remove(note_name) catch _ {}
    }

    fail e
  }
}

fn Hold.may_have_note(self) -> Bool {
  @folder.exists(note_name) catch _ { true }
}

// If the attempt's folder was deleted, what's there now is a later attempt's unfinished output.
pub fn Hold.check_not_replaced(self) {
  lock_file = @attempt.lock_file()
  if not (io.stat(lock_file) is some(found) and found.is_same_file(@lock.stat())) {
    fail io.error(lock_file, :changed)
  }
}
