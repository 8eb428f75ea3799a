// Deletes what an attempt has left, and nothing of the owner's.
import file_trees
import io
import ./attempt { Attempt }
import ./board { Experiment }
import ./checkpoints
import ./job_log
import ./layout { lock_name, note_name, output_name, pass_name, own_stamp_name }
import ./ownership

pub fn discard(attempt: Attempt) {
  // A running job's output is never thrown away, whatever the board says.
  claim before throw_away(_, _, _, _) { last Attempt.is_alive returned false }

  // Nor is output that's kept.
  claim before throw_away(_, _, _, _) { last ownership.kept_command(attempt) returned none }

  if attempt.has_begun() {
    if not attempt.is_alive() and ownership.kept_command(attempt) is none {
      clear_draft(attempt)
      parts: [Str] = [note_name, own_stamp_name, pass_name, output_name]
      throw_away(attempt, attempt.folder(), parts, lock_name)
    }
  } else {
    // A crash may have come just before or after the lock.
    _ = io.remove_folder_if_empty(attempt.folder())
  }
}

// One that can't be removed is displaced with the folder, when the job next needs that.
fn clear_draft(attempt: Attempt) {
  {
    folder = io.Folder.open_to_edit(attempt.folder())
    checkpoints.clear_draft(attempt.top, attempt.name, folder)
  } catch e {
    if e.reason is not :denied { fail e }
  }
}

// The stamp goes first, so that a crash can't leave it on a part of the output.
pub fn discard_kept_output(attempt: Attempt, experiment: Experiment) {
  if ownership.kept_command(attempt) != experiment.command() { return }
  io.remove(attempt.output_stamp())
  discard(attempt)
}

// Removes the parts that the queue put in a folder, and the folder too if nothing else is there.
// The mark that shows whose they are goes last, so that this can be resumed after a crash.
pub fn throw_away(attempt: Attempt, folder: Path, parts: [Str], mark: Str) {
  {
    for entry in io.list_names(folder) {
      if parts.has(entry) or file_trees.is_unfinished(entry) { io.remove_tree("{folder}/{entry}") }
    }
  } catch io.Error { reason: :denied, .. } {
    // A job may leave a read-only folder behind, and that mustn't bring the whole queue to a halt.
    trash = layout.trash_folder(attempt.top)
    io.make_folders(trash)
    io.rename_new(folder, "{trash}/{Random.below(Int.max_value())}")
    job_log.write(attempt.name, "some old output couldn't be removed, so it's in trash/")
    return
  }

  io.remove("{folder}/{mark}", durable: false)
  _ = io.remove_folder_if_empty(folder)
}
