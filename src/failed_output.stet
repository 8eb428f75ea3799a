// Keeps the output of a job's latest failure, in failed/NAME.
import io
import ./attempt { Attempt }
import ./clearing
import ./layout { Area, output_parts }
import ./ownership
import ./stamps { kind_at, stamp_name }

pub fn keep(attempt: Attempt) {
  // What's at failed/NAME is only deleted if the queue put it there.
  claim before clearing.throw_away(_, _, _, _) { last ownership.has_stamped_failure returned true }

  // The new output is on the disk before it takes that place.
  claim before Attempt.move_output(_, from, _) {
    io.sync_tree(from) returned _ or FileControl.sync_filesystem returned :done
  }

  if not io.exists(attempt.output()) { return }  // An earlier examiner got this far, and then died.
  attempt.sync_output()
  last_failure = Area.failed.entry(attempt.top, attempt.name)
  if ownership.has_stamped_failure(attempt) {
    mark_deletion_as_begun(attempt)
    clearing.throw_away(attempt, last_failure, output_parts, stamp_name)
  } else if kind_at(last_failure) == :folder and has_deletion_begun(attempt) {
    _ = io.remove_folder_if_empty(last_failure)
  }

  io.save(attempt.output_stamp(), ownership.failure_stamp(attempt).encode())
  attempt.move_output(attempt.output(), :failed)
}

// A crash as the last failure is deleted may leave its folder empty, with no stamp to tell it from
// one of the owner's. A failed attempt has no more use for its own stamp, so removing that is the
// sign that the folder is ours. Unlike a new file, it needs no room on the disk.
fn mark_deletion_as_begun(attempt: Attempt) { io.remove(attempt.own_stamp()) }

fn has_deletion_begun(attempt: Attempt) -> Bool { not io.exists(attempt.own_stamp()) }
