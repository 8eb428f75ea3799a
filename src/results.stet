// Publishes the output of an attempt that succeeded, as results/NAME.
import io
import unix
import ./attempt { Attempt }
import ./board { Experiment }
import ./hold { Hold }
import ./ownership
import ./stamps { read_stamp }

// Once the output has its stamp, the job won't be run again. The move is what makes it finished.
pub fn publish(hold: Hold) {
  claim before io.rename_new(_, _) {
    io.sync_tree(hold.attempt.output()) returned _ or FileControl.sync_filesystem returned :done
  }

  claim before Attempt.move_output(_, from, _) {
    from == hold.attempt.output() and io.rename_new(_, hold.attempt.output_stamp()) returned _
  }

  claim never uses io.rename_new except [stamp_as_whole, Attempt.move_output]

  hold.check_not_replaced()
  attempt = hold.attempt
  io.remove(attempt.output_stamp(), durable: false)  // The job may have copied other results.
  attempt.sync_output()
  stamp_as_whole(attempt)
  attempt.move_output(attempt.output(), :results)
}

fn stamp_as_whole(attempt: Attempt) { io.rename_new(attempt.own_stamp(), attempt.output_stamp()) }

pub fn publish_kept_output(hold: Hold, experiment: Experiment) {
  claim before Attempt.move_output(_, from, _) {
    io.sync_tree(from) returned _ or FileControl.sync_filesystem returned :done
  }

  attempt = hold.attempt

  // The queue may have a new id, and the last worker may have died before it synced the stamp.
  stamp = ownership.results_stamp(attempt, experiment)
  if read_stamp(attempt.output()) != stamp { io.save(attempt.output_stamp(), stamp.encode()) }
  attempt.sync_output()
  attempt.move_output(attempt.output(), :results)
}

// A worker may have died between publishing its results and syncing their name.
pub fn sync(attempt: Attempt) {
  claim if succeeds { io.sync_parent(attempt.results()) returned _ }

  io.sync_parent(attempt.results())
}
