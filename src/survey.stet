// What a queue looks like at one moment, which is all that a report needs.
import ./board { Board }
import ./names { Name }

pub data Survey {
  board: Board,
  unclaimed: List<Name> = [],  // These jobs are running, though the board doesn't know that.
  checkpoints: Map<Name, Size> = Map(),  // This has the number of each job's checkpoint, if any.
}
