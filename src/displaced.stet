// Makes room for a job's output, without harming whatever has taken its place.
import file_details
import io
import ./job_log
import ./layout { Area }
import ./names { Name }

// Moves whatever is at AREA/NAME in the queue's folder to displaced/NUMBER/NAME.
pub fn move_aside(top: Path, area: Area, name: Name) {
  claim never uses io.rename
  claim never uses io.remove
  claim never uses io.remove_tree

  number = move_quietly(top, area.confined_entry(top, name), name) else return
  job_log.write(name, "{area.name}/{name} was in the way, so it's now displaced/{number}/{name}")
}

// Returns the number, or none if nothing was there.
pub fn move_quietly(top: Path, from: Path, name: Name) -> Int? {
  found = try file_details.metadata(from, follow: false)
  displaced = layout.displaced_folder(top)
  number = make_numbered_folder(displaced)
  to: Path = "{displaced}/{number}/{name}"

  // Linux only moves a folder to another parent if it's writable.
  is_read_only = found.kind is :folder and found.mode & owner_may_write == 0
  if is_read_only { file_details.chmod(from, found.mode | owner_may_write) }
  io.rename_new(from, to) catch e {
    // A worker that's restarted may try this every few seconds.
    _ = io.remove_folder_if_empty("{displaced}/{number}")
    fail e
  }

  if is_read_only { file_details.chmod(to, found.mode) }
  number
}

const owner_may_write = 0o200

fn make_numbered_folder(parent: Path) -> Int {
  io.make_folders(parent)
  var number = io.list_names(parent).size
  loop {
    number += 1
    file_details.make_folder("{parent}/{number}", 0o777) catch io.Error { reason: :exists, .. } {
      continue
    }

    return number
  }
}
