// Where everything goes in a queue's folder, whose path is called `top`.
//
//   board.json           the board
//   lock                 held to read or change the board. It's empty, and is made first
//   .culprit.json        an identity.Identity
//   running/NAME/lock    held by the worker and by the job's processes
//   running/NAME/note    an evidence.Note
//   running/NAME/stamp   the attempt's own stamp, which says whose it is (see Attempt.own_stamp)
//   running/NAME/pass    a passes.Pass, which lets the job save checkpoints
//   running/NAME/output  the job's output, which is its stdout, stderr and files/
//   running/NAME/draft   the next checkpoint while it's being made, and then the one it replaced
//   results/NAME         the output of the attempt that succeeded
//   failed/NAME          the output of the latest attempt that failed
//   checkpoints/NAME     a copy of the output, as the job last saved it
//   displaced/           whatever else was in one of those places
//   trash/               output that this user isn't allowed to remove
import io
import ./names { Name }

// A folder that may have an entry for each job.
pub type Area = running | results | failed | checkpoints

pub fn Area.folder(self, top: Path) -> Path {
  match self {
    :running => "{top}/running"
    :results => "{top}/results"
    :failed => "{top}/failed"
    :checkpoints => "{top}/checkpoints"
  }
}

pub fn Area.entry(self, top: Path, name: Name) -> Path { "{@folder(top)}/{name}" }

// These are the same places, for moving things in and out of. The area's name goes in as data, so
// the path is denied if the area is a link that leaves the queue, even one that comes back.
pub fn Area.confined_folder(self, top: Path) -> Path { "{top}/{@name}" }
pub fn Area.confined_entry(self, top: Path, name: Name) -> Path { "{@confined_folder(top)}/{name}" }

pub fn board_file(top: Path) -> Path { "{top}/board.json" }
pub fn lock_file(top: Path) -> Path { "{top}/lock" }
pub fn identity_file(top: Path) -> Path { "{top}/.culprit.json" }
pub fn displaced_folder(top: Path) -> Path { "{top}/displaced" }
pub fn trash_folder(top: Path) -> Path { "{top}/trash" }

// These are in an attempt's folder, running/NAME.
pub const lock_name = "lock"
pub const note_name = "note"
pub const own_stamp_name = "stamp"
pub const pass_name = "pass"
pub const output_name = "output"
pub const draft_name = "draft"

// These are in a job's output, wherever that is.
pub const files_name = "files"
pub const output_parts: [Str] = ["stdout", "stderr", files_name]

// These spell their names out, since one that goes in as data can't be a link to another folder.
pub fn lock_in(attempt_folder: Path) -> Path { "{attempt_folder}/lock" }
pub fn output_in(attempt_folder: Path) -> Path { "{attempt_folder}/output" }
pub fn stdout_in(output: Path) -> Path { "{output}/stdout" }
pub fn stderr_in(output: Path) -> Path { "{output}/stderr" }
pub fn files_in(output: Path) -> Path { "{output}/files" }

pub fn draft_folder(top: Path, name: Name) -> Path {
  "{Area.running.entry(top, name)}/{draft_name}"
}

// This doesn't need running/ to be there.
pub fn real_running_folder(top: Path) -> Text { "{io.real_path(top)}/{Area.running.name}" }

// The folder for a running job's files, as the job is told of it.
pub fn real_files_folder(top: Path, name: Name) -> Text {
  "{real_running_folder(top)}/{name}/{output_name}/{files_name}"
}
