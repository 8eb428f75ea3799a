// One attempt at a job: where its files are, and what anyone can tell from them.
import io
import json
import unix
import ./board { Experiment }
import ./checkpoints { Slot }
import ./displaced
import ./evidence { Note }
import ./layout { Area, lock_in, note_name, output_in, own_stamp_name }
import ./names { Name }
import ./stamps { kind_at, stamp_name }
import ./trees

pub data Attempt {
  top: Path,
  name: Name,
  queue_id: Text,
  has_unstamped_results: Bool = false,
  accepts_lost_id: Bool = false,  // This only goes for its checkpoint.
}

// The kernel releases a lock when its last holder dies, however that happens. So unlike a heartbeat
// or a process id, this can't mistake a slow worker for a dead one, or a new process for an old
// one.
pub fn Attempt.is_alive(self) -> Bool {
  @try_lock() catch e {
    if e.reason is :busy | :missing { return e.reason is :busy }
    fail e
  }

  false
}

fn Attempt.try_lock(self) {
  _lock = io.lock(@lock_file(), 0s) catch io.Error { reason: :denied | :read_only | :full, .. } {
    return io.open(@lock_file()).lock(0s, shared: true)  // This only has to read the disk.
  }
}

pub fn Attempt.slot(self, experiment: Experiment) -> Slot {
  claim result.name == @name and result.command == [experiment.program] + experiment.arguments

  Slot {
    top: @top,
    name: @name,
    queue_id: @queue_id,
    command: experiment.command(),
    accepts_lost_id: @accepts_lost_id,
  }
}

pub fn Attempt.has_failed(self) -> Bool { @read_note() is some(:failing | :killed | :failed(_)) }

// It tries again each time that the name is taken, since another job may be writing there too.
pub fn Attempt.move_output(self, output: Path, area: Area) {
  io.make_folders(area.confined_folder(@top))
  loop {
    io.rename_new(output, area.confined_entry(@top, @name)) catch io.Error { reason: :exists, .. } {
      displaced.move_aside(@top, area, @name)
      continue
    }

    return
  }
}

pub fn Attempt.sync_output(self) {
  claim if succeeds {
    io.sync_tree(@output()) returned _ or FileControl.sync_filesystem returned :done
  }

  trees.sync(@output())
}

pub fn Attempt.has_begun(self) -> Bool {
  kind_at(@folder()) == :folder
    and kind_at(@lock_file()) == :file
    and io.stat(@lock_file())?.size == 0
}

pub fn Attempt.output(self) -> Path { output_in(@folder()) }

pub fn Attempt.read_note(self) -> Note? {
  saved = io.read(@note_file()) catch io.Error { reason: :missing, .. } { return none }
  json.decode_saved<Note>(saved) catch _ { fail io.error(@note_file(), :invalid) }
}

pub fn Attempt.folder(self) -> Path { Area.running.entry(@top, @name) }
pub fn Attempt.lock_file(self) -> Path { lock_in(@folder()) }
pub fn Attempt.note_file(self) -> Path { "{@folder()}/{note_name}" }
pub fn Attempt.output_stamp(self) -> Path { "{@output()}/{stamp_name}" }
pub fn Attempt.results(self) -> Path { Area.results.entry(@top, @name) }

// This names the attempt's queue and command. It's written as the attempt begins, since the job may
// leave no room on the disk, and it has three uses:
// - While the job runs, `saving.find_slot` learns from it whose checkpoint to save.
// - If the job succeeds, `results.publish` moves it into the output, to mark that as whole.
// - If the job fails, `failed_output.keep` may remove it, as a sign to whoever examines it next.
pub fn Attempt.own_stamp(self) -> Path { "{@folder()}/{own_stamp_name}" }
