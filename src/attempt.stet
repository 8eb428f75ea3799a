// The files of one attempt at a job, in a queue's folder.
import io
import json
import tasks
import unix
import ./board { Experiment }
import ./checkpoints { Slot }
import ./clearing
import ./displaced
import ./evidence { Evidence, Note }
import ./job_log
import ./layout { Area, files_in, lock_in, note_name, output_in, output_name, unused_stamp_name }
import ./names { Name }
import ./ownership
import ./passes { Pass }
import ./stamps { kind_at, read_stamp, stamp_name }
import ./trees

pub data Attempt {
  top: Path,
  name: Name,
  queue_id: Text,
  has_unstamped_results: Bool = false,
  accepts_lost_id: Bool = false,  // This only goes for its checkpoint.
}

// A worker's hold on its attempt, whose lock keeps the claim alive. The note is only changed
// through the open folder, since the path may come to lead nowhere, or to a later attempt.
pub type Hold {
  pub readonly attempt: Attempt,
  pub readonly lock: io.File,
  pub readonly has_kept_output: Bool,
  folder: io.Folder,
}

// Clears away any earlier attempt, unless that has this command's kept output.
pub fn Attempt.begin(self, experiment: Experiment) -> Hold {
  claim if succeeds { result.attempt == self }
  claim if succeeds {
    any ownership.kept_command(looked_at) returned kept {
      looked_at == self
        and result.has_kept_output == (kept == [experiment.program] + experiment.arguments)
    }
  }

  @prepare_for_results()
  has_kept_output = ownership.kept_command(self) == experiment.command()
  if not has_kept_output {
    clearing.discard(self)
    displaced.move_aside(@top, :running, @name)
    io.make_folders(@folder())
  }

  lock = io.open_to_write(@lock_file())  // This comes first, since it marks the folder as ours.
  lock.lock(0s)
  if not has_kept_output {
    io.make_folders(@files())

    // The job may leave no room on the disk for this.
    io.save(@unused_stamp(), ownership.results_stamp(self, experiment).encode())
  }

  Hold { attempt: self, lock, has_kept_output, folder: io.Folder.open_to_edit(@folder()) }
}

// No work should be done if its results will have nowhere to go.
fn Attempt.prepare_for_results(self) {
  results = Area.results.folder(@top)
  io.make_folders(results)
  if not io.is_within(results, @top) { fail io.error(results, :link) }
}

// The kernel releases a lock when its last holder dies, however that happens. So unlike a heartbeat
// or a process id, this can't mistake a slow worker for a dead one, or a new process for an old
// one.
pub fn Attempt.is_alive(self) -> Bool {
  @try_lock() catch e {
    if e.reason is :busy | :missing { return e.reason is :busy }
    fail e
  }

  false
}

fn Attempt.try_lock(self) {
  _lock = io.lock(@lock_file(), 0s) catch io.Error { reason: :denied | :read_only | :full, .. } {
    return io.open(@lock_file()).lock(0s, shared: true)  // This only has to read the disk.
  }
}

pub fn Attempt.slot(self, experiment: Experiment) -> Slot {
  claim result.name == @name and result.command == [experiment.program] + experiment.arguments

  Slot {
    top: @top,
    name: @name,
    queue_id: @queue_id,
    command: experiment.command(),
    accepts_lost_id: @accepts_lost_id,
  }
}

// Returns the checkpoint's number, or 0 if there's none.
pub fn Hold.restore_checkpoint(self, experiment: Experiment) -> Size {
  claim if succeeds {
    Slot.number(@attempt.slot(experiment)) returned result
      and (result == 0 or Slot.restore(@attempt.slot(experiment), result, _) returned _)
  }

  slot = @attempt.slot(experiment)
  number = slot.number()
  if number == 0 { return 0 }
  slot.restore(number, @folder.subfolder(output_name)) catch e {
    if e.reason is not :canceled {
      job_log.write(slot.name, "checkpoint {number} can't be restored")
    }

    fail e
  }

  number
}

pub fn Hold.issue_pass(self) -> Pass { passes.issue(@folder, @attempt.name) }

pub fn Hold.write_note(self, note: Note) { @folder.save(note_name, json.encode(note)) }

// From here on the overrun counts even after a power cut, so its output has to last too.
pub fn Hold.write_overrun(self) {
  @write_note(:failed(:overran))
  if io.exists(@attempt.output()) { @attempt.sync_output() }
}

// This needs no room on the disk, so it works when nothing else can be saved.
pub fn Hold.remove_note(self) {
  @folder.remove(note_name) catch e {
    // A note that outlasted the lock would have the job blamed for the disk's error.
    if @may_have_note() {
      job_log.write(@attempt.name, "waiting for the disk to take a change")
    }

    while @may_have_note() and tasks.sleep(250ms) is :woke {
      @folder.remove(note_name) catch _ {}
    }

    fail e
  }
}

fn Hold.may_have_note(self) -> Bool {
  @folder.exists(note_name) catch _ { true }
}

pub fn Attempt.evidence(self, experiment: Experiment) -> Evidence {
  claim if succeeds {
    ownership.has_results(self, experiment) returned result.has_results
  }

  Evidence { has_results: ownership.has_results(self, experiment), note: @read_note() }
}

pub fn Attempt.has_failed(self) -> Bool { @read_note() is some(:failing | :killed | :failed(_)) }

// Once the output has its stamp, the job won't be run again. The move is what makes it finished.
pub fn Hold.publish_results(self) {
  claim before io.rename_new(_, _) {
    io.sync_tree(@attempt.output()) returned _ or FileControl.sync_filesystem returned :done
  }

  claim before Attempt.move_output(_, from, _) {
    from == @attempt.output() and io.rename_new(_, @attempt.output_stamp()) returned _
  }

  claim never uses io.rename_new except [Attempt.stamp_as_whole, Attempt.move_output]

  // If the attempt's folder was deleted, what's there now is a later attempt's unfinished output.
  lock_file = @attempt.lock_file()
  if not (io.stat(lock_file) is some(found) and found.is_same_file(@lock.stat())) {
    fail io.error(lock_file, :changed)
  }

  io.remove(@attempt.output_stamp(), durable: false)  // The job may have copied other results.
  @attempt.sync_output()
  @attempt.stamp_as_whole()
  @attempt.move_output(@attempt.output(), :results)
}

fn Attempt.stamp_as_whole(self) { io.rename_new(@unused_stamp(), @output_stamp()) }

pub fn Hold.publish_kept_output(self, experiment: Experiment) {
  claim before Attempt.move_output(_, from, _) {
    io.sync_tree(from) returned _ or FileControl.sync_filesystem returned :done
  }

  // The queue may have a new id, and the last worker may have died before it synced the stamp.
  stamp = ownership.results_stamp(@attempt, experiment)
  if read_stamp(@attempt.output()) != stamp { io.save(@attempt.output_stamp(), stamp.encode()) }
  @attempt.sync_output()
  @attempt.move_output(@attempt.output(), :results)
}

// It tries again each time that the name is taken, since another job may be writing there too.
pub fn Attempt.move_output(self, output: Path, area: Area) {
  io.make_folders(area.confined_folder(@top))
  loop {
    io.rename_new(output, area.confined_entry(@top, @name)) catch io.Error { reason: :exists, .. } {
      displaced.move_aside(@top, area, @name)
      continue
    }

    return
  }
}

pub fn Attempt.sync_output(self) {
  claim if succeeds {
    io.sync_tree(@output()) returned _ or FileControl.sync_filesystem returned :done
  }

  trees.sync(@output())
}

// A worker may have died between publishing its results and syncing their name.
pub fn Attempt.sync_results(self) {
  claim if succeeds { io.sync_parent(@results()) returned _ }

  io.sync_parent(@results())
}

pub fn Attempt.has_begun(self) -> Bool {
  kind_at(@folder()) == :folder
    and kind_at(@lock_file()) == :file
    and io.stat(@lock_file())?.size == 0
}

pub fn Attempt.output(self) -> Path { output_in(@folder()) }

// The job may do as it likes with this folder, even remove it, so it isn't the one that's renamed.
fn Attempt.files(self) -> Path { files_in(@output()) }

fn Attempt.read_note(self) -> Note? {
  saved = io.read(@note_file()) catch io.Error { reason: :missing, .. } { return none }
  json.decode_saved<Note>(saved) catch _ { fail io.error(@note_file(), :invalid) }
}

pub fn Attempt.folder(self) -> Path { Area.running.entry(@top, @name) }
fn Attempt.lock_file(self) -> Path { lock_in(@folder()) }
pub fn Attempt.note_file(self) -> Path { "{@folder()}/{note_name}" }
pub fn Attempt.unused_stamp(self) -> Path { "{@folder()}/{unused_stamp_name}" }
pub fn Attempt.output_stamp(self) -> Path { "{@output()}/{stamp_name}" }
pub fn Attempt.results(self) -> Path { Area.results.entry(@top, @name) }
