// The checkpoint command, which a job's own processes run. Its standard error is the job's, so
// nothing here may log.
import io
import unix
import ./checkpoints { Slot, clear_draft }
import ./identity
import ./layout { Area, draft_folder, own_stamp_name }
import ./names { Name }
import ./passes
import ./stamps { Stamp }
import ./store
import ./trees

pub data NotRunning {}

// A wait for a lock logs that it's waiting, unless it has an end.
const patience = 24h * 365

pub fn save_checkpoint(top: Path, pass: Str) {
  claim if succeeds { Slot.put_draft_in_place returned _ }

  // A job is only asked to make way once its work is saved, and only if a suspect is waiting.
  claim before passes.ask_to_make_way(_, _) {
    Slot.put_draft_in_place returned _
      and last store.look(top, _) returned seen
      and any name, job in seen.board.jobs {
        job.standing is :suspect(_) and not seen.board.claims.has(name)
      }
  }

  name = passes.job_of(pass) else fail NotRunning {}

  // The folder is kept open, since its path may come to lead to a later attempt.
  attempt_folder = io.Folder.open_to_edit(Area.running.entry(top, name)) catch e {
    if e.reason is :missing | :not_folder | :denied { fail NotRunning {} }
    fail e
  }

  check_pass(attempt_folder, pass)
  _turn = attempt_folder.lock(patience)  // Another of the job's processes may be saving.
  slot = find_slot(top, name, attempt_folder)
  replace_checkpoint(slot, attempt_folder, pass) catch e {
    tidy(slot, attempt_folder)        // The job may need the room.
    check_pass(attempt_folder, pass)  // If the attempt has ended, that's the cause.
    fail e
  }

  tidy(slot, attempt_folder)

  // This comes last, so that the stop doesn't cut the command short. The checkpoint is saved even
  // if the board is lost, and the job then runs on until its next one.
  make_way_if_needed(top, attempt_folder, pass) catch _ {}
}

// The board may be lost, but the attempt's own stamp says whose it is.
fn find_slot(top: Path, name: Name, attempt_folder: io.Folder) -> Slot {
  some(Stamp { queue_id, command: some(command), .. }) = stamps.decode(
    attempt_folder.read(own_stamp_name)
  ) else fail attempt_folder.error(own_stamp_name, :invalid)

  // If the id is lost, the next one will list this job, as it does all that are running.
  accepts_lost_id = identity.load(top)?.accepts_lost_id.has(name) else true
  Slot { top, name, queue_id, command, accepts_lost_id }
}

// If every other worker has died, nobody has examined their claims. A look finds those suspects
// too.
fn make_way_if_needed(top: Path, attempt_folder: io.Folder, pass: Str) {
  survey = store.look(top, patience)
  if survey.board.has_waiting_suspect() { passes.ask_to_make_way(attempt_folder, pass) }
}

fn replace_checkpoint(slot: Slot, attempt_folder: io.Folder, pass: Str) {
  // Only a whole copy is put in place, and only once it's on the disk.
  claim before Slot.put_draft_in_place(placed) {
    placed == slot
      and Slot.make_draft(slot, _) returned _
      and after Slot.make_draft(_, _) returned _ {
        io.sync_tree(draft_folder(slot.top, slot.name)) returned _
          or FileControl.sync_filesystem returned :done
      }
  }

  // The pass is checked after the queue has been locked.
  claim before Slot.put_draft_in_place(_) {
    store.lock(slot.top, _) returned _
      and after store.lock(_, _) returned _ { passes.is_valid(_, pass) returned true }
  }

  slot.make_draft(attempt_folder)
  trees.sync(draft_folder(slot.top, slot.name))

  // If the attempt has ended, its output may have been cleared away during the copy. Nothing is
  // cleared while the queue is locked.
  _lock = store.lock(slot.top, patience)
  check_pass(attempt_folder, pass)
  slot.put_draft_in_place()
}

fn check_pass(attempt_folder: io.Folder, pass: Str) {
  if not passes.is_valid(attempt_folder, pass) { fail NotRunning {} }
}

// This has no bearing on what was saved. What it leaves goes at the next save, or with the attempt.
fn tidy(slot: Slot, attempt_folder: io.Folder) {
  clear_draft(slot.top, slot.name, attempt_folder) catch _ {}
}
