// A queue's folder, and the one way to change the board that's saved in it.
import file_details
import io
import json
import uuid
import ./attempt { Attempt }
import ./board { Board, Claim, Ending, Experiment }
import ./boot
import ./checkpoints { Slot }
import ./clearing
import ./evidence { Evidence }
import ./failed_output
import ./identity { Identity }
import ./job_log
import ./layout { Area, board_file, lock_file, real_running_folder }
import ./names { Name }
import ./ownership
import ./processes
import ./results
import ./survey { Survey }

pub type Store { top: Path, identity: Identity, pub readonly boot: Text }

pub type OpenError = no_queue | occupied | replaced | damaged(Text)

pub fn Store.create(top: Path) -> Store {
  io.make_folders(top)

  // The listing comes first, since another add may be making the queue right now.
  if not io.list_names(top).is_empty() and not is_queue(top) { fail OpenError.occupied }
  _lock = lock(top)
  if not io.exists(board_file(top)) {
    io.sync(top)  // A power cut mustn't keep a later file and lose the lock.
    save(top, Board.new())
  }

  open_locked(top)
}

pub fn Store.open(top: Path) -> Store {
  if not io.exists(board_file(top)) or not is_queue(top) { fail OpenError.no_queue }
  _lock = lock(top)
  open_locked(top)
}

// Settles the claims that have ended, as any change does, and surveys what's left.
pub fn Store.survey(self) -> Survey {
  _lock = lock(@top)
  @survey_with(@load_and_examine())
}

// The survey that `Store.survey` would make. What's found isn't saved, so this works on a disk that
// takes no changes.
pub fn look(top: Path, wait: Duration = forever) -> Survey {
  claim never uses files except [files.read, io.lock, io.File.lock]

  // A claim is ended here just as an examination would end it.
  claim before Board.settle(_, name, ending) {
    last load(top) returned loaded
      and any Store.find_ending(_, examined, held, experiment) returned found {
        examined == name
          and loaded.claims.get(name) == held
          and loaded.jobs.get(name)?.experiment == experiment
          and found == ending
      }
  }

  // Whoever is changing the board has made the lock, if it was missing.
  lock_to_read: io.File? = io.open(lock_file(top)) catch io.Error { reason: :missing, .. } { none }
  if lock_to_read is some(file) { file.lock(wait, shared: true) }

  store = Store { top, boot: boot.current(), identity: identity.load(top) else new_identity(top) }
  saved = load(top)
  var board = copy saved
  for name, held in saved.claims {
    if store.find_ending(name, held, saved.jobs[name].experiment) is some(ending) {
      board.settle(name, ending, store.has_unclaimed_company(board, ending))
    }
  }

  store.survey_with(board)
}

fn Store.survey_with(self, take board: Board) -> Survey {
  unclaimed = @unclaimed_jobs(board)
  checkpoint_numbers = @checkpoint_numbers(board)
  Survey { board, unclaimed, checkpoints: checkpoint_numbers }
}

// The lock is there even if the board was lost or never saved. A board alone may be a restored
// copy.
fn is_queue(top: Path) -> Bool {
  found = file_details.metadata(lock_file(top), follow: false)
  if found?.kind == :file and found?.size == 0 { return true }
  if io.stat(board_file(top))?.kind != :file { return false }
  board = load(top) catch OpenError(_) { return false }
  not board.jobs.is_empty()
}

fn open_locked(top: Path) -> Store {
  Store { top, boot: boot.current(), identity: identity.load(top) else make_identity(top) }
}

fn make_identity(top: Path) -> Identity {
  _ = load(top)  // Nothing is saved beside a board that can't be read.
  made = new_identity(top)
  made.save(top)
  made
}

// A queue from an earlier version has none either, and this is its one chance to list its results.
fn new_identity(top: Path) -> Identity {
  id = "{uuid.v4(Random.bytes(16))}"

  // A job that's running will be saved without this id too. These are listed first, so that one
  // which finishes meanwhile is in one list or the other.
  running = names_in(:running, top).filter(name => {
    attempt = Attempt { top, name, queue_id: id }
    attempt.has_begun() and attempt.is_alive()
  })

  saved = names_in(:results, top)
    .filter(name => ownership.seems_published(Attempt { top, name, queue_id: id }))

  accepts_lost_id = Set.of(running + checkpoints.list_names(top))
  Identity { id, unstamped: Set.of(running + saved), accepts_lost_id }
}

fn names_in(area: Area, top: Path) -> List<Name> {
  folder = area.folder(top)
  listed = io.list_names(folder) catch io.Error { reason: :missing | :not_folder, .. } { [] }
  listed.filter_map(name => Name.of(name))
}

pub fn Store.attempt(self, name: Name) -> Attempt {
  Attempt {
    top: @top,
    name,
    queue_id: @identity.id,
    has_unstamped_results: @identity.unstamped.has(name),
    accepts_lost_id: @identity.accepts_lost_id.has(name),
  }
}

// A job can outlast the board that had its claim, and its processes can outlast its lock.
pub fn Store.unclaimed_jobs(self, board: Board) -> List<Name> {
  // Everything in running/ is looked at, whether or not the board knows of the job.
  claim if succeeds and result.is_empty() {
    last names_in(:running, @top) returned listed and every name in listed {
      board.claims.has(name)
        or Attempt.has_begun(@attempt(name)) returned false
        or Attempt.is_alive(@attempt(name)) returned false
    }
  }

  // So are the machine's processes.
  claim if succeeds and result.is_empty() {
    last real_running_folder(@top) returned running
      and last processes.jobs_in(running) returned seen
      and every name in seen { board.claims.has(name) }
  }

  var found =
    processes.jobs_in(real_running_folder(@top)).filter(name => not board.claims.has(name))

  for name in names_in(:running, @top) {
    attempt = @attempt(name)
    if not board.claims.has(name) and attempt.has_begun() and attempt.is_alive() {
      found.push(name)
    }
  }

  found
}

// Only the jobs that have a checkpoint are included.
fn Store.checkpoint_numbers(self, board: Board) -> Map<Name, Size> {
  var numbers = Map<Name, Size>()
  for name in checkpoints.list_names(@top) {
    job = board.jobs.get(name) else continue
    number = @attempt(name).slot(job.experiment).number()
    if number > 0 { numbers[name] = number }
  }

  numbers
}

// Settles the claims that have ended, and then makes the change. Other processes wait until that
// has been saved. If the change fails, none of it is saved.
pub fn Store.change<R, E>(self, make_change: fn(edit Board) -> R fails E) -> R {
  // Kept output is only given up for a job that has left the board on the disk.
  claim before clearing.discard_kept_output(over, _) {
    last save(_, saved) returned _ and not saved.jobs.has(over.name)
  }

  _lock = lock(@top)
  var board = @load_and_examine()
  before = copy board
  answer = make_change(edit board)
  if board != before { save(@top, board) }

  // A job that's removed takes its kept output with it.
  if board.jobs.size < before.jobs.size {
    for name, job in before.jobs {
      if not board.jobs.has(name) { clearing.discard_kept_output(@attempt(name), job.experiment) }
    }
  }

  answer
}

// The queue has to be locked.
fn Store.load_and_examine(self) -> Board {
  // Results are only judged, and jobs only claimed, under the id that the queue has now.
  claim before Store.examine_claims(_, _) {
    last identity.load(@top) returned some(found) and found.id == @identity.id
  }

  // The queue may have been deleted and made again since it was opened.
  if identity.load(@top)?.id != @identity.id { fail OpenError.replaced }
  var board = load(@top)
  @examine_claims(edit board)
  board
}

fn Store.examine_claims(self, edit board: Board) {
  // A claim is only ended in the way that its examination showed.
  claim before Board.settle(_, name, ending) {
    any Store.examine(_, examined, held, experiment) returned found {
      examined == name
        and (old board).claims.get(name) == held
        and (old board).jobs.get(name)?.experiment == experiment
        and found == ending
    }
  }

  // An overrun is only taken to be alone once no job was found running without a claim.
  claim before Board.settle(_, _, ending, has_unclaimed_company) {
    if ending is :failed(:overran) and not has_unclaimed_company {
      last Store.unclaimed_jobs(_, _) returned found and found.is_empty()
    }
  }

  // The evidence is only thrown away once the board that says what it showed is on the disk.
  claim before clearing.discard(_) {
    (save returned _ or io.sync_parent(board_file(@top)) returned _)
      and after Board.settle(_, _, _) returned _ { save returned _ }
  }

  // That's never the evidence of a claim that's still held, nor a folder that's not a job's.
  claim before clearing.discard(over) {
    (old board).jobs.has(over.name)
      and (not (old board).claims.has(over.name) or Board.settle(_, over.name, _) returned _)
  }

  var endings = List<(Name, Ending)>()
  for name, held in board.claims {
    invariant every (ended, ending) in endings {
      any Store.examine(_, examined, seen, experiment) returned found {
        examined == ended
          and (old board).claims.get(ended) == seen
          and (old board).jobs.get(ended)?.experiment == experiment
          and found == ending
      }
    }

    if @examine(name, held, board.jobs[name].experiment) is some(ending) {
      endings.push((name, ending))
    }
  }

  for (name, ending) in endings {
    invariant every other, _ in (old board).claims {
      board.claims.has(other) or Board.settle(_, other, _) returned _
    }

    board.settle(name, ending, @has_unclaimed_company(board, ending))
  }

  // The last process to save may have died before its sync, and what follows relies on this board.
  if endings.is_empty() { io.sync_parent(board_file(@top)) } else { save(@top, board) }
  for (name, ending) in endings { job_log.write_ending(name, ending) }

  for name in names_in(:running, @top) {
    if board.jobs.has(name) and not board.claims.has(name) { clearing.discard(@attempt(name)) }
  }
}

// Says how a claim ended, if it has, and leaves the job's output where the board will say it is.
fn Store.examine(self, name: Name, held: Claim, experiment: Experiment) -> Ending? {
  // A claim lasts as long as its lock, and until then its worker may still be writing.
  claim if succeeds {
    last Attempt.is_alive(@attempt(name)) returned is_alive and is_alive == (result is none)
  }

  claim before gather_evidence(ended, _) { last Attempt.is_alive(ended) returned false }
  claim if succeeds and result is some(ending) {
    last gather_evidence(@attempt(name), experiment) returned found
      and ending == found.ending(held, @boot)
  }

  // A power cut can't leave a finished job without its results.
  claim if succeeds and result is some(:finished) { results.sync(@attempt(name)) returned _ }

  // Nor can it leave an unfinished job without its checkpoint.
  claim before Slot.discard(slot) {
    slot.name == name
      and last ownership.has_results(@attempt(name), experiment) returned true
      and results.sync(@attempt(name)) returned _
  }

  ending = try @find_ending(name, held, experiment)
  if ending is :finished {
    results.sync(@attempt(name))
    @attempt(name).slot(experiment).discard() catch io.Error { reason: :denied, .. } {
      job_log.write(name, "checkpoints/{name} couldn't be deleted")  // That mustn't halt the queue.
    }
  }

  if ending is :failed(_) { failed_output.keep(@attempt(name)) }
  ending
}

fn Store.find_ending(self, name: Name, held: Claim, experiment: Experiment) -> Ending? {
  attempt = @attempt(name)
  if attempt.is_alive() { return none }
  gather_evidence(attempt, experiment).ending(held, @boot)
}

fn gather_evidence(attempt: Attempt, experiment: Experiment) -> Evidence {
  claim if succeeds {
    ownership.has_results(attempt, experiment) returned result.has_results
  }

  Evidence { has_results: ownership.has_results(attempt, experiment), note: attempt.read_note() }
}

// A board that was restored may not know what ran beside a job. Only an overrun is worth the
// search, since no other failure can set a job aside without a solo trial.
fn Store.has_unclaimed_company(self, board: Board, ending: Ending) -> Bool {
  ending is :failed(:overran) and not @unclaimed_jobs(board).is_empty()
}

pub fn lock(top: Path, wait: Duration = forever) -> io.Lock { io.lock(lock_file(top), wait) }

fn load(top: Path) -> Board {
  saved = io.read(board_file(top))
  json.decode_saved<Board>(saved) catch e { fail OpenError.damaged("{e}") }
}

fn save(top: Path, board: Board) { io.save(board_file(top), json.encode(board)) }
