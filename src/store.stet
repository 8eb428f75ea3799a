// A queue's folder, and the one way to change the board that's saved in it.
//
//   board.json  the board
//   lock        held by whoever is reading or changing the board. It's empty, and is made first
//
// The attempt module has the rest of the folder.
import file_details
import io
import json
import ./attempt { Attempt }
import ./board { Board, Ending }
import ./boot
import ./names { Name }
import ./report

pub type Store { top: Path, pub readonly boot: Text }

pub type OpenError = no_queue | occupied | damaged(Text)

pub fn Store.create(top: Path) -> Store {
  io.make_folders(top)
  store = Store { top, boot: boot.current() }

  // The listing comes first, since another add may be making the queue right now.
  if not io.list_names(top).is_empty() and not store.is_queue() { fail OpenError.occupied }
  _lock = store.lock()
  if not io.exists(store.board_file()) {
    io.sync(top)  // A power cut mustn't keep a later file and lose the lock.
    store.save(Board.new())
  }

  store
}

pub fn Store.open(top: Path) -> Store {
  store = Store { top, boot: boot.current() }
  if not io.exists(store.board_file()) or not store.is_queue() { fail OpenError.no_queue }
  store
}

// The lock is there even if the board was lost or never saved. A board alone may be a restored
// copy.
fn Store.is_queue(self) -> Bool {
  lock = file_details.metadata(@lock_file(), follow: false)
  if lock?.kind == :file and lock?.size == 0 { return true }
  if io.stat(@board_file())?.kind != :file { return false }
  board = @load() catch OpenError(_) { return false }
  not board.jobs.is_empty()
}

pub fn Store.attempt(self, name: Name) -> Attempt { Attempt { top: @top, name } }

// Settles the claims that have ended, and then makes the change. Other processes wait until that
// has been saved. If the change fails, none of it is saved.
pub fn Store.change<R, E>(self, make_change: fn(edit Board) -> R fails E) -> R {
  _lock = @lock()
  var board = @load()
  @examine_claims(edit board)

  before = copy board
  answer = make_change(edit board)
  if board != before { @save(board) }
  answer
}

fn Store.examine_claims(self, edit board: Board) {
  var endings = List<(Name, Ending)>()
  for name, held in board.claims {
    attempt = @attempt(name)
    if attempt.is_alive() { continue }
    ending = attempt.evidence().ending(held, @boot)
    if ending is :finished { attempt.sync_results() }
    if ending is :failed(_) { attempt.keep_failed_output() }
    endings.push((name, ending))
  }

  for (name, ending) in endings { board.settle(name, ending) }

  // The last process to save may have died before its sync, and what follows relies on this board.
  if endings.is_empty() { io.sync_parent(@board_file()) } else { @save(board) }
  for (name, ending) in endings { report.log(name, report.describe_ending(ending)) }

  // The evidence is only thrown away once the board says what it showed.
  folders = io.list_names("{@top}/running") catch io.Error { reason: :missing, .. } { [] }
  for folder in folders {
    if Name.of(folder) is some(name) and not board.claims.has(name) { @attempt(name).discard() }
  }
}

fn Store.board_file(self) -> Path { "{@top}/board.json" }

fn Store.lock_file(self) -> Path { "{@top}/lock" }

fn Store.lock(self) -> io.Lock { io.lock(@lock_file()) }

fn Store.load(self) -> Board {
  saved = io.read(@board_file())
  json.decode_saved<Board>(saved) catch e { fail OpenError.damaged("{e}") }
}

fn Store.save(self, board: Board) { io.save(@board_file(), json.encode(board)) }
