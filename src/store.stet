// A queue's folder, and the one way to change the board that's saved in it.
//
//   board.json  the board
//   lock        held by whoever is reading or changing the board
import io
import json
import ./board { Board }

pub type Store { top: Path }

pub type OpenError = no_queue | damaged(Text)

pub fn Store.create(top: Path) -> Store {
  io.make_folders(top)
  store = Store { top }
  _lock = store.lock()
  if not io.exists(store.board_file()) { store.save(Board.new()) }
  store
}

pub fn Store.open(top: Path) -> Store {
  store = Store { top }
  if not io.exists(store.board_file()) { fail OpenError.no_queue }
  store
}

// Other processes wait until the change has been saved. If it fails, nothing is saved.
pub fn Store.change<R, E>(self, make_change: fn(edit Board) -> R fails E) -> R {
  _lock = @lock()
  before = @load()
  var after = copy before
  answer = make_change(edit after)

  // The last process to save may have died before its sync, and our caller will rely on this board.
  if after == before { io.sync_parent(@board_file()) } else { @save(after) }
  answer
}

fn Store.board_file(self) -> Path { "{@top}/board.json" }

fn Store.lock(self) -> io.Lock { io.lock("{@top}/lock") }

fn Store.load(self) -> Board {
  saved = io.read(@board_file())
  json.decode_saved<Board>(saved) catch e { fail OpenError.damaged("{e}") }
}

fn Store.save(self, board: Board) { io.save(@board_file(), json.encode(board)) }
