// What a queue needs to know its own results by. It's saved once, and outlasts the board.
import io
import json { Json }
import ./layout { identity_file }
import ./names { Name }

pub data Identity {
  id: Text,  // This is drawn at random, and goes in the stamp on each output that's saved.
  unstamped: Set<Name>,  // These jobs ran before there was this id, so their results lack it.
  // These jobs were running or had a checkpoint when this id replaced one that was lost. Nobody
  // knows that one now, so any id in their checkpoints' stamps is taken for it.
  accepts_lost_id: Set<Name> = Set(),
}

pub Identity is Json {
  is_saved = true
  accepts_lost_id as "older_checkpoints"
}

pub fn load(top: Path) -> Identity? {
  saved = io.read(identity_file(top)) catch io.Error { reason: :missing, .. } { return none }
  json.decode_saved<Identity>(saved) catch _ { fail io.error(identity_file(top), :invalid) }
}

pub fn Identity.save(self, top: Path) { io.save(identity_file(top), json.encode(self)) }
