// What the queue writes inside a job's output, to know it by.
import file_details
import io
import json
import system

pub const stamp_name = ".culprit-stamp"

pub data Stamp {
  queue_id: Text,
  place: Text,                  // This is results/NAME, failed/NAME or checkpoints/NAME/NUMBER.
  command: List<Text>? = none,  // A failure has none, and nor do an earlier version's results.
}

pub fn Stamp.encode(self) -> Text {
  second_line = if @command is some(words) { "{json.encode(words)}\n" } else { "" }
  "{@queue_id} {@place}\n{second_line}"
}

pub fn decode(saved: [u8]) -> Stamp? {
  (first_line, some(rest)) = (try saved.utf8()).cut('\n') else return none
  (queue_id, some(place)) = first_line.cut(' ') else return none
  if rest.is_empty() { return Stamp { queue_id, place } }
  Stamp { queue_id, place, command: try json.try_decode<List<Text>>(rest) }
}

pub fn read_stamp(folder: Path, name: Str = stamp_name) -> Stamp? {
  file: Path = "{folder}/{name}"
  if kind_at(folder) != :folder or kind_at(file) != :file { return none }
  saved = io.read(file) catch io.Error { reason: :denied, .. } { return none }
  decode(saved)
}

// A link isn't followed. What the queue may not look at isn't something that it saved.
pub fn kind_at(path: Path) -> system.FileKind? {
  found = file_details.metadata(path, follow: false) catch io.Error { reason: :denied, .. } { none }
  found?.kind
}

expect decode("id results/a\n") == Stamp { queue_id: "id", place: "results/a" }
expect decode("id results/a\n[\"solve\",\"1\"]\n")?.command == ["solve", "1"]
expect decode(each("", "id results/a", "id\n", "id results/a\n[\"solve\",")) is none

test "any command can be read back from its stamp" (command: List<Text>?) {
  stamp = Stamp { queue_id: "id", place: "results/a", command }
  expect decode(stamp.encode()) == stamp
}
