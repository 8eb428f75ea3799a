// What the queue writes inside a job's output, to know it by.
import file_details
import io
import json
import system
import ./layout { Area }

pub const stamp_name = ".culprit-stamp"

// Where the output belongs. Anyone may have written a stamp, so its name needn't be a job's.
pub type Place =
  | results(name: Text)
  | failed(name: Text)
  | checkpoint(name: Text, number: Int?)  // It has no number if that can't be read.
  | unknown(Text)

fn Place.encode(self) -> Text {
  match self {
    :results(name) => "{Area.results.name}/{name}"
    :failed(name) => "{Area.failed.name}/{name}"
    :checkpoint(name, some(number)) => "{Area.checkpoints.name}/{name}/{number}"
    :checkpoint(name, none) => "{Area.checkpoints.name}/{name}"
    :unknown(text) => text
  }
}

fn decode_place(text: Str) -> Place {
  // However the rest of it is damaged, a checkpoint's place is never taken for another.
  claim (result is :checkpoint(_, _)) == text.starts_with("checkpoints/")
  claim if result is :checkpoint(name, some(_)) { text.starts_with("checkpoints/{name}/") }

  (area, some(rest)) = text.cut('/') else return :unknown(text)
  match Area.from_name(area) {
    some(:results) => :results(rest)
    some(:failed) => :failed(rest)
    some(:checkpoints) => {
      (name, digits) = rest.cut('/')
      :checkpoint(name, digits?.parse_digits(10))
    }
    some(:running) | none => :unknown(text)
  }
}

pub data Stamp {
  queue_id: Text,
  place: Place,
  command: List<Text>? = none,  // A failure has none, and nor do an earlier version's results.
}

pub fn Stamp.encode(self) -> Text {
  second_line = if @command is some(words) { "{json.encode(words)}\n" } else { "" }
  "{@queue_id} {@place.encode()}\n{second_line}"
}

pub fn decode(saved: [u8]) -> Stamp? {
  (first_line, some(rest)) = (try saved.utf8()).cut('\n') else return none
  (queue_id, some(place_text)) = first_line.cut(' ') else return none
  place = decode_place(place_text)
  if rest.is_empty() { return Stamp { queue_id, place } }
  Stamp { queue_id, place, command: try json.try_decode<List<Text>>(rest) }
}

pub fn read_stamp(folder: Path, name: Str = stamp_name) -> Stamp? {
  file: Path = "{folder}/{name}"
  if kind_at(folder) != :folder or kind_at(file) != :file { return none }
  saved = io.read(file) catch io.Error { reason: :denied, .. } { return none }
  decode(saved)
}

// A link isn't followed. What the queue may not look at isn't something that it saved.
pub fn kind_at(path: Path) -> system.FileKind? {
  found = file_details.metadata(path, follow: false) catch io.Error { reason: :denied, .. } { none }
  found?.kind
}

expect decode("id results/a\n") == Stamp { queue_id: "id", place: :results("a") }
expect decode("id results/a\n[\"solve\",\"1\"]\n")?.command == ["solve", "1"]
expect decode(each("", "id results/a", "id\n", "id results/a\n[\"solve\",")) is none

expect decode_place("failed/a") == :failed("a")
expect decode_place("checkpoints/a/12") == :checkpoint("a", 12)
expect decode_place("checkpoints/a{each("", "/", "/x", "/-1", "/1/2")}") == :checkpoint("a", none)
expect decode_place(each("", "results", "running/a", "elsewhere/a")) is :unknown(_)

test "any place and command can be read back from a stamp" (number: Size, command: List<Text>?) {
  place: Place = each(:results("a"), :failed("a"), :checkpoint("a", number))
  stamp = Stamp { queue_id: "id", place, command }
  expect decode(stamp.encode()) == stamp
}
