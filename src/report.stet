// Describes a board to the person who comes back to it.
import ./board { Board }

pub fn describe(board: Board) -> Text {
  if board.jobs.is_empty() { return "The queue is empty.\n" }
  section("Waiting", board.jobs.map((name, _) => "{name}"))
}

fn section(title: Str, lines: [Text]) -> Text {
  var text = "{title} ({lines.size})\n"
  for line in lines { text.add("  {line}\n") }
  text
}
