// Puts the owner's own files in the queue's way.
import io
import server/scenarios { main_host, read_file, run_command, write_file }
import ./helpers { on_machine, refusal }

// Everything below a folder, with the contents of each file.
fn describe_tree(folder: Path) -> List<Text> {
  main_host().run_function(() => {
    io.walk(folder, _ => true).map(entry => {
      contents = if entry.stat.kind is :file { io.read_text(entry.path) } else { "" }
      "{entry.name} {entry.stat.kind} {contents}"
    }) catch e {
      panic("{e}")
    }
  })
}

table Belonging | path: Str          | contents: Str {
  thesis        | "thesis.tex"       | "draft"
  hidden        | ".gitignore"       | ""
  results       | "results/a/stdout" | "1,2"
  running       | "running/notes/to" | "plot it"
  failed        | "failed/a/why"     | "no memory"
  pid_lock      | "lock"             | "4711"
  nested_lock   | "running/a/lock"   | ""
  kanban        | "board.json"       | `{"cards":[]}`
  blank_board   | "board.json"       | "\{}"
}

test "no command changes a folder that isn't a queue" (first: Belonging, rest: [Belonging])
    with scenarios {
  on_machine(() => {
    for belonging in [first] + rest { write_file("q/{belonging.path}", belonging.contents) }
    before = describe_tree("q")
    expect run_command("q add a solve") == refusal("q isn't empty, and isn't a queue")
    for command in ["work", "report", "retry a", "remove a", "forget"] {
      expect run_command("q {command}") == refusal("there's no queue in q")
    }

    expect describe_tree("q") == before
  })
}
