// Jobs that have a time limit.
import exec { Script }
import server/scenarios { CommandResult, remove_file, run_command }
import ./helpers { add_job, on_machine, read_report, refusal }

with scenarios

const finished = "Finished, with output in results/ (1)\n  a\n"

fn add_with_limit(limit: Str) {
  expect run_command("q add --limit {limit} a solve") == CommandResult {}
}

test "a wrong limit is a wrong command line, and makes no queue" {
  on_machine(() => {
    refused = run_command("q add --limit {each("90", "1.5h", "0s", "-1s", "1h30m", "")} a solve")
    expect refused.exit_code == 2 and refused.stderr.contains("--limit")
    expect run_command("q report") == refusal("there's no queue in q")
  })
}

test "words after a job's name belong to its command" {
  on_machine(() => {
    Exec.register("solve", Script {})
    expect run_command("q add {each("", "--limit 1h ")}a solve --limit 0") == CommandResult {}
    add_job("b", "--limit 0")
    expect run_command("q remove b") == CommandResult {}
    expect run_command("q work").exit_code == 0
    expect Exec.calls == [["solve", "--limit", "0"]]
  })
}

test "a job can only be added again with the same limit" {
  options = ["", "--limit 1h ", "--limit 60m ", "--limit 3601s "]
  (first, second) = (each(0..4), each(0..4))
  on_machine(() => {
    expect run_command("q add {options[first]}a solve") == CommandResult {}
    is_same = first == second or (first is 1 | 2 and second is 1 | 2)
    expect run_command("q add {options[second]}a solve")
      == if is_same {
        CommandResult {}
      } else {
        refusal("a is already in the queue, with another time limit")
      }

    expect run_command("q add {options[first]}a solve") == CommandResult {}
  })
}

test "results count whatever the limit" {
  on_machine(() => {
    Exec.register("solve", Script {})
    add_with_limit("1h")
    expect run_command("q work").exit_code == 0
    remove_file("q/board.json")
    if each(true, false) { add_with_limit("1s") } else { add_job("a", "solve") }
    expect run_command("q work").exit_code == 0
    expect read_report() == finished and Exec.calls.size == 1
  })
}
