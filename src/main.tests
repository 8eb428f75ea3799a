// These tests run the real main on a simulated machine.
import server/scenarios {
  CommandResult, check_all_or_nothing, check_concurrent, read_file, run_command, write_file,
}

fn on_machine(scene: fn()) { scenarios.run(main, autostart: false, scene) }

fn add_job(name: Str, command: Str) {
  expect run_command("q add {name} {command}") == CommandResult {}
}

fn read_report() -> Text { run_command("q report").stdout }

test "jobs wait in the order that they were added" with scenarios {
  on_machine(() => {
    add_job("b", "solve --fast")
    add_job("a", "solve")
    expect read_report() == "Waiting (2)\n  b\n  a\n"
  })
}

test "a job can be added again, but its name can't be given to another" with scenarios {
  on_machine(() => {
    add_job("a", "solve 1")
    add_job("a", "solve 1")
    expect run_command("q add a solve 2") == CommandResult {
      exit_code: 1,
      stderr: "culprit: a is already in the queue, with another command or folder\n",
    }

    expect read_report() == "Waiting (1)\n  a\n"
  })
}

test "a bad command line makes no queue" with scenarios {
  on_machine(() => {
    expect run_command(each("q add a", "q add ../a solve", "q add", "q")).exit_code == 2
    expect run_command("q report")
      == CommandResult { exit_code: 1, stderr: "culprit: there's no queue in q\n" }
  })
}

test "a damaged board is reported and left alone" with scenarios {
  on_machine(() => {
    add_job("a", "solve")
    write_file("q/board.json", "\{\"jobs\":")
    refused = run_command("q add b solve")
    expect refused.exit_code == 1 and refused.stderr.contains("board.json can't be read")
    expect read_file("q/board.json") == "\{\"jobs\":"
  })
}

test "two commands at once act as if one ran after the other" with scenarios {
  on_machine(() => {
    add_job("a", "solve")
    check_concurrent("q add b solve", each("q add c solve", "q add b other", "q report"))
  })
}

test "whatever fails, a job is added whole or not at all" with scenarios {
  on_machine(() => {
    add_job("a", "solve")
    check_all_or_nothing("q add b solve", reads: ["q report"])
  })
}
