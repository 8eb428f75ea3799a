// Makes queues and adds jobs. Like most tests here, these run the real main on a simulated machine.
import server/scenarios {
  CommandResult, check_all_or_nothing, check_concurrent, read_file, remove_file, run_command,
  write_file,
}
import ./helpers { add_job, on_machine, read_report, refusal }

with scenarios

test "jobs wait in the order that they were added" {
  on_machine(() => {
    add_job("b", "solve --fast")
    add_job("a", "solve")
    expect read_report() == "Waiting (2)\n  b\n  a\n"
  })
}

test "a job can be added again, but its name can't be given to another" {
  on_machine(() => {
    add_job("a", "solve 1")
    add_job("a", "-- solve 1")
    expect run_command("q add a solve 2") == CommandResult {
      exit_code: 1,
      stderr: "culprit: a is already in the queue, with another command or folder\n",
    }

    expect read_report() == "Waiting (1)\n  a\n"
  })
}

test "a bad command line makes no queue" {
  on_machine(() => {
    expect run_command(each("q add a", "q add a --", "q add ../a solve", "q add", "q")).exit_code
      == 2
    expect run_command("q report")
      == CommandResult { exit_code: 1, stderr: "culprit: there's no queue in q\n" }
  })
}

test "a damaged board is reported and left alone" {
  on_machine(() => {
    add_job("a", "solve")
    write_file("q/board.json", "\{\"jobs\":")
    refused = run_command("q add b solve")
    expect refused.exit_code == 1 and refused.stderr.contains("board.json can't be read")
    expect read_file("q/board.json") == "\{\"jobs\":"
  })
}

test "two commands at once act as if one ran after the other" {
  on_machine(() => {
    add_job("a", "solve")
    check_concurrent("q add b solve", each("q add c solve", "q add b other", "q report"))
  })
}

test "two first adds at once make one queue" {
  on_machine(() => check_concurrent("q add a solve", "q add b solve", reads: ["q report"]))
}

test "a first add can be repeated, whatever cut it short" {
  on_machine(() => {
    simulate(() => { _ = run_command("q add a solve") })
    add_job("a", "solve")
    expect read_report() == "Waiting (1)\n  a\n"
  })
}

test "a queue is known by its lock or by its board, whatever else is in it" {
  on_machine(() => {
    add_job("a", "solve")
    write_file("q/thesis.tex", "draft")
    remove_file(each("q/lock", "q/board.json"))
    add_job("a", "solve")
    expect read_report() == "Waiting (1)\n  a\n"
  })
}

test "whatever fails, a job is added whole or not at all" {
  on_machine(() => {
    add_job("a", "solve")
    check_all_or_nothing("q add b solve", reads: ["q report"])
  })
}

test "a project's folder isn't made into a queue" {
  on_machine(() => {
    write_file("results/run1/old.csv", "1,2\n")
    write_file("running/notes/todo", "plot it\n")
    expect run_command(". add run1 touch ran") == refusal(". isn't empty, and isn't a queue")
    expect run_command(". report") == refusal("there's no queue in .")
    expect read_file("results/run1/old.csv") == "1,2\n"
    expect read_file("running/notes/todo") == "plot it\n"
  })
}
