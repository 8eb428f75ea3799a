// Loses the board, or restores an old one, after a job has run or while it's running.
import exec { Script }
import server/scenarios {
  CommandResult, read_file, remove_file, run_command, start_command, wait, write_file,
}
import ./headings { a_finished }
import ./helpers { add_job, on_machine, read_report, refusal }

with scenarios

test "results aren't rerun even if the board is lost" {
  on_machine(() => {
    Exec.register("solve", Script {})
    for _ in 0..2 {
      add_job("a", "solve")
      expect run_command("q work").exit_code == 0
      remove_file("q/board.json")
    }

    expect Exec.calls.size == 1
  })
}

test "a job that's running when the board is lost saves all of its output" {
  on_machine(() => {
    Exec.register("solve", Script { steps: [:sleep(10s)] })
    add_job("a", "solve")
    _ = start_command("q work")
    wait(1s)
    write_file("q/running/a/output/files/early", "1")
    remove_file("q/board.json")
    add_job("a", "solve")
    expect run_command("q work").exit_code == 0
    expect read_report() == a_finished
    expect read_file("q/results/a/files/early") == "1" and Exec.calls.size == 1
  })
}

test "nothing starts beside a job that the board no longer knows of" {
  on_machine(() => {
    Exec.register("solve", Script { steps: [:sleep(1m)] })
    Exec.register("broken", Script { code: 1 })
    add_job("a", "solve")
    _ = start_command("q work")
    wait(1s)
    remove_file("q/board.json")
    add_job("b", "broken")
    if each(true, false) { add_job("a", "solve") }
    worker = start_command("q work")
    wait(55s)
    expect Exec.calls == [["solve"]]
    expect worker.wait_for_exit(1m) == 0
    expect Exec.calls == [["solve"], ["broken"], ["broken"]]
  })
}

test "a solo trial waits for a job that a restored board has no claim for" {
  on_machine(() => {
    Exec.register("solve", Script { steps: [:sleep(1m)] })
    for name in ["a", "b"] { add_job(name, "solve {name}") }
    victim = start_command("q work")
    wait(1s)
    victim.signal(:kill)
    wait(1s)
    expect read_report().starts_with("{headings.suspects} (1)\n  a:")
    backup = read_file("q/board.json") else panic("the queue has a board")

    expect run_command("q remove a") == CommandResult {}
    _ = start_command("q work")
    wait(1s)
    write_file("q/board.json", backup)
    worker = start_command("q work")
    wait(55s)
    expect Exec.calls.map(call => call[1]) == ["a", "b"]
    expect worker.wait_for_exit(2m) == 0
    expect Exec.calls.map(call => call[1]) == ["a", "b", "a"]
    expect read_report() == "{headings.finished} (2)\n  a\n  b\n"
  })
}

test "a job whose claim was lost can't be removed while it's running" {
  on_machine(() => {
    Exec.register("solve", Script { steps: [:sleep(10s)] })
    add_job("a", "solve")
    worker = start_command("q work")
    wait(1s)
    remove_file("q/board.json")
    add_job("a", "solve")
    expect run_command("q remove a") == refusal("a is running, so stop its worker first")
    worker.signal(:term)
    wait(1s)
    expect run_command("q remove a") == CommandResult {}
  })
}

test "the report shows a job that's running without a claim" {
  on_machine(() => {
    Exec.register("solve", Script { steps: [:sleep(10s)] })
    add_job("a", "solve")
    _ = start_command("q work")
    wait(1s)
    remove_file("q/board.json")
    add_job("b", "solve")
    if each(true, false) { add_job("a", "solve") }
    expect read_report() == """
      {headings.unclaimed} (1)
        a
      Waiting (1)
        b

      """
  })
}
