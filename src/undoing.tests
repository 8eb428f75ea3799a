// The commands that undo something: retry, remove and forget.
import exec { Script }
import server/scenarios { CommandResult, run_command, start_command, wait }
import ./headings { a_finished }
import ./helpers { add_job, cut_power, on_machine, read_report, refusal }

with scenarios

test "a job that was set aside can be retried, and one that finished can't" {
  on_machine(() => {
    Exec.register("solve", Script { code: 1 })
    add_job("a", "solve")
    _ = run_command("q work")
    Exec.register("solve", Script {})
    expect run_command("q retry a") == CommandResult {}
    _ = run_command("q work")
    expect run_command("q retry a") == refusal("a hasn't been set aside")
    expect run_command("q remove a") == refusal("a has finished, and its results are kept")
    expect run_command("q {each("retry", "remove")} b") == refusal("b isn't in the queue")
    expect read_report() == a_finished
  })
}

test "a job that keeps taking the machine down can be removed, unless it's running" {
  on_machine(() => {
    Exec.register("solve", Script { steps: [:sleep(10s)] })
    for name in ["a", "b", "c"] { add_job(name, "solve") }
    _ = start_command("q work")
    wait(1s)
    expect run_command("q remove a") == refusal("a is running, so stop its worker first")
    cut_power()
    expect run_command("q remove a").exit_code == 0
    expect read_report() == "Waiting (2)\n  b\n  c\n"
  })
}

test "only forget makes the queue forget a combination" {
  on_machine(() => {
    Exec.register("solve", Script { steps: [:sleep(10s)] })
    Exec.register_once("solve", Script { steps: [:sleep(9s)], code: 1 }, ["big.2"])
    Exec.register("broken", Script { code: 1 })
    for name in ["big.1", "big.2"] { add_job(name, "solve {name}") }
    add_job("bad", "broken")
    workers = [start_command("q work"), start_command("q work")]
    for worker in workers { expect worker.wait_for_exit(1m) == 0 }
    for command in ["retry bad", "remove bad", "add big.3 solve", "remove big.3"] {
      expect run_command("q {command}") == CommandResult {}
      expect read_report().contains("  big + big (big.2: exited with code 1 beside big.1)\n")
    }
  })
}
