// When a job's company is blamed for its failure.
import exec { Script }
import server/scenarios { CommandResult, run_command, start_command, wait }
import ./helpers { on_machine, read_report, save_step }

with scenarios

const kept_apart = "Kept apart after failing only in company (1)\n"

test "of two jobs that overrun and then finish alone, only one with no checkpoint blames the other" {
  on_machine(() => {
    Exec.register("solve", Script { steps: [:sleep(1s)] })
    for name in ["sim", "slow"] {
      Exec.register_once("solve", Script { steps: [:sleep(30s)] }, [name])
      expect run_command("q add --limit 3s {name} solve {name}") == CommandResult {}
    }

    workers = [start_command("q work"), start_command("q work")]
    wait(1s)
    expect save_step("one", "sim") == CommandResult {}
    for worker in workers { expect worker.wait_for_exit(1m) == 0 }
    expect read_report()
      == "Finished, with output in results/ (2)\n  sim\n  slow\n{kept_apart}"
        + "  sim + slow (slow: ran past its time limit beside sim)\n"
  })
}
