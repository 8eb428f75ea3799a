// Runs the commands on a queue whose files are written out here, as they're found on a disk.
import server/scenarios { CommandResult, read_file, remove_file, run_command, write_file }
import ./helpers { on_machine, read_report, refusal }

with scenarios

const experiment = `"experiment":{"program":"true","arguments":[],"folder":"/"}`
const missing = `"experiment":{"program":"./no-such-program","arguments":[],"folder":"/"}`
const combination = `"kept_apart":[{"members":["big.2","big.1"],"failure":{"killed":9}}]`

fn write_queue() {
  jobs = [
    "\"big.1\":\{{experiment},\"standing\":\"finished\"}",
    "\"big.2\":\{{experiment},\"standing\":\"finished\"}",
    "\"sim\":\{{experiment},\"reboots\":1}",
    "\"plot\":\{{missing}}",
  ]

  claims = `"claims":{"sim":{"boot":"an earlier boot","company":[]}}`
  write_file("q/lock", "")
  write_file("q/board.json", "\{\"jobs\":\{{jobs.join(",")}},{claims},{combination}}")
  write_file("q/running/sim/lock", "")
  write_file("q/running/sim/note", `"running"`)
}

test "a queue that a reboot cut off is reported, changed and run to its end" {
  on_machine(() => {
    Exec.only_scripts = true
    write_queue()
    expect read_report() == """
      Finished, with output in results/ (2)
        big.1
        big.2
      Kept apart after failing only in company (1)
        big + big (big.2: was killed by SIGKILL beside big.1)
      Cut off by a reboot, and not blamed for it (1)
        sim: 2 times
      Waiting (2)
        sim
        plot

      """

    expect run_command("q remove big.1") == refusal("big.1 has finished, and its results are kept")
    expect run_command("q retry sim") == refusal("sim hasn't been set aside")
    hidden = run_command("q add .hidden true")
    expect hidden.exit_code == 2 and hidden.stdout.is_empty() and hidden.stderr.contains("dot")
    for command in ["forget", "remove sim"] {
      expect run_command("q {command}") == CommandResult {}
    }

    worked = run_command("q work")
    expect worked.exit_code == 0 and worked.stdout.is_empty() and worked.stderr.contains("solo")
    expect read_report() == """
      Finished, with output in results/ (2)
        big.1
        big.2
      Set aside after failing alone, with output in failed/ (1)
        plot: couldn't start (no such file or folder)

      """
  })
}

test "the names in its files are written back as they were read" {
  identity = `{"id":"old","unstamped":[],"older_checkpoints":["sim"]}`
  on_machine(() => {
    write_queue()
    write_file("q/.culprit.json", identity)
    write_file("q/checkpoints/sim/.culprit-stamp", "lost checkpoints/sim/7\n[\"true\"]\n")
    expect read_report().ends_with("Saved at a checkpoint (1)\n  sim: checkpoint 7\n")
    expect read_file("q/board.json")?.contains(combination) == true

    remove_file("q/.culprit.json")
    _ = read_report()
    expect read_file("q/.culprit.json")?.ends_with(`"older_checkpoints":["sim"]}`) == true
  })
}
