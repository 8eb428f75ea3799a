// What a power cut excuses, and what it doesn't.
import exec { Script }
import server/scenarios { remove_file, run_command, start_command, wait, write_file }
import ./headings
import ./helpers {
  add_job, boot_file, cut_power, kill_before_board_is_told, on_machine, read_report,
}

with scenarios

test "power cuts make no suspects, however often they come" {
  on_machine(() => {
    Exec.register("solve", Script { steps: [:sleep(10s)] })
    for name in ["a", "b"] { add_job(name, "solve") }
    for _ in 0..5 {
      for _ in 0..2 { _ = start_command("q work") }
      wait(5s)
      cut_power()
    }

    expect read_report()
      == "{headings.rebooted} (2)\n  a: 5 times\n  b: 5 times\nWaiting (2)\n  a\n  b\n"
    expect run_command("q work").exit_code == 0
    expect read_report().starts_with("{headings.finished} (2)")
  })
}

test "a worker's death in a solo trial sets the job aside, and a power cut doesn't" {
  on_machine(() => {
    Exec.register("solve", Script { steps: [:sleep(10s)] })
    add_job("a", "solve")
    for is_power_cut in [false, true, true, false] {
      worker = start_command("q work")
      wait(5s)
      expect read_report().contains("Running (1)")
      if is_power_cut { cut_power() } else { worker.signal(:kill) }
      wait(1s)
    }

    expect read_report()
      == "{headings.set_aside} (1)\n  a: its worker died\n{headings.rebooted} (1)\n  a: 2 times\n"
  })
}

test "nothing runs on a machine that can't tell its boots apart" {
  on_machine(() => {
    add_job("a", "solve")
    if each(true, false) { write_file(boot_file, "\n") } else { remove_file(boot_file) }
    refused = run_command("q work")
    expect refused.exit_code == 1 and refused.stderr.contains(boot_file)
  })
}

test "a suspect that's added again after a power cut keeps its solo trial" {
  on_machine(() => {
    Exec.register("solve", Script { steps: [:sleep(10s)] })
    for name in ["a", "b"] { add_job(name, "solve") }
    worker = start_command("q work")
    wait(1s)
    worker.signal(:kill)
    wait(1s)
    before = "{headings.suspects} (1)\n  a: its worker died\nWaiting (1)\n  b\n"
    expect read_report() == before
    cut_power()
    for name in ["a", "b"] { add_job(name, "solve") }
    expect read_report() == before
  })
}

test "a failure that was written down still counts after a power cut" {
  on_machine(() => {
    Exec.register("solve", Script { steps: [:sleep(10s)], code: 3 })
    add_job("a", "solve")
    for expected in [headings.suspects, headings.set_aside] {
      _ = start_command("q work")
      wait(1s)
      kill_before_board_is_told(20s)
      cut_power()
      expect read_report() == "{expected} (1)\n  a: exited with code 3\n"
    }
  })
}
