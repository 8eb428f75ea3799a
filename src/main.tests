// These tests run the real main on a simulated machine.
import exec { Script }
import file_details
import unix
import server/scenarios {
  CommandResult, check_all_or_nothing, check_concurrent, main_host, read_file, remove_file,
  run_command, start_command, wait, write_file,
}
import ./headings { a_finished }
import ./helpers {
  add_job, boot_file, change_boot, cut_power, kill_before_board_is_told, on_machine, read_report,
  refusal,
}

test "jobs wait in the order that they were added" with scenarios {
  on_machine(() => {
    add_job("b", "solve --fast")
    add_job("a", "solve")
    expect read_report() == "Waiting (2)\n  b\n  a\n"
  })
}

test "a job can be added again, but its name can't be given to another" with scenarios {
  on_machine(() => {
    add_job("a", "solve 1")
    add_job("a", "-- solve 1")
    expect run_command("q add a solve 2") == CommandResult {
      exit_code: 1,
      stderr: "culprit: a is already in the queue, with another command or folder\n",
    }

    expect read_report() == "Waiting (1)\n  a\n"
  })
}

test "a bad command line makes no queue" with scenarios {
  on_machine(() => {
    expect run_command(each("q add a", "q add a --", "q add ../a solve", "q add", "q")).exit_code
      == 2
    expect run_command("q report")
      == CommandResult { exit_code: 1, stderr: "culprit: there's no queue in q\n" }
  })
}

test "a damaged board is reported and left alone" with scenarios {
  on_machine(() => {
    add_job("a", "solve")
    write_file("q/board.json", "\{\"jobs\":")
    refused = run_command("q add b solve")
    expect refused.exit_code == 1 and refused.stderr.contains("board.json can't be read")
    expect read_file("q/board.json") == "\{\"jobs\":"
  })
}

test "two commands at once act as if one ran after the other" with scenarios {
  on_machine(() => {
    add_job("a", "solve")
    check_concurrent("q add b solve", each("q add c solve", "q add b other", "q report"))
  })
}

test "two first adds at once make one queue" with scenarios {
  on_machine(() => check_concurrent("q add a solve", "q add b solve", reads: ["q report"]))
}

test "a first add can be repeated, whatever cut it short" with scenarios {
  on_machine(() => {
    simulate(() => { _ = run_command("q add a solve") })
    add_job("a", "solve")
    expect read_report() == "Waiting (1)\n  a\n"
  })
}

test "a queue is known by its lock or by its board, whatever else is in it" with scenarios {
  on_machine(() => {
    add_job("a", "solve")
    write_file("q/thesis.tex", "draft")
    remove_file(each("q/lock", "q/board.json"))
    add_job("a", "solve")
    expect read_report() == "Waiting (1)\n  a\n"
  })
}

test "whatever fails, a job is added whole or not at all" with scenarios {
  on_machine(() => {
    add_job("a", "solve")
    check_all_or_nothing("q add b solve", reads: ["q report"])
  })
}

test "a worker runs each job once, and keeps its output" with scenarios {
  on_machine(() => {
    Exec.register("solve", Script { steps: [:sleep(1m)] })
    add_job("a", "solve 1")
    add_job("b", "solve 2")
    for _ in 0..2 { expect run_command("q work").exit_code == 0 }
    expect Exec.calls == [["solve", "1"], ["solve", "2"]]
    expect read_report() == "{headings.finished} (2)\n  a\n  b\n"
    expect read_file("q/results/a/stdout") is not none
  })
}

test "a job is set aside when it fails a second time, alone" with scenarios {
  on_machine(() => {
    Exec.register("solve", Script { code: 3 })
    add_job("a", "solve")
    expect run_command("q work").stderr == """
      a: starting
      a: exited with code 3
      a: starting its solo trial
      a: exited with code 3

      """
    expect read_report() == "{headings.set_aside} (1)\n  a: exited with code 3\n"
    expect read_file("q/failed/a/stderr") is not none and read_file("q/results/a/stderr") is none
  })
}

// A simulated job leaves nothing running, so slow/leftovers.sh is what sees the kill itself.
test "what any attempt leaves running is to be killed after exactly a minute" with scenarios {
  on_machine(() => {
    Exec.register("solve", Script { code: 3 })
    expect run_command("q add {each("", "--limit 1h ")}a solve") == CommandResult {}
    expect run_command("q work").exit_code == 0 and Exec.start_settings.size == 2
    for start in Exec.start_settings {
      expect start.group == :tree(1m) and start.ends_group is :at_once
    }
  })
}

test "a worker says each time that it kills what a job left, and goes by its exit" with scenarios {
  on_machine(() => {
    Exec.register("solve", Script {})
    Exec.register_once("solve", Script { code: 3 })
    for name in ["a", "b"] { add_job(name, "solve") }
    for _ in 0..2 { Exec.killed_leftovers.answer_next(true) }
    expect run_command("q work").stderr == """
      a: starting
      a: killed what it left running
      a: exited with code 3
      a: starting its solo trial
      a: killed what it left running
      a: finished
      b: starting
      b: finished

      """
  })
}

test "a survivor retries the job of a worker that was killed" with scenarios {
  on_machine(() => {
    Exec.register("solve", Script { steps: [:sleep(10s)] })
    for name in ["a", "b", "c"] { add_job(name, "solve {name}") }
    victim = start_command("q work")
    wait(1s)
    survivor = start_command("q work")
    wait(1s)
    victim.signal(:kill)
    wait(1s)
    expect read_report() == """
      Running (1)
        b
      {headings.suspects} (1)
        a: its worker died beside b
      Waiting (1)
        c

      """
    expect survivor.wait_for_exit(1m) == 0
    expect Exec.calls.map(call => call[1]) == ["a", "b", "a", "c"]
  })
}

test "results aren't rerun even if the board is lost" with scenarios {
  on_machine(() => {
    Exec.register("solve", Script {})
    for _ in 0..2 {
      add_job("a", "solve")
      expect run_command("q work").exit_code == 0
      remove_file("q/board.json")
    }

    expect Exec.calls.size == 1
  })
}

test "a job that's running when the board is lost saves all of its output" with scenarios {
  on_machine(() => {
    Exec.register("solve", Script { steps: [:sleep(10s)] })
    add_job("a", "solve")
    _ = start_command("q work")
    wait(1s)
    write_file("q/running/a/output/files/early", "1")
    remove_file("q/board.json")
    add_job("a", "solve")
    expect run_command("q work").exit_code == 0
    expect read_report() == a_finished
    expect read_file("q/results/a/files/early") == "1" and Exec.calls.size == 1
  })
}

test "power cuts make no suspects, however often they come" with scenarios {
  on_machine(() => {
    Exec.register("solve", Script { steps: [:sleep(10s)] })
    for name in ["a", "b"] { add_job(name, "solve") }
    for _ in 0..5 {
      for _ in 0..2 { _ = start_command("q work") }
      wait(5s)
      cut_power()
    }

    expect read_report()
      == "{headings.rebooted} (2)\n  a: 5 times\n  b: 5 times\nWaiting (2)\n  a\n  b\n"
    expect run_command("q work").exit_code == 0
    expect read_report().starts_with("{headings.finished} (2)")
  })
}

test "a worker's death in a solo trial sets the job aside, and a power cut doesn't" with scenarios {
  on_machine(() => {
    Exec.register("solve", Script { steps: [:sleep(10s)] })
    add_job("a", "solve")
    for is_power_cut in [false, true, true, false] {
      worker = start_command("q work")
      wait(5s)
      expect read_report().contains("Running (1)")
      if is_power_cut { cut_power() } else { worker.signal(:kill) }
      wait(1s)
    }

    expect read_report()
      == "{headings.set_aside} (1)\n  a: its worker died\n{headings.rebooted} (1)\n  a: 2 times\n"
  })
}

test "nothing runs on a machine that can't tell its boots apart" with scenarios {
  on_machine(() => {
    add_job("a", "solve")
    if each(true, false) { write_file(boot_file, "\n") } else { remove_file(boot_file) }
    refused = run_command("q work")
    expect refused.exit_code == 1 and refused.stderr.contains(boot_file)
  })
}

test "a worker that's told to stop gives its job back, at whatever moment" with scenarios {
  on_machine(() => {
    Exec.register("solve", Script { steps: [:sleep(1h)], ignores_signals: each(false, true) })
    add_job("a", "solve")
    worker = start_command("q work")
    wait(3ms * each(1..30))
    worker.signal(:term)
    expect worker.wait_for_exit(15s) == 143
    expect read_report() == "Waiting (1)\n  a\n"
  })
}

test "a shutdown that reaches the job before its worker isn't the job's fault" with scenarios {
  on_machine(() => {
    Exec.register("solve", Script { steps: [:sleep(10s)], code: 143 })
    add_job("a", "solve")
    worker = start_command("q work")
    wait(11s)
    if each(true, false) { worker.signal(:term) } else { cut_power() }
    wait(1s)
    expect read_report().ends_with("Waiting (1)\n  a\n")
  })
}

test "a crash is put down to the job that was there, and not to the next one" with scenarios {
  on_machine(() => {
    Exec.register("solve", Script { steps: [:sleep(10s)] })
    Exec.register_once("solve", Script { steps: [:sleep(9s)], code: 1 }, ["fluid.1"])
    for name in ["mesh.1", "fluid.1", "plot"] { add_job(name, "solve {name}") }
    workers = [start_command("q work"), start_command("q work")]
    for worker in workers { expect worker.wait_for_exit(1m) == 0 }
    expect read_report().ends_with("""
      {headings.kept_apart} (1)
        fluid + mesh (fluid.1: exited with code 1 beside mesh.1)

      """)
    expect run_command("q forget") == CommandResult {}
    expect read_report() == "{headings.finished} (3)\n  mesh.1\n  fluid.1\n  plot\n"
  })
}

test "a job that was set aside can be retried, and one that finished can't" with scenarios {
  on_machine(() => {
    Exec.register("solve", Script { code: 1 })
    add_job("a", "solve")
    _ = run_command("q work")
    Exec.register("solve", Script {})
    expect run_command("q retry a") == CommandResult {}
    _ = run_command("q work")
    expect run_command("q retry a") == refusal("a hasn't been set aside")
    expect run_command("q remove a") == refusal("a has finished, and its results are kept")
    expect run_command("q {each("retry", "remove")} b") == refusal("b isn't in the queue")
    expect read_report() == a_finished
  })
}

test "a job that keeps taking the machine down can be removed, unless it's running" with scenarios {
  on_machine(() => {
    Exec.register("solve", Script { steps: [:sleep(10s)] })
    for name in ["a", "b", "c"] { add_job(name, "solve") }
    _ = start_command("q work")
    wait(1s)
    expect run_command("q remove a") == refusal("a is running, so stop its worker first")
    cut_power()
    expect run_command("q remove a").exit_code == 0
    expect read_report() == "Waiting (2)\n  b\n  c\n"
  })
}

test "a machine that can't start a process doesn't blame the job" with scenarios {
  on_machine(() => {
    Exec.register("solve", Script {})
    add_job("a", "solve")
    for _ in 0..3 { Exec.spawn.answer_next(:failed(each(:other, :busy))) }
    worker = start_command("q work")

    // It pauses each time.
    expect worker.wait_for_exit(15s) is none and worker.wait_for_exit(5s) == 0
    expect worker.stderr().count("can't start it now") == 3 and not worker.stderr().contains("solo")
    expect read_report() == a_finished
  })
}

test "a read-only folder in half-written output doesn't hold up the queue" with scenarios {
  on_machine(() => {
    Exec.register("solve", Script { steps: [:sleep(10s)] })
    add_job("a", "solve")
    _ = start_command("q work")
    wait(1s)
    write_file("q/running/a/output/files/copied/data", "")
    main_host().run_function(() => {
      file_details.chmod("q/running/a/output/files/copied", 0o500) catch e { panic("{e}") }
    })

    main_host().kill()
    change_boot()
    worked = run_command("q work")
    expect worked.exit_code == 0 and worked.stderr.contains("it's in trash/")
    expect read_report().starts_with("{headings.finished} (1)")
  })
}

test "results that the worker may not read are saved all the same" with scenarios {
  on_machine(() => {
    Exec.register("solve", Script { steps: [:sleep(10s)] })
    add_job("a", "solve")
    worker = start_command("q work")
    wait(1s)
    write_file("q/running/a/output/files/secret", "42")
    main_host().edit_disk((edit disk) => disk.denied = ["q/running/a/output/files/secret"])
    expect worker.wait_for_exit(1m) == 0
    cut_power()
    expect FileControl.sync_filesystem called and read_file("q/results/a/files/secret") == "42"
  })
}

test "a project's folder isn't made into a queue" with scenarios {
  on_machine(() => {
    write_file("results/run1/old.csv", "1,2\n")
    write_file("running/notes/todo", "plot it\n")
    expect run_command(". add run1 touch ran") == refusal(". isn't empty, and isn't a queue")
    expect run_command(". report") == refusal("there's no queue in .")
    expect read_file("results/run1/old.csv") == "1,2\n"
    expect read_file("running/notes/todo") == "plot it\n"
  })
}

test "a suspect that's added again after a power cut keeps its solo trial" with scenarios {
  on_machine(() => {
    Exec.register("solve", Script { steps: [:sleep(10s)] })
    for name in ["a", "b"] { add_job(name, "solve") }
    worker = start_command("q work")
    wait(1s)
    worker.signal(:kill)
    wait(1s)
    before = "{headings.suspects} (1)\n  a: its worker died\nWaiting (1)\n  b\n"
    expect read_report() == before
    cut_power()
    for name in ["a", "b"] { add_job(name, "solve") }
    expect read_report() == before
  })
}

test "only forget makes the queue forget a combination" with scenarios {
  on_machine(() => {
    Exec.register("solve", Script { steps: [:sleep(10s)] })
    Exec.register_once("solve", Script { steps: [:sleep(9s)], code: 1 }, ["big.2"])
    Exec.register("broken", Script { code: 1 })
    for name in ["big.1", "big.2"] { add_job(name, "solve {name}") }
    add_job("bad", "broken")
    workers = [start_command("q work"), start_command("q work")]
    for worker in workers { expect worker.wait_for_exit(1m) == 0 }
    for command in ["retry bad", "remove bad", "add big.3 solve", "remove big.3"] {
      expect run_command("q {command}") == CommandResult {}
      expect read_report().contains("  big + big (big.2: exited with code 1 beside big.1)\n")
    }
  })
}

test "a failure that was written down still counts after a power cut" with scenarios {
  on_machine(() => {
    Exec.register("solve", Script { steps: [:sleep(10s)], code: 3 })
    add_job("a", "solve")
    for expected in [headings.suspects, headings.set_aside] {
      _ = start_command("q work")
      wait(1s)
      kill_before_board_is_told(20s)
      cut_power()
      expect read_report() == "{expected} (1)\n  a: exited with code 3\n"
    }
  })
}

test "nothing starts beside a job that the board no longer knows of" with scenarios {
  on_machine(() => {
    Exec.register("solve", Script { steps: [:sleep(1m)] })
    Exec.register("broken", Script { code: 1 })
    add_job("a", "solve")
    _ = start_command("q work")
    wait(1s)
    remove_file("q/board.json")
    add_job("b", "broken")
    if each(true, false) { add_job("a", "solve") }
    worker = start_command("q work")
    wait(55s)
    expect Exec.calls == [["solve"]]
    expect worker.wait_for_exit(1m) == 0
    expect Exec.calls == [["solve"], ["broken"], ["broken"]]
  })
}

test "a solo trial waits for a job that a restored board has no claim for" with scenarios {
  on_machine(() => {
    Exec.register("solve", Script { steps: [:sleep(1m)] })
    for name in ["a", "b"] { add_job(name, "solve {name}") }
    victim = start_command("q work")
    wait(1s)
    victim.signal(:kill)
    wait(1s)
    expect read_report().starts_with("{headings.suspects} (1)\n  a:")
    backup = read_file("q/board.json") else panic("the queue has a board")

    expect run_command("q remove a") == CommandResult {}
    _ = start_command("q work")
    wait(1s)
    write_file("q/board.json", backup)
    worker = start_command("q work")
    wait(55s)
    expect Exec.calls.map(call => call[1]) == ["a", "b"]
    expect worker.wait_for_exit(2m) == 0
    expect Exec.calls.map(call => call[1]) == ["a", "b", "a"]
    expect read_report() == "{headings.finished} (2)\n  a\n  b\n"
  })
}

test "a job whose claim was lost can't be removed while it's running" with scenarios {
  on_machine(() => {
    Exec.register("solve", Script { steps: [:sleep(10s)] })
    add_job("a", "solve")
    worker = start_command("q work")
    wait(1s)
    remove_file("q/board.json")
    add_job("a", "solve")
    expect run_command("q remove a") == refusal("a is running, so stop its worker first")
    worker.signal(:term)
    wait(1s)
    expect run_command("q remove a") == CommandResult {}
  })
}

test "the report shows a job that's running without a claim" with scenarios {
  on_machine(() => {
    Exec.register("solve", Script { steps: [:sleep(10s)] })
    add_job("a", "solve")
    _ = start_command("q work")
    wait(1s)
    remove_file("q/board.json")
    add_job("b", "solve")
    if each(true, false) { add_job("a", "solve") }
    expect read_report() == """
      {headings.unclaimed} (1)
        a
      Waiting (1)
        b

      """
  })
}

test "whatever the kernel says of a start, the job is blamed unless the machine is" with scenarios {
  run_as_written()
  cause = unix.SystemError { number: each(1..=133), at_working_folder: each(false, true) }
  is_machines = cause.name() is some("EAGAIN" | "ENOMEM" | "EMFILE" | "ENFILE" | "ENOSPC" | "EINTR")
    or (cause.name() == "EIO" and not cause.at_working_folder)

  on_machine(() => {
    Exec.register("solve", Script {})
    add_job("a", "solve")
    for _ in 0..2 {
      Exec.spawn.answer_next(:failed(:other))
      FileInfo.take_cause.answer_next(cause)
    }

    expect run_command("q work").exit_code == 0
    expect read_report()
      .starts_with(if is_machines { headings.finished } else { headings.set_aside })
  })
}
