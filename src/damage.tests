// Damages the files that a queue's decisions rest on. None of them may be taken for a missing one.
import exec { Script }
import io
import server/scenarios {
  main_host, read_file, remove_file, run_command, start_command, wait, write_file,
}
import ./headings { a_finished }
import ./helpers { add_job, cut_power, kill_before_board_is_told, on_machine, read_report, refusal }

const suspect = `{"suspect":{"failure":"worker_died","company":[]}}`

// The job `a` has this standing, and `b` is waiting.
fn write_board(standing: Str, rest: Str) {
  experiment = `"experiment":{"program":"solve","arguments":[],"folder":"/here"}`
  jobs = "\"a\":\{{experiment},\"standing\":{standing}},\"b\":\{{experiment}}"
  write_file("q/lock", "")
  write_file("q/board.json", "\{\"jobs\":\{{jobs}},{rest}}")
}

// Each pair is a job's name, and its company as JSON.
fn claims(held: [(Str, Str)]) -> Text {
  entries = held.map(((name, company)) => "\"{name}\":\{\"boot\":\"old\",\"company\":{company}}")
  "\"claims\":\{{entries.join(",")}}"
}

fn kept_apart(members: Str) -> Text {
  "\"kept_apart\":[\{\"members\":{members},\"failure\":\"worker_died\"}]"
}

test "a saved board is only used if it keeps the rules" with scenarios {
  together = claims([("a", `["b"]`), ("b", `["a"]`)])
  (standing, rest, is_sound) = each(
    (`"waiting"`, together, true),
    (suspect, claims([("a", "[]")]), true),
    (suspect, kept_apart(`["a","b"]`), true),
    (suspect, together, false),
    (`"finished"`, together, false),
    (`"waiting"`, claims([("a", "[]"), ("b", `["a"]`)]), false),
    (`"waiting"`, claims([("c", "[]")]), false),
    (`"waiting"`, kept_apart(`["a"]`), false),
    (`"waiting"`, kept_apart(`["a","../b"]`), false),
  )

  on_machine(() => {
    Exec.register("solve", Script {})
    write_board(standing, rest)
    before = read_file("q/board.json")
    worked = run_command("q work")
    if is_sound {
      expect worked.exit_code == 0 and Exec.calls.size == 2
    } else {
      expect worked.exit_code == 1 and worked.stderr.contains("board.json can't be read")
      expect Exec.calls.is_empty() and read_file("q/board.json") == before
    }
  })
}

test "the error for a board that breaks a rule names its field" with scenarios {
  on_machine(() => {
    write_board(`"waiting"`, kept_apart(`["a"]`))
    expect run_command("q report")
      == refusal("board.json can't be read: breaks a rule on \"kept_apart\"")
  })
}

test "a damaged note or id stops the queue until it's mended" with scenarios {
  path = each("q/running/a/note", "q/.culprit.json")
  on_machine(() => {
    Exec.register("solve", Script { steps: [:sleep(10s)] })
    add_job("a", "solve")
    _ = start_command("q work")
    wait(1s)
    cut_power()
    sound = read_file(path) else panic("it was saved")
    write_file(path, "\{")
    refused = run_command("q work")
    expect refused.exit_code == 1 and refused.stderr.contains(path)
    expect Exec.calls.size == 1 and read_file(path) == "\{"
    write_file(path, sound)
    expect read_report().ends_with("  a: 1 time\nWaiting (1)\n  a\n")
  })
}

test "a worker whose attempt was deleted doesn't publish the next one's output" with scenarios {
  on_machine(() => {
    Exec.register("solve", Script { steps: [:sleep(10s)] })
    add_job("a", "solve")
    first = start_command("q work")
    wait(5s)
    main_host().run_function(() => io.remove_tree("q/running") catch e { panic("{e}") })
    second = start_command("q work")
    wait(7s)
    expect read_report() == "Running (1)\n  a\n" and read_file("q/results/a/stdout") is none
    expect first.exit_code() == 1 and second.wait_for_exit(1m) == 0
    expect read_report() == a_finished
  })
}

test "a job that exits with 0 isn't blamed because its queue was moved" with scenarios {
  on_machine(() => {
    Exec.register("solve", Script { steps: [:sleep(10s)] })
    add_job("a", "solve")
    worker = start_command("q work")
    wait(5s)
    main_host().run_function(() => io.rename("q", "moved") catch e { panic("{e}") })
    expect worker.wait_for_exit(1m) == 1
    expect run_command("moved report").stdout == "Waiting (1)\n  a\n"
  })
}

type Loss = delete_attempt | delete_running | delete_queue | move_queue

fn Loss.inflict(self) {
  main_host().run_function(() => {
    match self {
      :delete_attempt => io.remove_tree("q/running/a")
      :delete_running => io.remove_tree("q/running")
      :delete_queue => io.remove_tree("q")
      :move_queue => io.rename("q", "moved")
    } catch e {
      panic("{e}")
    }
  })
}

test "however a worker that has lost its folder ends, it has no say in the next attempt"
    with scenarios {
  loss = each(Loss.all)
  (code, is_stopped) = each((0, false), (3, false), (0, true))
  is_power_cut = each(true, false)
  on_machine(() => {
    Exec.register("solve", Script { steps: [:sleep(10s)], code })
    add_job("a", "solve")
    first = start_command("q work")
    wait(5s)
    loss.inflict()
    Exec.register("solve", Script { steps: [:sleep(1h)] })
    expect run_command("q add a solve").exit_code == 0
    second = start_command("q work")
    wait(1s)
    if is_stopped { first.signal(:term) }
    wait(10s)
    expect first.exit_code() == if is_stopped { 143 } else { 1 }

    // The second attempt is judged by what happens to it, and by nothing else.
    if is_power_cut { cut_power() } else { second.signal(:kill) }
    wait(1s)
    expected = if is_power_cut {
      "{headings.rebooted} (1)\n  a: 1 time\nWaiting (1)\n  a\n"
    } else {
      "{headings.suspects} (1)\n  a: its worker died\n"
    }

    expect read_report() == expected
  })
}

test "results that are saved after the queue's id was lost aren't rerun" with scenarios {
  on_machine(() => {
    Exec.register("solve", Script { steps: [:sleep(10s)] })
    add_job("a", "solve")
    _ = start_command("q work")
    wait(1s)
    remove_file("q/.culprit.json")
    expect read_report() == "Running (1)\n  a\n"
    kill_before_board_is_told(20s)
    expect run_command("q work").exit_code == 0 and Exec.calls.size == 1
  })
}

test "a worker from a queue that was started over saves nothing under the old id" with scenarios {
  on_machine(() => {
    Exec.register("slow", Script { steps: [:sleep(1h)] })
    Exec.register("solve", Script {})
    add_job("a", "slow")
    _ = start_command("q work")
    wait(1s)
    _ = start_command("q work")  // This one is idle, and next looks at the board in 500 ms.
    wait(100ms)
    Loss.delete_queue.inflict()
    add_job("b", "solve")
    wait(5s)
    expect run_command("q work").exit_code == 0
    remove_file("q/board.json")
    add_job("b", "solve")
    expect run_command("q work").exit_code == 0 and Exec.calls == [["slow"], ["solve"]]
  })
}
