// Opens queues that were left by the version that put no stamps on its results.
import exec { Script }
import sim
import server/scenarios { read_file, remove_file, run_command, write_file }
import ./headings { a_finished }
import ./helpers { add_job, cut_power, on_machine, read_report }

const job = `"experiment":{"program":"solve","arguments":[],"folder":"/here"}`
const claimed = `"claims":{"a":{"boot":"earlier","company":[]}}`

// The queue has one job, and what looks like its results.
fn write_older_queue(standing: Str, claims: Str = `"claims":{}`) {
  write_file("q/lock", "")
  write_file("q/board.json", "\{\"jobs\":\{\"a\":\{{job},\"standing\":\"{standing}\"}},{claims}}")
  for name in ["stdout", "stderr"] { write_file("q/results/a/{name}", "old") }
}

test "older results aren't rerun, whenever the board is lost" with scenarios {
  on_machine(() => {
    write_older_queue("finished")
    if each(true, false) { expect read_report() == a_finished }

    remove_file("q/board.json")
    add_job("b", "solve")
    expect run_command("q remove b").exit_code == 0
    add_job("a", "solve")
    expect run_command("q work").stderr == "a: finished\n"
    expect read_file("q/results/a/stdout") == "old"
  })
}

test "older results count if the power went before the board knew of them" with scenarios {
  on_machine(() => {
    write_older_queue("waiting", claimed)
    write_file("q/running/a/lock", "")
    cut_power()
    simulate(() => { _ = run_command("q report") })
    expect read_report() == a_finished
  })
}

test "what an older job wrote in its results' place doesn't count" with scenarios {
  on_machine(() => {
    Exec.register("solve", Script {})
    write_older_queue("waiting", claimed)
    write_file("q/running/a/lock", "")
    match each(0..3) {
      0 => write_file("q/running/a/note", `"running"`)
      1 => write_file("q/running/a/output/stdout", "")
      else => remove_file("q/results/a/stderr")
    }

    expect run_command("q work").exit_code == 0
    expect Exec.calls.size == 1 and read_file("q/displaced/1/a/stdout") == "old"
  })
}

test "older results that the owner has deleted don't count" with scenarios {
  on_machine(() => {
    Exec.register("solve", Script { code: 1 })
    write_older_queue("finished")
    expect read_report().starts_with("Finished")
    for path in ["board.json", "results/a/stdout", "results/a/stderr"] { remove_file("q/{path}") }
    add_job("a", "solve")
    expect run_command("q work").exit_code == 0 and read_report().starts_with("Set aside")
  })
}

test "an older queue keeps its combinations, and its overrun may still make one" with scenarios {
  on_machine(() => {
    Exec.register("solve", Script {})
    standing = `"standing":{"suspect":{"failure":"overran","company":["b"]}}`
    learned = `"kept_apart":[{"members":["c","d"],"failure":"overran"}]`
    write_file("q/lock", "")
    write_file("q/board.json", "\{\"jobs\":\{\"a\":\{{job},{standing}}},{learned}}")
    expect run_command("q work").exit_code == 0
    expect read_report().ends_with("""
      {headings.kept_apart} (2)
        c + d (c: ran past its time limit beside d)
        a + b (a: ran past its time limit beside b)

      """)
  })
}

test "a job that an earlier version set aside explains its victim, once it's gone" with scenarios {
  on_machine(() => {
    Exec.register("solve", Script {})
    victim = `"standing":{"suspect":{"failure":"worker_died","company":["b"]}}`
    culprit = `"standing":{"set_aside":"worker_died"}`
    write_file("q/lock", "")
    write_file("q/board.json", "\{\"jobs\":\{\"a\":\{{job},{victim}},\"b\":\{{job},{culprit}}}}")
    for command in ["{each("remove", "retry")} b", "work"] {
      expect run_command("q {command}").exit_code == 0
    }

    expect read_report().starts_with("Finished") and not read_report().contains("Kept apart")
  })
}

test "two commands that open an older queue at once give it one id" with scenarios {
  run_as_written()
  step = each(1..=60)
  on_machine(() => {
    Exec.register("solve", Script {})
    write_file("q/lock", "")
    write_file("q/board.json", "\{\"jobs\":\{\"a\":\{{job}}}}")
    (_, worked) = sim.pause_at_file_operation(
      step,
      1m,
      () => run_command("q report"),
      _ => run_command("q work"),
    )

    if step == 60 { expect worked is none }  // So no step was left out.

    // Results that were stamped with a second id would now be rerun.
    remove_file("q/board.json")
    add_job("a", "solve")
    expect run_command("q work").exit_code == 0 and Exec.calls.size == 1
  })
}

test "older results count for any command, with a stamp or without" with scenarios {
  on_machine(() => {
    write_older_queue("finished")
    if each(true, false) {
      write_file("q/.culprit.json", `{"id":"old","unstamped":[]}`)
      write_file("q/results/a/.culprit-stamp", "old results/a\n")
      if each(true, false) { remove_file("q/.culprit.json") }
    }

    remove_file("q/board.json")
    add_job("a", "plot")
    expect run_command("q work").stderr == "a: finished\n"
  })
}
