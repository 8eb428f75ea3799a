// A worker runs jobs, saves their output, and tries the suspects alone.
import exec { Script }
import file_details
import server/scenarios {
  CommandResult, main_host, read_file, run_command, start_command, wait, write_file,
}
import ./headings
import ./helpers { add_job, change_boot, cut_power, on_machine, read_report }

with scenarios

test "a worker runs each job once, and keeps its output" {
  on_machine(() => {
    Exec.register("solve", Script { steps: [:sleep(1m)] })
    add_job("a", "solve 1")
    add_job("b", "solve 2")
    for _ in 0..2 { expect run_command("q work").exit_code == 0 }
    expect Exec.calls == [["solve", "1"], ["solve", "2"]]
    expect read_report() == "{headings.finished} (2)\n  a\n  b\n"
    expect read_file("q/results/a/stdout") is not none
  })
}

test "a job is set aside when it fails a second time, alone" {
  on_machine(() => {
    Exec.register("solve", Script { code: 3 })
    add_job("a", "solve")
    expect run_command("q work").stderr == """
      a: starting
      a: exited with code 3
      a: starting its solo trial
      a: exited with code 3

      """
    expect read_report() == "{headings.set_aside} (1)\n  a: exited with code 3\n"
    expect read_file("q/failed/a/stderr") is not none and read_file("q/results/a/stderr") is none
  })
}

// A simulated job leaves nothing running, so slow/leftovers.sh is what sees the kill itself.
test "what any attempt leaves running is to be killed after exactly a minute" {
  on_machine(() => {
    Exec.register("solve", Script { code: 3 })
    expect run_command("q add {each("", "--limit 1h ")}a solve") == CommandResult {}
    expect run_command("q work").exit_code == 0 and Exec.start_settings.size == 2
    for start in Exec.start_settings {
      expect start.group == :tree(1m) and start.ends_group is :at_once
    }
  })
}

test "a worker says each time that it kills what a job left, and goes by its exit" {
  on_machine(() => {
    Exec.register("solve", Script {})
    Exec.register_once("solve", Script { code: 3 })
    for name in ["a", "b"] { add_job(name, "solve") }
    for _ in 0..2 { Exec.killed_leftovers.answer_next(true) }
    expect run_command("q work").stderr == """
      a: starting
      a: killed what it left running
      a: exited with code 3
      a: starting its solo trial
      a: killed what it left running
      a: finished
      b: starting
      b: finished

      """
  })
}

test "a survivor retries the job of a worker that was killed" {
  on_machine(() => {
    Exec.register("solve", Script { steps: [:sleep(10s)] })
    for name in ["a", "b", "c"] { add_job(name, "solve {name}") }
    victim = start_command("q work")
    wait(1s)
    survivor = start_command("q work")
    wait(1s)
    victim.signal(:kill)
    wait(1s)
    expect read_report() == """
      Running (1)
        b
      {headings.suspects} (1)
        a: its worker died beside b
      Waiting (1)
        c

      """
    expect survivor.wait_for_exit(1m) == 0
    expect Exec.calls.map(call => call[1]) == ["a", "b", "a", "c"]
  })
}

test "a read-only folder in half-written output doesn't hold up the queue" {
  on_machine(() => {
    Exec.register("solve", Script { steps: [:sleep(10s)] })
    add_job("a", "solve")
    _ = start_command("q work")
    wait(1s)
    write_file("q/running/a/output/files/copied/data", "")
    main_host().run_function(() => {
      file_details.chmod("q/running/a/output/files/copied", 0o500) catch e { panic("{e}") }
    })

    main_host().kill()
    change_boot()
    worked = run_command("q work")
    expect worked.exit_code == 0 and worked.stderr.contains("it's in trash/")
    expect read_report().starts_with("{headings.finished} (1)")
  })
}

test "results that the worker may not read are saved all the same" {
  on_machine(() => {
    Exec.register("solve", Script { steps: [:sleep(10s)] })
    add_job("a", "solve")
    worker = start_command("q work")
    wait(1s)
    write_file("q/running/a/output/files/secret", "42")
    main_host().edit_disk((edit disk) => disk.denied = ["q/running/a/output/files/secret"])
    expect worker.wait_for_exit(1m) == 0
    cut_power()
    expect FileControl.sync_filesystem called and read_file("q/results/a/files/secret") == "42"
  })
}

test "a crash is put down to the job that was there, and not to the next one" {
  on_machine(() => {
    Exec.register("solve", Script { steps: [:sleep(10s)] })
    Exec.register_once("solve", Script { steps: [:sleep(9s)], code: 1 }, ["fluid.1"])
    for name in ["mesh.1", "fluid.1", "plot"] { add_job(name, "solve {name}") }
    workers = [start_command("q work"), start_command("q work")]
    for worker in workers { expect worker.wait_for_exit(1m) == 0 }
    expect read_report().ends_with("""
      {headings.kept_apart} (1)
        fluid + mesh (fluid.1: exited with code 1 beside mesh.1)

      """)
    expect run_command("q forget") == CommandResult {}
    expect read_report() == "{headings.finished} (3)\n  mesh.1\n  fluid.1\n  plot\n"
  })
}
