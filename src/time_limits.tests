// Jobs that have a time limit.
import exec { Script }
import io
import tasks
import server/scenarios {
  CommandResult, main_host, read_file, remove_file, run_command, set_disk_fault, start_command,
  wait, write_file,
}
import ./headings { a_finished }
import ./helpers {
  add_job, cut_power, make_suspect, on_disk, on_machine, read_report, refusal, save_step, start_job,
  start_worker,
}

with scenarios

const a_set_aside = "{headings.set_aside} (1)\n  a: ran past its time limit\n"

const a_saved = "{headings.saved} (1)\n  a: checkpoint 1\n"

const hung = Script { steps: [:sleep(1000h)] }
const stubborn = Script { steps: [:sleep(1000h)], ignores_signals: true }

fn add_with_limit(limit: Str) {
  expect run_command("q add --limit {limit} a solve") == CommandResult {}
}

// The job's command has just started.
fn expect_stop_after(limit: Duration) {
  signals = Exec.signals.size
  wait(limit - 2ms)
  expect Exec.signals.size == signals
  wait(1s)
  expect Exec.signals.get(signals) == :term
}

test "a wrong limit is a wrong command line, and makes no queue" {
  on_machine(() => {
    refused = run_command("q add --limit {each("90", "1.5h", "0s", "-1s", "1h30m", "")} a solve")
    expect refused.exit_code == 2 and refused.stderr.contains("--limit")
    expect run_command("q report") == refusal("there's no queue in q")
  })
}

test "words after a job's name belong to its command" {
  on_machine(() => {
    Exec.register("solve", Script {})
    expect run_command("q add {each("", "--limit 1h ")}a solve --limit 0") == CommandResult {}
    add_job("b", "--limit 0")
    expect run_command("q remove b") == CommandResult {}
    expect run_command("q work").exit_code == 0
    expect Exec.calls == [["solve", "--limit", "0"]]
  })
}

test "a job can only be added again with the same limit" {
  options = ["", "--limit 1h ", "--limit 60m ", "--limit 3601s "]
  (first, second) = (each(0..4), each(0..4))
  on_machine(() => {
    expect run_command("q add {options[first]}a solve") == CommandResult {}
    is_same = first == second or (first is 1 | 2 and second is 1 | 2)
    expect run_command("q add {options[second]}a solve")
      == if is_same {
        CommandResult {}
      } else {
        refusal("a is already in the queue, with another time limit")
      }

    expect run_command("q add {options[first]}a solve") == CommandResult {}
  })
}

test "results count whatever the limit" {
  on_machine(() => {
    Exec.register("solve", Script {})
    add_with_limit("1h")
    expect run_command("q work").exit_code == 0
    remove_file("q/board.json")
    if each(true, false) { add_with_limit("1s") } else { add_job("a", "solve") }
    expect run_command("q work").exit_code == 0
    expect read_report() == a_finished and Exec.calls.size == 1
  })
}

test "a job is stopped within a second of its limit, and its worker goes on" {
  (text, limit) = each(("1s", 1s), ("90s", 90s), ("2m", 2m))
  on_machine(() => {
    worker = start_job(hung, limit: text)
    expect_stop_after(limit)
    expect worker.wait_for_exit(1s) == 0
    expect worker.stderr() == "a: starting\na: ran past its time limit\n"
    expect read_report() == a_set_aside and Exec.calls.size == 1
  })
}

test "a job that overruns has ten seconds before SIGKILL, and nothing starts meanwhile" {
  on_machine(() => {
    worker = start_job(stubborn, limit: "1m")
    expect_stop_after(1m)
    Exec.register("plot", Script {})
    add_job("b", "plot")
    if each(true, false) { _ = start_command("q work") }
    wait(8.5s)
    expect read_report() == "Running (1)\n  a\nWaiting (1)\n  b\n"
    expect worker.wait_for_exit(2s) == 0
    expect read_report() == "{headings.finished} (1)\n  b\n{a_set_aside}"
  })
}

test "a job that ends within its limit is judged as any other is" {
  limit = each("1m", "9223372036854775807s", "18446744073709551617s", "{"9".repeat(30)}h")
  code = each(0, 3)
  on_machine(() => {
    worker = start_job(Script { steps: [:sleep(59.9s)], code }, limit)
    expect worker.wait_for_exit(5m) == 0 and not Exec.signals.has(:term)
    expect worker.stderr().ends_with(
      if code == 0 {
        "a: starting\na: finished\n"
      } else {
        "a: starting its solo trial\na: exited with code 3\n"
      }
    )
  })
}

test "an overrun is a failure however the job exits, and it keeps a checkpoint saved meanwhile" {
  code = each(0, 3)
  on_machine(() => {
    worker = start_job(Script { steps: [:sleep(65s)], code, ignores_signals: true }, limit: "1m")
    expect_stop_after(1m)
    expect save_step("one") == CommandResult {}
    write_file("q/running/a/output/files/last", "words")
    expect worker.wait_for_exit(10s) == 0
    cut_power()
    expect read_report() == "{a_set_aside}{a_saved}"
    expect read_file("q/failed/a/files/last") == "words" and read_file("q/results/a/stdout") is none
  })
}

test "a job that exits with 0 around its limit is finished only if it wasn't stopped" {
  length = 2s + 1ms * each(-5..=5)
  on_machine(() => {
    worker = start_job(Script { steps: [:sleep(length)], ignores_signals: true }, limit: "2s")
    expect worker.wait_for_exit(1m) == 0
    expect read_report() == if Exec.signals.has(:term) { a_set_aside } else { a_finished }
  })
}

test "a checkpoint doesn't extend the limit, and the next attempt has all of it again" {
  on_machine(() => {
    _ = start_job(hung, limit: "1m")
    wait(50s)
    cut_power()
    _ = start_worker()
    _ = tasks.all(
      () => expect_stop_after(1m),
      () => {
        wait(30s)
        expect save_step("one") == CommandResult {}
      },
    )
  })
}

test "retry keeps the limit unless it's given another, whether or not it resumes" {
  (option, text, limit) = each(("", "1m", 1m), (" --limit 5s", "5s", 5s), (" --limit 2m", "2m", 2m))
  resumes = each(true, false)
  on_machine(() => {
    worker = start_job(hung, limit: "1m")
    expect save_step("one") == CommandResult {}
    expect worker.wait_for_exit(2m) == 0
    expect run_command("q retry a{option}{if resumes { " --resume" } else { "" }}")
      == CommandResult {}
    cut_power()
    add_with_limit(text)
    _ = start_worker()
    expect read_file("q/running/a/output/files/step") == if resumes { "one" } else { none }
    expect_stop_after(limit)
  })
}

test "retry can give a job its first limit, and one that's refused changes nothing" {
  on_machine(() => {
    Exec.register("solve", Script { code: 3 })
    add_job("a", "solve")
    expect run_command("q retry a --limit 1s") == refusal("a hasn't been set aside")
    expect run_command("q work").exit_code == 0
    expect run_command("q retry a --limit 0s").exit_code == 2
    add_job("a", "solve")
    expect run_command("q retry a --limit 5s") == CommandResult {}
    Exec.register("solve", hung)
    _ = start_worker()
    expect_stop_after(5s)
  })
}

test "the limit changes nothing for a job that's already being stopped" {
  makes_way = each(true, false)
  on_machine(() => {
    worker = start_job(stubborn, limit: "1m")
    if makes_way { make_suspect("b") } else { wait(2s) }
    wait(54s)
    expect save_step("one") == CommandResult {}
    if not makes_way { worker.signal(:term) }
    wait(9.5s)
    expect Exec.signals == [:term, :cont] and read_report().starts_with("Running (1)\n  a\n")
    wait(2s)
    expect read_report().ends_with("Waiting (1)\n  a\n{a_saved}")
  })
}

type Sequel = stop | kill | power_cut

test "an overrun counts, with its output, whatever befalls the worker as it stops the job" {
  sequel = each(Sequel.all)
  on_machine(() => {
    worker = start_job(stubborn, limit: "1m")
    on_disk(() => io.save("q/running/a/output/files/step", "stuck", durable: false))
    expect_stop_after(1m)
    match sequel {
      :stop => {
        worker.signal(:term)
        wait(8.5s)
        expect read_report() == "Running (1)\n  a\n" and worker.wait_for_exit(1s) == 143
      }
      :kill => worker.signal(:kill)
      :power_cut => cut_power()
    }

    wait(1s)
    expect read_report() == a_set_aside and read_file("q/failed/a/files/step") == "stuck"
  })
}

test "a hung job lets the suspect behind it run, and its own solo trial has the limit too" {
  is_slow_in_company = each(true, false)
  on_machine(() => {
    worker = start_job(hung, limit: "1m")
    make_suspect("b")
    wait(57s)
    if is_slow_in_company { Exec.register("solve", Script { steps: [:sleep(59s)] }) }
    expect worker.wait_for_exit(3m) == 0
    expect Exec.calls == [["solve"], ["b"], ["solve"], ["b"]]
    expect read_report()
      == if is_slow_in_company {
        """
          {headings.finished} (2)
            a
            b
          {headings.kept_apart} (1)
            a + b (a: ran past its time limit beside b)

          """
      } else {
        "{headings.finished} (1)\n  b\n{a_set_aside}"
      }
  })
}

test "a slow disk neither uses up a job's limit nor holds up its stop" {
  on_machine(() => {
    _ = start_job(hung, limit: "5s")
    expect save_step("one") == CommandResult {}
    cut_power()
    set_disk_fault(:slow(2s))
    _ = start_command("q work")
    while Exec.calls.size == 1 { wait(100ms) }
    wait(4.8s)
    expect not Exec.signals.has(:term)
    wait(1s)
    expect Exec.signals.has(:term)
  })
}

test "a disk that takes no changes doesn't hold up the stop, or let the job finish" {
  recovers = each(true, false)
  on_machine(() => {
    worker = start_job(Script { steps: [:sleep(65s)], ignores_signals: true }, limit: "1m")
    main_host().edit_disk((edit disk) => disk.failing_changes = List.filled(1000, 0))
    expect_stop_after(1m)
    if not recovers { expect worker.wait_for_exit(10s) == 1 }
    main_host().edit_disk((edit disk) => disk.failing_changes = [])
    if recovers { expect worker.wait_for_exit(10s) == 0 }
    expect read_report()
      == if recovers { a_set_aside } else { "{headings.suspects} (1)\n  a: its worker died\n" }
  })
}

test "whatever fails as two workers stop a job, its exit with 0 doesn't make it finished" {
  set_time_limit(120s)
  on_machine(() => {
    first = start_job(Script { steps: [:sleep(5s)], ignores_signals: true }, limit: "2s")
    simulate(() => {
      _ = tasks.all(() => first.wait_for_exit(5m), () => run_command("q work"))
    })

    cut_power()
    expect run_command("q work").exit_code == 0
    expect read_report().starts_with("Set aside") and read_file("q/results/a/stdout") is none
  })
}

test "an overrun beside a job that a restored board has no claim for gets its solo trial" {
  is_saved = each(true, false)
  on_machine(() => {
    _ = start_job(hung, limit: "1m")
    Exec.register("plot", Script { steps: [:sleep(2m)] })
    add_job("b", "plot")
    backup = read_file("q/board.json") else panic("the queue has a board")
    _ = start_worker()
    write_file("q/board.json", backup)
    if not is_saved {
      main_host().edit_disk((edit disk) => disk.denied = ["q/failed"])
    }

    wait(62s)
    report = run_command("q report")
    expect report.exit_code == if is_saved { 0 } else { 1 }
    expect report.stdout == """
      {headings.unclaimed} (1)
        b
      {headings.suspects} (1)
        a: ran past its time limit

      """
  })
}
