// Runs several workers at once, with a kill, a power cut or a bad disk at each of their steps.
import exec { Script }
import io
import tasks
import server/scenarios {
  becomes_true, main_host, power_loss, read_file, run_command, set_disk_fault, start_command, wait,
  write_file,
}
import ./headings { a_finished }
import ./helpers {
  add_job, boot_file, cut_power, kill_before_board_is_told, on_machine, on_machine_with,
  read_report,
}

// This stands in for a job's program, which writes its result in two parts and syncs neither.
fn experiment(name: Str) -> u8 {
  if name == "bad" { return 1 }
  if name == "diverges" {
    write_result(name) catch e { panic("{e}") }
    _ = tasks.sleep(5s)
    return 1
  }

  // A good job tries again after a disk error. Only a disk that stays full can make it fail.
  for _ in 0..5 {
    write_result(name) catch _ { continue }
    return 0
  }

  1
}

fn write_result(name: Str) {
  has_results = io.exists("q/results/{name}") and not io.exists("q/results/{name}/mine")
  expect not has_results  // A finished job is never rerun.
  _only_copy = io.lock("q/{name}.lock", 0s) catch e {
    expect e.reason is not :busy  // A job never runs twice at once.
    fail e
  }

  folder = Env.get("CULPRIT_OUT") else panic("every job is told where to write")
  io.save("{folder}/answer", "half", durable: false)
  _ = tasks.sleep(1s)
  io.save("{folder}/answer", "whole", durable: false)
}

fn with_jobs(job_names: [Str], scene: fn()) {
  on_machine_with(experiment, () => {
    for name in job_names { expect run_command("q add {name} {name}").exit_code == 0 }
    scene()
  })
}

fn run_two_workers() { _ = tasks.map_index(2, _ => run_command("q work")) }

test "a power cut at any step blames nobody, and leaves no half result" with scenarios {
  set_time_limit(120s)
  with_jobs(["a", "b"], () => {
    simulate(only: [:power_loss], run_two_workers)
    write_file(boot_file, "second\n")
    report = run_command("q report")
    expect report.exit_code == 0 and not report.stdout.contains("solo")
    expect run_command("q work").exit_code == 0
    for name in ["a", "b"] { expect read_file("q/results/{name}/files/answer") == "whole" }
  })
}

test "whatever fails, the good job finishes and only the bad one is set aside" with scenarios {
  set_time_limit(300s)
  with_jobs(["good", "bad"], () => {
    simulate(run_two_workers)

    // The simulation may kill the good job and then its solo trial, which rightly sets it aside.
    if run_command("q report").stdout.contains("  good: was killed by SIGKILL\n")
        and Exec.calls.count(call => call[0] == "good") == 2 {
      expect run_command("q retry good").exit_code == 0
    }

    expect run_command("q work").exit_code == 0
    power_loss()
    expect read_file("q/results/good/files/answer") == "whole"
    report = run_command("q report").stdout
    expect report.starts_with("{headings.finished} (1)\n  good\nSet aside")
  })
}

test "a power cut at any step loses nothing that's in a job's way" with scenarios {
  set_time_limit(120s)
  with_jobs(["good", "bad"], () => {
    places = ["running/good", "results/good", "failed/bad"]
    for place in places { write_file("q/{place}/mine", place) }
    simulate(only: [:power_loss], () => { _ = run_command("q work") })
    write_file(boot_file, "second\n")
    expect run_command("q work").exit_code == 0
    power_loss()
    expect read_file("q/results/good/files/answer") == "whole"
    for place in places {
      name = place.cut('/').1 else panic("a place has two parts")
      expect List
        .filled_by(9, at => at + 1)
        .any(number => read_file("q/displaced/{number}/{name}/mine") == place)
    }
  })
}

table Downfall | report: Str {
  exits_with_1 | "exited with code 1"
  unexamined   | "exited with code 1"
  kills_worker | "its worker died"
}

test "the output of a failure that counts outlasts a power cut" with scenarios {
  downfall = each(Downfall.all)
  with_jobs(["diverges"], () => {
    for _ in 0..2 {
      worker = start_command("q work")
      wait(3s)
      match downfall {
        :exits_with_1 => { _ = worker.wait_for_exit(1m) }
        :unexamined => kill_before_board_is_told(10s)
        :kills_worker => {
          worker.signal(:kill)
          wait(1s)
          _ = read_report()
        }
      }

      cut_power()
      expect read_report().ends_with("  diverges: {downfall.report}\n")
      expect read_file("q/failed/diverges/files/answer") == "whole"
    }
  })
}

test "a dead worker's results are on the disk before its job is called finished" with scenarios {
  with_jobs(["a"], () => {
    // On a slow disk, there's time to kill the worker between its rename and the sync that follows.
    set_disk_fault(:slow(1s))
    worker = start_command("q work")
    expect becomes_true(5m, () => read_file("q/results/a/files/answer") is not none)
    worker.signal(:kill)
    set_disk_fault(:ok)
    wait(2s)

    simulate(only: [:power_loss], () => { _ = run_command("q report") })
    write_file(boot_file, "second\n")
    is_finished = run_command("q report").stdout.starts_with("Finished")
    expect read_file("q/results/a/files/answer") == if is_finished { "whole" } else { none }
  })
}

// This isn't a simulation, since one of those would also kill the job, which does count.
test "a disk error at any step doesn't count against a job" with scenarios {
  set_time_limit(120s)
  run_as_written()
  step = each(0..=450)
  on_machine(() => {
    Exec.register("solve", Script { steps: [:sleep(1s)] })
    add_job("a", "solve")
    main_host().edit_disk((edit disk) => disk.failing_calls = [step])
    first = run_command("q work")
    unmet = main_host().edit_disk((edit disk) => replace(edit disk.failing_calls, []))
    if step == 450 { expect not unmet.is_empty() }  // So no step was left out.
    expect first.exit_code == if first.stderr.contains("culprit: ") { 1 } else { 0 }

    second = run_command("q work")
    expect second.exit_code == 0 and not (first.stderr + second.stderr).contains("solo")
    expect read_report() == a_finished
  })
}

test "a job isn't blamed for a few disk errors as it succeeds or is stopped" with scenarios {
  is_stopped = each(true, false)
  errors = each(1..=6)
  on_machine(() => {
    Exec.register("solve", Script { steps: [:sleep(10s)] })
    add_job("a", "solve")
    worker = start_command("q work")
    wait(1s)
    main_host().edit_disk((edit disk) => disk.failing_changes = List.filled(errors, 0))
    if is_stopped { worker.signal(:term) }
    expect worker.wait_for_exit(1m) == if is_stopped { 143 } else { 1 }
    expect read_report() == "Waiting (1)\n  a\n"
  })
}

test "however long the disk refuses, from whichever change on, a good job isn't blamed"
    with scenarios {
  set_time_limit(120s)
  run_as_written()
  step = each(0..=120)
  outage = each(5s, 1m)
  on_machine(() => {
    Exec.register("solve", Script { steps: [:sleep(1s)] })
    add_job("a", "solve")
    main_host().edit_disk((edit disk) => disk.failing_changes = [step] + List.filled(1000, 0))
    worker = start_command("q work")
    wait(outage)
    unmet = main_host().edit_disk((edit disk) => replace(edit disk.failing_changes, []))
    if step == 120 { expect unmet.size == 1001 }  // So no step was left out.
    expect worker.wait_for_exit(1m) == if unmet.size == 1001 { 0 } else { 1 }

    second = run_command("q work")
    expect second.exit_code == 0 and not (worker.stderr() + second.stderr).contains("solo")
    expect read_report() == a_finished
  })
}

test "a solo trial that exits with 0 isn't set aside for a disk that's slow to recover"
    with scenarios {
  on_machine(() => {
    Exec.register("solve", Script { steps: [:sleep(10s)] })
    Exec.register_once("solve", Script { code: 1 })
    add_job("a", "solve")
    worker = start_command("q work")
    wait(5s)
    main_host().edit_disk((edit disk) => disk.failing_changes = List.filled(1000, 0))
    wait(1m)
    main_host().edit_disk((edit disk) => disk.failing_changes = [])
    expect worker.wait_for_exit(1m) == 1
    expect read_report() == "{headings.suspects} (1)\n  a: exited with code 1\n"
  })
}

table Leftover | report: Str {
  running_job  | "Running (1)\n  a\n"
  failure      | "{headings.suspects} (1)\n  a: exited with code 3\n"
  results      | a_finished
}

test "a disk error while a claim is examined doesn't change what it's found to show"
    with scenarios {
  set_time_limit(120s)
  run_as_written()
  leftover = each(Leftover.all)
  step = each(0..=240)
  on_machine(() => {
    Exec.register("solve", Script {
      steps: [:sleep(2s)],
      code: if leftover is :failure { 3 } else { 0 },
    })

    add_job("a", "solve")
    _ = start_command("q work")
    wait(1s)
    if leftover is not :running_job { kill_before_board_is_told(5s) }
    identity = read_file("q/.culprit.json")
    main_host().edit_disk((edit disk) => disk.failing_calls = [step])
    first = run_command("q report")
    unmet = main_host().edit_disk((edit disk) => replace(edit disk.failing_calls, []))
    if step == 240 { expect not unmet.is_empty() }  // So no step was left out.
    expect first.exit_code == if first.stderr.contains("culprit: ") { 1 } else { 0 }
    expect first.stdout == leftover.report
    expect read_report() == leftover.report and read_file("q/.culprit.json") == identity
  })
}
