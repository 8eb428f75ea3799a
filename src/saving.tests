// The test stands in for the job's processes, by running commands with the job's pass.
import exec { Script }
import file_details
import sim
import tasks
import server/scenarios {
  CommandResult, main_host, read_file, remove_file, run_command, set_disk_fault, start_command,
  wait, write_file,
}
import ./helpers { cut_power, on_disk, on_machine, pass_of, refusal, save_as, save_step, start_job }

with scenarios

const not_running = "only a running job of this queue can save a checkpoint"

fn expect_saved(number: Int, step: Str) {
  stamp = read_file("q/checkpoints/a/.culprit-stamp") else panic("there's a checkpoint")
  expect stamp.contains(" checkpoints/a/{number}\n")
  for part in ["stdout", "stderr", "files/step"] {
    expect read_file("q/checkpoints/a/{part}") == step
  }
}

fn has_draft() -> Bool { on_disk(() => io.exists("q/running/a/draft")) }

test "the latest checkpoint outlasts a power cut, and what the job writes later" {
  on_machine(() => {
    _ = start_job()
    for step in ["one", "two", "three"] { expect save_step(step) == CommandResult {} }
    expect not has_draft() and on_disk(() => io.list_names("q/checkpoints")) == ["a"]
    on_disk(() => io.open_to_write("q/running/a/output/files/step").write_at(0, "later"))
    cut_power()
    expect_saved(3, "three")
  })
}

test "a job can save while the board is lost" {
  on_machine(() => {
    _ = start_job()
    remove_file("q/board.json")
    expect save_step("one") == CommandResult {}
    expect_saved(1, "one")
  })
}

test "a job can save in the ten seconds after it's told to stop" {
  on_machine(() => {
    worker = start_job(Script { steps: [:sleep(1h)], ignores_signals: true })
    wait(1s)
    worker.signal(:term)
    wait(9s)
    expect save_step("one") == CommandResult {}
    expect worker.wait_for_exit(2s) == 143
    expect_saved(1, "one")
  })
}

test "saves that come at once take turns" {
  on_machine(() => {
    _ = start_job()
    expect save_step("one") == CommandResult {}
    pass = pass_of("a")
    expect tasks.map_index(3, _ => save_as(pass)).all(saved => saved == CommandResult {})
    expect_saved(4, "one")
  })
}

test "a save says nothing, however long it waits for the queue" {
  on_machine(() => {
    _ = start_job()
    saver = on_disk(() => {
      _lock = io.lock("q/lock")
      started = start_command("CULPRIT_ATTEMPT={pass_of("a")} q checkpoint")
      wait(30s)
      started
    })

    expect saver.wait_for_exit(1s) == 0 and saver.stderr().is_empty()
  })
}

table Hindrance | complaint: Str {
  pipe          | "files/pipe"
  full_disk     | "the disk is full"
  no_files      | "no such file"
  no_swaps      | "q/checkpoints/a"
}

test "a save that fails says why, and the last checkpoint stands" {
  hindrance = each(Hindrance.all)
  on_machine(() => {
    _ = start_job()
    expect save_step("one") == CommandResult {}
    write_file("q/running/a/output/stdout", "two")
    match hindrance {
      :pipe => on_disk(() => file_details.make_pipe("q/running/a/output/files/pipe", 0o600))
      :full_disk => set_disk_fault(:full)
      :no_files => on_disk(() => io.remove_tree("q/running/a/output/files"))
      :no_swaps => main_host().edit_disk((edit disk) => disk.supports_swaps = false)
    }

    refused = save_as(pass_of("a"))
    expect refused.exit_code == 1 and refused.stderr.contains(hindrance.complaint)
    expect not has_draft()
    cut_power()
    expect_saved(1, "one")
  })
}

test "nobody outside the job can save a checkpoint" {
  on_machine(() => {
    _ = start_job()
    expect run_command("other add a solve").exit_code == 0
    _ = start_command("other work")
    wait(1s)
    for command in [
      "q checkpoint",
      "CULPRIT_OUT=/here/q/running/a/output/files CULPRIT_QUEUE=/here/q q checkpoint",
      "CULPRIT_ATTEMPT=a q checkpoint",
      "CULPRIT_ATTEMPT=../a q checkpoint",
      "CULPRIT_ATTEMPT={pass_of("a")} other checkpoint",
      "CULPRIT_ATTEMPT={pass_of("a")} nowhere checkpoint",
    ] {
      expect run_command(command) == refusal(not_running)
    }

    expect not on_disk(() => io.exists("q/checkpoints") or io.exists("other/checkpoints"))
  })
}

type End = failure | success | stop | kill

test "a process of an ended attempt can't save, even once the next attempt is running" {
  end = each(End.all)
  on_machine(() => {
    worker = start_job(Script { steps: [:sleep(5s)], code: if end is :failure { 1 } else { 0 } })
    wait(1s)
    pass = pass_of("a")
    match end {
      :failure | :success => wait(5s)
      :stop => worker.signal(:term)
      :kill => worker.signal(:kill)
    }

    wait(100ms)
    expect save_as(pass) == refusal(not_running)
    _ = start_command("q work")
    wait(3s)
    expect save_as(pass) == refusal(not_running)
    expect not on_disk(() => io.exists("q/checkpoints"))
  })
}

test "an attempt that's cleared away at any step of a save leaves a whole checkpoint" {
  set_time_limit(120s)
  run_as_written()
  step = each(1..=300)
  on_machine(() => {
    worker = start_job()
    expect save_step("one") == CommandResult {}
    for part in ["stdout", "stderr", "files/step"] {
      write_file("q/running/a/output/{part}", "two")
    }

    pass = pass_of("a")
    (saved, cleared) = sim.pause_at_file_operation(
      step,
      5s,
      () => save_as(pass),
      _ => {
        worker.signal(:kill)
        wait(100ms)
        run_command("q report")
      },
    )

    if step == 300 { expect cleared is none }  // So no step was left out.
    expect run_command("q report").exit_code == 0
    if saved.exit_code == 0 { expect_saved(2, "two") } else { expect_saved(1, "one") }
    expect not has_draft()
  })
}
