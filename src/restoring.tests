// Ends a job that has a checkpoint, and looks at what its next attempt is given.
import exec { Script }
import file_details
import io
import server/scenarios {
  CommandResult, main_host, read_file, remove_file, run_command, start_command, wait, write_file,
}
import ./headings
import ./helpers { add_job, cut_power, on_disk, on_machine, read_report, save_step, start_job }

with scenarios

fn expect_output(step: Str) {
  for part in ["stdout", "stderr", "files/step"] {
    expect read_file("q/running/a/output/{part}") == step
  }
}

// Returns what the next worker has said after a second.
fn start_next_attempt() -> Text {
  worker = start_command("q work")
  wait(1s)
  worker.stderr()
}

table Interruption | start: Str {
  power_cut        | "starting"
  stop             | "starting"
  kill             | "starting its solo trial"
  lost_board       | "starting"
  lost_id          | "starting"
}

test "after any interruption, a job has just what it had saved" {
  interruption = each(Interruption.all)
  on_machine(() => {
    worker = start_job()
    write_file("q/running/a/output/files/deleted", "")
    expect save_step("one") == CommandResult {}
    remove_file("q/running/a/output/files/deleted")
    expect save_step("two") == CommandResult {}
    for part in ["stdout", "stderr", "files/step", "files/junk"] {
      write_file("q/running/a/output/{part}", "lost")
    }

    match interruption {
      :power_cut => cut_power()
      :stop => worker.signal(:term)
      :kill => worker.signal(:kill)
      :lost_id => {
        cut_power()
        remove_file("q/.culprit.json")
      }
      :lost_board => {
        cut_power()
        remove_file("q/board.json")
        add_job("a", "solve")
      }
    }

    wait(1s)
    expect start_next_attempt().ends_with("a: {interruption.start} from checkpoint 2\n")
    expect_output("two")
    expect on_disk(() => io.list_names("q/running/a/output/files")) == ["step"]

    // The numbers go on.
    expect save_step("three") == CommandResult {}
    cut_power()
    expect start_next_attempt().ends_with(" from checkpoint 3\n")
    expect_output("three")
  })
}

test "read-only folders in checkpoints don't pile up" {
  on_machine(() => {
    _ = start_job()
    write_file("q/running/a/output/files/copied/data", "")
    on_disk(() => file_details.chmod("q/running/a/output/files/copied", 0o500))
    for step in ["one", "two", "three"] { expect save_step(step) == CommandResult {} }
    expect not on_disk(() => io.exists("q/trash") or io.exists("q/displaced"))
    cut_power()
    expect start_next_attempt().ends_with(" from checkpoint 3\n")
    restored = on_disk(() => file_details.metadata("q/running/a/output/files/copied", false))
    expect restored?.mode == 0o500
  })
}

test "a checkpoint counts for no other command" {
  on_machine(() => {
    _ = start_job()
    expect save_step("one") == CommandResult {}
    cut_power()
    remove_file("q/board.json")
    if each(true, false) { remove_file("q/.culprit.json") }
    Exec.register("other", Script { steps: [:sleep(1m)] })
    add_job("a", each("solve --fine", "other"))
    expect read_report() == "Waiting (1)\n  a\n"
    expect start_next_attempt() == "a: starting\n"
    expect read_file("q/running/a/output/files/step") is none
    expect read_file("q/checkpoints/a/files/step") == "one"
    expect save_step("new") == CommandResult {}
    expect read_file("q/displaced/1/a/files/step") == "one"
    cut_power()
    expect start_next_attempt().ends_with(" from checkpoint 1\n")
    expect_output("new")
  })
}

test "a checkpoint counts for no other name or queue, even with the same command" {
  (queue, name) = each(("q", "b"), ("other", "a"))
  on_machine(() => {
    worker = start_job()
    expect save_step("one") == CommandResult {}
    worker.signal(:term)
    wait(1s)
    expect run_command("{queue} add {name} solve").exit_code == 0
    on_disk(() => {
      io.make_folders("./{queue}/checkpoints")
      io.rename("q/checkpoints/a", "./{queue}/checkpoints/{name}")
    })

    worked = run_command("{queue} work")
    expect worked.exit_code == 0 and not worked.stderr.contains("checkpoint")
    expect read_file("{queue}/checkpoints/{name}/files/step") == "one"
  })
}

test "a job whose queue loses its id goes on saving, and carries on from that" {
  is_new_id_made = each(true, false)
  on_machine(() => {
    _ = start_job()
    for number in 1..=3 {
      remove_file("q/.culprit.json")
      if is_new_id_made { _ = read_report() }
      expect save_step("{number}") == CommandResult {}
      cut_power()
      expect start_next_attempt().ends_with(" from checkpoint {number}\n")
      expect_output("{number}")
    }
  })
}

test "a checkpoint doesn't become results by being moved there" {
  on_machine(() => {
    _ = start_job()
    expect save_step("one") == CommandResult {}
    cut_power()
    _ = read_report()
    on_disk(() => io.rename("q/checkpoints/a", "q/results/a"))
    if each(true, false) { remove_file("q/.culprit.json") }
    expect start_next_attempt() == "a: starting\n"
  })
}

table Trouble | complaint: Str {
  unreadable  | "denied"
  no_room     | "the disk is full"
}

fn Trouble.set(self, is_there: Bool) {
  main_host().edit_disk((edit disk) => match self {
    :unreadable => disk.denied = if is_there { ["q/checkpoints/a/files/step"] } else { [] }
    :no_room => disk.free_bytes = if is_there { 25_000 } else { 1_000_000 }
  })
}

test "a checkpoint that can't be restored stays, and its job isn't blamed" {
  trouble = each(Trouble.all)
  step = "x".repeat(10_000)
  on_machine(() => {
    worker = start_job()
    expect save_step(step) == CommandResult {}
    worker.signal(:term)
    wait(1s)
    before = "Waiting (1)\n  a\n{headings.saved} (1)\n  a: checkpoint 1\n"
    expect read_report() == before
    trouble.set(true)
    for _ in 0..2 {
      worked = run_command("q work")
      expect worked.exit_code == 1 and worked.stderr.contains("checkpoint 1 can't be restored")
      expect worked.stderr.contains(trouble.complaint)
      expect on_disk(() => io.list_names("q/running/a/output")).is_empty()
    }

    expect read_report() == before and Exec.calls.size == 1
    trouble.set(false)
    expect start_next_attempt() == "a: starting from checkpoint 1\n"
    expect_output(step)
  })
}

test "a job doesn't start from a checkpoint that has lost one of its parts" {
  on_machine(() => {
    _ = start_job()
    expect save_step("one") == CommandResult {}
    cut_power()
    part = each("stdout", "stderr", "files")
    on_disk(() => io.remove_tree("q/checkpoints/a/{part}"))
    worked = run_command("q work")
    expect worked.exit_code == 1 and worked.stderr.contains(part) and Exec.calls.size == 1
  })
}
