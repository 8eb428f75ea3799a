// Asks for a report from a queue that can be read, and can't be changed.
import exec { Script }
import file_details
import io
import sim
import server/scenarios {
  CommandResult, main_host, read_file, remove_file, run_command, set_disk_fault, start_command,
  wait, write_file,
}
import ./headings
import ./helpers { add_job, cut_power, on_disk, on_machine, read_report, save_step, start_job }

with scenarios

const report = """
  {headings.finished} (1)
    good
  Running (1)
    slow
  {headings.suspects} (1)
    bad: exited with code 3 beside good, slow
  Waiting (1)
    next

  """

// Two claims have ended that nobody has examined, and a third is still held.
fn leave_unexamined_claims() {
  Exec.register("good", Script { steps: [:sleep(10s)] })
  Exec.register("bad", Script { steps: [:sleep(10s)], code: 3 })
  Exec.register("slow", Script { steps: [:sleep(1h)] })
  for name in ["good", "bad", "slow", "next"] { add_job(name, name) }
  workers = List.filled_by(3, _ => start_command("q work"))
  wait(2s)
  write_file("q/running/bad/output/files/log", "dying")
  on_disk(() => {
    _lock = io.lock("q/lock")
    wait(15s)
    for worker in workers {
      if not worker.stderr().contains("slow: starting") { worker.signal(:kill) }
    }

    wait(1s)
  })
}

type Trouble = file_at_failed | file_at_displaced | full_disk | failing_disk | read_only

fn Trouble.set(self, is_there: Bool) {
  match self {
    :file_at_failed => set_file("q/failed", is_there)
    :file_at_displaced => {
      write_file("q/failed/bad/mine", "")
      set_file("q/displaced", is_there)
    }
    :full_disk => set_disk_fault(if is_there { :full } else { :ok })
    :failing_disk => {
      refusals = if is_there { List.filled(1000, 0) } else { [] }
      main_host().edit_disk((edit disk) => disk.failing_changes = refusals)
    }
    :read_only => on_disk(() => {
      for path in io.walk("q", _ => true).map(entry => entry.path) + ["q"] {
        file_details.chmod(path, if is_there { 0o500 } else { 0o700 })
      }
    })
  }
}

fn set_file(path: Str, is_there: Bool) {
  if is_there { write_file(path, "") } else { remove_file(path) }
}

test "whatever can't be saved, the report is the one that a sound disk would give" {
  trouble = each(Trouble.all)
  lost = each("", "q/.culprit.json", "q/lock")
  on_machine(() => {
    leave_unexamined_claims()
    if not lost.is_empty() { remove_file(lost) }
    trouble.set(true)
    for _ in 0..2 {
      troubled = run_command("q report")
      expect troubled.stdout == report
      expect troubled.exit_code == 1 and troubled.stderr.contains("culprit: \"q")
    }

    for command in ["work", "add new good", "remove next", "retry bad", "forget"] {
      refused = run_command("q {command}")
      expect refused.exit_code == 1 and refused.stderr.contains("culprit: \"q")
    }

    trouble.set(false)
    mended = run_command("q report")
    expect mended.exit_code == 0 and mended.stdout == report
    expect read_file("q/failed/bad/files/log") == "dying" and Exec.calls.size == 3
  })
}

test "a report isn't misled by a command that clears the evidence away meanwhile" {
  set_time_limit(120s)
  run_as_written()
  step = each(1..=300)
  suspect = "{headings.suspects} (1)\n  a: exited with code 3\n"
  on_machine(() => {
    Exec.register("solve", Script { code: 3 })
    add_job("a", "solve")
    Trouble.file_at_failed.set(true)
    expect run_command("q work").exit_code == 1
    (first, second) = sim.pause_at_file_operation(step, 1s, read_report, _ => {
      Trouble.file_at_failed.set(false)
      read_report()
    })

    if step == 300 { expect second is none }  // So no step was left out.
    expect first == suspect and (second is none or second == suspect)
  })
}

test "a report that can't be saved still lists the checkpoints" {
  on_machine(() => {
    _ = start_job()
    expect save_step("one") == CommandResult {}
    cut_power()
    Trouble.full_disk.set(true)
    troubled = run_command("q report")
    expect troubled.exit_code == 1
    expect troubled.stdout.ends_with("{headings.saved} (1)\n  a: checkpoint 1\n")
  })
}
