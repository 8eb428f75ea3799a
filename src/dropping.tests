// When a checkpoint is deleted, and when it's kept.
import exec { Script }
import file_details
import io
import server/scenarios { CommandResult, read_file, run_command, start_command, wait, write_file }
import ./headings { a_finished }
import ./helpers { add_job, cut_power, on_disk, on_machine, read_report, save_step, start_job }

with scenarios

const a_set_aside = "{headings.set_aside} (1)\n  a: exited with code 3\n"

const a_saved = "{headings.saved} (1)\n  a: checkpoint 2\n"

fn save_twice(code: Int) -> scenarios.HostProcess {
  worker = start_job(Script { steps: [:sleep(5s)], code })
  for step in ["one", "two"] { expect save_step(step) == CommandResult {} }
  worker
}

fn be_set_aside() {
  expect save_twice(3).wait_for_exit(1m) == 0
  expect read_report() == "{a_set_aside}{a_saved}"
}

fn is_all_gone() -> Bool { on_disk(() => io.list_names("q/checkpoints")).is_empty() }

test "a finished job's checkpoint is deleted" {
  on_machine(() => {
    expect save_twice(0).wait_for_exit(1m) == 0
    cut_power()
    expect read_report() == a_finished and is_all_gone()
    expect read_file("q/results/a/files/step") == "two"
  })
}

test "retry starts again from nothing, unless it's told to resume" {
  resumes = each(true, false)
  on_machine(() => {
    be_set_aside()
    expect run_command(if resumes { "q retry a --resume" } else { "q retry a" }) == CommandResult {}
    cut_power()
    expect is_all_gone() == not resumes
    _ = start_command("q work")
    wait(1s)
    expect read_file("q/running/a/output/files/step") == if resumes { "two" } else { none }
    expect save_step("next") == CommandResult {}
    expect read_report().ends_with("  a: checkpoint {if resumes { 3 } else { 1 }}\n")
  })
}

test "a job that's removed takes its checkpoint with it" {
  on_machine(() => {
    be_set_aside()
    expect run_command("q remove a") == CommandResult {}
    cut_power()
    add_job("a", "solve")
    expect read_report() == "Waiting (1)\n  a\n" and is_all_gone()
  })
}

test "a command that's refused, or is about another job, deletes no checkpoint" {
  on_machine(() => {
    _ = save_twice(0)
    add_job("b", "solve")
    for command in ["retry a", "remove a", "retry b", "remove b", "forget"] {
      _ = run_command("q {command}")
      expect read_report().ends_with(a_saved)
    }
  })
}

test "the owner's file stays when the checkpoint beside it is deleted" {
  on_machine(() => {
    be_set_aside()
    write_file("q/checkpoints/a/mine", "notes")
    expect run_command("q remove a") == CommandResult {}
    expect on_disk(() => io.list_names("q/checkpoints/a")) == ["mine"]
  })
}

test "a checkpoint that can't be deleted doesn't keep its job from finishing" {
  on_machine(() => {
    worker = save_twice(0)
    on_disk(() => file_details.chmod("q/checkpoints/a", 0o500))
    expect worker.wait_for_exit(1m) == 0 and worker.stderr().contains("couldn't be deleted")
    expect read_report() == a_finished
  })
}

test "whatever cuts retry or remove short, it never takes effect and leaves the checkpoint" {
  set_time_limit(120s)
  command = each("retry", "remove")
  on_machine(() => {
    be_set_aside()
    simulate(() => { _ = run_command("q {command} a") })
    cut_power()
    add_job("a", "solve")
    if read_report() == "{a_set_aside}{a_saved}" {
      for part in ["stdout", "stderr", "files/step"] {
        expect read_file("q/checkpoints/a/{part}") == "two"
      }
    }

    if read_report().starts_with(a_set_aside) { expect run_command("q {command} a").exit_code == 0 }
    add_job("a", "solve")
    expect read_report() == "Waiting (1)\n  a\n"
    expect not on_disk(() => io.exists("q/checkpoints/a/files"))
  })
}

test "whatever fails as a job finishes, its checkpoint lasts until it has, and no longer" {
  set_time_limit(120s)
  on_machine(() => {
    worker = save_twice(0)
    simulate(() => { _ = worker.wait_for_exit(1m) })
    cut_power()
    if read_report().starts_with(a_finished) {
      expect not on_disk(() => io.exists("q/checkpoints/a/files"))
      expect read_file("q/results/a/files/step") == "two"
    } else {
      expect read_report().ends_with(a_saved) and read_file("q/checkpoints/a/files/step") == "two"
    }
  })
}
