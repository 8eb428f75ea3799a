// Tells a command that can't be run from a machine that can't start anything.
import exec { Script }
import unix
import server/scenarios { run_command, start_command }
import ./headings { a_finished }
import ./helpers { add_job, on_machine, read_report }

with scenarios

test "a machine that can't start a process doesn't blame the job" {
  on_machine(() => {
    Exec.register("solve", Script {})
    add_job("a", "solve")
    for _ in 0..3 { Exec.spawn.answer_next(:failed(each(:other, :busy))) }
    worker = start_command("q work")

    // It pauses each time.
    expect worker.wait_for_exit(15s) is none and worker.wait_for_exit(5s) == 0
    expect worker.stderr().count("can't start it now") == 3 and not worker.stderr().contains("solo")
    expect read_report() == a_finished
  })
}

test "whatever the kernel says of a start, the job is blamed unless the machine is" {
  run_as_written()
  cause = unix.SystemError { number: each(1..=133), at_working_folder: each(false, true) }
  is_machines = cause.name() is some("EAGAIN" | "ENOMEM" | "EMFILE" | "ENFILE" | "ENOSPC" | "EINTR")
    or (cause.name() == "EIO" and not cause.at_working_folder)

  on_machine(() => {
    Exec.register("solve", Script {})
    add_job("a", "solve")
    for _ in 0..2 {
      Exec.spawn.answer_next(:failed(:other))
      FileInfo.take_cause.answer_next(cause)
    }

    expect run_command("q work").exit_code == 0
    expect read_report()
      .starts_with(if is_machines { headings.finished } else { headings.set_aside })
  })
}
