// A long job, `a`, saves checkpoints while others become suspects.
import exec { Script }
import server/scenarios { CommandResult, read_file, start_command, wait }
import ./headings
import ./helpers { make_suspect, on_machine, read_report, save_step, start_job }

with scenarios

fn was_told_to_stop() -> Bool { Exec.signals.has(:term) }

test "a job makes way within a second of its checkpoint, and its worker goes on" {
  is_stubborn = each(true, false)
  is_examined = each(true, false)
  on_machine(() => {
    worker = start_job(Script { steps: [:sleep(1m)], ignores_signals: is_stubborn })
    make_suspect("b")
    if is_examined { expect read_report().contains(headings.suspects) }
    expect not was_told_to_stop()
    expect save_step("one") == CommandResult {}
    wait(900ms)
    expect was_told_to_stop()
    if is_stubborn {
      wait(9s)
      expect save_step("two") == CommandResult {}
    }

    wait(3s)
    number = if is_stubborn { 2 } else { 1 }
    expect read_report() == """
      Running (1)
        b: in its solo trial
      Waiting (1)
        a
      {headings.saved} (1)
        a: checkpoint {number}

      """

    expect worker.wait_for_exit(2m) == 0
    examination = if is_examined { "" } else { "b: its worker died\n" }
    expect worker.stderr() == """
      a: starting
      a: making way for a solo trial
      a: given back, which doesn't count against it
      {examination}b: starting its solo trial
      b: finished
      a: starting from checkpoint {number}
      a: finished

      """
  })
}

test "a job isn't stopped for a suspect that came after its checkpoint" {
  on_machine(() => {
    worker = start_job()
    expect save_step("one") == CommandResult {}
    make_suspect("b")
    _ = read_report()
    expect worker.wait_for_exit(2m) == 0 and not was_told_to_stop()
    expect Exec.calls == [["solve"], ["b"], ["b"]]
  })
}

test "a solo trial isn't stopped for the next suspect" {
  on_machine(() => {
    first = start_job()
    make_suspect("b")
    first.signal(:kill)
    wait(1s)
    worker = start_command("q work")
    wait(1s)
    expect save_step("one") == CommandResult {}
    expect worker.wait_for_exit(2m) == 0 and not was_told_to_stop()
    expect Exec.calls == [["solve"], ["b"], ["solve"], ["b"]]
  })
}

test "a job isn't blamed if its worker is stopped or killed while it makes way" {
  on_machine(() => {
    worker = start_job(Script { steps: [:sleep(1m)], ignores_signals: true })
    make_suspect("b")
    expect save_step("one") == CommandResult {}
    wait(1s)
    worker.signal(each(:term, :kill))
    expect worker.wait_for_exit(15s) is not none
    expect read_report() == """
      {headings.suspects} (1)
        b: its worker died beside a
      Waiting (1)
        a
      {headings.saved} (1)
        a: checkpoint 1

      """
  })
}

test "a job that exits with 0 around the time that it makes way is finished or given back" {
  length = 5s + 50ms * each(0..20)
  on_machine(() => {
    worker = start_job(Script { steps: [:sleep(length)] })
    wait(1s)
    make_suspect("b")
    wait(1s)
    expect save_step("one") == CommandResult {}
    expect worker.wait_for_exit(2m) == 0 and not worker.stderr().contains("a: starting its solo")
    expect Exec.calls.count(call => call[0] == "solve") == if was_told_to_stop() { 2 } else { 1 }
    expect read_file("q/results/a/files/step") == "one"
  })
}
