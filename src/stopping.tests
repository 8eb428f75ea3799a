// Stops or kills a worker at the moments that decide whether its job is blamed.
import exec { Script }
import sim
import unix { SignalKind }
import server/scenarios { read_file, start_command, wait }
import ./headings { a_finished }
import ./helpers { add_job, change_boot, cut_power, on_machine, read_report, start_job }

const a_waiting = "Waiting (1)\n  a\n"
const a_rebooted = "{headings.rebooted} (1)\n  a: 1 time\n"
const a_suspect = "{headings.suspects} (1)\n  a: "

test "a stopped worker's job gets SIGTERM, and ten seconds before SIGKILL" with scenarios {
  (signal, exit_code) = each((SignalKind.term, 143), (SignalKind.int, 130), (SignalKind.hup, 129))
  on_machine(() => {
    worker = start_job(Script { steps: [:sleep(1h)], ignores_signals: true })
    wait(1s)
    worker.signal(signal)
    wait(9.5s)
    expect Exec.signals == [:term, :cont] and read_report() == "Running (1)\n  a\n"
    expect worker.wait_for_exit(1s) == exit_code
    expect read_report() == a_waiting
  })
}

test "a job isn't blamed if its worker is killed while it's being stopped" with scenarios {
  on_machine(() => {
    worker = start_job(Script { steps: [:sleep(1h)], ignores_signals: true })
    wait(1s)
    worker.signal(:term)
    wait(1s)
    worker.signal(:kill)
    wait(1s)
    expect read_report() == a_waiting
  })
}

table Timing        | code: Int | delay: Duration | signal: SignalKind | report: Str {
  stop_at_success   | 0         | 80ms            | :term              | a_waiting
  stop_past_success | 0         | 150ms           | :term              | a_finished
  kill_at_success   | 0         | 80ms            | :kill              | a_waiting
  stop_at_failure   | 1         | 1.9s            | :term              | a_waiting
  kill_at_failure   | 1         | 1.9s            | :kill              | "{a_suspect}its worker died\n"
  stop_past_failure | 1         | 2.2s            | :term              | "{a_suspect}exited with code 1\n"
}

test "how a job exited is only believed once a shutdown has had time to show" with scenarios {
  timing = each(Timing.all)
  on_machine(() => {
    worker = start_job(Script { steps: [:sleep(10s)], code: timing.code })
    wait(10s + timing.delay)
    worker.signal(timing.signal)
    wait(1s)
    expect read_report() == timing.report
  })
}

type Sequel = stop | stop_and_kill | kill | stop_and_reboot | stop_report_and_reboot | power_cut

test "whatever follows a job's death, SIGKILL is only excused by a reboot" with scenarios {
  signal = each(SignalKind.kill, SignalKind.term, SignalKind.hup, SignalKind.segv)
  sequel = each(Sequel.all)
  delay = each(50ms, 700ms, 1.9s)
  on_machine(() => {
    Exec.wait_without_reaping.answer_next(:exited)
    Exec.wait.answer_next(:killed(signal.number))
    worker = start_job(Script { steps: [:sleep(1h)] })
    wait(delay)
    if sequel is not :kill | :power_cut { worker.signal(:term) }
    wait(20ms)
    match sequel {
      :stop => {}
      :stop_and_kill | :kill => worker.signal(:kill)
      :stop_and_reboot => change_boot()
      :stop_report_and_reboot => {
        _ = read_report()
        cut_power()
      }
      :power_cut => cut_power()
    }

    wait(1s)
    expect read_report() == match sequel {
      :stop_and_reboot | :power_cut => "{a_rebooted}{a_waiting}"
      _ if signal is :kill => "{a_suspect}was killed by SIGKILL\n"
      :kill => "{a_suspect}its worker died\n"
      else => a_waiting
    }
  })
}

test "stopping a worker at any step doesn't count against its job" with scenarios {
  set_time_limit(120s)
  run_as_written()
  step = each(1..=250)
  on_machine(() => {
    Exec.register("solve", Script { steps: [:sleep(1s)] })
    add_job("a", "solve")
    worker = start_command("q work")
    (exit_code, stop) = sim.pause_at_file_operation(
      step,
      1m,
      () => worker.wait_for_exit(1m),
      _ => worker.signal(:term),
    )

    if step == 250 { expect stop is none }  // So no step was left out.
    expect exit_code is some(0 | 143)
    expect read_report()
      == if read_file("q/results/a/stdout") is none { a_waiting } else { a_finished }
  })
}

test "a worker that's told to stop gives its job back, at whatever moment" with scenarios {
  on_machine(() => {
    Exec.register("solve", Script { steps: [:sleep(1h)], ignores_signals: each(false, true) })
    add_job("a", "solve")
    worker = start_command("q work")
    wait(3ms * each(1..30))
    worker.signal(:term)
    expect worker.wait_for_exit(15s) == 143
    expect read_report() == "Waiting (1)\n  a\n"
  })
}

test "a shutdown that reaches the job before its worker isn't the job's fault" with scenarios {
  on_machine(() => {
    Exec.register("solve", Script { steps: [:sleep(10s)], code: 143 })
    add_job("a", "solve")
    worker = start_command("q work")
    wait(11s)
    if each(true, false) { worker.signal(:term) } else { cut_power() }
    wait(1s)
    expect read_report().ends_with("Waiting (1)\n  a\n")
  })
}
