// Stops or kills a worker at the moments that decide whether its job is blamed.
import exec { Script }
import sim
import unix { SignalKind }
import server/scenarios { HostProcess, read_file, start_command, wait }
import ./helpers { add_job, on_machine, read_report }

const waiting = "Waiting (1)\n  a\n"
const finished = "Finished, with output in results/ (1)\n  a\n"
const suspect = "Waiting for a solo trial (1)\n  a: "

// Returns a few milliseconds before the job starts.
fn start_job() -> HostProcess {
  add_job("a", "solve")
  worker = start_command("q work")
  while read_file("q/running/a/note") is none { wait(1ms) }
  worker
}

test "a stopped worker's job gets SIGTERM, and ten seconds before SIGKILL" with scenarios {
  (signal, exit_code) = each((SignalKind.term, 143), (SignalKind.int, 130), (SignalKind.hup, 129))
  on_machine(() => {
    Exec.register("solve", Script { steps: [:sleep(1h)], ignores_signals: true })
    worker = start_job()
    wait(1s)
    worker.signal(signal)
    wait(9.5s)
    expect Exec.signals == [:term, :cont] and read_report() == "Running (1)\n  a\n"
    expect worker.wait_for_exit(1s) == exit_code
    expect read_report() == waiting
  })
}

test "a job isn't blamed if its worker is killed while it's being stopped" with scenarios {
  on_machine(() => {
    Exec.register("solve", Script { steps: [:sleep(1h)], ignores_signals: true })
    worker = start_job()
    wait(1s)
    worker.signal(:term)
    wait(1s)
    worker.signal(:kill)
    wait(1s)
    expect read_report() == waiting
  })
}

table Timing        | code: Int | delay: Duration | signal: SignalKind | report: Str {
  stop_at_success   | 0         | 80ms            | :term              | waiting
  stop_past_success | 0         | 150ms           | :term              | finished
  kill_at_success   | 0         | 80ms            | :kill              | waiting
  stop_at_failure   | 1         | 1.9s            | :term              | waiting
  kill_at_failure   | 1         | 1.9s            | :kill              | "{suspect}its worker died\n"
  stop_past_failure | 1         | 2.2s            | :term              | "{suspect}exited with code 1\n"
}

test "how a job exited is only believed once a shutdown has had time to show" with scenarios {
  timing = each(Timing.all)
  on_machine(() => {
    Exec.register("solve", Script { steps: [:sleep(10s)], code: timing.code })
    worker = start_job()
    wait(10s + timing.delay)
    worker.signal(timing.signal)
    wait(1s)
    expect read_report() == timing.report
  })
}

test "stopping a worker at any step doesn't count against its job" with scenarios {
  set_time_limit(120s)
  run_as_written()
  step = each(1..=240)
  on_machine(() => {
    Exec.register("solve", Script { steps: [:sleep(1s)] })
    add_job("a", "solve")
    worker = start_command("q work")
    (exit_code, stop) = sim.pause_at_file_operation(
      step,
      1m,
      () => worker.wait_for_exit(1m),
      _ => worker.signal(:term),
    )

    if step == 240 { expect stop is none }  // So no step was left out.
    expect exit_code is some(0 | 143)
    expect read_report() == if read_file("q/results/a/stdout") is none { waiting } else { finished }
  })
}
