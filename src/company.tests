// When a job's company is blamed for its failure.
import exec { Script }
import server/scenarios { CommandResult, remove_file, run_command, start_command, wait, write_file }
import ./headings
import ./helpers {
  add_job, cut_power, kill_before_board_is_told, on_machine, read_report, save_step, start_worker,
}

with scenarios

test "of two jobs that overrun and then finish alone, only one with no checkpoint blames the other" {
  on_machine(() => {
    Exec.register("solve", Script { steps: [:sleep(1s)] })
    for name in ["sim", "slow"] {
      Exec.register_once("solve", Script { steps: [:sleep(30s)] }, [name])
      expect run_command("q add --limit 3s {name} solve {name}") == CommandResult {}
    }

    workers = [start_command("q work"), start_command("q work")]
    wait(1s)
    expect save_step("one", "sim") == CommandResult {}
    for worker in workers { expect worker.wait_for_exit(1m) == 0 }
    expect read_report()
      == "{headings.finished} (2)\n  sim\n  slow\n"
        + "{headings.kept_apart} (1)\n  sim + slow (slow: ran past its time limit beside sim)\n"
  })
}

type Mishap = overrun | exit | worker_death
type Finish = plain | output_kept | board_not_told

// Returns the checkpoint that the running attempt was told of.
fn watch_attempt(saves: Bool) -> Int {
  start = Exec.start_settings.last() else panic("the job has started")
  told = start.env.first_where(variable => variable.name == "CULPRIT_CHECKPOINT")
  if saves { expect save_step("step") == CommandResult {} }
  told?.value.to_int() else panic("every job is told its checkpoint")
}

fn save_and_lose_power() {
  Exec.register("solve", Script { steps: [:sleep(1h)] })
  _ = start_worker(precision: 1s)
  _ = watch_attempt(saves: true)
  cut_power()
}

test "company is blamed for any failure but an overrun whose trial had a head start" {
  set_time_limit(120s)
  (mishap, finish) = (each(Mishap.all), each(Finish.all))

  // These say which of the job's four attempts save a checkpoint.
  (earlier, failing, first_trial, last_trial) =
    (each(false, true), each(false, true), each(false, true), each(false, true))

  on_machine(() => {
    expect run_command("q add --limit 5s a solve") == CommandResult {}
    if earlier { save_and_lose_power() }
    length = if mishap is :exit { 4s } else { 1h }
    Exec.register("solve", Script { steps: [:sleep(length)], code: 1 })
    worker = start_worker(precision: 1s)
    failed_from = watch_attempt(saves: failing)
    Exec.register("plot", Script {})
    add_job("b", "plot")
    _ = start_command("q work")
    wait(1s)

    // The power fails as soon as a trial starts.
    starts = Exec.calls.size
    if mishap is :worker_death { worker.signal(:kill) }
    while Exec.calls.size == starts { wait(100ms) }
    cut_power()
    if first_trial { save_and_lose_power() }

    Exec.register("solve", Script { steps: [:sleep(3s)] })
    last = start_worker(precision: 1s)
    finished_from = watch_attempt(saves: last_trial)
    match finish {
      :plain => {}
      :output_kept => {
        for path in ["results/a/mine", "displaced"] { write_file("q/{path}", "") }
        expect last.wait_for_exit(1m) == 1
        remove_file("q/displaced")
      }
      :board_not_told => {
        kill_before_board_is_told(5s)
        cut_power()
      }
    }

    expect run_command("q work").exit_code == 0
    report = read_report()
    expect report.starts_with("{headings.finished} (2)")
    expect report.contains("{headings.kept_apart} (1)\n  a + b (a: ")
      == not (mishap is :overrun and finished_from > failed_from)
  })
}

test "dealing with a culprit during its victim's trial makes no combination" {
  commands: List<Text> =
    each(["remove sim.1"], ["retry sim.1"], ["remove sim.1", "add sim.1 mended"])
  on_machine(() => {
    Exec.register("solve", Script { steps: [:sleep(10s)] })
    Exec.register("mended", Script {})
    for name in ["sim.1", "sim.1", "sim.2"] {
      Exec.register_once("solve", Script { steps: [:sleep(5s)], code: 9 }, [name])
    }

    for name in ["sim.1", "sim.2"] { add_job(name, "solve {name}") }
    workers = [start_command("q work"), start_command("q work")]
    while not read_report().contains("sim.2: in its solo trial") { wait(1s) }
    expect read_report().starts_with("Set aside")
    for command in commands { expect run_command("q {command}") == CommandResult {} }
    for worker in workers { expect worker.wait_for_exit(1m) == 0 }
    report = read_report()
    expect report.contains("  sim.2\n") and not report.contains("Kept apart")
  })
}
