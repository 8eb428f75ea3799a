// A simulated machine, for the tests that run the real main.
import exec { Script }
import io
import server/scenarios {
  CommandResult, HostProcess, start_command, main_host, power_loss, read_file, run_command, wait,
  write_file,
}
import ./main

with scenarios

pub const boot_file = "/proc/sys/kernel/random/boot_id"

// Its jobs follow the scripts that the test registers.
pub fn on_machine(scene: fn()) { on_machine_with(scenarios.no_other_programs, scene) }

// A job that has no script is a call of `programs`, with its program's name.
pub fn on_machine_with(programs: concurrent fn(Str) -> u8, scene: fn()) {
  files: [(Str, [u8])] = [(boot_file, "first\n")]
  scenarios.run(main.main, autostart: false, files: files, other_programs: programs, scene)
}

pub fn on_disk<R>(act: fn() -> R fails io.Error) -> R {
  main_host().run_function(() => act() catch e { panic("{e}") })
}

pub fn change_boot() {
  last = read_file(boot_file) else panic("the machine has a boot id")
  write_file(boot_file, "after {last}")
}

pub fn cut_power() {
  power_loss()
  change_boot()
}

// Keeps the queue locked while the running jobs end, and then kills their workers.
pub fn kill_before_board_is_told(after: Duration) {
  main_host().run_function(() => {
    _lock = io.lock("q/lock") catch e { panic("{e}") }
    wait(after)
    main_host().kill()
  })
}

pub fn add_job(name: Str, command: Str) {
  expect run_command("q add {name} {command}") == CommandResult {}
}

pub fn read_report() -> Text { run_command("q report").stdout }

pub fn refusal(message: Str) -> CommandResult {
  CommandResult { exit_code: 1, stderr: "culprit: {message}\n" }
}

// Returns just after the next start of any job's command. A longer `precision` makes a test
// cheaper.
pub fn start_worker(precision: Duration = 1ms) -> HostProcess {
  starts = Exec.calls.size
  worker = start_command("q work")
  while Exec.calls.size == starts { wait(precision) }
  worker
}

// Adds the job `a`, and returns its worker as its command starts.
pub fn start_job(
  script: Script = Script { steps: [:sleep(1m)] },
  limit: Str? = none,
) -> HostProcess {
  Exec.register("solve", script)
  option = if limit is some(time) { "--limit {time} " } else { "" }
  expect run_command("q add {option}a solve") == CommandResult {}
  start_worker()
}

// Its worker is killed, and nobody examines the claim.
pub fn make_suspect(name: Str) {
  Exec.register(name, Script { steps: [:sleep(20s)] })
  add_job(name, name)
  worker = start_command("q work")
  wait(1s)
  worker.signal(:kill)
  wait(1s)
}

pub fn pass_of(name: Str) -> Text {
  saved = read_file("q/running/{name}/pass") else panic("the job is running")
  saved.cut('\n').0
}

pub fn save_as(pass: Str) -> CommandResult { run_command("CULPRIT_ATTEMPT={pass} q checkpoint") }

// Writes the step in each part of a job's output, and saves a checkpoint as that job would.
pub fn save_step(step: Str, name: Str = "a") -> CommandResult {
  for part in ["stdout", "stderr", "files/step"] {
    write_file("q/running/{name}/output/{part}", step)
  }

  save_as(pass_of(name))
}
