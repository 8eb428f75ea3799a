// Runs a job that really saves and carries on, with a fault at each step or in generated histories.
import exec
import file_details
import io
import system
import tasks
import server/scenarios { read_file, remove_file, run_command, start_command, wait }
import ./headings
import ./helpers { cut_power, on_disk, on_machine_with, read_report }
import ./main

// The job writes in this, and no kill or power cut touches it.
shared port Diary = Pages { note_saved, latest_saved }

type Pages { latest: Int = 0 }

fn Pages.note_saved(edit self, number: Int) { @latest = number }
fn Pages.latest_saved(self) -> Int { @latest }

with scenarios, Diary = Pages {}

const steps = 3

fn series(size: Int) -> Text { List.filled_by(size, at => "{at + 1}\n").join("") }

fn other_programs(name: Str) -> u8 {
  match name {
    "culprit" => main.main()
    "bad" => 1
    else => simulate_steps() catch _ { 1 }
  }
}

// It syncs nothing. Each step adds a line to three files, and points a link at its number.
fn simulate_steps() -> u8 {
  files = Env.get("CULPRIT_OUT") else panic("every job is told where to write")
  queue = Env.get("CULPRIT_QUEUE") else panic("every job is told its queue")
  done = Env.get("CULPRIT_CHECKPOINT")?.to_int() else panic("every job is told its checkpoint")
  outputs: [Path] = ["{files}/series", "{files}/../stdout", "{files}/../stderr"]
  expect done >= Diary.latest_saved()
  listed = io.list_names("{files}")
  expect listed.size == if done > 0 { 2 } else { 0 }
  if done > 0 {
    written = outputs.map(path => io.read_text(path))
    target = file_details.link_target("{files}/latest")
    mode = file_details.metadata("{files}/series", follow: false)?.mode
    expect written.all(text => text == series(done))
    expect target == "step{done}".bytes and mode == 0o640
  }

  for step in done + 1..=steps {
    _ = tasks.sleep(1s)
    for path in outputs { io.open_to_write(path, durable: false).add("{step}\n") }
    file_details.chmod("{files}/series", 0o640)
    io.remove("{files}/latest", durable: false)
    file_details.make_symlink(system.any_path("step{step}"), "{files}/latest")
    saved = exec.run(exec.any_program("culprit", [copy Str(queue), "checkpoint"])) catch _ {
      return 1
    }

    if saved.code() != 0 { return 1 }
    Diary.note_saved(step)
  }

  0
}

fn with_long_job(scene: fn()) {
  on_machine_with(other_programs, () => {
    expect run_command("q add sim sim").exit_code == 0
    scene()
  })
}

// The output of the `disowned` jobs' failures may have a stamp with an id that was lost.
fn expect_whole_results(disowned: [Text] = []) {
  _ = run_command("q retry sim --resume")  // Two faults may rightly have set it aside.
  expect run_command("q work").exit_code == 0
  cut_power()
  expect read_report().starts_with("{headings.finished} (1)\n  sim\n")
  for part in ["stdout", "stderr", "files/series"] {
    expect read_file("q/results/sim/{part}") == series(steps)
  }

  expect not on_disk(() => io.exists("q/checkpoints/sim/files"))
  if on_disk(() => io.exists("q/displaced")) {
    displaced = on_disk(() => {
      io.list_names("q/displaced").flat_map(number => io.list_names("q/displaced/{number}"))
    })

    expect not disowned.is_empty() and displaced.all(name => disowned.has(name))
  }
}

test "a power cut at any step leaves one whole checkpoint, and no older than was promised" {
  set_time_limit(300s)
  with_long_job(() => {
    simulate(only: [:power_loss], () => { _ = run_command("q work") })
    cut_power()
    expect not read_report().contains("solo")
    expect_whole_results()
  })
}

test "whatever fails as a checkpoint is restored or replaced, the results have every step once" {
  set_time_limit(300s)
  is_power_cut = each(true, false)
  with_long_job(() => {
    _ = start_command("q work")
    while Diary.latest_saved() < steps - 1 { wait(100ms) }
    cut_power()
    _ = read_report()
    simulate(() => { _ = run_command("q work") })
    if is_power_cut { cut_power() }
    expect_whole_results()
  })
}

type Slot = Int where 0 <= it < 2
type Event = kill(Slot) | stop(Slot) | power_cut | lose_board | lose_id | new_suspect
type Hundredths = Int where 0 <= it <= 150
type History = List<(Hundredths, Event)> where it.size <= 5

test "whatever happens to two workers, a long job's results have every step once" (
  history: History,
) {
  set_time_limit(120s)
  play(history)
}

test "so they do if the id is lost between another job's two failures" {
  play([(0, :new_suspect), (8, :kill(1)), (1, :lose_id)])
}

fn play(history: History) {
  with_long_job(() => {
    var disowned = List<Text>(), suspects = List<Text>()
    var workers = List.filled_by(2, _ => start_command("q work"))
    for at, (hundredths, event) in history {
      wait(10ms * hundredths)
      match event {
        :kill(slot) => workers[slot].signal(:kill)
        :stop(slot) => workers[slot].signal(:term)
        :power_cut => cut_power()
        :lose_board => {
          remove_file("q/board.json")
          expect run_command("q add sim sim").exit_code == 0
        }
        :lose_id => {
          remove_file("q/.culprit.json")
          disowned = suspects
        }
        :new_suspect => {
          expect run_command("q add bad.{at} bad").exit_code == 0
          suspects.push("bad.{at}")
        }
      }

      wait(10ms)
      for edit worker in workers {
        if worker.exit_code() is not none { worker = start_command("q work") }
      }
    }

    for worker in workers { expect worker.wait_for_exit(5m) is not none }
    if not history.any(step => step.1 is :kill(_)) {
      expect workers.all(worker => not worker.stderr().contains("sim: starting its solo"))
    }

    expect_whole_results(disowned)
  })
}
