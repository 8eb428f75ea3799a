// Runs several workers through generated histories, and judges each by what its jobs saw.
import io
import tasks
import server/scenarios { read_file, remove_file, run_command, start_command, wait }
import ./helpers { cut_power, on_machine_with, read_report }

// `bad` always fails, and a big job fails if it meets another.
const job_names: List<Text> = ["good.1", "big.1", "big.2", "bad", "good.2", "big.3", "big.4"]

// A job may be killed without warning, so `last_seen` stands in for its end.
data Run { name: Text, started: Int, last_seen: Int, exit_code: u8? = none }

fn Run.overlaps(self, other: Run) -> Bool {
  @started != other.started and @started < other.last_seen and other.started < @last_seen
}

fn Run.is_big(self) -> Bool { @name.starts_with("big") }

// The jobs write in this, and no kill or power cut touches it.
port Diary {
  start(name: Str) -> Int
  see(at: Int)
  end(at: Int) -> u8
}

// Its clock ticks at each entry.
shared type FakeDiary { now: Int = 0, runs: List<Run> = [] }

FakeDiary is Diary {
  fn start(edit self, name: Str) -> Int {
    @now += 1
    @runs.push(Run { name, started: @now, last_seen: @now })
    @runs.size - 1
  }

  fn see(edit self, at: Int) {
    @now += 1
    @runs[at].last_seen = @now
  }

  fn end(edit self, at: Int) -> u8 {
    run = @runs[at]
    has_no_room = run.is_big() and @runs.any(other => other.is_big() and other.overlaps(run))
    exit_code: u8 = if run.name == "bad" or has_no_room { 1 } else { 0 }
    @runs[at].exit_code = exit_code
    exit_code
  }
}

with Diary = FakeDiary {}

fn experiment(name: Str) -> u8 {
  at = Diary.start(name)
  {
    expect not io.exists("q/results/{name}")  // Finished results are never rerun.
    folder = Env.get("CULPRIT_OUT") else panic("every job is told where to write")
    for _ in 0..8 {
      _ = tasks.sleep(250ms)
      Diary.see(at)
    }

    io.save("{folder}/run", "{at}", durable: false)
  } catch e {
    panic("{e}")
  }

  Diary.end(at)
}

type Slot = Int where 0 <= it < 3

type Event =
  | nothing
  | kill(Slot)
  | stop(Slot)
  | power_cut
  | add_again
  | lose_board
  | lose_id
  | retry

type Tenths = Int where 0 <= it <= 60
type History = List<(Tenths, Event)> where it.size <= 6

fn add_jobs() {
  for name in job_names { expect run_command("q add {name} {name}").exit_code == 0 }
}

// A worker that has ended is started again before each wait.
fn play(history: History) {
  var workers = List.filled_by(3, _ => start_command("q work"))
  for (tenths, event) in history {
    wait(100ms * tenths)
    match event {
      :nothing => {}
      :kill(slot) => workers[slot].signal(:kill)
      :stop(slot) => workers[slot].signal(:term)
      :power_cut => cut_power()
      :add_again => add_jobs()
      :lose_board => {
        remove_file("q/board.json")
        add_jobs()
      }
      :lose_id => {
        remove_file("q/.culprit.json")
        expect run_command("q report").exit_code == 0
      }
      :retry => { _ = run_command("q retry bad") }
    }

    wait(10ms)
    for edit worker in workers {
      if worker.exit_code() is not none { worker = start_command("q work") }
    }
  }

  for worker in workers { expect worker.wait_for_exit(5m) is not none }
  expect run_command("q work").exit_code == 0
}

test "whatever happens to three workers, each job ends up where it should" (history: History)
    with scenarios {
  set_time_limit(120s)
  on_machine_with(experiment, () => {
    add_jobs()
    play(history)
    cut_power()
    report = read_report()
    runs = Diary.runs
    kills = history.count(step => step.1 is :kill(_))
    expect not report.contains("Waiting") and not report.contains("Running")
    for name in job_names {
      own = runs.filter(run => run.name == name)

      // It never ran twice at once.
      expect own.all(run => not own.any(other => other.overlaps(run)))
      last = own.last() else panic("every job is tried")
      saved = read_file("q/results/{name}/files/run")
      if report.contains("  {name}\n") {
        // Its results are those of its last run, which succeeded.
        expect last.exit_code == 0 and saved == "{runs.find(last) else -1}"
      } else if report.contains("  {name}: its worker died\n") {
        expect saved is none and kills > 0
      } else {
        // It was set aside, so it has to have failed alone.
        expect saved is none and name == "bad" and not runs.any(other => other.overlaps(last))
      }
    }

    // Short of a kill, nothing counts against a job but its own failure.
    if kills == 0 {
      expect not report.contains("worker died") and not report.contains("(good.")
    }
  })
}
