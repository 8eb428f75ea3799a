// Describes a board to the person who comes back to it.
import system
import unix
import ./board { Board, Ending, Failure, Incident }
import ./combinations
import ./names { Name }

// The `unclaimed` jobs are running, though the board doesn't know that.
pub fn describe(
  board: Board,
  unclaimed: [Name] = [],
  checkpoints: Map<Name, Size> = Map(),
) -> Text {
  if board.jobs.is_empty() and unclaimed.is_empty() { return "The queue is empty.\n" }
  var finished = List<Text>(), set_aside = List<Text>(), running = List<Text>()
  var suspects = List<Text>(), waiting = List<Text>(), rebooted = List<Text>()
  var saved = List<Text>()
  for name, job in board.jobs {
    if job.reboots > 0 {
      rebooted.push("{name}: {job.reboots.with_noun("time", "times")}")
    }

    if checkpoints.get(name) is some(number) and job.standing is not :finished {
      saved.push("{name}: checkpoint {number}")
    }

    match job.standing {
      :finished => finished.push(name)
      :set_aside(failure) => set_aside.push("{name}: {describe_failure(failure)}")
      _ if unclaimed.has(name) => {}
      :suspect(_) if board.claims.has(name) => running.push("{name}: in its solo trial")
      :suspect(incident) => suspects.push("{name}: {describe_incident(incident)}")
      :waiting if board.claims.has(name) => running.push(name)
      :waiting => waiting.push(name)
    }
  }

  section("Finished, with output in results/", finished)
    + section("Set aside after failing alone, with output in failed/", set_aside)
    + section("Kept apart after failing only in company", describe_kept_apart(board))
    + section("Cut off by a reboot, and not blamed for it", rebooted)
    + section("Running", running)
    + section("Running without a claim, so nothing else can start", Set.of(unclaimed).keys())
    + section("Waiting for a solo trial", suspects)
    + section("Waiting", waiting)
    + section("Saved at a checkpoint", saved)
}

pub fn log(name: Str, event: Str) { Log.line(system.unquoted_line("{name}: {event}")) }

pub fn describe_start(is_solo: Bool, checkpoint: Size) -> Text {
  start = if is_solo { "starting its solo trial" } else { "starting" }
  if checkpoint == 0 { start } else { "{start} from checkpoint {checkpoint}" }
}

pub fn describe_ending(ending: Ending) -> Text {
  match ending {
    :finished => "finished"
    :failed(failure) => describe_failure(failure)
    :rebooted => "cut off by a reboot, which doesn't count against it"
    :given_back => "given back, which doesn't count against it"
  }
}

// Each job that a crash took down shows the same combination, so only the first is given.
fn describe_kept_apart(board: Board) -> List<Text> {
  var seen = Set<Text>(), lines = List<Text>()
  for clash in board.kept_apart {
    kinds = combinations.describe(clash.members)
    incident = Incident { failure: clash.failure, company: clash.members[1..] }
    if seen.add(kinds) {
      lines.push("{kinds} ({clash.members[0]}: {describe_incident(incident)})")
    }
  }

  lines
}

fn describe_incident(incident: Incident) -> Text {
  failure = describe_failure(incident.failure)
  if incident.company.is_empty() {
    failure
  } else {
    "{failure} beside {incident.company.join(", ")}"
  }
}

fn describe_failure(failure: Failure) -> Text {
  match failure {
    :exited(code) => "exited with code {code}"
    :killed(number) => match unix.SignalKind.of_number(number) {
      some(signal) => "was killed by SIG{signal.name.upper_ascii()}"
      none => "was killed by signal {number}"
    }
    :not_started(why) => "couldn't start ({why})"
    :worker_died => "its worker died"
    :overran => "ran past its time limit"
  }
}

fn section(title: Str, lines: [Text]) -> Text {
  if lines.is_empty() { return "" }
  var text = "{title} ({lines.size})\n"
  for line in lines { text.add("  {line}\n") }
  text
}
