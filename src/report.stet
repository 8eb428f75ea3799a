// Describes a queue to the person who comes back to it.
import ./board { Board, Failure }
import ./combinations
import ./names { Name }
import ./survey { Survey }

pub fn describe(survey: Survey) -> Text {
  Survey { board, unclaimed, checkpoints } = survey
  if board.jobs.is_empty() and unclaimed.is_empty() { return "The queue is empty.\n" }
  var finished = List<Text>(), set_aside = List<Text>(), running = List<Text>()
  var suspects = List<Text>(), waiting = List<Text>(), rebooted = List<Text>()
  var saved = List<Text>()
  for name, job in board.jobs {
    if job.reboots > 0 {
      rebooted.push("{name}: {job.reboots.with_noun("time", "times")}")
    }

    if checkpoints.get(name) is some(number) and job.standing is not :finished {
      saved.push("{name}: checkpoint {number}")
    }

    match job.standing {
      :finished => finished.push(name)
      :set_aside(failure) => set_aside.push(describe_failure(name, failure))
      _ if unclaimed.has(name) => {}
      :suspect(_) if board.claims.has(name) => running.push("{name}: in its solo trial")
      :suspect(incident) =>
        suspects.push(describe_failure(name, incident.failure, incident.company))
      :waiting if board.claims.has(name) => running.push(name)
      :waiting => waiting.push(name)
    }
  }

  section("Finished, with output in results/", finished)
    + section("Set aside after failing alone, with output in failed/", set_aside)
    + section("Kept apart after failing only in company", describe_combinations(board))
    + section("Cut off by a reboot, and not blamed for it", rebooted)
    + section("Running", running)
    + section("Running without a claim, so nothing else can start", Set.of(unclaimed).keys())
    + section("Waiting for a solo trial", suspects)
    + section("Waiting", waiting)
    + section("Saved at a checkpoint", saved)
}

// Each job that a crash took down shows the same combination, so only the first is given.
fn describe_combinations(board: Board) -> List<Text> {
  var seen = Set<Text>(), lines = List<Text>()
  for combination in board.kept_apart {
    kinds = combinations.describe(combination.members)
    if seen.add(kinds) {
      (victim, company) = (combination.members[0], combination.members[1..])
      lines.push("{kinds} ({describe_failure(victim, combination.failure, company)})")
    }
  }

  lines
}

fn describe_failure(name: Name, failure: Failure, company: [Name] = []) -> Text {
  beside = if company.is_empty() { "" } else { " beside {company.join(", ")}" }
  "{name}: {failure.describe()}{beside}"
}

fn section(title: Str, lines: [Text]) -> Text {
  if lines.is_empty() { return "" }
  var text = "{title} ({lines.size})\n"
  for line in lines { text.add("  {line}\n") }
  text
}
