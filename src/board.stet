// The state that all the workers share, and the rules for changing it. Nothing here uses a port.
import json { Json }
import unix
import ./combinations
import ./limits { Limit }
import ./names { Name }

// What to run, the folder to run it in, and for how long.
pub data Experiment {
  program: Text,
  arguments: List<Text>,
  folder: Text,
  search_path: Text? = none,  // This is its PATH. With none, it gets its worker's.
  limit: Limit? = none,
}

pub type Failure = exited(Int) | killed(Int) | not_started(Text) | worker_died | overran

// A failure, and the jobs that it happened beside.
pub data Incident {
  failure: Failure,
  company: List<Name>,
  started_from: Size = 0,     // The attempt that failed started from this checkpoint.
  had_culprit: Bool = false,  // Ask Board.has_culprit, since this is only half of the answer.
}

pub type Standing = waiting | suspect(Incident) | finished | set_aside(Failure)

pub data Job {
  experiment: Experiment,
  standing: Standing = :waiting,
  reboots: Int = 0,
  started_from: Size = 0,  // Its latest attempt started from this checkpoint.
}

// Jobs whose kinds are kept apart. The first member failed beside the others, and then finished
// alone.
pub data Combination { members: List<Name>, failure: Failure }

// A worker's hold on a job. A suspect's claim is a solo trial.
//
// `company` is the other jobs that were running when the latest job started. It doesn't shrink as
// they end, since a crash may take several jobs down before anyone looks at this one.
pub data Claim { boot: Text, company: List<Name> }

// How a claim ended. It's `given_back` if the worker stopped for a reason of its own.
pub type Ending = finished | failed(Failure) | rebooted | given_back

pub type Board {
  pub readonly jobs: Map<Name, Job> = Map(),  // These are in the order that they were added.
  pub readonly claims: Map<Name, Claim> = Map(),
  // This is named as in board.json. If any field is renamed, a damaged board's error names none.
  pub readonly kept_apart: List<Combination> = [],
}
  // It takes two jobs to make a combination.
  claim every combination in @kept_apart { combination.members.size >= 2 }
  // A job that has finished or been set aside is never running.
  claim every name, _ in @claims { @jobs.get(name) is some(job) and job.is_pending() }
  // Each claim records every other job that's running.
  // allow(slow-guard): there's only one claim for each worker.
  claim every name, held in @claims {
    every other, _ in @claims { other == name or held.company.has(other) }
  }
  // Nothing runs beside a solo trial.
  claim every name, held in @claims {
    if @jobs[name].is_suspect() { held.company.is_empty() }
  }
  // A finished job stays finished.
  claim every method {
    every name, job in old @jobs {
      if job.standing is :finished { @jobs.get(name) == job }
    }
  }
  // A job only leaves the queue when it's removed by hand.
  claim every method except [remove] {
    every name, _ in old @jobs { @jobs.has(name) }
  }
  // Only the end of a claim sets a job aside.
  claim every method except [settle] {
    every name, job in @jobs {
      if job.standing is :set_aside(_) { (old @jobs).get(name) == job }
    }
  }
  // A suspect keeps its solo trial until a claim of its own ends, or it's removed by hand.
  claim every method except [settle, remove, record_start] {
    every name, job in old @jobs {
      if job.standing is :suspect(_) {
        @jobs.get(name) == job or @jobs.get(name) == with_culprit(job)
      }
    }
  }
  // Whatever becomes of a job that was set aside, it goes on explaining the failures beside it.
  claim every method {
    every name, job in old @jobs {
      if job.standing is :suspect(was) and @jobs.get(name)?.standing is some(:suspect(now)) {
        if is_explained(was, old @jobs) { is_explained(now, @jobs) }
      }
    }
  }
  // What has been learned about combinations only changes as a claim ends, or when it's forgotten.
  claim every method except [settle, forget_combinations] { @kept_apart == old @kept_apart }
  // No command gives or takes away a claim.
  claim every method except [claim_next, settle] { identical(@claims, old @claims) }

pub Board is Json { is_saved = true }

pub table Refusal | message: LogLine {
  name_taken      | "is already in the queue, with another command or folder"
  other_limit     | "is already in the queue, with another time limit"
  unknown         | "isn't in the queue"
  not_set_aside   | "hasn't been set aside"
  running         | "is running, so stop its worker first"
  finished        | "has finished, and its results are kept"
}

// The report and the log both use these words.
pub fn Failure.describe(self) -> Text {
  match self {
    :exited(code) => "exited with code {code}"
    :killed(number) => match unix.SignalKind.of_number(number) {
      some(signal) => "was killed by SIG{signal.name.upper_ascii()}"
      none => "was killed by signal {number}"
    }
    :not_started(why) => "couldn't start ({why})"
    :worker_died => "its worker died"
    :overran => "ran past its time limit"
  }
}

// Results belong to this much of an experiment, since a project may be moved.
pub fn Experiment.command(self) -> List<Text> { [@program] + @arguments }

// A job may be added again from another shell, so its PATH isn't compared.
fn Experiment.does_same_work_as(self, other: Experiment) -> Bool {
  @command() == other.command() and @folder == other.folder
}

pub fn Job.is_suspect(self) -> Bool { @standing is :suspect(_) }

pub fn Job.is_pending(self) -> Bool { @standing is :waiting | :suspect(_) }

pub fn Board.new() -> Board { Board {} }

// Adding the same job again changes nothing, so a script of adds can be rerun after a power cut.
pub fn Board.add(edit self, name: Name, experiment: Experiment) {
  claim fails
    == ((old @jobs).get(name) is some(job)
      and (job.experiment.program != experiment.program
        or job.experiment.arguments != experiment.arguments
        or job.experiment.folder != experiment.folder
        or job.experiment.limit != experiment.limit))

  claim if (old @jobs).has(name) { identical(self, old self) }

  // A new job waits at the end of the queue, and the others are as they were.
  claim if not (old @jobs).has(name) {
    @jobs.get(name) == Job { experiment, standing: :waiting, reboots: 0 }
      and @jobs.keys() == (old @jobs).keys() + [name]
  }

  claim same_apart_from(name, @jobs, old @jobs)

  if @jobs.get(name) is some(job) {
    if not job.experiment.does_same_work_as(experiment) { fail Refusal.name_taken }
    if job.experiment.limit != experiment.limit { fail Refusal.other_limit }
    return
  }

  @jobs[name] = Job { experiment }
}

// Gives a job that was set aside a fresh start, as after its cause has been mended. With no limit,
// it keeps the one that it has.
pub fn Board.retry(edit self, name: Name, limit: Limit?) {
  claim succeeds == ((old @jobs).get(name)?.standing is some(:set_aside(_)))
  claim if fails { identical(self, old self) }
  claim if succeeds and limit is none {
    @jobs[name] == Job { ..(old @jobs)[name], standing: :waiting }
  }

  claim if succeeds and limit is not none {
    was = (old @jobs)[name]
    @jobs[name]
      == Job { ..was, standing: :waiting, experiment: Experiment { ..was.experiment, limit } }
  }

  claim if succeeds { same_apart_from_victims(name, @jobs, old @jobs) }
  claim @jobs.keys() == (old @jobs).keys()

  edit job = @jobs.get(name) else fail Refusal.unknown
  if job.standing is not :set_aside(_) { fail Refusal.not_set_aside }
  job.standing = :waiting
  if limit is not none { job.experiment.limit = limit }
  mark_victims(edit @jobs, name)
}

pub fn Board.remove(edit self, name: Name) {
  claim succeeds
    == ((old @jobs).get(name) is some(job)
      and job.standing is not :finished
      and not (old @claims).has(name))

  claim if fails { identical(self, old self) }
  claim if succeeds {
    @jobs.keys() == (old @jobs).keys().filter(other => other != name)
  }

  claim if succeeds { same_apart_from_victims(name, @jobs, old @jobs) }

  job = @jobs.get(name) else fail Refusal.unknown
  if job.standing is :finished { fail Refusal.finished }
  if @claims.has(name) { fail Refusal.running }
  if job.standing is :set_aside(_) { mark_victims(edit @jobs, name) }
  @jobs.retain((other, _) => other != name)
}

// Lets every combination run again, as after more memory has been put in.
pub fn Board.forget_combinations(edit self) {
  claim @kept_apart.is_empty() and identical(@jobs, old @jobs)

  @kept_apart.clear()
}

spec fn same_apart_from(name: Name, now: Map<Name, Job>, was: Map<Name, Job>) -> Bool {
  every other: Name {
    if other != name { now.get(other) == was.get(other) }
  }
}

// If this job was set aside, the suspects that failed beside it are marked. Nothing else changes.
spec fn same_apart_from_victims(name: Name, now: Map<Name, Job>, was: Map<Name, Job>) -> Bool {
  every other: Name {
    if other != name {
      if was.get(name)?.standing is some(:set_aside(_))
          and was.get(other) is some(job)
          and job.standing is :suspect(incident)
          and incident.company.has(name) {
        now.get(other) == with_culprit(job)
      } else {
        now.get(other) == was.get(other)
      }
    }
  }
}

spec fn with_culprit(job: Job) -> Job {
  :suspect(incident) = job.standing else return job
  Job { ..job, standing: :suspect(Incident { ..incident, had_culprit: true }) }
}

spec fn is_explained(incident: Incident, jobs: Map<Name, Job>) -> Bool {
  incident.had_culprit
    or any other in incident.company { jobs.get(other)?.standing is some(:set_aside(_)) }
}

pub fn Board.has_pending_jobs(self) -> Bool { @jobs.any((_, job) => job.is_pending()) }

pub fn Board.has_waiting_suspect(self) -> Bool {
  @jobs.any((name, job) => job.is_suspect() and not @claims.has(name))
}

// Claims the next job that may start now, and returns its name.
pub fn Board.claim_next(edit self, boot: Str) -> Name? {
  claim identical(@jobs, old @jobs) and @kept_apart == old @kept_apart
  claim if result is none { identical(@claims, old @claims) }
  claim if result is some(name) {
    not (old @claims).has(name) and @claims.get(name)?.boot == boot
  }

  claim every name, held in old @claims { @claims.get(name)?.boot == held.boot }
  claim every name, _ in @claims { result == name or (old @claims).has(name) }

  // While a suspect waits, the only thing that can start is a solo trial, on an idle machine.
  claim if result is some(name) and (any _, job in @jobs { job.standing is :suspect(_) }) {
    @jobs[name].standing is :suspect(_) and (old @claims).is_empty()
  }

  // No job starts if it would complete a combination that's kept apart.
  claim if result is not none {
    every combination in @kept_apart {
      not combinations.is_among(combination.members, @claims.keys())
    }
  }

  // An idle machine always starts something, if anything is left to do.
  claim if (old @claims).is_empty() and result is none {
    every _, job in @jobs { job.standing is :finished | :set_aside(_) }
  }

  // With no suspects, the job that starts is the earliest that may, so no worker idles needlessly.
  claim if (every _, job in @jobs { job.standing is not :suspect(_) }) {
    result == @jobs.keys().first_where(name => (old self).may_start(name))
  }

  // Each claim's company is then exactly the other jobs that are running.
  claim if result is not none {
    every name, held in @claims {
      held.company == @claims.keys().filter(other => other != name)
    }
  }

  name = try @next_job()
  running = @claims.keys() + [name]
  @claims[name] = Claim { boot, company: [] }
  for member, edit held in @claims { held.company = running.filter(other => other != member) }
  prove @claims.keys() == running
  name
}

// This isn't part of the claim, since output that was kept is moved under a later one.
pub fn Board.record_start(edit self, name: Name, checkpoint: Size) {
  require @claims.has(name)

  claim @jobs[name] == Job { ..(old @jobs)[name], started_from: checkpoint }
  claim same_apart_from(name, @jobs, old @jobs) and @jobs.keys() == (old @jobs).keys()

  @jobs[name].started_from = checkpoint
}

spec fn Board.may_start(self, name: Name) -> Bool {
  @jobs.get(name)?.standing is some(:waiting)
    and not @claims.has(name)
    and every combination in @kept_apart {
      not combinations.is_among(combination.members, @claims.keys() + [name])
    }
}

pub fn Board.next_job(self) -> Name? {
  for name, job in @jobs {
    // The running jobs are left to end, and nothing takes their places.
    if job.is_suspect() {
      return if @claims.is_empty() { name } else { none }
    }
  }

  for name, job in @jobs {
    if job.standing is :waiting
        and not @claims.has(name)
        and not @would_complete_combination(name) {
      return name
    }
  }

  none
}

fn Board.would_complete_combination(self, name: Name) -> Bool {
  running = @claims.keys() + [name]
  @kept_apart.any(combination => combinations.is_among(combination.members, running))
}

// Ends a claim. Nothing of its job may still be running.
pub fn Board.settle(edit self, name: Name, ending: Ending, has_unclaimed_company: Bool = false) {
  require @claims.has(name)

  // No other job or claim is touched.
  claim not @claims.has(name) and @jobs.has(name)
  claim every other: Name {
    if other != name {
      @jobs.get(other) == (old @jobs).get(other) and @claims.get(other) == (old @claims).get(other)
    }
  }

  claim (@jobs[name].standing is :finished) == (ending is :finished)
  claim if ending is :failed(_) { @jobs[name].standing is :suspect(_) | :set_aside(_) }

  // A reboot never counts against a job, and nor does stopping its worker.
  claim if ending is :rebooted | :given_back { @jobs[name].standing == (old @jobs)[name].standing }

  // A job is set aside exactly when it fails its solo trial, or overruns with no company.
  claim (@jobs[name].standing is :set_aside(_))
    == ((ending is :failed(_) and (old @jobs)[name].standing is :suspect(_))
      or (ending is :failed(:overran)
        and (old @claims)[name].company.is_empty()
        and not has_unclaimed_company))

  // Either way, nothing ran beside it.
  claim if @jobs[name].standing is :set_aside(_) {
    (old @claims)[name].company.is_empty() and every other, _ in old @claims { other == name }
  }

  // A failure is recorded as it happened, with the jobs that it happened beside.
  claim if ending is :failed(failure) {
    @jobs[name].standing == :set_aside(failure)
      or @jobs[name].standing == :suspect(Incident {
        failure,
        company: (old @claims)[name].company,
        started_from: (old @jobs)[name].started_from,
      })
  }

  // The job keeps its command and its place, and only a reboot is counted as one.
  claim @jobs.keys() == (old @jobs).keys()
    and @jobs[name].experiment == (old @jobs)[name].experiment
  claim @jobs[name].reboots == (old @jobs)[name].reboots + if ending is :rebooted { 1 } else { 0 }

  // A suspect that finishes alone is kept apart from its company, unless one of those is to blame,
  // or it overran and its trial had a head start.
  claim if ending is :finished
      and (old @jobs)[name].standing is :suspect(incident)
      and not incident.company.is_empty()
      and (incident.failure is not :overran
        or (old @jobs)[name].started_from <= incident.started_from)
      and not is_explained(incident, @jobs) {
    @kept_apart.any(combination => combination.members == [name] + incident.company)
  }

  // Nothing else is ever kept apart.
  claim every combination in @kept_apart {
    (old @kept_apart).has(combination)
      or (ending is :finished
        and (old @jobs)[name].standing is :suspect(incident)
        and combination.members == [name] + incident.company
        and combination.failure == incident.failure
        and (incident.failure is not :overran
          or (old @jobs)[name].started_from <= incident.started_from)
        and not is_explained(incident, old @jobs))
  }

  // A combination is only dropped when one of its jobs turns out to fail alone.
  claim every combination in old @kept_apart {
    @kept_apart.has(combination)
      == not (@jobs[name].standing is :set_aside(_) and combination.members.has(name))
  }

  company = @claims[name].company
  is_alone = company.is_empty() and not has_unclaimed_company
  standing = @jobs[name].standing
  started_from = @jobs[name].started_from
  @claims.swap_remove(name)
  match ending {
    :finished => {
      if standing is :suspect(incident) and @is_combination_to_blame(incident, started_from) {
        @kept_apart.push(Combination {
          members: [name] + incident.company,
          failure: incident.failure,
        })
      }

      @jobs[name].standing = :finished
    }
    // An overrun in company still needs a trial, since the others may have slowed the job.
    :failed(failure) if standing is :suspect(_) or (failure is :overran and is_alone) => {
      // A job that fails alone is explanation enough for what happened to the jobs beside it.
      @kept_apart.retain(combination => not combination.members.has(name))
      @jobs[name].standing = :set_aside(failure)
    }
    :failed(failure) => @jobs[name].standing = :suspect(Incident { failure, company, started_from })
    :rebooted => @jobs[name].reboots += 1
    :given_back => {}
  }
}

fn Board.is_combination_to_blame(self, incident: Incident, trial_started_from: Size) -> Bool {
  // A trial that had less left to do doesn't show that the job was slower in company.
  if incident.failure is :overran and trial_started_from > incident.started_from { return false }

  not incident.company.is_empty() and not @has_culprit(incident)
}

// Says whether one of the company has been set aside since this failure, which explains it.
//
// While the culprit is set aside, its standing shows that. Retrying or removing it would lose the
// fact, so `mark_victims` then copies it into each incident. Marking them as it's set aside would
// leave only one thing to look at, but would miss the culprits that an earlier version set aside.
fn Board.has_culprit(self, incident: Incident) -> Bool {
  incident.had_culprit
    or incident.company.any(other => @jobs.get(other)?.standing is some(:set_aside(_)))
}

// The culprit hasn't run since it was set aside, so every failure beside it is an earlier one.
fn mark_victims(edit jobs: Map<Name, Job>, culprit: Name) {
  claim jobs.keys() == (old jobs).keys()
  claim every name, job in old jobs {
    is_victim = job.standing is :suspect(incident) and incident.company.has(culprit)
    jobs.get(name) == if is_victim { with_culprit(job) } else { job }
  }

  for _, edit job in jobs {
    if edit job.standing is :suspect(incident) and incident.company.has(culprit) {
      incident.had_culprit = true
    }
  }
}
