// Combinations of jobs that mustn't run together. They're matched by kind, since the job that
// showed one to be harmful has finished by then.
import ./names { Name, kind_of }

// A kind can be in a combination more than once. Three jobs may need too much memory where two fit.
pub fn is_among(combination: [Name], running: [Name]) -> Bool {
  // One job is never a combination, so nothing is kept from running alone.
  claim if combination.size >= 2 and running.size <= 1 { not result }

  // It's running exactly when there are at least as many jobs of each of its kinds as it has.
  claim result == has_every_kind(combination, running) by {
    if has_every_kind(combination, running) { needs_as_many_jobs(combination, running) }
  }

  combination.size <= running.size
    and combination.all(member => count_like(member, combination) <= count_like(member, running))
}

fn count_like(name: Name, jobs: [Name]) -> Int { jobs.count(job => kind_of(job) == kind_of(name)) }

spec fn of_kind(kind: Str, jobs: [Name]) -> Int { jobs.count(job => kind_of(job) == kind) }

spec fn has_every_kind(combination: [Name], running: [Name]) -> Bool {
  every member in combination {
    of_kind(kind_of(member), combination) <= of_kind(kind_of(member), running)
  }
}

// So comparing the sizes first can't change the answer. The proof takes out one kind at a time.
proof fn needs_as_many_jobs(combination: [Name], running: [Name]) {
  require has_every_kind(combination, running)
  claim combination.size <= running.size
  decreases combination.size

  if combination.first() is some(first) {
    kind = kind_of(first)
    needs_as_many_jobs(
      combination.filter(job => kind_of(job) != kind),
      running.filter(job => kind_of(job) != kind),
    )
  }
}

pub fn describe(combination: [Name]) -> Text {
  combination.map(member => copy kind_of(member)).sorted().join(" + ")
}
