// Combinations of jobs that mustn't run together. They're matched by kind, since the job that
// showed one to be harmful has finished by then.
import ./names { Name, kind_of }

// A kind can be in a combination more than once. Three jobs may need too much memory where two fit.
pub fn is_among(combination: [Name], running: [Name]) -> Bool {
  // One job is never a combination, so nothing is kept from running alone.
  claim if combination.size >= 2 and running.size <= 1 { not result }

  combination.size <= running.size
    and combination.all(member => count_like(member, combination) <= count_like(member, running))
}

fn count_like(name: Name, jobs: [Name]) -> Int { jobs.count(job => kind_of(job) == kind_of(name)) }

pub fn describe(combination: [Name]) -> Text {
  combination.map(member => copy kind_of(member)).sorted().join(" + ")
}
