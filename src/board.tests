fn board_of(job_names: [Name]) -> Board {
  var board = Board.new()
  for name in job_names {
    board.add(name, Experiment { program: "solve", arguments: [], folder: "/" })
  }

  board
}

// Claims jobs until no more may start, as a crowd of idle workers would.
fn Board.claim_all(edit self) -> Text {
  var started = List<Name>()
  while @claim_next("boot") is some(name) { started.push(name) }
  started.join(" ")
}

const crashed: Ending = :failed(:killed(9))

test "a claim records the jobs that start before it and after it" {
  var board = board_of(["a", "b", "c"])
  expect board.claim_all() == "a b c"
  board.settle("a", :finished)
  expect board.claims["b"] == Claim { boot: "boot", company: ["a", "c"] }
}

test "a suspect waits for the running jobs, goes before the rest, and runs alone" {
  var board = board_of(["a", "b", "c"])
  expect board.claim_next("boot") == "a" and board.claim_next("boot") == "b"
  board.settle("b", crashed)
  expect board.claim_all() == ""
  board.settle("a", :finished)
  expect board.claim_all() == "b"
  board.settle("b", crashed)
  expect board.jobs["b"].standing == :set_aside(:killed(9))
  expect board.claim_all() == "c"
}

test "a job that fails with no company still gets a solo trial" {
  var board = board_of(["a"])
  for ending in [crashed, :finished] {
    expect board.claim_all() == "a"
    board.settle("a", ending)
  }

  expect board.jobs["a"].standing is :finished and not board.has_pending_jobs()
  expect board.kept_apart.is_empty()
}

test "a solo trial that reboots cut short is still the next thing to run" {
  var board = board_of(["a", "b"])
  expect board.claim_next("boot") == "a"
  board.settle("a", crashed)
  for _ in 0..20 {
    expect board.claim_all() == "a"
    board.settle("a", :rebooted)
  }

  expect board.jobs["a"].is_suspect() and board.jobs["a"].reboots == 20
}

// The first `count` jobs run together. The last of them crashes, and then finishes alone.
fn Board.crash_in_company(edit self, count: Int) {
  together = List.filled_by(count, _ => @claim_next("boot") else panic("a job can start"))
  for at, name in together {
    @settle(name, if at == count - 1 { crashed } else { :finished })
  }

  expect @claim_all() == together[count - 1]
  @settle(together[count - 1], :finished)
}

test "later jobs of the same kinds are kept apart, and others go ahead of them" {
  var board = board_of(["fluid.1", "mesh.1", "mesh.2", "fluid.2", "mesh.3", "plot"])
  board.crash_in_company(2)
  expect board.claim_all() == "mesh.2 mesh.3 plot"
  board.settle("mesh.2", :finished)
  expect board.claim_all() == ""
  board.settle("mesh.3", :finished)
  expect board.claim_all() == "fluid.2"
}

test "where three of a kind crashed, two still run together, until they crash too" {
  var board = board_of(List.filled_by(9, at => "big.{at}"))
  board.crash_in_company(3)
  var after_three = copy board
  expect after_three.claim_all() == "big.3 big.4"
  board.crash_in_company(2)
  expect board.claim_all() == "big.5"
}

test "nothing is kept apart from a job that fails alone, whichever trial comes first" {
  var board = board_of(if each(true, false) { ["bomb", "victim"] } else { ["victim", "bomb"] })
  _ = board.claim_all()
  for name in ["bomb", "victim"] { board.settle(name, :failed(:worker_died)) }
  while board.claim_next("boot") is some(name) {
    board.settle(name, if name == "bomb" { crashed } else { :finished })
  }

  expect board.jobs["victim"].standing is :finished and board.kept_apart.is_empty()
}

test "a job that overruns alone is set aside with no solo trial" {
  var board = board_of(["before", "a", "after"])
  expect board.claim_next("boot") == "before"
  board.settle("before", :finished)
  expect board.claim_next("boot") == "a"
  board.settle("a", :failed(:overran))
  expect board.jobs["a"].standing == :set_aside(:overran) and board.claim_all() == "after"
}

test "a job that overruns in company gets a solo trial, even if that company has ended" {
  var board = board_of(if each(true, false) { ["a", "b"] } else { ["b", "a"] })
  _ = board.claim_all()
  has_ended = each(true, false)
  if has_ended { board.settle("b", :finished) }
  board.settle("a", :failed(:overran))
  expect board.jobs["a"].standing == :suspect(Incident { failure: :overran, company: ["b"] })
  if not has_ended { board.settle("b", :finished) }

  expect board.claim_all() == "a"
  if each(true, false) {
    board.settle("a", :finished)
    expect board.kept_apart == [Combination { members: ["a", "b"], failure: :overran }]
  } else {
    board.settle("a", :failed(:overran))
    expect board.jobs["a"].standing == :set_aside(:overran) and board.kept_apart.is_empty()
  }
}

const cast: List<Name> = ["a", "b", "c"]

type Pick = Int where 0 <= it < 3
type Command = retry | remove | add_again

// The workers claim what they may, the owner gives her commands, and then each job ends.
data Round { idle_workers: Pick, commands: List<(Command, Pick)>, endings: [Pick; 3] }

// What happened, in order.
type Entry = failed(Name, List<Name>) | set_aside(Name) | passed_trial(Name)

// Each failure in company that a trial then passed, unless any of its jobs was set aside after it.
fn combinations_in(diary: [Entry]) -> List<List<Name>> {
  var found = List<List<Name>>()
  for at, entry in diary {
    :passed_trial(name) = entry else continue
    failed_at = diary[..at].find_last_where(earlier => earlier is :failed(job, _) and job == name)
      else panic("a trial follows a failure")
    :failed(_, company) = diary[failed_at] else panic("it was just found")
    if not company.is_empty()
        and not diary[failed_at..].any(later => later is :set_aside(job) and company.has(job)) {
      found.push([name] + company)
    }
  }

  found
}

test "whatever the owner does, only a job that's set aside explains a failure, and only an earlier one" (
  rounds: [Round; 12],
) {
  var board = board_of(cast), diary = List<Entry>()
  for round in rounds {
    running =
      List.filled_by(3 - round.idle_workers, _ => board.claim_next("boot")).filter_map(name => name)
    for (command, pick) in round.commands.first_items(2) {
      name = cast[pick]
      {
        if command is :retry { board.retry(name, none) } else { board.remove(name) }
        if command is :add_again {
          board.add(name, Experiment { program: "mended", arguments: [], folder: "/" })
        }
      } catch _ {}
    }

    for at, name in running {
      is_trial = board.jobs[name].is_suspect()
      if round.endings[at] == 2 {  // Most fail, since a finished job has no further part.
        board.settle(name, :finished)
        if is_trial { diary.push(:passed_trial(name)) }
      } else {
        board.settle(name, crashed)
        diary.push(
          if is_trial {
            :set_aside(name)
          } else {
            :failed(name, running.filter(other => other != name))
          }
        )
      }
    }

    expect board.kept_apart.map(combination => combination.members) == combinations_in(diary)
  }
}
