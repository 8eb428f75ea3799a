fn board_of(job_names: [Name]) -> Board {
  var board = Board.new()
  for name in job_names {
    board.add(name, Experiment { program: "solve", arguments: [], folder: "/" })
  }

  board
}

// Claims jobs until no more may start, as a crowd of idle workers would.
fn Board.claim_all(edit self) -> Text {
  var started = List<Name>()
  while @claim_next("boot") is some(name) { started.push(name) }
  started.join(" ")
}

const crashed: Ending = :failed(:killed(9))

test "a claim records the jobs that start before it and after it" {
  var board = board_of(["a", "b", "c"])
  expect board.claim_all() == "a b c"
  board.settle("a", :finished)
  expect board.claims["b"] == Claim { boot: "boot", company: ["a", "c"] }
}

test "a suspect waits for the running jobs, goes before the rest, and runs alone" {
  var board = board_of(["a", "b", "c"])
  expect board.claim_next("boot") == "a" and board.claim_next("boot") == "b"
  board.settle("b", crashed)
  expect board.claim_all() == ""
  board.settle("a", :finished)
  expect board.claim_all() == "b"
  board.settle("b", crashed)
  expect board.jobs["b"].standing == :set_aside(:killed(9))
  expect board.claim_all() == "c"
}

test "a job that fails with no company still gets a solo trial" {
  var board = board_of(["a"])
  for ending in [crashed, :finished] {
    expect board.claim_all() == "a"
    board.settle("a", ending)
  }

  expect board.jobs["a"].standing is :finished and not board.has_pending_jobs()
}

test "a solo trial that reboots cut short is still the next thing to run" {
  var board = board_of(["a", "b"])
  expect board.claim_next("boot") == "a"
  board.settle("a", crashed)
  for _ in 0..20 {
    expect board.claim_all() == "a"
    board.settle("a", :rebooted)
  }

  expect board.jobs["a"].is_suspect() and board.jobs["a"].reboots == 20
}
