import ./board { Experiment }

expect describe(Survey { board: Board.new() }) == "The queue is empty.\n"

test "a crash that took two jobs down shows as one combination" {
  var board = Board.new()
  for name in ["mesh.1", "fluid.1"] {
    board.add(name, Experiment { program: "solve", arguments: [], folder: "/" })
    expect board.claim_next("boot") == name
  }

  board.settle("mesh.1", :failed(:killed(32)))
  board.settle("fluid.1", :failed(:worker_died))
  expect board.claim_next("boot") == "mesh.1"
  expect describe(Survey { board }) == """
    Running (1)
      mesh.1: in its solo trial
    Waiting for a solo trial (1)
      fluid.1: its worker died beside mesh.1

    """

  board.settle("mesh.1", :finished)
  expect board.claim_next("boot") == "fluid.1"
  board.settle("fluid.1", :finished)
  expect describe(Survey { board }) == """
    Finished, with output in results/ (2)
      mesh.1
      fluid.1
    Kept apart after failing only in company (1)
      fluid + mesh (mesh.1: was killed by signal 32 beside fluid.1)

    """
}

test "checkpoints come last, in the order that their jobs were added, unless those have finished" {
  var board = Board.new()
  for name in ["done", "mesh", "plot", "fluid"] {
    board.add(name, Experiment { program: "solve", arguments: [], folder: "/" })
  }

  expect board.claim_next("boot") == "done"
  board.settle("done", :finished)
  checkpoints: Map<Name, Size> = Map.of_pairs([("done", 1), ("fluid", 12), ("mesh", 2)])
  expect describe(Survey { board, checkpoints }) == """
    Finished, with output in results/ (1)
      done
    Waiting (3)
      mesh
      plot
      fluid
    Saved at a checkpoint (2)
      mesh: checkpoint 2
      fluid: checkpoint 12

    """
}
