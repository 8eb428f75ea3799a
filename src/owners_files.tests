// Puts the owner's own files in the queue's way.
import exec { Script }
import file_details
import io
import sim
import system
import server/scenarios {
  CommandResult, main_host, read_file, remove_file, run_command, start_command, wait, write_file,
}
import ./headings
import ./helpers {
  save_step, add_job, cut_power, kill_before_board_is_told, on_disk, on_machine, read_report,
  refusal,
}

// What's at a path, and everything below it.
fn describe_tree(top: Path) -> List<Text> {
  on_disk(() => {
    below = if io.stat_no_follow(top)?.kind == :folder { io.walk(top, _ => true) } else { [] }
    below.map(entry => "{entry.name}: {describe_one(entry.path)}") + [describe_one(top)]
  })
}

fn describe_one(path: Path) -> Text {
  found = file_details.metadata(path, follow: false) else return "nothing"
  contents = match found.kind {
    :file => io.read(path)
    :link => file_details.link_target(path)
    else => []
  }

  "{found.kind} {found.mode.to_radix(8, 3)} {contents.utf8_lossy()}"
}

table Belonging | path: Str          | contents: Str {
  thesis        | "thesis.tex"       | "draft"
  hidden        | ".gitignore"       | ""
  results       | "results/a/stdout" | "1,2"
  running       | "running/notes/to" | "plot it"
  failed        | "failed/a/why"     | "no memory"
  pid_lock      | "lock"             | "4711"
  nested_lock   | "running/a/lock"   | ""
  kanban        | "board.json"       | `{"cards":[]}`
  blank_board   | "board.json"       | "\{}"
}

test "no command changes a folder that isn't a queue" (first: Belonging, rest: [Belonging])
    with scenarios {
  on_machine(() => {
    for belonging in [first] + rest { write_file("q/{belonging.path}", belonging.contents) }
    before = describe_tree("q")
    expect run_command("q add a solve") == refusal("q isn't empty, and isn't a queue")
    for command in ["work", "report", "retry a", "remove a", "forget"] {
      expect run_command("q {command}") == refusal("there's no queue in q")
    }

    expect describe_tree("q") == before
  })
}

type Obstacle =
  | file
  | empty_folder
  | folder
  | read_only_folder
  | lookalike
  | broken_link
  | link_to_results
  | copy_of_results          // These are another job's.
  | copy_from_another_queue  // These are of a job with the same name.

// Saves the results that some obstacles imitate.
fn run_earlier_jobs() {
  for command in ["q add done quick", "q work", "other add a quick", "other work"] {
    expect run_command(command).exit_code == 0
  }
}

// Returns a description of what it made.
fn Obstacle.plant(self, at: Path) -> List<Text> {
  on_disk(() => {
    if self is not :file | :broken_link | :link_to_results { io.make_folders(at) }
    match self {
      :file => io.save(at, "mine")
      :empty_folder => {}
      :folder | :read_only_folder => io.save("{at}/x", "mine")
      :lookalike => {
        io.make_folders("{at}/files")
        for name in ["stdout", "stderr"] { io.save("{at}/{name}", "mine") }
      }
      :broken_link => file_details.make_symlink("nowhere", at)
      :link_to_results => file_details.make_symlink("/here/q/results/done", at)
      :copy_of_results => copy_folder("q/results/done", at)
      :copy_from_another_queue => copy_folder("other/results/a", at)
    }

    if self is :read_only_folder {
      file_details.chmod(at, 0o500)
      io.sync(at)
    }

    io.sync_parent(at)
  })

  describe_tree(at)
}

fn copy_folder(from: Path, to: Path) {
  for entry in io.list(from) {
    if entry.stat.kind is :folder {
      io.make_folders("{to}/{entry.name}")
    } else {
      io.copy_file("{from}/{entry.name}", "{to}/{entry.name}")
    }
  }
}

table Fate     | report: Str {
  succeeds     | "(2)\n  done\n  a\n"
  exits_with_1 | "(1)\n  a: exited with code 1\n"
  is_stopped   | "Waiting (1)\n  a\n"
  is_killed    | "{headings.suspects} (1)\n  a: its worker died\n"
  loses_power  | "  a: 1 time\nWaiting (1)\n  a\n"
}

fn Fate.script(self) -> Script {
  Script { steps: [:sleep(10s)], code: if self is :exits_with_1 { 1 } else { 0 } }
}

// Runs the job `a`, and calls `meanwhile` while it's running.
fn Fate.play(self, meanwhile: fn()) {
  worker = start_command("q work")
  wait(1s)
  meanwhile()
  match self {
    :succeeds | :exits_with_1 => expect worker.wait_for_exit(1m) == 0
    :is_stopped => worker.signal(:term)
    :is_killed => worker.signal(:kill)
    :loses_power => cut_power()
  }

  wait(1s)
}

type Arrival = before_add | during_job | before_board_is_lost

test "nothing at results/NAME has a say in a job's fate, or is lost" with scenarios {
  set_time_limit(120s)
  obstacle = each(Obstacle.all)
  arrival = each(Arrival.all)
  fate = each(Fate.all)
  on_machine(() => {
    Exec.register("quick", Script {})
    Exec.register("solve", fate.script())
    run_earlier_jobs()
    var planted = List<Text>()
    if arrival is not :during_job { planted = obstacle.plant("q/results/a") }
    if arrival is :before_board_is_lost { remove_file("q/board.json") }
    add_job("done", "quick")
    add_job("a", "solve")
    fate.play(() => {
      if arrival is :during_job { planted = obstacle.plant("q/results/a") }
    })

    expect read_report().ends_with(fate.report)
    if fate is :succeeds {
      expect read_file("q/results/a/stdout") == ""
      expect describe_tree("q/displaced/1/a") == planted
    } else {
      expect describe_tree("q/results/a") == planted
    }

    expect Exec.calls.count(call => call[0] == "quick") == 2
  })
}

test "nothing else at checkpoints/NAME has a say, and it's only moved for a checkpoint"
    with scenarios {
  set_time_limit(120s)
  obstacle = each(Obstacle.all)
  saves = each(true, false)
  fate = each(Fate.succeeds, Fate.exits_with_1)
  on_machine(() => {
    Exec.register("quick", Script {})
    Exec.register("solve", fate.script())
    run_earlier_jobs()
    on_disk(() => io.make_folders("q/checkpoints"))
    planted = obstacle.plant("q/checkpoints/a")
    add_job("a", "solve")
    expect read_report().ends_with("Waiting (1)\n  a\n")
    fate.play(() => {
      expect read_file("q/running/a/output/stdout") == ""
      if saves { expect save_step("one") == CommandResult {} }
    })

    if fate is :exits_with_1 {
      for command in ["retry", "remove"] { expect run_command("q {command} a") == CommandResult {} }
    }

    expect describe_tree("q/checkpoints/a") == if saves { ["nothing"] } else { planted }
    expect describe_tree("q/displaced/1/a") == if saves { planted } else { ["nothing"] }
  })
}

test "whatever is at checkpoints/ itself, a job that can't save there still runs" with scenarios {
  obstacle = each(Obstacle.file, Obstacle.broken_link, Obstacle.link_to_results)
  on_machine(() => {
    Exec.register("quick", Script {})
    Exec.register("solve", Fate.succeeds.script())
    run_earlier_jobs()
    planted = obstacle.plant("q/checkpoints")
    add_job("a", "solve")
    Fate.succeeds.play(() => { expect save_step("one").exit_code == 1 })
    expect read_report().ends_with(Fate.succeeds.report)
    expect describe_tree("q/checkpoints") == planted
  })
}

test "whatever is at results/ itself, a job only runs if its results can go there" with scenarios {
  obstacle = each(Obstacle.file, Obstacle.empty_folder, Obstacle.folder, Obstacle.broken_link)
  on_machine(() => {
    Exec.register("solve", Script {})
    add_job("a", "solve")
    _ = obstacle.plant("q/results")
    is_usable = obstacle is :empty_folder | :folder
    expect run_command("q work").exit_code == if is_usable { 0 } else { 1 }
    expect Exec.calls.size == if is_usable { 1 } else { 0 }
    expect read_report().starts_with(if is_usable { "Finished" } else { "Waiting (1)" })
  })
}

test "nothing is displaced onto something else" with scenarios {
  on_machine(() => {
    Exec.register("solve", Script { steps: [:sleep(10s)] })
    add_job("a", "solve")
    worker = start_command("q work")
    wait(1s)
    paths = ["results/a", "displaced/3/a", "displaced/4"]
    for path in paths { write_file("q/{path}", path) }
    expect worker.wait_for_exit(1m) == 0
    expect worker.stderr().contains("a: results/a was in the way, so it's now displaced/5/a\n")
    expect read_file("q/displaced/5/a") == "results/a"
    for path in paths[1..] { expect read_file("q/{path}") == path }
  })
}

test "the owner's notes in running/ and failed/ are kept" with scenarios {
  on_machine(() => {
    Exec.register("solve", Script { code: 1 })
    add_job("a", "solve")
    write_file("q/running/notes/todo", "plot it")
    write_file("q/failed/a/why", "no memory")
    expect run_command("q work").exit_code == 0
    expect read_file("q/running/notes/todo") == "plot it"
    expect read_file("q/displaced/1/a/why") == "no memory"
  })
}

table Spot        | path: Str {
  top             | "notes"
  running         | "running/notes"
  deep_in_running | "running/plots/output/x"
  attempt         | "running/a"
  in_attempt      | "running/a/mine"
  failure         | "failed/a"
  in_failure      | "failed/a/mine"
  checkpoint      | "checkpoints/a"
  in_checkpoint   | "checkpoints/a/mine"
  draft           | "running/a/draft"
  results         | "results/a"
  in_results      | "results/a/mine"
  displaced       | "displaced/1/a"
  trash           | "trash/mine"
}

type Event =
  | write_before(Spot, Fate)
  | write_during(Spot, Fate)
  | save_twice(Spot, Fate)
  | imitate_attempt
  | imitate_failure
  | lose_board
  | retry
  | remove

// Each file that she writes has its own contents, which are added to `written`.
fn write_if_free(path: Str, edit written: List<Text>) {
  contents = "mine {written.size}"
  is_written = on_disk(() => {
    file = system.any_path("q/{path}")
    folder = system.any_path("q/{path}".cut_last('/').0)
    if io.exists(file) { return false }
    io.make_folders(folder) catch io.Error { reason: :not_folder | :exists, .. } { return false }
    io.save(file, contents)
    true
  })

  if is_written { written.push(contents) }
}

test "whatever happens in a queue, none of the owner's files is lost" (events: [Event])
    with scenarios {
  on_machine(() => {
    var written = List<Text>()
    add_job("a", "solve")
    for event in events.first_items(6) {
      match event {
        :write_before(spot, fate) => {
          Exec.register("solve", fate.script())
          write_if_free(spot.path, edit written)
          fate.play(() => {})
        }
        :write_during(spot, fate) => {
          Exec.register("solve", fate.script())
          fate.play(() => write_if_free(spot.path, edit written))
        }
        :save_twice(spot, fate) => {
          Exec.register("solve", fate.script())
          fate.play(() => {
            if read_file("q/running/a/pass") is none { return }
            expect save_step("one") == CommandResult {}
            write_if_free(spot.path, edit written)
            expect save_step("two") == CommandResult {}
          })
        }
        :imitate_attempt => for part in ["note", "output/stdout"] {
          write_if_free("running/a/{part}", edit written)
        }
        :imitate_failure => for part in ["stdout", "stderr"] {
          write_if_free("failed/a/{part}", edit written)
        }
        :lose_board => remove_file("q/board.json")
        :retry => { _ = run_command("q retry a") }
        :remove => { _ = run_command("q remove a") }
      }

      expect run_command("q add a solve").exit_code == 0
      tree = describe_tree("q")
      for contents in written { expect tree.any(line => line.ends_with(contents)) }
    }
  })
}

test "the queue's own leftovers are removed, and not displaced" with scenarios {
  on_machine(() => {
    Exec.register("solve", Fate.exits_with_1.script())
    add_job("a", "solve")
    Fate.loses_power.play(() => write_file("q/running/a/output/files/half", ""))
    Fate.exits_with_1.play(() => write_file("q/running/a/output/files/first", ""))
    expect read_file("q/failed/a/stderr") == "" and read_file("q/failed/a/files/first") is none
    expect describe_tree("q/running").size == 1 and describe_tree("q/displaced") == ["nothing"]
  })
}

test "a folder that only looks like an attempt is kept" with scenarios {
  on_machine(() => {
    Exec.register("solve", Script {})
    add_job("a", "solve")
    for (name, lock) in [("plots", ""), ("a", "4711")] {
      write_file("q/running/{name}/lock", lock)
      write_file("q/running/{name}/output/x", "mine")
    }

    expect run_command("q work").exit_code == 0
    for place in ["running/plots", "displaced/1/a"] {
      expect read_file("q/{place}/output/x") == "mine"
    }
  })
}

test "a failure's output doesn't become results by being moved there" with scenarios {
  on_machine(() => {
    Exec.register("solve", Script { code: 1 })
    add_job("a", "solve")
    expect run_command("q work").exit_code == 0
    on_disk(() => {
      io.make_folders("q/results")
      io.rename("q/failed/a", "q/results/a")
    })

    expect run_command("q retry a").exit_code == 0 and run_command("q work").exit_code == 0
    expect Exec.calls.size == 4 and read_report().ends_with(Fate.exits_with_1.report)
  })
}

test "a crash while the queue clears up leaves nothing to displace" with scenarios {
  set_time_limit(120s)
  on_machine(() => {
    Exec.register("solve", Fate.exits_with_1.script())
    add_job("a", "solve")
    Fate.loses_power.play(() => {})
    simulate(only: [:power_loss], () => { _ = run_command("q work") })
    cut_power()
    expect run_command("q work").exit_code == 0
    expect describe_tree("q/running").size == 1 and describe_tree("q/displaced") == ["nothing"]
  })
}

test "a kill at any step of replacing a failure's output leaves nothing to displace"
    with scenarios {
  set_time_limit(120s)
  run_as_written()
  step = each(1..=300)
  on_machine(() => {
    Exec.register("solve", Fate.exits_with_1.script())
    add_job("a", "solve")
    _ = start_command("q work")
    wait(15s)
    kill_before_board_is_told(15s)
    (_, kill) = sim.pause_at_file_operation(step, 1s, read_report, _ => main_host().kill())
    if step == 300 { expect kill is none }  // So no step was left out.
    expect read_report().ends_with(Fate.exits_with_1.report)
    expect describe_tree("q/displaced") == ["nothing"]
  })
}

test "the owner's empty folder at failed/NAME is displaced" with scenarios {
  on_machine(() => {
    Exec.register("solve", Script { code: 1 })
    add_job("a", "solve")
    planted = Obstacle.empty_folder.plant("q/failed/a")
    expect run_command("q work").exit_code == 0 and describe_tree("q/displaced/1/a") == planted
  })
}
