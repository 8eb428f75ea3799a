// Gives a job's name to another command, once the queue has output from the first.
import exec { Script }
import io
import shlex
import tasks
import server/scenarios { read_file, remove_file, run_command, start_command, wait, write_file }
import ./headings { a_finished }
import ./helpers { add_job, cut_power, on_machine, on_machine_with, read_report }

test "a name that's added again with another command is run" with scenarios {
  on_machine(() => {
    Exec.register("echo", Script {})
    add_job("a", "echo old")
    expect run_command("q work").exit_code == 0
    write_file("q/results/a/files/answer", "old")
    remove_file("q/board.json")
    add_job("a", "echo new")
    expect run_command("q work").exit_code == 0 and read_report() == a_finished
    expect Exec.calls == [["echo", "old"], ["echo", "new"]]
    expect read_file("q/displaced/1/a/files/answer") == "old"
    expect read_file("q/results/a/files/answer") is none
  })
}

// Its answer is its own command line.
fn experiment(program: Str) -> u8 {
  folder = Env.get("CULPRIT_OUT") else panic("every job is told where to write")
  words = [copy program] + Env.args().map(word => "{word}")
  _ = tasks.sleep(5s)
  io.save("{folder}/answer", shlex.join(words)) catch e { panic("{e}") }
  0
}

// Most of these would look alike if their words were run together.
const commands: List<List<Text>> = [
  ["solve", "x", "y"],
  ["solve", "x y"],
  ["solve", "x\ny"],
  ["solve", "xy"],
  ["solve", "x", "y", ""],
  ["solve"],
  ["plot", "x", "y"],
]

type Mishap = board_lost | board_and_id_lost | id_lost_first | board_lost_during_job

test "whatever was lost, a finished job's results are its own command's" with scenarios {
  first = shlex.join(commands[0])
  second = shlex.join(each(commands))
  mishap = each(Mishap.all)
  on_machine_with(experiment, () => {
    add_job("a", first)
    _ = start_command("q work")
    wait(if mishap is :board_lost_during_job { 1s } else { 10s })
    if mishap is :board_and_id_lost | :id_lost_first { remove_file("q/.culprit.json") }
    if mishap is :id_lost_first { expect read_report() == a_finished }

    // The second time, the results to be told apart were saved after the mishap.
    for command in [second, first] {
      remove_file("q/board.json")
      expect run_command("PATH=/elsewhere q add a {command}").exit_code == 0
      expect run_command("q work").exit_code == 0
      cut_power()
      expect read_report() == a_finished and read_file("q/results/a/files/answer") == command
    }

    expect Exec.calls.size == if second == first { 1 } else { 3 }
    expect read_file("q/displaced/1/a/files/answer") == if second == first { none } else { first }
  })
}
