// Gives a job's name to another command, once the queue has output from the first.
import exec { Script }
import server/scenarios { read_file, remove_file, run_command, write_file }
import ./helpers { add_job, on_machine, read_report }

const finished = "Finished, with output in results/ (1)\n  a\n"

test "a name that's added again with another command is run" with scenarios {
  on_machine(() => {
    Exec.register("echo", Script {})
    add_job("a", "echo old")
    expect run_command("q work").exit_code == 0
    write_file("q/results/a/files/answer", "old")
    remove_file("q/board.json")
    add_job("a", "echo new")
    expect run_command("q work").exit_code == 0 and read_report() == finished
    expect Exec.calls == [["echo", "old"], ["echo", "new"]]
    expect read_file("q/displaced/1/a/files/answer") == "old"
    expect read_file("q/results/a/files/answer") is none
  })
}
