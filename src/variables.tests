// Gives each command its own variables, and reads back what the job's process got.
import io
import server/scenarios { CommandResult, read_file, run_command, write_file }
import ./helpers { cut_power, on_machine_with }

// It fails until there's a file named `mended`.
fn experiment(_name: Str) -> u8 {
  {
    io.save("seen", "{Env.get("PATH") else "unset"} {Env.get("THREADS") else "unset"}")
    if io.exists("mended") { 0 } else { 1 }
  } catch e {
    panic("{e}")
  }
}

fn run_with(path: Str?, threads: Int, command: Str) -> CommandResult {
  setting = if path is some(folders) { "PATH='{folders}' " } else { "" }
  run_command("{setting}THREADS={threads} q {command}")
}

const paths: List<Text?> = [none, "", "/opt/sim:/bin", "my tools:/bin"]

test "every run of a job has the PATH of its first add, and its worker's other variables"
    with scenarios {
  first = each(paths)
  later = each(paths)
  on_machine_with(experiment, () => {
    expect run_with(first, 1, "add a solve") == CommandResult {}
    board = read_file("q/board.json")
    expect run_with(later, 2, "add a solve") == CommandResult {}
    expect read_file("q/board.json") == board

    expect run_with("/cron", 3, "work").exit_code == 0
    expect read_file("seen") == "{first else "/cron"} 3"

    write_file("mended", "")
    expect run_with(later, 4, "retry a") == CommandResult {}
    cut_power()
    expect run_with("/systemd", 5, "work").exit_code == 0
    expect read_file("seen") == "{first else "/systemd"} 5"
  })
}
