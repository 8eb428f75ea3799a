// Keeps a job's whole output from being moved into place.
import exec { Script }
import file_details
import io
import server/scenarios {
  read_file, remove_file, run_command, set_disk_fault, start_command, wait, write_file,
}
import ./headings { a_finished }
import ./helpers { add_job, change_boot, cut_power, on_disk, on_machine, read_report }

with scenarios

table Blockage       | complaint: Str {
  file_at_displaced  | "q/displaced"
  file_at_results    | "q/results"
  read_only_results  | "q/results"
  file_and_full_disk | "q/displaced"
}

fn Blockage.impose(self) {
  match self {
    :file_at_displaced => for path in ["results/a/mine", "displaced"] { write_file("q/{path}", "") }
    :file_at_results => {
      on_disk(() => io.remove("q/results"))
      write_file("q/results", "")
    }
    :read_only_results => {
      write_file("q/results/a/mine", "")
      set_results_mode(0o500)
    }
    :file_and_full_disk => {
      Blockage.file_at_displaced.impose()
      set_disk_fault(:full)
    }
  }
}

fn Blockage.clear(self) {
  match self {
    :file_at_displaced => remove_file("q/displaced")
    :file_at_results => remove_file("q/results")
    :read_only_results => set_results_mode(0o700)
    :file_and_full_disk => {
      set_disk_fault(:ok)
      Blockage.file_at_displaced.clear()
    }
  }
}

fn set_results_mode(mode: Int) {
  on_disk(() => {
    file_details.chmod("q/results", mode)
    io.sync("q/results")
  })
}

// The job doesn't sync what it writes.
fn succeed_while(meanwhile: fn(), complaint: Str) {
  Exec.register("solve", Script { steps: [:sleep(10s)] })
  add_job("a", "solve")
  worker = start_command("q work")
  wait(1s)
  on_disk(() => io.save("q/running/a/output/files/answer", "whole", durable: false))
  meanwhile()
  expect worker.wait_for_exit(1m) == 1 and worker.stderr().contains(complaint)
}

fn succeed_behind(blockage: Blockage) { succeed_while(() => blockage.impose(), blockage.complaint) }

fn expect_finished_without_a_rerun() {
  expect run_command("q work").exit_code == 0
  cut_power()
  expect read_report().starts_with(a_finished)
  expect read_file("q/results/a/files/answer") == "whole" and Exec.calls.size == 1
}

type Event = work | two_workers | report | power_cut | lose_board | lose_id | lose_lock
type Events = List<Event> where it.size <= 5

test "whatever is in the way, and whatever happens next, a success isn't run again" (
  blockage: Blockage,
  events: Events,
) {
  on_machine(() => {
    succeed_behind(blockage)
    for event in events {
      match event {
        :work => {
          // A full disk has no room for a new board, nor for a change to this one.
          complaint = if read_file("q/board.json") is none {
            "no queue"
          } else if blockage is :file_and_full_disk {
            "the disk is full"
          } else {
            blockage.complaint
          }

          worked = run_command("q work")
          expect worked.exit_code == 1 and worked.stderr.contains(complaint)
        }
        :two_workers => for worker in [start_command("q work"), start_command("q work")] {
          expect worker.wait_for_exit(1m) == 1
        }
        :report => expect not read_report().contains("Finished")
        :power_cut => cut_power()
        :lose_board => {
          remove_file("q/board.json")
          _ = run_command("q add a solve")
        }
        :lose_id => remove_file("q/.culprit.json")
        :lose_lock => remove_file("q/running/a/lock")
      }
    }

    blockage.clear()
    expect run_command("q add a solve").exit_code == 0
    expect_finished_without_a_rerun()

    // The tries that failed left nothing behind.
    expect read_file("q/displaced/1/a/mine") == if blockage is :file_at_results { none } else { "" }
  })
}

test "a success is saved even if it leaves no room on the disk" {
  on_machine(() => {
    succeed_while(() => set_disk_fault(:full), "the disk is full")
    cut_power()
    set_disk_fault(:ok)
    expect_finished_without_a_rerun()
  })
}

test "a job that's only moved isn't the company of the next one" {
  on_machine(() => {
    succeed_behind(:file_at_displaced)
    Blockage.file_at_displaced.clear()
    Exec.register("flaky", Script {})
    Exec.register_once("flaky", Script { steps: [:sleep(5s)], code: 1 })
    expect run_command("q add b flaky").exit_code == 0
    for worker in [start_command("q work"), start_command("q work")] {
      expect worker.wait_for_exit(1m) == 0
    }

    expect read_report() == "{headings.finished} (2)\n  a\n  b\n"
  })
}

test "whatever fails as kept output is moved, it isn't lost" {
  set_time_limit(120s)
  on_machine(() => {
    succeed_behind(:file_at_displaced)
    Blockage.file_at_displaced.clear()
    simulate(() => { _ = run_command("q work") })
    change_boot()
    expect_finished_without_a_rerun()
  })
}

test "a job that's removed takes its kept output with it" {
  command = each("solve", "solve --fine")
  on_machine(() => {
    succeed_behind(:file_at_displaced)
    expect run_command("q remove a").exit_code == 0
    cut_power()
    expect read_report() == "The queue is empty.\n"
    expect on_disk(() => io.list_names("q/running")).is_empty()
    Blockage.file_at_displaced.clear()
    add_job("a", command)
    expect run_command("q work").exit_code == 0
    expect Exec.calls.size == 2 and read_file("q/results/a/files/answer") is none
  })
}

test "whatever cuts a remove short, the kept output is only ever whole" {
  set_time_limit(120s)
  on_machine(() => {
    succeed_behind(:file_at_displaced)
    Blockage.file_at_displaced.clear()
    simulate(() => { _ = run_command("q remove a") })
    is_removed = read_report() == "The queue is empty.\n"
    add_job("a", "solve")
    expect run_command("q work").exit_code == 0
    is_kept = Exec.calls.size == 1
    expect is_kept or is_removed
    expect read_file("q/results/a/files/answer") == if is_kept { "whole" } else { none }
  })
}

test "kept output doesn't count for another command after a lost board" {
  on_machine(() => {
    succeed_behind(:file_at_displaced)
    remove_file("q/board.json")
    if each(true, false) { remove_file("q/.culprit.json") }
    add_job("a", "solve --fine")
    Blockage.file_at_displaced.clear()
    expect run_command("q work").exit_code == 0
    expect Exec.calls.size == 2 and read_file("q/results/a/files/answer") is none
    expect read_file("q/displaced/1/a/output/files/answer") == "whole"
  })
}

test "a stamp that isn't this job's own doesn't make half an output whole" {
  // An earlier version stamped its output before it was synced, and a job may copy another's.
  stamp = each("id results/a\n", "id results/b\n[\"solve\"]\n")
  is_cut_off = each(true, false)
  on_machine(() => {
    Exec.register("solve", Script { steps: [:sleep(10s)] })
    add_job("a", "solve")
    _ = start_command("q work")
    wait(1s)
    write_file("q/running/a/output/.culprit-stamp", stamp)
    if is_cut_off { cut_power() }
    expect run_command("q work").exit_code == 0
    expect Exec.calls.size == if is_cut_off { 2 } else { 1 }
    expect not on_disk(() => io.exists("q/displaced"))
  })
}
