// Runs a job's command. This is the only module that starts programs.
import exec
import io
import net
import system
import ./attempt { Hold }
import ./board { Experiment, Failure }
import ./processes

pub type Outcome =
  | succeeded
  | failed(Failure)
  | stopped
  | refused(system.FsError)  // The machine couldn't start a process, as when it's out of memory.

// How long a job has to clean up when its worker is told to stop, between SIGTERM and SIGKILL.
pub const grace = 10s

// Shell scripts use the low numbers for their own redirections.
const lock_descriptor = 100

// Canceling the task stops the job.
pub fn run(experiment: Experiment, hold: Hold) -> Outcome {
  // A job has succeeded exactly when its process exited with 0, without being told to stop.
  claim if succeeds {
    (result is :succeeded) == (exec.wait_for_end returned :exited(0) and exec.stop never called)
  }

  // If its worker dies from here on, the note shows that the job was running.
  claim before exec.start(_, _) { last Hold.write_note(hold, :running) returned _ }
  claim exec.start.calls.size <= 1

  // A job that's told to stop can't be blamed for how it ends.
  claim before exec.stop(_, _, _) { Hold.remove_note(hold) returned _ }

  attempt = hold.attempt

  // These are opened here, so that a fault of the queue's disk isn't taken for the job's.
  lock_copy = share(hold.lock)
  stdout = share(io.open_to_write("{attempt.output()}/stdout"))
  stderr = share(io.open_to_write("{attempt.output()}/stderr"))
  options = exec.Start {
    output: :conn(stdout.id()),
    error: :conn(stderr.id()),
    folder: system.any_path(experiment.folder),
    env: [exec.Variable { name: processes.output_variable, value: attempt.real_files() }],
    // Everything that the job starts dies with it or with this worker. The lock is held until then,
    // so a solo trial can't begin beside what's left of another job.
    group: :tree(0s),
    extra_fds: [lock_copy.id()],
    first_extra_fd: lock_descriptor,
  }

  hold.write_note(:running) catch e {
    as_cleanup(() => hold.remove_note())  // It may have been saved, and the job never ran.
    fail e
  }

  match exec.start(exec.any_program(experiment.program, experiment.arguments), options) {
    :started(child) => wait_for(child, hold)
    :not_runnable => :failed(:not_started("it isn't a program"))
    :failed(:not_folder) => :failed(:not_started("its working folder is missing"))
    :failed(reason) if is_commands_fault(reason) => :failed(:not_started("{reason}"))
    :failed(reason) => :refused(reason)
  }
}

fn is_commands_fault(reason: system.FsError) -> Bool {
  reason is :missing | :denied | :is_folder | :not_file | :link | :too_large | :invalid
}

fn share(file: io.File) -> net.Conn {
  match Exec.from_file(file.handle, 0) {
    :ok(conn) => conn
    :failed(reason) => fail file.error(reason)
  }
}

fn wait_for(child: exec.Child, hold: Hold) -> Outcome {
  match exec.wait_for_end(child) {
    :exited(0) => :succeeded
    :exited(code) => :failed(:exited(code))
    :killed(signal) => :failed(:killed(signal))
    :timed_out => {
      // The note goes first, since a shutdown may lose patience and kill this worker.
      as_cleanup(() => hold.remove_note())
      _ = exec.stop(child, :term, grace)
      :stopped
    }
    :gone => panic("the child is only waited for once")
  }
}
