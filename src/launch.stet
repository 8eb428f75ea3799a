// Runs a job's command. This is the only module that starts programs.
import exec
import io
import net
import system
import tasks
import unix
import ./board { Experiment, Failure }
import ./hold { Hold }
import ./job_log
import ./layout { real_files_folder, stderr_in, stdout_in }
import ./limits { Limit }
import ./passes { Pass }
import ./processes

pub type Outcome =
  | succeeded
  | failed(Failure)
  | stopped
  | overran
  | refused(system.FsError)  // The machine couldn't start a process, as when it's out of memory.

// How long a job has to clean up when it's stopped, between SIGTERM and SIGKILL.
pub const grace = 10s

// How long the processes that a job's command leaves running have to end by themselves.
const time_for_leftovers = 60s

// Shell scripts use the low numbers for their own redirections.
const lock_descriptor = 100

// A job that's asked to make way has to be stopped within a second.
const request_interval = 250ms

// Canceling the task stops the job. So does its time limit, and a request to make way, unless this
// is a solo trial.
pub fn run(experiment: Experiment, hold: Hold, checkpoint: Size, is_solo: Bool) -> Outcome {
  // A job has succeeded exactly when its process exited with 0, without being told to stop.
  claim if succeeds {
    (result is :succeeded) == (exec.wait_for_end returned :exited(0) and exec.stop never called)
  }

  // It has failed exactly as its process did, and never because it was told to stop.
  claim if succeeds { (result is :stopped | :overran) == (exec.stop called) }
  claim if succeeds and result is not :stopped | :overran {
    after exec.wait_for_end(_) returned end {
      match end {
        :exited(code) => code == 0 or result == :failed(:exited(code))
        :killed(signal) => result == :failed(:killed(signal))
        :timed_out | :gone => false
      }
    }
  }

  // If its worker dies from here on, the note shows that the job was running.
  claim before exec.start(_, _) { last Hold.write_note(hold, :running) returned _ }
  claim exec.start.calls.size <= 1

  // What its command leaves running has a minute to end, and is then killed with no more grace.
  claim before exec.start(_, options) {
    options.group == :tree(60s) and options.ends_group is :at_once
  }

  // A job that's told to stop can't be blamed for how it ends, unless it has had all of its limit.
  claim before exec.stop(_, _, _) {
    Hold.remove_note(hold) returned _ or has_had_all_of(experiment.limit)
  }

  claim if succeeds and result is :overran { has_had_all_of(experiment.limit) }

  // The limit changes nothing for a job that's being stopped for another reason.
  claim if Hold.remove_note called { Hold.write_overrun never called }
  claim if succeeds and result is :overran { Hold.remove_note never called }

  // A solo trial never makes way.
  claim if is_solo { Pass.is_asked_to_make_way never called }

  attempt = hold.attempt

  // These are opened here, so that a fault of the queue's disk isn't taken for the job's.
  lock_copy = share(hold.lock)
  stdout = share(io.open_to_write(stdout_in(attempt.output())))
  stderr = share(io.open_to_write(stderr_in(attempt.output())))
  pass = hold.issue_pass()
  files = real_files_folder(attempt.top, attempt.name)
  options = exec.Start {
    output: :conn(stdout.id()),
    error: :conn(stderr.id()),
    folder: system.any_path(experiment.folder),
    env: [
      exec.Variable { name: processes.output_variable, value: files },
      exec.Variable { name: "CULPRIT_QUEUE", value: io.real_path(attempt.top) },
      exec.Variable { name: "CULPRIT_CHECKPOINT", value: "{checkpoint}" },
      exec.Variable { name: passes.variable, value: pass.text },
    ],
    // The program is looked for in this PATH too.
    settings: if experiment.search_path is some(path) { [exec.any_env("PATH", path)] } else { [] },
    // The job lasts as long as anything that it starts, and all of that dies with this worker. The
    // lock is held until then, so a solo trial can't begin beside what's left of another job.
    group: :tree(time_for_leftovers),
    extra_fds: [lock_copy.id()],
    first_extra_fd: lock_descriptor,
  }

  hold.write_note(:running) catch e {
    as_cleanup(() => hold.remove_note())  // It may have been saved, and the job never ran.
    fail e
  }

  FileInfo.forget_causes()
  match exec.start(exec.any_program(experiment.program, experiment.arguments), options) {
    :started(child) => see_through(child, hold, pass, is_solo, experiment.limit)
    :not_runnable => :failed(:not_started("it isn't a program"))
    :failed(reason) => match commands_fault(reason, FileInfo.take_cause(reason)) {
      some(why) => :failed(:not_started(why))
      none => :refused(reason)
    }
  }
}

// The limit is counted from when the job's command has started.
pub spec fn has_had_all_of(limit: Limit?) -> Bool {
  limit is some(time)
    and exec.start returned :started(_)
    and after exec.start(_, _) returned _ { wait_for_limit(time.duration()) returned true }
}

// Says what's wrong with a command that didn't start, unless the machine is to blame. A job that's
// refused keeps its place and holds up the rest, so only a shortage or a disk error is excused.
fn commands_fault(reason: system.FsError, cause: unix.SystemError?) -> Text? {
  // With no cause, the start was refused before the kernel was asked to run the command.
  error = cause else {
    is_commands = reason is :missing | :denied | :is_folder | :not_file | :link | :too_large
    return if is_commands { "{reason}" } else { none }
  }

  if error.name() is some("EAGAIN" | "ENOMEM" | "EMFILE" | "ENFILE" | "ENOSPC" | "EINTR") {
    return none
  }

  match reason {
    :not_folder if error.at_working_folder => "its working folder is missing"
    _ if error.at_working_folder => "its working folder can't be entered: {error}"
    _ if error.name() == "EIO" => none
    :other | :busy => "{error}"
    else => "{reason}"
  }
}

// The job goes on from the end of what was restored.
fn share(file: io.File) -> net.Conn {
  match Exec.from_file(file.handle, file.size()) {
    :ok(conn) => conn
    :failed(reason) => fail file.error(reason)
  }
}

fn see_through(child: exec.Child, hold: Hold, pass: Pass, is_solo: Bool, limit: Limit?) -> Outcome {
  match wait_for_event(child, hold.attempt.name, pass, is_solo, limit) {
    :exited(0) => :succeeded
    :exited(code) => :failed(:exited(code))
    :killed(signal) => :failed(:killed(signal))
    :limit_reached => {
      tasks.uncanceled(forever, () => stop_for_limit(child, hold))
      :overran
    }
    :asked_to_make_way => {
      job_log.write(hold.attempt.name, "making way for a solo trial")
      stop_without_blame(child, hold)
      :stopped
    }
    :worker_stopped => {
      stop_without_blame(child, hold)
      :stopped
    }
  }
}

// What ends the wait for a job. After any but the first two, the job is still running.
type Event = exited(Int) | killed(Int) | limit_reached | asked_to_make_way | worker_stopped

// The first of the three waits to return cancels the others, and a stop cancels them all. Several
// things may have happened by then. The job's own end comes first, and a stop outranks the limit.
fn wait_for_event(child: exec.Child, name: Str, pass: Pass, is_solo: Bool, limit: Limit?) -> Event {
  (end, is_asked, is_overdue) = tasks.race(
    () => wait_for_processes(child, name),
    () => if is_solo { wait_until_canceled() } else { wait_for_request(pass) },
    () => if limit is some(time) { wait_for_limit(time.duration()) } else { wait_until_canceled() },
  )

  match end {
    some(:exited(code)) => :exited(code)
    some(:killed(signal)) => :killed(signal)
    some(:gone) => panic("the child is only waited for once")
    _ if is_overdue and not tasks.is_canceled() => :limit_reached
    _ if is_asked => :asked_to_make_way
    else => :worker_stopped
  }
}

// Returns how the command ended, once all that it left running has gone too. It's none if the
// wait is canceled first.
fn wait_for_processes(child: exec.Child, name: Str) -> exec.StopResult? {
  has_killed_leftovers = try exec.wait_and_kill_leftovers(child)
  if has_killed_leftovers { job_log.write(name, "killed what it left running") }
  tasks.uncanceled(forever, () => exec.wait_for_end(child))
}

// This and the next two waits return false if they're canceled.
fn wait_for_request(pass: Pass) -> Bool {
  while tasks.sleep(request_interval) is :woke {
    if pass.is_asked_to_make_way() { return true }
  }

  false
}

// This can't be the worker's `is_stopped_within`. The claims tell the two waits apart by name, and
// would take a canceled wait for the limit to be a shutdown.
fn wait_for_limit(limit: Duration) -> Bool { tasks.sleep(limit) is :woke }

// This stands in for a wait that a job doesn't have, since returning would end the race. It loops
// because a sleep of `forever` does end, after 31 years.
fn wait_until_canceled() -> Bool {
  while tasks.sleep(forever) is :woke {}
  false
}

// The note goes first, since a shutdown may lose patience and kill this worker.
fn stop_without_blame(child: exec.Child, hold: Hold) {
  as_cleanup(() => hold.remove_note())
  _ = exec.stop(child, :term, grace)
}

// The overrun is written down at once, so that it outlasts the worker, and nothing starts beside
// the job meanwhile. A slow or full disk mustn't hold up the stop, and the worker writes it again.
fn stop_for_limit(child: exec.Child, hold: Hold) {
  _ = tasks.all(() => hold.write_overrun() catch _ {}, () => exec.stop(child, :term, grace))
}
