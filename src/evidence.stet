// Works out how a claim ended, from what was left behind once its lock was free.
import json { Json }
import ./board { Claim, Ending, Failure }

// What a worker writes down about its job. There's no note before the job starts or once it has
// succeeded, so a worker that dies then doesn't cast blame on it.
pub type Note =
  | running
  | failing  // The job has died, but a shutdown may yet turn out to be the cause.
  | killed   // It has died by SIGKILL, which a reboot excuses and its worker's stop doesn't.
  | failed(Failure)

pub Note is Json { is_saved = true }

// This is how the kernel ends a process when memory runs out.
pub const sigkill: Failure = :killed(9)

pub data Evidence { has_results: Bool, note: Note? }

pub fn Evidence.ending(self, held: Claim, boot: Str) -> Ending {
  // Saved results count, whatever happened to the worker afterward.
  claim (result is :finished) == @has_results

  // After a reboot, a job is only blamed for a failure that its worker lived to write down.
  claim if result is :failed(failure) and held.boot != boot { @note == :failed(failure) }

  // Such a failure counts, whatever has happened to the machine since.
  claim if @note is some(:failed(failure)) and not @has_results { result == :failed(failure) }

  // Without one, a job is blamed if its worker died while it ran.
  claim if held.boot == boot and @note is some(:running | :failing) and not @has_results {
    result is :failed(:worker_died)
  }

  // Short of a reboot, a death by SIGKILL counts whatever became of the worker.
  claim if held.boot == boot and @note is some(:killed) and not @has_results {
    result == :failed(:killed(9))
  }

  // A job that hadn't started or had succeeded is never blamed, and only a new boot is a reboot.
  claim if @note is none { result is not :failed(_) }
  claim (result is :rebooted)
    == (held.boot != boot and @note is not some(:failed(_)) and not @has_results)

  if @has_results { return :finished }
  match @note {
    some(:failed(failure)) => :failed(failure)
    _ if held.boot != boot => :rebooted
    some(:killed) => :failed(sigkill)
    some(:running | :failing) => :failed(:worker_died)
    none => :given_back
  }
}
