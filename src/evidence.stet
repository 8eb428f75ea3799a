// Works out how a claim ended, from what was left behind once its lock was free.
import json { Json }
import ./board { Ending, Failure }

// What a worker writes down about its job. There's no note before the job starts or once it has
// succeeded, so a worker that dies then doesn't cast blame on it.
pub type Note = running | failed(Failure)

pub Note is Json { is_saved = true }

pub data Evidence { has_results: Bool, note: Note? }

pub fn Evidence.ending(self) -> Ending {
  // Saved results count, whatever happened to the worker afterward.
  claim (result is :finished) == @has_results

  if @has_results { return :finished }
  match @note {
    some(:failed(failure)) => :failed(failure)
    some(:running) => :failed(:worker_died)
    none => :given_back
  }
}
