// The state that all the workers share, and the rules for changing it. Nothing here uses a port.
import json { Json }
import ./names { Name }

// What to run, and the folder to run it in.
pub data Experiment { program: Text, arguments: List<Text>, folder: Text }

pub data Job { experiment: Experiment }

pub type Board {
  pub readonly jobs: Map<Name, Job> = Map(),  // These are in the order that they were added.
}

pub Board is Json { is_saved = true }

pub table Refusal | message: LogLine {
  name_taken      | "is already in the queue, with another command or folder"
}

pub fn Board.new() -> Board { Board {} }

// Adding the same job again changes nothing, so a script of adds can be rerun after a power cut.
pub fn Board.add(edit self, name: Name, experiment: Experiment) {
  if @jobs.get(name) is some(job) {
    if job.experiment != experiment { fail Refusal.name_taken }
    return
  }

  @jobs[name] = Job { experiment }
}
