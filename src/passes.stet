// Tells the processes of a running job from everyone else.
//
// A pass is the job's name and a random id. The job has it in a variable, and the attempt's folder
// has it in a file. Only the worker locks that file, so unlike the attempt's lock, it can't be kept
// alive by a process that has outlived its worker. A second line in it asks the worker to make way.
import io
import uuid
import ./layout { pass_name }
import ./names { Name }

pub const variable = "CULPRIT_ATTEMPT"

// It's valid until it's dropped.
pub type Pass { pub readonly text: Text, lock: io.File }

pub fn issue(attempt_folder: io.Folder, name: Name) -> Pass {
  text = "{name}/{uuid.v4(Random.bytes(16))}"
  lock = attempt_folder.create_new(pass_name, none)
  lock.lock(0s)
  lock.add(text)
  Pass { text, lock }
}

pub fn job_of(pass: Str) -> Name? { Name.of(pass.cut('/').0) }

pub fn is_valid(attempt_folder: io.Folder, pass: Str) -> Bool {
  file = attempt_folder.open(pass_name) catch io.Error { reason: :missing, .. } { return false }
  if file.read_all().cut('\n').0 != pass.bytes { return false }
  file.lock(0s, shared: true) catch io.Error { reason: :busy, .. } { return true }
  false
}

pub fn ask_to_make_way(attempt_folder: io.Folder, pass: Str) {
  file = attempt_folder.open_to_write(pass_name, create: false, durable: false)
  file.write_at(pass.size, "\nmake way\n")
}

// A disk error is no reason to stop a job.
pub fn Pass.is_asked_to_make_way(self) -> Bool {
  (@lock.size() > @text.size) catch _ { false }
}
