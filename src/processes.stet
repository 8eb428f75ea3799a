// Finds a queue's jobs among the machine's processes, by the variable that each one inherits.
//
// This backs up an attempt's lock, which can be deleted, and which a job's children may not have.
import io
import system
import ./names { Name }

pub const output_variable = "CULPRIT_OUT"

// The jobs that have a process whose output is in `running`, which has to be a real path.
pub fn jobs_in(running: Str) -> List<Name> {
  start = "{output_variable}={running}/"
  io.list_names("/proc")
    .filter(entry => entry.to_u64() is not none)
    .flat_map(id => environment(id).split('\0').filter_map(variable => job_named(variable, start)))
}

fn job_named(variable: Str, start: Str) -> Name? {
  Name.of((try variable.strip_prefix(start)).cut('/').0)
}

// A process that has just ended, or that's the kernel's or another user's, can't be read. Kernels
// differ in the error that they give, and no such process should stop the queue.
fn environment(id: Str) -> Text {
  found = io.read("/proc/{id}/environ") catch e {
    if e.reason is :canceled { fail e }
    return ""
  }

  system.decode_file_name(found)
}
