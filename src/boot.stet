// Tells one boot of this machine from another.
import io

// The kernel draws this at random as it starts. Times wouldn't do, since a clock can be wrong after
// a power cut.
const id_file: Path = "/proc/sys/kernel/random/boot_id"

pub fn current() -> Text {
  id = io.read_text(id_file)

  // Every boot would look the same, and each power cut would be blamed on a job.
  if id.is_blank() { fail io.error(id_file, :invalid) }
  id.trim()
}
