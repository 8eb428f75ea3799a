// Keeps the lines that standard error won't take yet, so that a stalled log holds nothing up.
import exec { Exec }
import io
import net { Net }
import system
import tasks

// How often a stalled log is tried again.
const retry_interval = 100ms

const has_stalled = tasks.Notify.new()

pub port Backlog {
  // Writes what the log will take now, and says whether that was all.
  write_some() -> Bool
  is_empty() readonly -> Bool
  clear()
}

// Each line is a write of its own, so that workers who share a pipe don't mix theirs.
pub shared type Lines { stream: net.ConnId?, unwritten: Deque<List<u8>> = Deque() }

pub fn Lines.new() -> Lines {
  Lines { stream: if Exec.standard_stream(:error) is :ok(stream) { stream } else { none } }
}

pub Lines is Log {
  fn line(edit self, s: LogLine) { @add(s) }
  fn record(edit self, r: system.LogRecord) { @add(r.text()) }
  fn is_enabled(self, _level: system.LogLevel) -> Bool { true }
}

pub Lines is Backlog {
  fn write_some(edit self) -> Bool { @flush() }
  fn is_empty(self) -> Bool { @unwritten.is_empty() }
  fn clear(edit self) { @unwritten.clear() }
}

fn Lines.add(edit self, line: LogLine) {
  if @stream is none { return io.print_error(line) }  // A simulated machine has no such stream.
  @unwritten.push_back(concat([Str(line), "\n"]))
  if not @flush() { has_stalled.wake_all() }
}

fn Lines.flush(edit self) -> Bool {
  stream = @stream else return true
  while @unwritten.pop_front() is some(line) {
    // A log that's closed, or whose disk is full, loses the line.
    if Net.write_some(stream, line) is :sent(size) and size < line.size {
      @unwritten.push_front(copy line[size..])
      return false
    }
  }

  true
}

// Writes late lines while the command runs, and then waits until the last has been written.
pub fn write_during(command: fn() -> u8) -> u8 {
  exit_code = tasks.cancel_when(command, () => {
    while has_stalled.wait_until(forever, () => not Backlog.is_empty()) and write_all() {}
  })

  _ = write_all()
  exit_code
}

pub fn give_up_after(time: Duration) {
  if not tasks.limit_waits(time, write_all) { Backlog.clear() }
}

// Returns false if it's cut short.
fn write_all() -> Bool {
  while not Backlog.write_some() {
    if tasks.sleep(retry_interval) is not :woke { return false }
  }

  true
}
