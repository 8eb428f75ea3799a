// The lines that a command logs about a job, as things happen to it.
import system
import ./board { Ending }

pub fn write(name: Str, event: Str) { Log.line(system.unquoted_line("{name}: {event}")) }

pub fn write_start(name: Str, is_solo: Bool, checkpoint: Size) {
  start = if is_solo { "starting its solo trial" } else { "starting" }
  write(name, if checkpoint == 0 { start } else { "{start} from checkpoint {checkpoint}" })
}

pub fn write_ending(name: Str, ending: Ending) {
  write(name, match ending {
    :finished => "finished"
    :failed(failure) => failure.describe()
    :rebooted => "cut off by a reboot, which doesn't count against it"
    :given_back => "given back, which doesn't count against it"
  })
}
