// The command line, and the exit codes.
import cli
import io
import sockets
import system
import ./attempt { Attempt }
import ./backlog { Backlog }
import ./board { Board, Experiment, Refusal }
import ./checkpoints { Slot }
import ./clearing
import ./failed_output
import ./hold { Hold }
import ./launch
import ./limits { Limit }
import ./names { Name }
import ./passes
import ./report
import ./results
import ./saving { NotRunning }
import ./store { OpenError, Store, look }
import ./worker

// Runs a queue of experiments through power cuts and crashes, and finds the jobs that are to blame.
data Culprit {
  queue: cli.File,  // the queue's folder
  action: Action,
}

type Action =
  | add(name: Name, command: cli.Rest, Add)  // add a job, which will run in the current folder
  | work  // run jobs, one at a time, until none is left
  | report  // say what has become of each job
  | retry(name: Name, Retry)  // put a job that was set aside back in the queue
  | remove(name: Name)  // take out a job that hasn't finished
  | forget  // let the combinations that are kept apart run together again
  | checkpoint  // from inside a job, save its output so far, for its next attempt to carry on from

data Add {
  limit: Limit?,  // stop each attempt after this long, as in 90s, 15m or 36h
}

data Retry {
  resume: Bool,   // keep the job's checkpoint, and carry on from it
  limit: Limit?,  // replace the job's time limit
}

Add is cli.Cli { limit as "--limit TIME" }
Retry is cli.Cli { limit as "--limit TIME" }
Culprit is cli.Cli { queue as "QUEUE", action as "COMMAND" }

// Each of these steps is only taken by the function whose claims say when it may be.
claim never uses Board.claim_next except [worker.take_turn]
claim never uses Board.record_start except [worker.take_turn]
claim never uses launch.run except [worker.run]
claim never uses results.publish except [worker.run]
claim never uses results.publish_kept_output except [worker.take_turn]

claim never uses Attempt.move_output except [
  results.publish,
  results.publish_kept_output,
  failed_output.keep,
]

claim never uses clearing.discard_kept_output except [Store.change]
claim never uses Hold.write_note except [worker.run]
claim never uses Store.examine_claims except [Store.load_and_examine]
claim never uses Board.settle except [Store.examine_claims, look]
claim never uses Board.new except [Store.create]

// What has been learned is only undone by the command that asks for that.
claim never uses Board.forget_combinations except [forget]

// Nothing is renamed over something else, and only an attempt's own output is removed as a tree.
claim never uses io.rename
claim never uses io.remove_tree except [clearing.discard, failed_output.keep]

// A checkpoint is only replaced or deleted by the functions whose claims say when it may be.
claim never uses io.swap except [Slot.put_draft_in_place]
claim never uses Slot.put_draft_in_place except [saving.replace_checkpoint]
claim never uses Slot.discard except [retry, remove, Store.examine, worker.run]
claim never uses io.Folder.remove_tree except [Slot.discard, Slot.restore, checkpoints.clear_draft]

// A write to standard error may wait for good, so only a wrong command line is told that way.
claim never uses Log except [run_with_backlog, cli.report]
claim never uses Stderr except [backlog.Lines.add]

fn add(top: Path, name: Name, command: [Text], limit: Limit?) -> u8 {
  words = if command.first() == "--" { command[1..] } else { command }
  program = words.first()
    else return cli.report(cli.invalid("culprit", "add needs a command after the job's name"))

  experiment = Experiment {
    program,
    arguments: words[1..],
    folder: io.real_path("."),
    search_path: Env.get("PATH").map(path => "{path}"),
    limit,
  }

  change_job(Store.create(top), name, (edit board) => board.add(name, experiment))
}

fn change_job(
  store: Store,
  name: Name,
  make_change: fn(edit Board) fails Refusal | io.Error,
) -> u8 {
  store.change(make_change) catch Refusal(refusal) {
    return io.report(1, "culprit: {name} {refusal.message}")
  }

  0
}

// The checkpoint goes before the board is saved. Afterward the command couldn't be repeated, so a
// crash would leave a changed program to carry on from the old one's checkpoint.
fn retry(store: Store, name: Name, resume: Bool, limit: Limit?) -> u8 {
  // Like any command, this may also find that another job has finished.
  claim before Slot.discard(slot) {
    (not resume and slot.name == name and Board.retry(_, name) returned _)
      or any results.sync(finished) returned _ { finished.name == slot.name }
  }

  change_job(store, name, (edit board) => {
    board.retry(name, limit)
    if not resume {
      store.attempt(name).slot(board.jobs[name].experiment).discard()
    }
  })
}

// The checkpoint goes first here too.
fn remove(store: Store, name: Name) -> u8 {
  claim before Slot.discard(slot) {
    (slot.name == name
        and Board.remove(_, name) returned _
        and last Store.unclaimed_jobs(_, _) returned found
        and not found.has(name))
      or any results.sync(finished) returned _ { finished.name == slot.name }
  }

  change_job(store, name, (edit board) => {
    job = board.jobs.get(name) else fail Refusal.unknown
    board.remove(name)

    if store.unclaimed_jobs(board).has(name) { fail Refusal.running }
    store.attempt(name).slot(job.experiment).discard()
  })
}

fn forget(top: Path) -> u8 {
  Store.open(top).change((edit board) => board.forget_combinations())
  0
}

fn checkpoint(top: Path) -> u8 {
  pass = Env.get(passes.variable) else fail NotRunning {}
  saving.save_checkpoint(top, pass)
  0
}

fn work(top: Path) -> u8 {
  store = Store.open(top)
  (_, received) = sockets.until_signal([:int, :term, :hup], launch.grace * 2, () => {
    // Canceling the task makes its file calls fail, which isn't worth reporting.
    worker.work(store) catch io.Error { reason: :canceled, .. } {}
  })

  if received is some(signal) {
    Signals.exit_with_signal(signal)
    backlog.give_up_after(2s)  // A stalled log mustn't hold up a shutdown.
  }

  0
}

fn print_report(top: Path) -> u8 {
  survey = (Store.open(top).survey()) catch io.Error(trouble) {
    // The queue may still be readable. If it isn't, the first trouble is the one to mend.
    print(report.describe(look(top) catch _ { fail trouble }))
    fail trouble
  }

  print(report.describe(survey))
  0
}

// A name that isn't UTF-8 is held with escapes in place of some of its bytes.
fn print(text: Str) { io.write_stdout(system.raw_name_bytes(text)) }

fn main() -> u8 {
  culprit = cli.read<Culprit>("culprit") catch e { return cli.report(e) }
  run_with_backlog(culprit)
}

// Log isn't in this list, so every line goes by way of the backlog, even a library's.
fn run_with_backlog(culprit: Culprit) -> u8
    uses files, programs, settings, tasks, Clock, Console, FileControl.any_link_in, Log.implement,
      Random, Signals.catch, Signals.exit_with_signal, Signals.received, Signals.release, Stderr,
      Stdout, Timer {
  with Log, Backlog = backlog.Lines.new() { backlog.write_during(() => carry_out(culprit)) }
}

fn carry_out(culprit: Culprit) -> u8 {
  top = culprit.queue.path()
  match culprit.action {
    :add(name, command, options) => add(top, name, command.texts(), options.limit)
    :work => work(top)
    :report => print_report(top)
    :retry(name, options) => retry(Store.open(top), name, options.resume, options.limit)
    :remove(name) => remove(Store.open(top), name)
    :forget => forget(top)
    :checkpoint => checkpoint(top)
  } catch e {
    match e {
      OpenError(:no_queue) => io.report(1, "culprit: there's no queue in {culprit.queue}")
      OpenError(:occupied) => {
        io.report(1, "culprit: {culprit.queue} isn't empty, and isn't a queue")
      }
      OpenError(:replaced) => {
        io.report(1, "culprit: {culprit.queue} has been deleted or replaced, or has lost its id")
      }
      OpenError(:damaged(why)) => {
        io.report(1, "culprit: board.json can't be read: {system.unquoted_line(why)}")
      }
      NotRunning(_) => {
        io.report(1, "culprit: only a running job of this queue can save a checkpoint")
      }
      io.Error(failure) => io.report(1, "culprit: {failure}")
    }
  }
}
