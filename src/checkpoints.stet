// A job's checkpoint, in a queue's folder.
//
// It's a copy of the job's output, and a stamp with its number. The next one is made as a draft,
// and the two change places in one step, so checkpoints/NAME is always whole.
import io
import ./displaced
import ./layout { Area, draft_folder, draft_name, files_name, output_name, output_parts }
import ./names { Name }
import ./stamps { Place, Stamp, kind_at, read_stamp, stamp_name }
import ./trees

// A checkpoint's stamp has this name while the rest is being deleted.
const dropped_name = ".culprit-dropped"

// Where a job's checkpoint goes, and what shows that one is its own.
pub data Slot { top: Path, name: Name, queue_id: Text, command: List<Text>, accepts_lost_id: Bool }

// This is 0 if the job has no checkpoint.
pub fn Slot.number(self) -> Size { @number_in(stamp_name) else 0 }

fn Slot.is_half_deleted(self) -> Bool { @number_in(dropped_name) is not none }

fn Slot.number_in(self, stamp_file: Str) -> Size? {
  // A checkpoint counts only for the name, program and arguments that made it.
  claim if succeeds and result is some(number) {
    last read_stamp(@folder(), stamp_file) returned some(found)
      and found.place == :checkpoint(@name, number)
      and found.command == @command
      and (found.queue_id == @queue_id or @accepts_lost_id)
  }

  if not has_area(@top) { return none }
  found = try read_stamp(@folder(), stamp_file)
  if found.command != @command { return none }
  if found.queue_id != @queue_id and not @accepts_lost_id { return none }
  :checkpoint(name, some(number)) = found.place else return none
  if name == @name { Size.of(number) } else { none }
}

// Copies the attempt's output as the next checkpoint, which isn't yet synced or in place.
pub fn Slot.make_draft(self, attempt_folder: io.Folder) {
  clear_draft(@top, @name, attempt_folder)
  attempt_folder.make_folders(draft_name)
  draft = attempt_folder.subfolder(draft_name)
  trees.copy_parts(attempt_folder.subfolder(output_name), draft, output_parts)
  place = Place.checkpoint(@name, @number() + 1)
  stamp = Stamp { queue_id: @queue_id, place, command: @command }
  draft.create_new(stamp_name, none).add(stamp.encode())
}

pub fn Slot.put_draft_in_place(self) {
  // What's swapped out will be deleted, so it has to be the job's own.
  claim before io.swap(_, _) { last Slot.number_in(self, _) returned some(_) }

  // Either way, the new name is on the disk.
  claim if succeeds {
    io.swap(draft_folder(@top, @name), @folder(), true) returned true
      or io.rename_new(draft_folder(@top, @name), @folder(), true) returned _
  }

  io.make_folders(Area.checkpoints.folder(@top))
  if not has_area(@top) { fail io.error(Area.checkpoints.folder(@top), :link) }
  draft = draft_folder(@top, @name)
  if @number() > 0 or @is_half_deleted() {
    if not io.swap(draft, @folder()) { fail io.error(@folder(), :unsupported) }
  } else {
    _ = displaced.move_quietly(@top, @folder(), @name)
    io.rename_new(draft, @folder())
  }
}

// Fills a new attempt's output from the checkpoint with this number.
pub fn Slot.restore(self, number: Size, output: io.Folder) {
  // The checkpoint stays, whatever happens.
  claim before trees.remove_parts(folder, _) { identical(folder, output) }

  output.remove(files_name, durable: false)  // The job may have made this a link.
  trees.copy_parts(io.Folder.open_to_read(@folder()), output, output_parts) catch e {
    // Nothing else can be saved while it fills the disk.
    trees.remove_parts(output, output_parts) catch _ {}
    fail e
  }

  // If it was dropped meanwhile, some of its files may have been missed.
  if @number() != number { fail io.error(@folder(), :changed) }
}

// The stamp is renamed first, so that what a crash leaves doesn't count, but is known as the job's.
pub fn Slot.discard(self) {
  claim before trees.remove_parts(_, _) {
    last Slot.number_in(self, _) returned some(_)
      and (io.rename_new(_, _, true) returned _ or io.sync(@folder()) returned _)
  }

  if @number() > 0 {
    io.rename_new("{@folder()}/{stamp_name}", "{@folder()}/{dropped_name}")
  } else if @is_half_deleted() {
    io.sync(@folder())
  } else {
    return
  }

  trees.remove_parts(io.Folder.open_to_edit(@folder()), output_parts + [dropped_name])
  _ = io.remove_folder_if_empty(@folder())
}

pub fn clear_draft(top: Path, name: Name, attempt_folder: io.Folder) {
  // This may be the last checkpoint, and a power cut mustn't put it back half deleted.
  claim before trees.remove_parts(_, _) {
    io.sync(Area.checkpoints.folder(top)) returned _ or has_area(top) returned false
  }

  found = attempt_folder.stat(draft_name) else return
  if found.kind is :folder {
    if has_area(top) { io.sync(Area.checkpoints.folder(top)) }
    trees.remove_parts(
      attempt_folder.subfolder(draft_name),
      output_parts + [stamp_name, dropped_name],
    )
    if attempt_folder.remove_folder_if_empty(draft_name) { return }
  }

  // The owner put something in that checkpoint.
  _ = displaced.move_quietly(top, draft_folder(top, name), name)
}

// These may or may not be checkpoints.
pub fn list_names(top: Path) -> List<Name> {
  if not has_area(top) { return [] }
  listed = io.list_names(Area.checkpoints.folder(top)) catch io.Error { reason: :denied, .. } { [] }
  listed.filter_map(name => Name.of(name))
}

// The owner may have a file or a link by that name.
fn has_area(top: Path) -> Bool { kind_at(Area.checkpoints.folder(top)) == :folder }

fn Slot.folder(self) -> Path { Area.checkpoints.entry(@top, @name) }
