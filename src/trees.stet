// Copies a job's output as it is, and removes such copies. No link is ever followed.
import file_details
import io
import system
import tasks
import unix { Metadata }

// Copies these names, and all that's below them. Nothing is synced.
pub fn copy_parts(from: io.Folder, to: io.Folder, parts: [Str]) {
  var first_names = Map<(Int, Int), Text>()
  for part in parts { copy_entry(from, to, part, edit first_names) }
}

// `first_names` has a path for each file with hard links that's been copied, by device and inode.
fn copy_entry(from: io.Folder, to: io.Folder, path: Str, edit first_names: Map<(Int, Int), Text>) {
  if tasks.is_canceled() { fail from.error(path, :canceled) }
  found = file_details.metadata_in(from, path) else fail from.error(path, :missing)
  if found.kind is :file and found.links > 1 {
    first = first_names.get_or_insert((found.device, found.inode), path)
    if first != path { return file_details.make_hard_link_in(to, first, path) }
  }

  match found.kind {
    :file => copy_contents(from.open(path), to.create_new(path, none, mode: 0o600))
    :link => make_link(to, path, file_details.link_target_in(from, path))
    :folder => {
      to.make_folders(path, mode: 0o700, durable: false)
      for name in from.list_names(path) { copy_entry(from, to, "{path}/{name}", edit first_names) }
    }
    else => fail from.error(path, :not_file)
  }

  // This comes last, since filling a folder changes its time, and it may be read-only.
  copy_metadata(found, to, path)
}

// Zeros are left as holes, so that a sparse file doesn't fill the disk.
fn copy_contents(from: io.File, take to: io.File) {
  var at = 0
  from.read_with(chunk => {
    if chunk.any(byte => byte != 0) { to.write_at(at, chunk) }
    at += chunk.size
  })

  to.resize(at)
  to.close()
}

fn make_link(folder: io.Folder, path: Str, target: [u8]) {
  folder.with_parent(path, (parent, name) => {
    made = FileControl.any_link_in(target, parent.handle, system.raw_name_bytes(name))
    if made is :failed(reason) { fail reason }
  })
}

const set_id_bits = 0o6000

fn copy_metadata(found: Metadata, to: io.Folder, path: Str) {
  var mode = found.mode
  file_details.set_metadata(to, path, user: found.user, group: found.group) catch e {
    if e.reason is not :denied | :invalid | :unsupported { fail e }
    mode &= ~set_id_bits  // Another user's program mustn't come to run as this one.
  }

  file_details.set_metadata(
    to,
    path,
    mode: if found.kind is :link { none } else { mode },
    modified: found.modified,
    accessed: found.accessed,
  )
}

// Removes what `copy_parts` made, even if it has read-only folders.
pub fn remove_parts(folder: io.Folder, parts: [Str]) {
  for part in parts {
    folder.remove_tree(part) catch io.Error { reason: :denied, .. } {
      make_writable(folder, part)
      folder.remove_tree(part)
    }
  }
}

fn make_writable(folder: io.Folder, path: Str) {
  if folder.stat(path)?.kind != :folder { return }
  file_details.set_metadata(folder, path, mode: 0o700)
  for name in folder.list_names(path) { make_writable(folder, "{path}/{name}") }
}
