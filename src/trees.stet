// Copies a job's output as it is, and syncs and removes such trees. No link is ever followed.
import file_details
import io
import system
import tasks
import unix { Metadata }

// A copy's top folder, and where in it each file with hard links first went, by device and inode.
type HardLinks { top: read io.Folder, first_paths: Map<(Int, Int), Text> = Map() }

// Copies these names, and all that's below them. The caller has to sync the copy.
pub fn copy_parts(from: io.Folder, to: io.Folder, parts: [Str]) {
  var links = HardLinks { top: to }
  for part in parts { copy_entry(from, to, part, part, edit links) }
}

// `name` is in both folders, and `path` leads to it from the top. Going by paths alone would be
// very slow in a deep tree.
fn copy_entry(from: io.Folder, to: io.Folder, name: Str, path: Str, edit links: HardLinks) {
  if tasks.is_canceled() { fail from.error(name, :canceled) }
  found = file_details.metadata_in(from, name) else fail from.error(name, :missing)
  if found.kind is :file and found.links > 1 {
    first = links.first_paths.get_or_insert((found.device, found.inode), path)
    if first != path {
      return file_details.make_hard_link_in(links.top, first, path)
    }
  }

  match found.kind {
    :file => copy_contents(from.open(name), to.create_new(name, none, mode: 0o600))
    :link => make_link(to, name, file_details.link_target_in(from, name))
    :folder => {
      to.make_folders(name, mode: 0o700, durable: false)
      original = from.subfolder(name)
      made = to.subfolder(name)
      for inner in original.list_names() {
        copy_entry(original, made, inner, "{path}/{inner}", edit links)
      }
    }
    else => fail from.error(name, :not_file)
  }

  // This comes last, since filling a folder changes its time, and it may be read-only.
  copy_metadata(found, to, name)
}

// Another command's sync may have to wait for all that's been written, so that's kept this small.
const max_unsynced_bytes = 32 << 20

// Zeros are left as holes, so that a sparse file doesn't fill the disk.
fn copy_contents(from: io.File, take to: io.File) {
  var at = 0, unsynced = 0
  from.read_with(chunk => {
    if chunk.any(byte => byte != 0) {
      to.write_at(at, chunk)
      unsynced += chunk.size
    }

    at += chunk.size
    if unsynced >= max_unsynced_bytes {
      to.sync()
      unsynced = 0
    }
  })

  to.resize(at)
  to.close()
}

fn make_link(folder: io.Folder, path: Str, target: [u8]) {
  folder.with_parent(path, (parent, name) => {
    made = FileControl.any_link_in(target, parent.handle, system.raw_name_bytes(name))
    if made is :failed(reason) { fail reason }
  })
}

const set_id_bits = 0o6000

fn copy_metadata(found: Metadata, to: io.Folder, path: Str) {
  var mode = found.mode
  file_details.set_metadata(to, path, user: found.user, group: found.group) catch e {
    if e.reason is not :denied | :invalid | :unsupported { fail e }
    mode &= ~set_id_bits  // Another user's program mustn't come to run as this one.
  }

  file_details.set_metadata(
    to,
    path,
    mode: if found.kind is :link { none } else { mode },
    modified: found.modified,
    accessed: found.accessed,
  )
}

pub fn sync(folder: Path) {
  // A job that ran in a container may have left files that only root can open.
  io.sync_tree(folder) catch io.Error { reason: :denied, .. } { sync_whole_disk(folder) }
}

fn sync_whole_disk(path: Path) {
  folder = io.open(path)
  match FileControl.sync_filesystem(folder.handle) {
    :done => {}
    :failed(reason) => fail folder.error(reason)
    :canceled => fail folder.error(:canceled)
    :timed_out | :malformed => fail folder.error(:other)
  }
}

// Removes what `copy_parts` made, even if it has read-only folders.
pub fn remove_parts(folder: io.Folder, parts: [Str]) {
  for part in parts {
    folder.remove_tree(part) catch io.Error { reason: :denied, .. } {
      make_writable(folder, part)
      folder.remove_tree(part)
    }
  }
}

fn make_writable(parent: io.Folder, name: Str) {
  if parent.stat(name)?.kind != :folder { return }
  file_details.set_metadata(parent, name, mode: 0o700)
  folder = parent.subfolder(name)
  for inner in folder.list_names() { make_writable(folder, inner) }
}
