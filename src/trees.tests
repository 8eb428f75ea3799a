import codec
import system { FakeDisk, FileTime }

with Fs, Disk, FileInfo, FileControl = FakeDisk.new()

type Letter = a | b | c
type Mode = Int where 0 <= it <= 0o7777
type Shape = file(List<u8>) | folder | link(Letter) | link_out | hard_link
data Entry { parents: List<Letter>, name: Letter, shape: Shape, mode: Mode, modified: u32 }

// An entry whose place is taken, or is below a file, is left out.
fn plant(top: io.Folder, entries: [Entry]) {
  top.make_folders("files")
  top.save("files/first", "1")
  var planted = List<(Text, Entry)>()
  for entry in entries {
    parent = (["files"] + entry.parents.first_items(2).map(letter => "{letter}")).join("/")
    path = "{parent}/{entry.name}"
    top.make_folders(parent) catch _ { continue }
    if top.stat(path) is not none { continue }
    match entry.shape {
      :file(contents) => top.save(path, contents)
      :folder => top.make_folders(path)
      :link(target) => make_link(top, path, "./{target}")
      :link_out => make_link(top, path, "/here")
      :hard_link => file_details.make_hard_link_in(top, "files/first", path)
    }

    planted.push((path, entry))
  }

  // Folders come last, since std won't change a hard link's mode in one that's like /tmp.
  for (path, entry) in planted.sorted_by(item => item.1.shape is :folder) {
    readable = entry.mode | 0o500
    mode: Int? = if entry.shape is :link(_) | :link_out { none } else { readable }
    file_details.set_metadata(
      top,
      path,
      mode: mode,
      modified: FileTime.from_seconds(entry.modified, 7),
    )
  }
}

fn describe(top: io.Folder) -> List<Text> {
  top.walk(enter: _ => true).map(entry => {
    found = file_details.metadata_in(top, entry.name) else panic("it was just listed")
    contents = match found.kind {
      :file => top.read(entry.name)
      :link => file_details.link_target_in(top, entry.name)
      else => []
    }

    "{entry.name} {found.kind} {found.mode} {found.modified} {found.links} {codec.hex(contents)}"
  })
}

test "any tree is copied as it is, and its copy is removed without harming it" (entries: [Entry]) {
  from = io.Folder.open_or_create("from")
  to = io.Folder.open_or_create("to")
  plant(from, entries)
  before = describe(from)
  copy_parts(from, to, ["files"])
  expect describe(to) == before
  remove_parts(to, ["files"])
  expect to.list_names().is_empty() and describe(from) == before
}

test "hard links are copied and removed in folders that anyone may write in" {
  from = io.Folder.open_or_create("from")
  to = io.Folder.open_or_create("to")
  for folder in ["files/a", "files/b"] { from.make_folders(folder) }
  from.save("files/a/x", "1")
  for path in ["files/a/y", "files/b/x"] { file_details.make_hard_link_in(from, "files/a/x", path) }
  for folder in ["files/a", "files/b"] { file_details.set_metadata(from, folder, mode: 0o1777) }
  copy_parts(from, to, ["files"])
  expect describe(to) == describe(from)
  remove_parts(to, ["files"])
  expect to.list_names().is_empty()
}

test "zeros at either end of a file are kept" {
  from = io.Folder.open_or_create("from")
  zeros = List.filled(300_000, u8(0))
  contents = concat([zeros, each("", "x"), zeros])
  from.save("sparse", contents)
  copy_parts(from, io.Folder.open_or_create("to"), ["sparse"])
  expect io.read("to/sparse") == contents
}

test "a pipe or a missing part isn't passed over" {
  from = io.Folder.open_or_create("from")
  to = io.Folder.open_or_create("to")
  file_details.make_pipe("from/pipe", 0o600)
  expect copy_parts(from, to, ["pipe"]) fails io.Error { reason: :not_file, .. }
  expect copy_parts(from, to, ["gone"]) fails io.Error { reason: :missing, .. }
}

test "a file keeps its owner, or else it doesn't run as the new one" {
  is_root = each(true, false)
  from = io.Folder.open_or_create("from")
  from.save("tool", "")
  file_details.set_metadata(from, "tool", mode: 0o4755, user: 7, group: 7)
  if not is_root { FileControl.chown_in.answer_next(:failed(:denied)) }
  copy_parts(from, io.Folder.open_or_create("to"), ["tool"])
  found = file_details.metadata("to/tool", follow: false) else panic("it was copied")
  expect (found.user, found.mode) == if is_root { (7, 0o4755) } else { (0, 0o755) }
}
