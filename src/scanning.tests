import system { FakeDisk }

with Fs, Disk, FileInfo, FileControl = FakeDisk.new()

fn add_files(paths: [Str]) {
  for path in paths { Fs.files["t/{path}"] = copy "text".bytes }
}

fn scanned(crosses_mounts: Bool = false) -> Tree {
  scan(io.Folder.open_to_read("t"), crosses_mounts)
}

fn outline(tree: Tree) -> List<Text> {
  List.filled_by(tree.entries.size, id => {
    entry = tree.entries[id]
    "{tree.path_of(id)} {entry.shape}{if entry.gap is some(gap) { " {gap}" } else { "" }}"
  })
}

test "each entry is recorded, and no link is followed" {
  add_files(["a/b", "c"])
  file_details.make_symlink("/tmp", "t/out")
  file_details.make_pipe("t/pipe", 0o600)
  expect outline(scanned())
    == ["/ folder", "/a folder", "/a/b file", "/c file", `/out link("/tmp")`, "/pipe special"]
}

test "each entry's mode and owner are recorded, with when they last changed, even for the root" {
  add_files(["a"])
  (path, id) = each(("t", root), ("t/a", 1))
  written = system.FileTime.from_seconds(1)
  file_details.set_times(system.any_path(path), written, written)
  Fs.time = 5_000_000_000
  file_details.chown(system.any_path(path), 4_000_000_000, 50)
  file_details.chmod(system.any_path(path), 0o4751)
  entry = scanned().entries[id]
  expect entry.access == Access { mode: 0o4751, user: 4_000_000_000, group: 50 }
  expect entry.status_changed.round_down(1s) == Moment.from_seconds(5)
  expect entry.modified == written.moment()
}

test "a folder that can't be listed or searched leaves a gap" {
  add_files(["closed/a", "no-search/b", "z"])
  file_details.chmod("t/closed", 0)
  file_details.chmod("t/no-search", 0o444)
  expect outline(scanned()) == [
    "/ folder",
    "/closed folder failed(access is denied)",
    "/no-search folder",
    "/no-search/b unknown failed(access is denied)",
    "/z file",
  ]
}

test "another file system is only entered on request" {
  add_files(["proc/1"])
  Fs.mount("t/proc")
  expect outline(scanned()) == ["/ folder", "/proc folder mount_point"]
  expect outline(scanned(crosses_mounts: true)) == ["/ folder", "/proc folder", "/proc/1 file"]
}

test "whichever disk call fails, no file goes absent from the scan" {
  paths = ["a/b/c", "a/d", "e/f", "g"]
  add_files(paths)
  Fs.failing_calls = [each(0..40)]
  tree = scanned() catch _ { return }
  for path in paths { expect tree.resolve(path).end is :found(_) | :unread(_) }
}

test "a folder that the walk never finishes isn't taken as read" {
  add_files(["a/b", "a/c"])
  top = io.Folder.open_to_read("t")
  var state = Scan { tree: Tree.new(), levels: [root], device: 0, crosses_mounts: true }
  file_trees.walk_in(top, step => if step.name == "c".bytes { :stop } else { state.visit(step) })
  expect outline(state.tree) == ["/ folder", "/a folder unfinished", "/a/b file"]
}
