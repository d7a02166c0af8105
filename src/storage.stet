// Keeps a baseline in a file.
import file_details
import io
import unix { FileControl, FileInfo }
import ./baseline { Baseline }
import ./packages { Package }
import ./refusal { Refusal }
import ./tree { Tree }

pub fn load(file: Path) -> Baseline {
  // The heading is checked first, since some other file could be of any size.
  var reader = io.reader(file)
  _ = reader.fill(baseline.heading.size)
  if not reader.buffered().starts_with(baseline.heading) {
    fail Refusal { message: "{file}: it isn't a baseline" }
  }

  baseline.decode(reader.read_all())
    else fail Refusal { message: "{file}: this baseline is damaged or cut short" }
}

// Fails if the file's own name is in the tree, or if saving it would write there.
pub fn require_outside(file: Path, top: Path, tree: Tree) {
  // A save follows a link to a file that isn't there yet, and `is_within` doesn't.
  target = file_details.resolve_link(file)
  if is_in_scanned_folder(file, tree)
      or is_in_scanned_folder(target, tree)
      or io.is_within(target, top) {
    fail Refusal { message: "{file}: a baseline can't be saved inside the tree" }
  }
}

// This goes by the folder's inode, since a bind mount gives it a second path with no link in it.
fn is_in_scanned_folder(file: Path, tree: Tree) -> Bool {
  folder = match FileInfo.open_parent(file, :read) {
    :ok(opened) => file_details.metadata_of(opened)
    :failed(reason) => fail io.error(file, reason)
  }

  tree.entries.any(entry => entry.inode == (folder.device, folder.inode))
}

// When a save is denied, the runtime prints advice of its own. So the system is asked first, which
// also spares reading every file for nothing.
pub fn require_writable(file: Path) {
  target = file_details.resolve_link(file)
  name = target.name() else fail io.error(file, :is_folder)
  answer = match Disk.open_to_change(:path(target)) {
    :ok(folder) => FileControl.check_write_access_in(folder, name.bytes, true)
    :failed(reason) => fail io.error(file, reason)
  }

  if answer is :failed(reason) { fail io.error(file, reason) }
}

// Unlike `io.save`, `save_with` refuses a device, which couldn't be replaced whole.
pub fn save(file: Path, tree: Tree, packages: [Package]) {
  contents = baseline.encode(tree, packages)
  io.save_with(file, add => add(contents))
}
