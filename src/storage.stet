// Keeps a baseline in a file.
import file_details
import io
import unix { FileInfo }
import ./baseline
import ./packages { Package }
import ./sources { BadSource }
import ./tree { Tree }

// Fails if the file's own name is in the tree, or if saving it would write there.
pub fn require_outside(file: Path, top: Path, tree: Tree) {
  // A save follows a link to a file that isn't there yet, and `is_within` doesn't.
  target = file_details.resolve_link(file)
  if is_in_scanned_folder(file, tree)
      or is_in_scanned_folder(target, tree)
      or io.is_within(target, top) {
    fail BadSource { message: "{file}: a baseline can't be saved inside the tree" }
  }
}

// This goes by the folder's inode, since a bind mount gives it a second path with no link in it.
fn is_in_scanned_folder(file: Path, tree: Tree) -> Bool {
  folder = match FileInfo.open_parent(file, :read) {
    :ok(opened) => file_details.metadata_of(opened)
    :failed(reason) => fail io.error(file, reason)
  }

  tree.entries.any(entry => entry.inode == (folder.device, folder.inode))
}

// Unlike `io.save`, `save_with` refuses a device, which couldn't be replaced whole.
pub fn save(file: Path, tree: Tree, packages: [Package]) {
  contents = baseline.encode(tree, packages)
  io.save_with(file, add => add(contents))
}
