import system { FakeDisk }
import ./scanning

with Fs, Disk, FileInfo, FileControl = FakeDisk.new()

// The fake disk has no bind mounts, but a folder that's moved keeps its inode too.
test "a folder of the tree is known by another path" {
  Fs.files["t/home/a"] = []
  tree = scanning.scan(io.Folder.open_to_read("t"), false)
  io.rename("t/home", "elsewhere")
  require_outside("s", "t", tree)
  expect require_outside("elsewhere/s", "t", tree) fails Refusal { .. }
}
