// Reads the files whose checksums the installed packages give.
import cores
import io
import system
import ./md5 { Hasher }
import ./packages { Package }
import ./tree { Id, Md5, Tree }

type Reading = done(Md5) | failed(system.FsError)

// Records each such file's checksum in the tree, or a gap if it can't be read.
pub fn measure(top: io.Folder, edit tree: Tree, packages: [Package]) {
  files = files_to_read(tree, packages)
  readings = cores.map(files, id => {
    Reading.done(md5_of(top, tree.path_of(id)[1..])) catch e { Reading.failed(e.reason) }
  })

  for at, reading in readings {
    match reading {
      :done(md5) => tree.set_md5(files[at], md5)
      :failed(reason) => tree.set_gap(files[at], :failed(reason))
    }
  }
}

fn files_to_read(tree: Tree, packages: [Package]) -> List<Id> {
  var files = Set<Id>()
  for package in packages {
    for listing in package.listings {
      if not package.is_installed or listing.md5 is none { continue }
      :found(id) = tree.resolve(listing.path).end else continue
      if tree.entries[id].shape is :file { files.add(id) }
    }
  }

  files.keys()
}

// `open` refuses a link, a pipe or a device, even one that has appeared since the scan.
fn md5_of(top: io.Folder, path: Str) -> Md5 {
  file = top.open(path)
  var hasher = Hasher.new()
  file.fail_if_changed(() => file.read_with(chunk => hasher.add(chunk)))
  hasher.finish()
}
