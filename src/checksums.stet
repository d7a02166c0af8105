// Reads the files whose checksums the installed packages give, or a baseline needs.
import cores
import io
import system
import ./md5 { Hasher }
import ./packages { Listing, Package }
import ./tree { Id, Md5, Tree }

type Reading = done(Md5) | failed(system.FsError)

// Whether the listing has a checksum, and leads to this regular file.
spec fn is_for(tree: Tree, listing: Listing, id: Int) -> Bool {
  listing.md5 is not none
    and tree.resolve(listing.path) returns _
    and tree.resolve(listing.path).end is :found(at)
    and at == id
    and tree.entries[at].shape is :file
}

spec fn has_checksum(tree: Tree, packages: [Package], id: Int) -> Bool {
  any package in packages {
    package.is_installed and any listing in package.listings { is_for(tree, listing, id) }
  }
}

// Records each such file's checksum in the tree, or a gap if it can't be read. It does the same for
// the regular files in `others`.
pub fn measure(top: io.Folder, edit tree: Tree, packages: [Package], others: [Id]) {
  claim tree.entries.size == (old tree).entries.size

  // No such file is passed over, and no gap is closed.
  claim every id, entry in tree.entries {
    if has_checksum(old tree, packages, id) { entry.md5 is not none or entry.gap is not none }
  }

  claim every id in others {
    id < tree.entries.size
      and (tree.entries[id].md5 is not none or tree.entries[id].gap is not none)
  }

  claim every id, entry in tree.entries {
    entry.gap == (old tree).entries[id].gap or entry.gap is some(:failed(_))
  }

  files = files_to_read(tree, packages, others)
  readings = cores.map(files, id => {
    Reading.done(md5_of(top, tree.path_of(id)[1..])) catch e { Reading.failed(e.reason) }
  })

  for at, reading in readings {
    invariant every done in files[..at] {
      done < tree.entries.size
        and (tree.entries[done].md5 is not none or tree.entries[done].gap is not none)
    }

    match reading {
      :done(md5) => tree.set_md5(files[at], md5)
      :failed(reason) => tree.set_gap(files[at], :failed(reason))
    }
  }
}

fn files_to_read(tree: Tree, packages: [Package], others: [Id]) -> List<Id> {
  claim every id in 0..tree.entries.size {
    if has_checksum(tree, packages, id) { result.has(id) }
  }

  claim every id in others { result.has(id) }

  var files = Set.of(others)
  for done, package in packages {
    invariant every id in others { files.has(id) }
    invariant every earlier in packages[..done] {
      every listing in earlier.listings {
        every id in 0..tree.entries.size {
          if earlier.is_installed and is_for(tree, listing, id) { files.has(id) }
        }
      }
    }

    for listing in package.listings {
      if not package.is_installed or listing.md5 is none { continue }
      :found(id) = tree.resolve(listing.path).end else continue
      if tree.entries[id].shape is :file { files.add(id) }
    }
  }

  files.keys()
}

// `open` refuses a link, a pipe or a device, even one that has appeared since the scan.
fn md5_of(top: io.Folder, path: Str) -> Md5 {
  file = top.open(path)
  var hasher = Hasher.new()
  file.fail_if_changed(() => file.read_with(chunk => hasher.add(chunk)))
  hasher.finish()
}
