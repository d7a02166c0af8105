// Turns the model's worlds and lists into the program's trees and packages, as reading them would.
import ./model { Contents, Flags, Listed, World, spell }
import ./packages { Listing, Package }
import ./tree { Access, Entry, Md5, Shape, Tree, root }

// Returns what a scan with these flags would see. No file has been checksummed.
pub fn scanned(world: World, flags: Flags = Flags {}) -> Tree {
  top = Entry { name: "", parent: root, shape: :folder, access: Access { mode: 0o755 } }
  var tree = Tree.new(top), ids = Map.of_pairs([(top.name, root)])
  for path, thing in model.visible_part(world, flags) {
    (folder, some(name)) = path.cut_last('/') else continue
    shape: Shape = match thing {
      :file(..) => :file
      :folder | :closed_folder(_) => :folder
      :link(is_absolute, parts) => :link(model.target_of(is_absolute, parts))
    }

    access = Access { mode: model.mode_of(thing) }
    id = tree.add(Entry { name, parent: ids[folder], shape, access })
    ids[path] = id
    if thing is :closed_folder(barrier) {
      tree.set_gap(id, if barrier is :mount { :mount_point } else { :failed(:denied) })
    }
  }

  tree
}

// Checksums are only compared with each other, so any bytes will do.
pub fn checksum_of(contents: Contents) -> Md5 { copy contents.name.bytes }

pub fn package_of(listed: Listed) -> Package {
  listing = Listing {
    path: "/{spell(listed.parts)}",
    md5: listed.md5_of.map(it => checksum_of(it)),
  }

  name = if listed.is_installed { "now" } else { "gone" }
  Package { name, is_installed: listed.is_installed, listings: [listing] }
}
