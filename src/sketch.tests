// Builds trees and packages in memory for the tests.
import ./packages { Listing, Package }
import ./tree { Entry, Id, Shape, Tree, root }

// Each line is a file "/a/b", a folder "/a/", a folder that couldn't be read "/a/?", or a link
// "/a -> b". The folders above it are added too.
pub fn tree_of(lines: [Str]) -> Tree {
  var tree = Tree.new()
  for line in lines {
    (path, target) = line.cut_text(" -> ")
    names = path[1..].split('/').list()
    var folder = root
    for name in names[..names.size - 1] { folder = find_or_add(edit tree, folder, name, :folder) }

    last = names[names.size - 1]
    if last == "?" {
      tree.set_gap(folder, :failed(:denied))
    } else if last != "" {
      _ = find_or_add(edit tree, folder, last, if target is some(to) { :link(to) } else { :file })
    }
  }

  tree
}

fn find_or_add(edit tree: Tree, parent: Id, name: Str, shape: Shape) -> Id {
  tree.child(parent, name) else tree.add(Entry { name, parent, shape })
}

pub fn installed(name: Str, paths: [Str]) -> Package {
  Package { name, is_installed: true, listings: paths.map(path => Listing { path }) }
}

pub fn former(name: Str, paths: [Str]) -> Package {
  Package { ..installed(name, paths), is_installed: false }
}
