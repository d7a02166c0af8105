// Compares a tree with its package lists.
import ./findings { Finding, Kind }
import ./ownership { Standing }
import ./packages { Package }
import ./tree { Id, Tree }

// Returns the findings in the report's order: by kind, and then by path.
pub fn survey(tree: Tree, packages: [Package]) -> List<Finding> {
  var found = gaps(tree)
  for id, standing in ownership.standings_of(tree, packages) {
    kind: Kind = match standing {
      :owned => continue
      :unowned => :unowned
      :leftover => :leftover
      :uncertain => :uncertain
    }

    found.push(finding_at(tree, id, kind, ""))
  }

  found.sort_by(finding => (Int(finding.kind), finding.path[..]))
  found
}

fn gaps(tree: Tree) -> List<Finding> {
  var found = List<Finding>()
  for id, entry in tree.entries {
    found.push(match entry.gap else continue {
      :failed(reason) => finding_at(tree, id, :unread, "{reason}")
      :unfinished => finding_at(tree, id, :unread, "it was moved during the survey")
      :mount_point => finding_at(tree, id, :skipped, "another file system")
    })
  }

  found
}

fn finding_at(tree: Tree, id: Id, kind: Kind, detail: Str) -> Finding {
  Finding { kind, path: tree.path_of(id), is_folder: tree.entries[id].shape is :folder, detail }
}
