// Compares a tree with its package lists.
import ./branches { Branch }
import ./clues
import ./faults
import ./findings { Finding, Kind }
import ./names { Names }
import ./neighbors { Neighbors }
import ./ownership { Standing }
import ./packages { Package }
import ./timeline { Timeline }
import ./tree { Id, Tree }

pub data Settings {
  expands: Bool,     // Each entry has a finding of its own.
  window: Duration,  // A package is suspected of what's written this long after its installation.
}

// Returns the findings in the report's order: by kind, and then by path.
pub fn survey(tree: Tree, packages: [Package], settings: Settings) -> List<Finding> {
  standings = ownership.standings_of(tree, packages)
  names = Names.new(packages)
  neighbors = Neighbors.new(tree, packages)
  timeline = Timeline.new(packages, settings.window)
  var found = faults.find(tree, packages) + gaps(tree)
  for top, branch in branches.group(tree, standings, settings.expands) {
    makers = clues.rank(
      names.clues(tree, top, branch.members)
        + neighbors.clues(tree, top, branch.members, standings[top])
        + timeline.clues(branch.members.map(id => tree.entries[id].modified))
    )

    found.push(Finding { ..stray(tree, top, branch, standings[top]), makers })
  }

  found.sort_by(finding => (Int(finding.kind), finding.path[..]))
  found
}

fn stray(tree: Tree, top: Id, branch: Branch, standing: Standing) -> Finding {
  kind: Kind = match standing {
    :unowned => :unowned
    :leftover => :leftover
    :uncertain => :uncertain
    :owned => panic("an owned entry is in no branch")
  }

  detail = if kind is :uncertain {
    "it may be listed by way of a folder that wasn't read"
  } else if tree.entries[top].shape is not :folder {
    ""
  } else if not branch.is_whole {
    "only the folder itself"
  } else if branch.members.size == 1 {
    "empty"
  } else {
    bytes = branch.members.sum(id => i128(tree.entries[id].size))
    "holds {(branch.members.size - 1).with_noun("entry", "entries")}, {bytes} bytes"
  }

  finding_at(tree, top, kind, detail)
}

fn gaps(tree: Tree) -> List<Finding> {
  var found = List<Finding>()
  for id, entry in tree.entries {
    found.push(match entry.gap else continue {
      :failed(reason) => finding_at(tree, id, :unread, "{reason}")
      :unfinished => finding_at(tree, id, :unread, "it was moved during the survey")
      :mount_point => finding_at(tree, id, :skipped, "another file system")
    })
  }

  found
}

fn finding_at(tree: Tree, id: Id, kind: Kind, detail: Str) -> Finding {
  Finding { kind, path: tree.path_of(id), is_folder: tree.entries[id].shape is :folder, detail }
}
