// Compares a tree with its package lists.
import ./branches { Branch }
import ./faults
import ./findings { Finding, Kind, finding_at }
import ./ownership
import ./packages { Package }
import ./suspects { Suspects }
import ./tree { Id, Tree }
import ./verdicts { Verdict, verdict_for }

pub data Settings {
  expands: Bool,     // Each entry has a finding of its own.
  window: Duration,  // A package is suspected of what's written this long after its installation.
}

// Whether the finding calls the entry leftover, unowned or uncertain, by itself or in a branch.
pub spec fn accuses(tree: Tree, finding: Finding, id: Int) -> Bool {
  finding.kind is :leftover | :unowned | :uncertain
    and branches.covers(tree, finding.entry, finding.is_whole, id)
}

pub spec fn are_gaps_reported(tree: Tree, found: [Finding]) -> Bool {
  every id, entry in tree.entries {
    if entry.gap is some(gap) {
      any finding in found {
        finding.entry == id
          and finding.kind == if gap is :mount_point { Kind.skipped } else { :unread }
      }
    }
  }
}

// Returns the findings in the report's order.
pub fn survey(tree: Tree, packages: [Package], settings: Settings) -> List<Finding> {
  // What a listed path leads to is never called unowned. If its package is installed, it isn't
  // called leftover or uncertain either.
  claim every package in packages {
    every listing in package.listings {
      if tree.resolve(listing.path) returns route {
        every finding in result {
          if route.end is :found(id) and accuses(tree, finding, id) {
            finding.kind is not :unowned and not package.is_installed
          }
        }
      }
    }
  }

  // A branch is one finding only if all of it was read, and no installed package owns any of it.
  claim every finding in result {
    every id, entry in tree.entries {
      if finding.is_whole and tree.is_within(id, finding.entry) {
        entry.gap is none and not ownership.is_owned(tree, packages, id)
      }
    }
  }

  // Each entry that no installed package owns is in exactly one finding, and no other is in any.
  claim every id in 0..tree.entries.size {
    result.count(finding => accuses(tree, finding, id))
      == Int(not ownership.is_owned(tree, packages, id))
  }

  // It's only called leftover or uncertain with a reason.
  claim every finding in result {
    match finding.kind {
      :leftover => ownership.is_needed_within(tree, packages, finding.entry, false)
      :uncertain => ownership.has_hidden_path(tree, packages)
      else => true
    }
  }

  // Whatever wasn't read is said to be so, and so is each listed path that falls short.
  claim are_gaps_reported(tree, result) and faults.are_all_reported(tree, packages, result)

  // No listed path is lost from sight without a word, whoever lists it.
  claim ownership.has_hidden_path(tree, packages)
    == result.any(finding => finding.kind is :unchecked)

  // A fault needs a listed path that earns it. So what's missing is absent from a folder that was
  // read.
  claim every finding in result {
    if finding.kind is :missing | :altered | :unchecked {
      faults.is_justified(tree, packages, finding.kind, finding.entry, finding.path)
    }
  }

  claim every finding in result {
    finding.kind is :missing or finding.path == tree.path_of(finding.entry)
  }

  claim every finding in result {
    finding.is_folder == (finding.kind is not :missing and tree.is_folder(finding.entry))
  }

  verdicts = ownership.standings_of(tree, packages).map(standing => verdict_for(standing))
  suspects = Suspects.new(tree, packages, settings.window)
  var found = faults.find(tree, packages)
    + gaps(tree)
    + accusations(tree, verdicts, suspects, settings.expands)
  findings.sort(edit found)
  found
}

spec fn is_called(kind: Kind, verdict: Verdict) -> Bool {
  (verdict, kind) is (:unowned, :unowned) | (:leftover, :leftover) | (:uncertain, :uncertain)
}

// Returns the leftover, unowned and uncertain findings.
pub fn accusations(
  tree: Tree,
  verdicts: [Verdict],
  suspects: Suspects,
  expands: Bool,
) -> List<Finding> {
  require verdicts.size == tree.entries.size
  claim every finding in result { finding.path == tree.path_of(finding.entry) }
  claim every finding in result { finding.is_folder == tree.is_folder(finding.entry) }
  claim every finding in result {
    finding.entry < verdicts.size and is_called(finding.kind, verdicts[finding.entry])
  }

  claim every finding in result {
    every id, entry in tree.entries {
      if finding.is_whole and tree.is_within(id, finding.entry) {
        entry.gap is none and verdicts[id].is_accused
      }
    }
  }

  claim every id in 0..verdicts.size {
    result.count(finding => accuses(tree, finding, id)) == Int(verdicts[id].is_accused)
  }

  grouped = branches.group(tree, verdicts, expands)
  var found = List<Finding>()
  for top, branch in grouped {
    invariant every id in 0..verdicts.size {
      found.count(finding => accuses(tree, finding, id)) == Int(any done, its in grouped {
        not _rest.has(done) and branches.covers(tree, done, its.is_whole, id)
      })
    }

    makers = suspects.of_branch(tree, top, branch.members, is_leftover: verdicts[top] is :leftover)
    found.push(Finding { ..accusation(tree, top, branch, verdicts[top]), makers })
  }

  found
}

fn accusation(tree: Tree, top: Id, branch: Branch, verdict: Verdict) -> Finding {
  claim result.entry == top
    and result.is_whole == branch.is_whole
    and is_called(result.kind, verdict)

  kind: Kind = match verdict {
    :unowned => :unowned
    :leftover => :leftover
    :uncertain => :uncertain
    :owned | :old_stray => panic("only an accused entry is in a branch")
  }

  detail = if kind is :uncertain {
    "it may be listed by way of a folder that wasn't read"
  } else if tree.entries[top].shape is not :folder {
    ""
  } else if not branch.is_whole {
    "only the folder itself"
  } else if branch.members.size == 1 {
    "empty"
  } else {
    bytes = branch.members.sum(id => i128(tree.entries[id].size))
    "holds {(branch.members.size - 1).with_noun("entry", "entries")}, {bytes} bytes"
  }

  Finding { ..finding_at(tree, top, kind, detail), is_whole: branch.is_whole }
}

pub fn gaps(tree: Tree) -> List<Finding> {
  claim every finding in result { finding.kind is :unread | :skipped and not finding.is_whole }
  claim every finding in result { finding.path == tree.path_of(finding.entry) }
  claim every finding in result { finding.is_folder == tree.is_folder(finding.entry) }
  claim are_gaps_reported(tree, result)

  var found = List<Finding>()
  for id, entry in tree.entries {
    found.push(match entry.gap else continue {
      :failed(reason) => finding_at(tree, id, :unread, "{reason}")
      :unfinished => finding_at(tree, id, :unread, "it was moved during the survey")
      :mount_point => finding_at(tree, id, :skipped, "another file system")
    })
  }

  found
}
