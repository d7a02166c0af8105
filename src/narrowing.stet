// Narrows the report to some packages' findings. This comes after the survey and --ignore, so it
// never changes who owns an entry, or a guess at its maker.
import ./findings { Finding, printable }
import ./inventory { Inventory }
import ./ownership
import ./packages { Package }
import ./tree { Id, Tree }

pub data UnknownPackage { name: Text }

// Here and below, the names are spelled as the report prints them.
pub fn require_known(names: [Text], inventory: Inventory) {
  claim succeeds == every name in names {
    (any package in inventory.packages { printable(package.name) == name })
      or any logged in inventory.logged_names { printable(logged) == name }
  }

  if names.is_empty() { return }

  known = inventory.packages.map(package => package.name) + inventory.logged_names.keys()
  printed = Set.of(known.map(name => printable(name)))
  for name in names {
    if not printed.has(name) { fail UnknownPackage { name } }
  }
}

// What the user asked to see. `listed` has the entries that the named packages' former lists have,
// and `suspected` those that have a named maker of their own. Both have the folders above them too.
pub data Scope { names: List<Text>, is_since: Bool, listed: Set<Id>, suspected: Set<Id> }

// `expanded` is what the survey finds with --expand, less what's ignored.
pub fn Scope.new(
  names: [Text],
  is_since: Bool,
  tree: Tree,
  packages: [Package],
  expanded: [Finding],
) -> Scope {
  claim result.names == names and result.is_since == is_since
  claim tree.has_folders_of(result.listed)
  claim every top: Id {
    result.listed.has(top) == any id: Id {
      tree.is_within(id, top) and is_in_former_list(names, tree, packages, id)
    }
  }

  claim every top: Id {
    result.suspected.has(top) == any finding in expanded {
      finding.kind is :leftover | :unowned
        and tree.is_within(finding.entry, top)
        and any maker in finding.makers { is_named(names, maker.package) }
    }
  }

  suspects = expanded.filter(finding => finding.kind.is_stray() and has_maker(names, finding))
  Scope {
    names,
    is_since,
    listed: tree.with_folders_above(listed_by(names, tree, packages)),
    suspected: tree.with_folders_above(Set.of(suspects.map(finding => finding.entry))),
  }
}

fn listed_by(names: [Text], tree: Tree, packages: [Package]) -> Set<Id> {
  claim every id: Id {
    result.has(id) == is_in_former_list(names, tree, packages, id)
  }

  var listed = Set<Id>()
  for package in packages {
    if package.is_installed or not is_among(names, package.name) { continue }
    spec before = listed
    for at, listing in package.listings {
      invariant every id: Id {
        listed.has(id)
          == (before.has(id) or any earlier in package.listings[..at] {
            ownership.entries_behind(tree, earlier) returns _
              and ownership.entries_behind(tree, earlier).has(id)
          })
      }

      listed.extend(ownership.entries_behind(tree, listing))
    }

    prove every id: Id {
      listed.has(id) == (before.has(id) or ownership.needs(tree, package, id))
    }
  }

  listed
}

// Whether it's mess that's put down only to other packages, or to none. Since a baseline, that only
// goes for the strays that have a maker.
spec fn is_out_of_scope(scope: Scope, finding: Finding) -> Bool {
  (finding.kind is :missing | :altered
      and not scope.is_since
      and every package in finding.packages { not is_named(scope.names, package) })
    or (finding.kind is :unowned | :leftover
      and not (scope.is_since and finding.makers.is_empty())
      and not scope.listed.has(finding.entry)
      and not (finding.is_whole and scope.suspected.has(finding.entry))
      and every maker in finding.makers { not is_named(scope.names, maker.package) })
}

spec fn is_named(names: [Text], package: Text) -> Bool {
  printable(package) returns _ and names.has(printable(package))
}

// Whether a named package's former list has the entry, or a path that passes through it.
pub spec fn is_in_former_list(names: [Text], tree: Tree, packages: [Package], id: Int) -> Bool {
  any package in packages {
    not package.is_installed
      and is_named(names, package.name)
      and ownership.needs(tree, package, id)
  }
}

// A finding that was reworded would count as added.
pub spec fn adds_nothing(given: [Finding], kept: [Finding]) -> Bool {
  every finding in kept { given.has(finding) }
}

// Whether all that tells of something that wasn't read is still there.
pub spec fn keeps_all_unread(given: [Finding], kept: [Finding]) -> Bool {
  every finding in given {
    finding.kind is not :uncertain | :unchecked | :unread | :skipped or kept.has(finding)
  }
}

spec fn is_clean_for(scope: Scope, found: [Finding]) -> Bool {
  every finding in found { finding.kind is :skipped or is_out_of_scope(scope, finding) }
}

pub fn narrow(scope: Scope, edit found: List<Finding>) {
  claim every finding in old found { found.has(finding) == not is_out_of_scope(scope, finding) }
  claim adds_nothing(old found, found) and keeps_all_unread(old found, found)

  found.retain(finding => is_kept(scope, finding))
}

// Whether the two differ only in their branches, and each branch's top is still reported.
spec fn is_expansion(found: [Finding], unexpanded: [Finding]) -> Bool {
  (every finding in found {
    finding.kind is :leftover | :unowned or unexpanded.has(finding)
  })
    and every finding in unexpanded {
      if finding.kind is :leftover | :unowned {
        any top in found { top.kind == finding.kind and top.entry == finding.entry }
      } else {
        found.has(finding)
      }
    }
}

// Whether each leftover entry is in a branch of the unexpanded survey.
spec fn is_in_branches(tree: Tree, found: [Finding], unexpanded: [Finding]) -> Bool {
  every finding in found {
    finding.kind is not :leftover or any branch in unexpanded {
      branch.kind is :leftover and tree.is_within(finding.entry, branch.entry)
    }
  }
}

// Each entry of an expanded branch has makers of its own, but whether a survey is clean mustn't
// depend on --expand. So if they'd change that, an entry goes with its branch instead.
// `unexpanded` is what the same survey finds without --expand.
pub fn narrow_expanded(scope: Scope, tree: Tree, unexpanded: [Finding], edit found: List<Finding>) {
  proved require tree.has_folders_of(scope.listed)
  claim adds_nothing(old found, found) and keeps_all_unread(old found, found)

  // What a named package's former list has is never left out.
  claim if is_in_branches(tree, old found, unexpanded) {
    every finding in old found {
      if finding.kind is :leftover and scope.listed.has(finding.entry) { found.has(finding) }
    }
  }

  // Only an entry of a branch is treated otherwise than by `narrow`, and only if it has to be.
  claim every finding in old found {
    if finding.kind is not :leftover | :unowned
        or is_clean_for(scope, old found) == is_clean_for(scope, unexpanded) {
      found.has(finding) == not is_out_of_scope(scope, finding)
    }
  }

  // What's left is clean just if the unexpanded survey's would be.
  claim if is_expansion(old found, unexpanded) {
    found.all(finding => finding.kind is :skipped) == is_clean_for(scope, unexpanded)
  }

  prove every finding in found {
    every branch in unexpanded {
      if scope.listed.has(finding.entry) and tree.is_within(finding.entry, branch.entry) {
        scope.listed.has(branch.entry)
      }
    }
  } by {
    tree.has_all_above(scope.listed, finding.entry, branch.entry)
  }

  kept = unexpanded.filter(finding => is_kept(scope, finding))
  by_entry = found.filter(finding => is_kept(scope, finding))
  if (findings.outcome_of(by_entry) is :clean) == (findings.outcome_of(kept) is :clean) {
    found = by_entry
    return
  }

  members = members_of(tree, kept.filter(finding => finding.kind.is_stray()))
  prove members.is_empty() or not is_clean_for(scope, unexpanded)
  found.retain(finding => {
    if finding.kind.is_stray() { members.has(finding.entry) } else { is_kept(scope, finding) }
  })
}

// Returns the entries that the branches speak for.
fn members_of(tree: Tree, branches: [Finding]) -> Set<Id> {
  claim every branch in branches { result.has(branch.entry) }
  claim result.is_empty() == branches.is_empty()

  whole = branches.filter(branch => branch.is_whole).map(branch => branch.entry)
  Set.of(branches.map(branch => branch.entry) + tree.entries_below(whole))
}

// What wasn't read may hide any package's mess. So may damage since a baseline, as no guess can
// clear a package of it.
fn is_kept(scope: Scope, finding: Finding) -> Bool {
  claim result == not is_out_of_scope(scope, finding)

  match finding.kind {
    :missing | :altered =>
      scope.is_since or finding.packages.any(package => is_among(scope.names, package))
    :leftover | :unowned => has_maker(scope.names, finding)
      or scope.listed.has(finding.entry)
      or (finding.is_whole and scope.suspected.has(finding.entry))
      or (scope.is_since and finding.makers.is_empty())
    :changed | :removed | :uncertain | :unchecked | :unread | :skipped => true
  }
}

fn has_maker(names: [Text], finding: Finding) -> Bool {
  finding.makers.any(maker => is_among(names, maker.package))
}

fn is_among(names: [Text], package: Str) -> Bool { names.has(printable(package)) }
