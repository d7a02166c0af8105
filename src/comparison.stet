// Surveys a tree against its baseline, and reports only what's happened since.
import ./baseline { Baseline }
import ./changes { Difference }
import ./database
import ./faults
import ./findings { Finding, Kind }
import ./inventory { Inventory }
import ./losses
import ./matching { Match }
import ./ownership { Standing }
import ./packages { Package }
import ./survey { Settings, accuses }
import ./suspects { Suspects }
import ./tree { Id, Tree }
import ./verdicts { Verdict, verdict_for }

// Returns the entries that are regular files in both, whose checksums `compare` needs.
pub fn files_to_measure(tree: Tree, baseline: Baseline) -> List<Id> {
  claim every id, entry in tree.entries {
    if entry.shape is :file
        and matching.match_in(baseline.tree, tree, id) is :same(was)
        and baseline.tree.entries[was].shape is :file {
      result.has(id)
    }
  }

  matches = matching.matches_in(baseline.tree, tree)
  tree.regular_files().filter(id => {
    matches[id] is :same(was) and baseline.tree.entries[was].shape is :file
  })
}

// Whether no listed path leads to the entry, or only a former package's if it isn't called unowned.
spec fn may_accuse(tree: Tree, packages: [Package], id: Int, is_unowned: Bool) -> Bool {
  opaque

  every package in packages {
    every listing in package.listings {
      if tree.resolve(listing.path) returns route {
        if route.end is :found(at) and at == id { not is_unowned and not package.is_installed }
      }
    }
  }
}

// Whether no installed package owns the entry, and it's new, or it or a folder above it was owned.
// The claims only ask this when every listed path could be followed, so that no entry is uncertain.
spec fn is_new_stray(tree: Tree, packages: [Package], baseline: Baseline, id: Int) -> Bool {
  opaque

  decreases max(id, 0)

  0 < id < tree.entries.size
    and not ownership.is_owned(tree, packages, id)
    and (is_new_or_was_owned(tree, baseline, id)
      or is_new_stray(tree, packages, baseline, tree.entries[id].parent))
}

spec fn is_new_or_was_owned(tree: Tree, baseline: Baseline, id: Int) -> Bool {
  opaque

  match matching.match_in(baseline.tree, tree, id) {
    :same(was) => ownership.is_owned(baseline.tree, baseline.packages, was)
    :absent => true
    :hidden => false
  }
}

// Whether the baseline's entry is known to be gone, and either no installed package owned it, or
// it's a regular file that one has lost.
spec fn is_removed(tree: Tree, packages: [Package], baseline: Baseline, was: Id) -> Bool {
  opaque

  matching.match_in(tree, baseline.tree, was) is :absent
    and (not ownership.is_owned(baseline.tree, baseline.packages, was)
      or (baseline.tree.entries.get(was)?.shape is some(:file)
        and losses.is_lost(baseline.tree, tree, packages, was)))
}

spec fn was_known(faults_then: [Finding], fault: Finding) -> Bool {
  fault.kind is :missing | :altered
    and any known in faults_then { known.kind == fault.kind and known.path == fault.path }
}

spec fn is_exempt(tree: Tree, has_dpkg: Bool, id: Id) -> Bool {
  has_dpkg and database.working_entries(tree) returns _ and database.working_entries(tree).has(id)
}

// Whether the finding has the entry's path, and the right kind for its gap.
spec fn names_gap(tree: Tree, id: Id, kind: Kind, path: Text) -> Bool {
  gap = tree.entries.get(id)?.gap else return false
  tree.path_of(id) returns _
    and path == tree.path_of(id)
    and kind == if gap is :mount_point { Kind.skipped } else { :unread }
}

spec fn are_gaps_named(tree: Tree, found: [Finding]) -> Bool {
  every id, entry in tree.entries {
    entry.gap is none or any finding in found { names_gap(tree, id, finding.kind, finding.path) }
  }
}

// Returns the findings in the report's order. The inventory has the baseline's packages too, as
// former ones.
pub fn compare(
  tree: Tree,
  inventory: Inventory,
  baseline: Baseline,
  settings: Settings,
) -> List<Finding> {
  // What a listed path leads to is never called unowned.
  claim every finding in result {
    every id in 0..tree.entries.size {
      if accuses(tree, finding, id) {
        may_accuse(tree, inventory.packages, id, finding.kind is :unowned)
      }
    }
  }

  // A branch is one finding only if all of it was read, and no installed package owns any of it.
  claim every finding in result {
    every id, entry in tree.entries {
      if finding.is_whole and tree.is_within(id, finding.entry) {
        entry.gap is none and not ownership.is_owned(tree, inventory.packages, id)
      }
    }
  }

  // Each new stray is in exactly one finding, and no other entry is in any, unless a listed path
  // couldn't be followed.
  claim ownership.has_hidden_path(tree, inventory.packages) or every id in 0..tree.entries.size {
    result.count(finding => accuses(tree, finding, id))
      == Int(is_new_stray(tree, inventory.packages, baseline, id))
  }

  // Each entry that differs is reported, unless it's dpkg's, and no other is called changed.
  claim every id in 0..tree.entries.size {
    if changes.has_changed(tree, inventory.packages, baseline, id)
        and not is_exempt(tree, inventory.has_dpkg, id) {
      any finding in result {
        (finding.kind is :changed and finding.entry == id) or accuses(tree, finding, id)
      }
    }
  }

  claim every finding in result {
    finding.kind is not :changed
      or changes.has_changed(tree, inventory.packages, baseline, finding.entry)
  }

  // The same goes for what's removed, which may be reported with a folder above it.
  claim every was in 0..baseline.tree.entries.size {
    if is_removed(tree, inventory.packages, baseline, was)
        and not is_exempt(baseline.tree, inventory.has_dpkg, was) {
      any finding in result {
        finding.kind is :removed and baseline.tree.is_within(was, finding.entry)
      }
    }
  }

  claim every finding in result {
    finding.kind is not :removed or is_removed(tree, inventory.packages, baseline, finding.entry)
  }

  // A fault is only left out if the baseline had it, and none is added.
  claim every fault in faults.find(tree, inventory.packages) {
    result.has(fault) or was_known(faults.find(baseline.tree, baseline.packages), fault)
  }

  claim every finding in result {
    finding.kind is not :missing | :altered | :unchecked
      or faults.find(tree, inventory.packages).has(finding)
  }

  // Whatever wasn't read, then or now, is said to be so.
  claim are_gaps_named(tree, result) and are_gaps_named(baseline.tree, result)
  claim if ownership.has_hidden_path(tree, inventory.packages) {
    result.any(finding => finding.kind is :unchecked)
  }

  packages = inventory.packages
  matches = matching.matches_in(baseline.tree, tree)
  standings_then = ownership.standings_of(baseline.tree, baseline.packages)
  verdicts = verdicts_since(tree, packages, baseline, matches, standings_then)
  differences = changes.find(tree, packages, baseline, matches)
  suspects = Suspects.new(tree, packages, settings.window)

  accusations = survey.accusations(tree, verdicts, suspects, settings.expands)
  prove every finding in accusations {
    every id in 0..tree.entries.size {
      if accuses(tree, finding, id) { may_accuse(tree, packages, id, finding.kind is :unowned) }
    }
  }

  exempt_then = exempt_in(baseline.tree, inventory.has_dpkg)
  var found = new_faults(tree, packages, baseline)
  found.append(removals(tree, packages, baseline, standings_then, exempt_then))
  found.append(changed(tree, differences, verdicts, exempt_in(tree, inventory.has_dpkg), suspects))
  found.append(gaps_in_either(tree, baseline))
  found.append(accusations)
  findings.sort(edit found)
  prove every id in 0..tree.entries.size {
    found.count(finding => accuses(tree, finding, id)) == Int(verdicts[id].is_accused)
  }

  found
}

fn exempt_in(tree: Tree, has_dpkg: Bool) -> Set<Id> {
  if has_dpkg { database.working_entries(tree) } else { Set() }
}

spec fn are_owners(standings: [Standing], tree: Tree, packages: [Package]) -> Bool {
  standings.size == tree.entries.size and every id, standing in standings {
    (standing is :owned) == ownership.is_owned(tree, packages, id)
  }
}

// A stray is only accused if it's new, or if it or a folder above it has lost its owner.
fn verdicts_since(
  tree: Tree,
  packages: [Package],
  baseline: Baseline,
  matches: [Match],
  standings_then: [Standing],
) -> List<Verdict> {
  proved require matching.are_matches(matches, baseline.tree, tree)
  proved require are_owners(standings_then, baseline.tree, baseline.packages)
  claim result.size == tree.entries.size and every id, verdict in result {
    (verdict is :owned) == ownership.is_owned(tree, packages, id)
  }

  claim every id in 0..result.size {
    every top, verdict in result {
      if tree.is_within(id, top) and verdict.is_accused {
        may_accuse(tree, packages, id, verdict is :unowned)
      }
    }
  }

  claim ownership.has_hidden_path(tree, packages) or every id, verdict in result {
    verdict.is_accused == is_new_stray(tree, packages, baseline, id)
  }

  standings = ownership.standings_of(tree, packages)
  var verdicts = List<Verdict>()
  for id, entry in tree.entries {
    invariant verdicts.size == id and every at, its in verdicts {
      its == verdict_for(standings[at]) or (its is :old_stray and standings[at] is not :owned)
    }

    invariant ownership.has_hidden_path(tree, packages)
      or every at, its in verdicts { its.is_accused == is_new_stray(tree, packages, baseline, at) }

    is_in_branch = entry.parent < id and verdicts[entry.parent] is :unowned | :leftover
    is_news = is_in_branch or match matches[id] {
      :same(was) => standings_then[was] is :owned
      :absent => true
      :hidden => false
    }

    prove ownership.has_hidden_path(tree, packages)
      or id == 0
      or is_in_branch == is_new_stray(tree, packages, baseline, entry.parent)
    proof new_stray_unfolds(tree, packages, baseline, id)
    is_old_stray = standings[id] is :unowned | :leftover and not is_news
    verdicts.push(if is_old_stray { :old_stray } else { verdict_for(standings[id]) })
  }

  verdicts
}

fn changed(
  tree: Tree,
  differences: Map<Id, List<Difference>>,
  verdicts: [Verdict],
  exempt: Set<Id>,
  suspects: Suspects,
) -> List<Finding> {
  claim every finding in result {
    finding.kind is :changed and not finding.is_whole and differences.has(finding.entry)
  }

  claim every id, _ in differences {
    verdicts.get(id) is some(:unowned | :leftover)
      or exempt.has(id)
      or any finding in result { finding.entry == id }
  }

  var found = List<Finding>()
  for id, its in differences {
    if verdicts[id] is :unowned | :leftover or exempt.has(id) { continue }
    found.push(changes.finding_for(tree, id, its, suspects))
  }

  found
}

fn removals(
  tree: Tree,
  packages: [Package],
  baseline: Baseline,
  standings_then: [Standing],
  exempt: Set<Id>,
) -> List<Finding> {
  proved require are_owners(standings_then, baseline.tree, baseline.packages)
  claim every finding in result {
    finding.kind is :removed
      and not finding.is_whole
      and is_removed(tree, packages, baseline, finding.entry)
  }

  claim every was in 0..baseline.tree.entries.size {
    if is_removed(tree, packages, baseline, was) and not exempt.has(was) {
      any finding in result { baseline.tree.is_within(was, finding.entry) }
    }
  }

  matches = matching.matches_in(tree, baseline.tree)
  absent_files = baseline.tree.regular_files().filter(was => matches[was] is :absent)
  lost = losses.among(absent_files, baseline.tree, tree, packages)
  is_gone = List.filled_by(matches.size, was => {
    matches[was] is :absent
      and (standings_then[was] is not :owned or lost.has(was))
      and not exempt.has(was)
  })

  var found = List<Finding>()
  for was, entry in baseline.tree.entries {
    invariant every done in 0..was {
      not is_gone[done] or any finding in found { baseline.tree.is_within(done, finding.entry) }
    }

    if is_gone[was] and not is_gone[entry.parent] {
      found.push(findings.finding_at(baseline.tree, was, :removed, ""))
    }
  }

  found
}

fn new_faults(tree: Tree, packages: [Package], baseline: Baseline) -> List<Finding> {
  claim every finding in result {
    finding.kind is :missing | :altered | :unchecked and not finding.is_whole
  }

  claim if ownership.has_hidden_path(tree, packages) {
    result.any(finding => finding.kind is :unchecked)
  }

  claim every fault in faults.find(tree, packages) {
    result.has(fault) or was_known(faults.find(baseline.tree, baseline.packages), fault)
  }

  claim every finding in result {
    finding.kind is not :missing | :altered | :unchecked or faults.find(tree, packages).has(finding)
  }

  faults_then = faults.find(baseline.tree, baseline.packages)
  known = Set.of(faults_then.map(fault => (fault.kind, fault.path)))
  faults.find(tree, packages).filter(fault => {
    fault.kind is :unchecked or not known.has((fault.kind, fault.path))
  })
}

fn gaps_in_either(tree: Tree, baseline: Baseline) -> List<Finding> {
  claim every finding in result { finding.kind is :unread | :skipped and not finding.is_whole }
  claim are_gaps_named(tree, result) and are_gaps_named(baseline.tree, result)

  now = survey.gaps(tree)
  known = Set.of(now.map(gap => (gap.kind, gap.path)))
  then = survey.gaps(baseline.tree)
  prove are_gaps_named(tree, now)
  prove are_gaps_named(baseline.tree, then)
  var found = copy now
  for at, gap in then {
    invariant every done in then[..at] {
      any finding in found { finding.kind == done.kind and finding.path == done.path }
    }

    if known.has((gap.kind, gap.path)) { continue }
    found.push(Finding { ..gap, detail: "{gap.detail}, when the baseline was saved" })
  }

  found
}

proof fn new_stray_unfolds(tree: Tree, packages: [Package], baseline: Baseline, id: Id) {
  require id < tree.entries.size
  claim is_new_stray(tree, packages, baseline, id)
    == (id > 0
      and not ownership.is_owned(tree, packages, id)
      and (is_new_or_was_owned(tree, baseline, id)
        or is_new_stray(tree, packages, baseline, tree.entries[id].parent)))
}
