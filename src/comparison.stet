// Surveys a tree against its baseline, and reports only what's happened since.
import ./baseline { Baseline }
import ./changes
import ./database
import ./faults
import ./findings { Finding }
import ./matching { Match }
import ./ownership { Standing }
import ./packages { Package }
import ./survey { Settings }
import ./suspects { Suspects }
import ./tree { Id, Tree }

// Returns the entries that are regular files in both, whose checksums `compare` needs.
pub fn files_to_measure(tree: Tree, baseline: Baseline) -> List<Id> {
  matches = matching.matches_in(baseline.tree, tree)
  tree.regular_files().filter(id => {
    matches[id] is :same(was) and baseline.tree.entries[was].shape is :file
  })
}

// Returns the findings in the report's order. `packages` has the baseline's too, as former ones.
pub fn compare(
  tree: Tree,
  packages: [Package],
  baseline: Baseline,
  has_dpkg: Bool,
  settings: Settings,
) -> List<Finding> {
  matches = matching.matches_in(baseline.tree, tree)
  standings_then = ownership.standings_of(baseline.tree, baseline.packages)
  standings =
    excuse_old_strays(tree, ownership.standings_of(tree, packages), matches, standings_then)
  suspects = Suspects.new(tree, packages, settings.window)

  var found = new_faults(tree, packages, baseline)
    + gaps_in_either(tree, baseline)
    + removals(tree, baseline.tree, standings_then, exempt_in(baseline.tree, has_dpkg))
    + survey.strays(tree, standings, suspects, settings.expands)

  exempt = exempt_in(tree, has_dpkg)
  for id, differences in changes.find(tree, packages, baseline, matches) {
    if standings[id] is :unowned | :leftover or exempt.has(id) { continue }
    found.push(changes.finding_for(tree, id, differences, suspects))
  }

  findings.sort(edit found)
  found
}

fn exempt_in(tree: Tree, has_dpkg: Bool) -> Set<Id> {
  if has_dpkg { database.working_entries(tree) } else { Set() }
}

// An old stray is given the standing `owned`, which keeps it out of every branch.
fn excuse_old_strays(
  tree: Tree,
  standings: [Standing],
  matches: [Match],
  standings_then: [Standing],
) -> List<Standing> {
  var excused = List<Standing>()
  for id, entry in tree.entries {
    is_in_branch = entry.parent < id and excused[entry.parent] is :unowned | :leftover
    is_news = is_in_branch or match matches[id] {
      :same(was) => standings_then[was] is :owned
      :absent => true
      :hidden => false
    }

    excused.push(if is_news or standings[id] is :uncertain { standings[id] } else { :owned })
  }

  excused
}

fn removals(tree: Tree, then: Tree, standings_then: [Standing], exempt: Set<Id>) -> List<Finding> {
  matches = matching.matches_in(tree, then)
  is_removed = List.filled_by(then.entries.size, id => {
    matches[id] is :absent and standings_then[id] is not :owned and not exempt.has(id)
  })

  var found = List<Finding>()
  for id, entry in then.entries {
    if is_removed[id] and not is_removed[entry.parent] {
      found.push(findings.finding_at(then, id, :removed, ""))
    }
  }

  found
}

fn new_faults(tree: Tree, packages: [Package], baseline: Baseline) -> List<Finding> {
  known =
    Set.of(faults.find(baseline.tree, baseline.packages).map(fault => (fault.kind, fault.path)))
  faults.find(tree, packages).filter(fault => {
    fault.kind is :unchecked or not known.has((fault.kind, fault.path))
  })
}

fn gaps_in_either(tree: Tree, baseline: Baseline) -> List<Finding> {
  var found = survey.gaps(tree)
  current = Set.of(found.map(gap => (gap.kind, gap.path)))
  for gap in survey.gaps(baseline.tree) {
    if current.has((gap.kind, gap.path)) { continue }
    found.push(Finding { ..gap, detail: "{gap.detail}, when the baseline was saved" })
  }

  found
}
