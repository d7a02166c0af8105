// Narrows the report to some packages' findings. This comes after the survey and --ignore, so it
// never changes who owns an entry, or a guess at its maker.
import ./findings { Finding, printable }
import ./history
import ./packages { Package }
import ./tree { Id, Tree }

pub data UnknownPackage { name: Text }

// Here and below, the names are spelled as the report prints them.
pub fn require_known(names: [Text], packages: [Package], log: [u8]) {
  if names.is_empty() { return }

  known = packages.map(package => package.name) + history.names_in(log)
  printed = Set.of(known.map(name => printable(name)))
  for name in names {
    if not printed.has(name) { fail UnknownPackage { name } }
  }
}

pub fn narrow(names: [Text], edit found: List<Finding>) {
  found.retain(finding => is_kept(names, finding))
}

// Each entry of an expanded branch has makers of its own, but whether a survey is clean mustn't
// depend on --expand. So if they'd change the outcome, an entry goes with its branch instead.
// `unexpanded` is what the same survey finds without --expand.
pub fn narrow_expanded(
  names: [Text],
  tree: Tree,
  unexpanded: [Finding],
  edit found: List<Finding>,
) {
  kept = unexpanded.filter(finding => is_kept(names, finding))
  by_entry = found.filter(finding => is_kept(names, finding))
  if findings.outcome_of(by_entry) == findings.outcome_of(kept) {
    found = by_entry
    return
  }

  members = entries_in(tree, kept.filter(finding => is_branch(finding)))
  found.retain(finding => {
    if is_branch(finding) { members.has(finding.entry) } else { is_kept(names, finding) }
  })
}

fn is_branch(finding: Finding) -> Bool { finding.kind is :leftover | :unowned }

fn entries_in(tree: Tree, branches: [Finding]) -> Set<Id> {
  var entries = Set.of(branches.filter(branch => branch.is_whole).map(branch => branch.entry))
  for id, entry in tree.entries {
    if entries.has(entry.parent) { entries.add(id) }
  }

  for branch in branches { entries.add(branch.entry) }
  entries
}

// What wasn't read may hide any package's mess, so it's kept, as is what never has a maker.
fn is_kept(names: [Text], finding: Finding) -> Bool {
  match finding.kind {
    :missing | :altered => finding.packages.any(package => names.has(printable(package)))
    :changed | :leftover | :unowned =>
      finding.makers.any(maker => names.has(printable(maker.package)))
    :removed | :uncertain | :unchecked | :unread | :skipped => true
  }
}
