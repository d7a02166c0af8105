// Makes a run's report in three steps: the survey finds, --ignore drops, and --package narrows.
import ./baseline { Baseline }
import ./comparison
import ./findings { Finding }
import ./ignoring { Ignored }
import ./inventory { Inventory }
import ./narrowing { Scope }
import ./ownership
import ./survey { Settings }
import ./tree { Tree }

// What the user asked to be told.
pub data Request {
  expands: Bool,
  window: Duration,
  is_saving: Bool,  // Only what wasn't read is reported.
  ignored: Ignored,
  names: List<Text>,  // the packages to narrow the report to, if there are any
}

// `ignored` and `left_out` count the findings that --ignore and --package took away.
pub data Report { findings: List<Finding>, ignored: Size, left_out: Size }

pub spec fn has_unread(tree: Tree) -> Bool {
  any entry in tree.entries { entry.gap is some(:failed(_) | :unfinished) }
}

pub fn Report.new(
  request: Request,
  tree: Tree,
  inventory: Inventory,
  baseline: Baseline?,
) -> Report {
  // What wasn't read is never ignored or left out.
  claim if has_unread(tree) or (baseline is some(then) and has_unread(then.tree)) {
    result.findings.any(finding => finding.kind is :unread)
  }

  claim if ownership.has_hidden_path(tree, inventory.packages) {
    result.findings.any(finding => finding.kind is :unchecked)
  }

  var found = find(request, tree, inventory, baseline, expands: request.expands)
  total = found.size
  request.ignored.drop_from(tree, edit found)
  unignored = found.size
  if not request.names.is_empty() { narrow(request, tree, inventory, baseline, edit found) }
  Report { ignored: total - unignored, left_out: unignored - found.size, findings: found }
}

pub fn find(
  request: Request,
  tree: Tree,
  inventory: Inventory,
  baseline: Baseline?,
  expands: Bool,
) -> List<Finding> {
  claim if has_unread(tree) or (baseline is some(then) and has_unread(then.tree)) {
    result.any(finding => finding.kind is :unread)
  }

  claim if ownership.has_hidden_path(tree, inventory.packages) {
    result.any(finding => finding.kind is :unchecked)
  }

  settings = Settings { expands, window: request.window }
  if baseline is some(then) { return comparison.compare(tree, inventory, then, settings) }

  var found = survey.survey(tree, inventory.packages, settings)
  if request.is_saving {
    found.retain(finding => finding.kind is :unchecked | :unread | :skipped)
  }

  found
}

// A branch may be kept for an entry in it, and an entry for its branch. So narrowing needs the
// findings both as branches and as entries, and `found` is only one of the two.
fn narrow(
  request: Request,
  tree: Tree,
  inventory: Inventory,
  baseline: Baseline?,
  edit found: List<Finding>,
) {
  claim narrowing.adds_nothing(old found, found) and narrowing.keeps_all_unread(old found, found)

  // Damage since a baseline is never left out, whoever is suspected of it.
  claim baseline is none or every finding in old found {
    finding.kind is not :missing | :altered | :changed | :removed or found.has(finding)
  }

  // Nor is a leftover that the package's own former list has.
  claim request.expands or every finding in old found {
    if finding.kind is :leftover
        and narrowing.is_in_former_list(request.names, tree, inventory.packages, finding.entry) {
      found.has(finding)
    }
  }

  is_since = baseline is not none
  if request.expands {
    branches = find_unignored(request, tree, inventory, baseline, expands: false)
    scope = Scope.new(request.names, is_since, tree, inventory.packages, expanded: found)
    narrowing.narrow_expanded(scope, tree, branches, edit found)
  } else {
    entries = find_unignored(request, tree, inventory, baseline, expands: true)
    scope = Scope.new(request.names, is_since, tree, inventory.packages, expanded: entries)
    narrowing.narrow(scope, edit found)
  }
}

fn find_unignored(
  request: Request,
  tree: Tree,
  inventory: Inventory,
  baseline: Baseline?,
  expands: Bool,
) -> List<Finding> {
  var found = find(request, tree, inventory, baseline, expands)
  request.ignored.drop_from(tree, edit found)
  found
}
