// Narrows the report to some packages' findings. This comes after the survey and --ignore, so it
// never changes who owns an entry, or a guess at its maker.
import ./findings { Finding, printable }
import ./history
import ./packages { Package }

pub data UnknownPackage { name: Text }

// Here and below, the names are spelled as the report prints them.
pub fn require_known(names: [Text], packages: [Package], log: [u8]) {
  if names.is_empty() { return }

  known = packages.map(package => package.name) + history.names_in(log)
  printed = Set.of(known.map(name => printable(name)))
  for name in names {
    if not printed.has(name) { fail UnknownPackage { name } }
  }
}

pub fn narrow(names: [Text], edit found: List<Finding>) {
  found.retain(finding => is_kept(names, finding))
}

// What wasn't read may hide any package's mess, so it's kept, as is what never has a maker.
fn is_kept(names: [Text], finding: Finding) -> Bool {
  match finding.kind {
    :missing | :altered => finding.packages.any(package => names.has(printable(package)))
    :changed | :leftover | :unowned =>
      finding.makers.any(maker => names.has(printable(maker.package)))
    :removed | :uncertain | :unchecked | :unread | :skipped => true
  }
}
