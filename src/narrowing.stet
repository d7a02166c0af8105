// Narrows the report to some packages' findings. This comes after the survey and --ignore, so it
// never changes who owns an entry, or a guess at its maker.
import ./findings { Finding, printable }

// The names are spelled as the report prints them.
pub fn narrow(names: [Text], edit found: List<Finding>) {
  found.retain(finding => is_kept(names, finding))
}

// What wasn't read may hide any package's mess, so it's kept, as is what never has a maker.
fn is_kept(names: [Text], finding: Finding) -> Bool {
  match finding.kind {
    :missing | :altered => finding.packages.any(package => names.has(printable(package)))
    :changed | :leftover | :unowned =>
      finding.makers.any(maker => names.has(printable(maker.package)))
    :removed | :uncertain | :unchecked | :unread | :skipped => true
  }
}
