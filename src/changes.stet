// Finds the entries that are in both a tree and its baseline, and differ.
import ./baseline { Baseline }
import ./findings { Finding }
import ./matching { Match }
import ./packages { Package }
import ./suspects { Suspects }
import ./tree { Access, Entry, Id, Md5, Shape, Tree }

pub type Difference =
  | shape(from: Shape, to: Shape)
  | contents
  | target(from: Text, to: Text)
  | mode(from: u16, to: u16)
  | owner(from: Access, to: Access)

// Returns the differences of each entry that has any, by its id.
pub fn find(
  tree: Tree,
  packages: [Package],
  baseline: Baseline,
  matches: [Match],
) -> Map<Id, List<Difference>> {
  listed_now = listed_checksums(tree, packages)
  listed_then = listed_checksums(baseline.tree, baseline.packages)
  var found = Map<Id, List<Difference>>()
  for id, entry in tree.entries {
    :same(was) = matches[id] else continue
    is_upgraded =
      entry.md5 is some(md5) and listed_now.has((id, md5)) and not listed_then.has((was, md5))
    its = differences(baseline.tree.entries[was], entry, is_upgraded)
    if not its.is_empty() { found[id] = its }
  }

  found
}

pub fn finding_for(tree: Tree, id: Id, its: [Difference], suspects: Suspects) -> Finding {
  detail = its.map(difference => describe(difference)).join("; ")
  makers = suspects.of_change(tree, id, its.any(difference => difference is :target(..)))
  Finding { ..findings.finding_at(tree, id, :changed, detail), makers }
}

// Returns each checksum that an installed package gives, with the entry that it's for.
fn listed_checksums(tree: Tree, packages: [Package]) -> Set<(Id, Md5)> {
  var listed = Set<(Id, Md5)>()
  for package in packages {
    if not package.is_installed { continue }
    for listing in package.listings {
      md5 = listing.md5 else continue
      if tree.resolve(listing.path).end is :found(id) { listed.add((id, md5)) }
    }
  }

  listed
}

// Returns the differences in the report's order. Only what both runs read is compared.
fn differences(then: Entry, now: Entry, is_upgraded: Bool) -> List<Difference> {
  var found = List<Difference>()
  match (then.shape, now.shape) {
    (:unknown, _) | (_, :unknown) => return []
    (:file, :file) => if then.md5 is some(before) and now.md5 is some(after) {
      if before != after and not is_upgraded { found.push(:contents) }
    }
    (:link(from), :link(to)) => if from != to { found.push(:target(from, to)) }
    (:folder, :folder) | (:special, :special) => {}
    (from, to) => return [:shape(from, to)]
  }

  // A mount shows the other file system's mode and owner.
  if then.gap is some(:mount_point) or now.gap is some(:mount_point) { return found }

  (before, after) = (then.access, now.access)
  if before.mode != after.mode { found.push(:mode(before.mode, after.mode)) }
  if before.user != after.user or before.group != after.group { found.push(:owner(before, after)) }
  found
}

fn describe(difference: Difference) -> Text {
  match difference {
    :shape(from, to) => "{type_name(from)} -> {type_name(to)}"
    :contents => "contents"
    :target(from, to) => "target {from} -> {to}"
    :mode(from, to) => "mode {Int(from).to_radix(8, 4)} -> {Int(to).to_radix(8, 4)}"
    :owner(from, to) => "owner {from.user}:{from.group} -> {to.user}:{to.group}"
  }
}

fn type_name(shape: Shape) -> Text {
  if shape is :link(_) { "link" } else { "{shape}" }
}
