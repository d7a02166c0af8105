// Finds the entries that are in both a tree and its baseline, and differ.
import ./baseline { Baseline }
import ./findings { Finding }
import ./matching { Match }
import ./packages { Listing, Package }
import ./suspects { Suspects }
import ./tree { Access, Entry, Id, Md5, Shape, Tree }

pub type Difference =
  | shape(from: Shape, to: Shape)
  | contents
  | target(from: Text, to: Text)
  | mode(from: u16, to: u16)
  | owner(from: Access, to: Access)

// Whether an installed package gives this entry this checksum.
spec fn has_listed_checksum(tree: Tree, packages: [Package], id: Int, md5: Md5) -> Bool {
  any package in packages {
    package.is_installed and any listing in package.listings { gives(tree, listing, id, md5) }
  }
}

spec fn gives(tree: Tree, listing: Listing, id: Int, md5: Md5) -> Bool {
  listing.md5 == md5
    and tree.resolve(listing.path) returns _
    and tree.resolve(listing.path).end is :found(at)
    and at == id
}

// Whether what both runs read of an entry differs. Its contents may be excused.
spec fn differs(then: Entry, now: Entry, is_excused: Bool) -> Bool {
  is_mount = then.gap is some(:mount_point) or now.gap is some(:mount_point)
  has_both_sums = now.shape is :file and then.md5 is not none and now.md5 is not none
  then.shape is not :unknown
    and now.shape is not :unknown
    and (then.shape != now.shape
      or (then.access != now.access and not is_mount)
      or (has_both_sums and then.md5 != now.md5 and not is_excused))
}

pub spec fn has_changed(tree: Tree, packages: [Package], baseline: Baseline, id: Int) -> Bool {
  opaque

  :same(was) = matching.match_in(baseline.tree, tree, id) else return false
  now = tree.entries.get(id) else return false
  has_new_checksum = now.md5 is some(md5)
    and has_listed_checksum(tree, packages, id, md5)
    and not has_listed_checksum(baseline.tree, baseline.packages, was, md5)

  differs(baseline.tree.entries[was], now, has_new_checksum)
}

// Returns the differences of each entry that has any, by its id.
pub fn find(
  tree: Tree,
  packages: [Package],
  baseline: Baseline,
  matches: [Match],
) -> Map<Id, List<Difference>> {
  proved require matching.are_matches(matches, baseline.tree, tree)
  claim every id: Id { result.has(id) == has_changed(tree, packages, baseline, id) }

  listed_now = listed_checksums(tree, packages)
  listed_then = listed_checksums(baseline.tree, baseline.packages)
  var found = Map<Id, List<Difference>>()
  for id, entry in tree.entries {
    invariant every at: Id {
      found.has(at) == (at < id and has_changed(tree, packages, baseline, at))
    }

    :same(was) = matches[id] else continue
    is_upgraded =
      entry.md5 is some(md5) and listed_now.has((id, md5)) and not listed_then.has((was, md5))
    its = differences(baseline.tree.entries[was], entry, is_upgraded)
    if not its.is_empty() { found[id] = its }
  }

  found
}

pub fn finding_for(tree: Tree, id: Id, its: [Difference], suspects: Suspects) -> Finding {
  claim result.kind is :changed and result.entry == id and not result.is_whole

  detail = its.map(difference => describe(difference)).join("; ")
  makers = suspects.of_change(tree, id, its.any(difference => difference is :target(..)))
  Finding { ..findings.finding_at(tree, id, :changed, detail), makers }
}

// Returns each checksum that an installed package gives, with the entry that it's for.
fn listed_checksums(tree: Tree, packages: [Package]) -> Set<(Id, Md5)> {
  claim every id: Id {
    every md5: Md5 {
      result.has((id, md5)) == has_listed_checksum(tree, packages, id, md5)
    }
  }

  var listed = Set<(Id, Md5)>()
  for package in packages {
    if not package.is_installed { continue }
    spec before = listed
    for at, listing in package.listings {
      invariant every id: Id {
        every md5: Md5 {
          listed.has((id, md5))
            == (before.has((id, md5))
              or any earlier in package.listings[..at] { gives(tree, earlier, id, md5) })
        }
      }

      md5 = listing.md5 else continue
      if tree.resolve(listing.path).end is :found(id) { listed.add((id, md5)) }
    }
  }

  listed
}

// Returns the differences in the report's order. Only what both runs read is compared.
fn differences(then: Entry, now: Entry, is_upgraded: Bool) -> List<Difference> {
  claim result.is_empty() == not differs(then, now, is_upgraded)

  var found = List<Difference>()
  match (then.shape, now.shape) {
    (:unknown, _) | (_, :unknown) => return []
    (:file, :file) => if then.md5 is some(before) and now.md5 is some(after) {
      if before != after and not is_upgraded { found.push(:contents) }
    }
    (:link(from), :link(to)) => if from != to { found.push(:target(from, to)) }
    (:folder, :folder) | (:special, :special) => {}
    (from, to) => return [:shape(from, to)]
  }

  // A mount shows the other file system's mode and owner.
  if then.gap is some(:mount_point) or now.gap is some(:mount_point) { return found }

  (before, after) = (then.access, now.access)
  if before.mode != after.mode { found.push(:mode(before.mode, after.mode)) }
  if before.user != after.user or before.group != after.group { found.push(:owner(before, after)) }
  found
}

fn describe(difference: Difference) -> Text {
  match difference {
    :shape(from, to) => "{type_name(from)} -> {type_name(to)}"
    :contents => "contents"
    :target(from, to) => "target {from} -> {to}"
    :mode(from, to) => "mode {Int(from).to_radix(8, 4)} -> {Int(to).to_radix(8, 4)}"
    :owner(from, to) => "owner {from.user}:{from.group} -> {to.user}:{to.group}"
  }
}

fn type_name(shape: Shape) -> Text {
  if shape is :link(_) { "link" } else { "{shape}" }
}
