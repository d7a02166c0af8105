// Finds the packages that a branch is named after.
import ./clues { Clue, Sharers, Sign }
import ./packages { Package }
import ./places
import ./tree { Id, Tree, root }

// A name can be a package's, a program's that a package ships, or the first word of several
// packages' names, as postgresql is.
pub type Names { packages: Map<(Sign, Text), Sharers> }

pub fn Names.new(packages: [Package]) -> Names {
  var names = Names { packages: Map() }
  for package in packages {
    names.add(:package_name, package.name, package)
    names.add(:family_name, package.name.cut('-').0, package)
    for listing in package.listings {
      (folder, some(file)) = listing.path.cut_last('/') else continue
      if folder.ends_with("/bin") or folder.ends_with("/sbin") {
        names.add(:program_name, file, package)
      }
    }
  }

  names
}

fn Names.add(edit self, sign: Sign, name: Str, package: Package) {
  if name.is_empty() { return }
  edit sharers = @packages.get_or_insert((sign, name.lower_ascii()), [])
  if sharers.size <= clues.max_sharers { sharers.push_unique(package.name) }
}

// Tries the top's own name. Failing that, it tries the folders above it and the entries in it.
pub fn Names.clues(self, tree: Tree, top: Id, members: [Id]) -> List<Clue> {
  if @clue_in(tree, top) is some(clue) { return [clue] }

  var found = List<Clue>()
  if @clue_above(tree, top) is some(clue) { found.push(Clue { ..clue, sign: :nearby_name }) }

  children = members.filter(id => tree.entries[id].parent == top)
  inside = children.filter_map(id => @clue_in(tree, id))
  packages = Set.of(inside.flat_map(clue => clue.packages)).keys()
  if not packages.is_empty() {
    found.push(Clue { sign: :nearby_name, packages, reason: "a name inside it fits the package" })
  }

  found
}

fn Names.clue_above(self, tree: Tree, top: Id) -> Clue? {
  var folder = tree.entries[top].parent
  while folder != root {
    if @clue_in(tree, folder) is some(clue) { return clue }
    folder = tree.entries[folder].parent
  }

  none
}

// The longest match wins, so that foo-server.log is foo-server's and not foo's.
fn Names.clue_in(self, tree: Tree, id: Id) -> Clue? {
  name = tree.entries[id].name
  lowered = name.lower_ascii()
  for stem in stems(lowered) + stems(lowered[lowered.skip(0, ordering_prefix)..]) {
    for sign in [Sign.package_name, :program_name, :family_name] {
      packages = @packages.get((sign, stem)) else continue
      if places.is_common(tree, id) { return none }

      what = if sign is :program_name { "its program {stem}" } else { "the package" }
      return Clue { sign, packages, reason: "{name} is named after {what}" }
    }
  }

  none
}

// This is what comes before the name proper in .foo and 50-foo.conf.
const ordering_prefix = ascii_set("0123456789._-")

// Returns the name, and each start of it that ends before punctuation, longest first.
pub fn stems(name: Str) -> List<Str> {
  var found: List<Str> = [name]
  for at in reverse 1..name.size {
    if name[at] is '.' | '-' | '_' | '~' | '+' | '@' { found.push(name[..at]) }
  }

  found
}
