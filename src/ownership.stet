// Decides who answers for each entry of the tree.
import ./packages { Package }
import ./tree { End, Id, Tree, root }

// An entry has the highest standing that any list gives it, or gives anything inside it.
pub table Standing | rank: Int {
  unowned          | 0  // No package lists it.
  leftover         | 1  // Only former packages do.
  uncertain        | 2  // A listed path that couldn't be followed may lead to it.
  owned            | 3  // An installed package lists it, or needs it to reach something that it lists.
}

fn standing_given_by(package: Package) -> Standing {
  if package.is_installed { :owned } else { :leftover }
}

// Returns the standing of each entry, by its id.
pub fn standings_of(tree: Tree, packages: [Package]) -> List<Standing> {
  claim result.size == tree.entries.size and result[root] == :owned

  // Wherever a listed path leads, that entry isn't unowned, and it's owned if the package is
  // installed.
  claim every package in packages {
    every listing in package.listings {
      if tree.resolve(listing.path) returns route {
        is_at_least(result, route.end, if package.is_installed { :owned } else { :leftover })
      }
    }
  }

  // A folder stands at least as high as anything in it.
  claim every id in 0..result.size { result[tree.entries[id].parent].rank >= result[id].rank }

  var standings = List.filled(tree.entries.size, Standing.unowned)
  standings[root] = :owned
  for package in packages {
    invariant standings.size == tree.entries.size and standings[root] == :owned

    mark_listed(edit standings, tree, package)
  }

  mark_uncertain(edit standings, tree, names_in_doubt(tree, packages))
  pass_up_to_folders(edit standings, tree)
  standings
}

spec fn never_lower(after: [Standing], before: [Standing]) -> Bool {
  after.size == before.size and every id in 0..after.size { after[id].rank >= before[id].rank }
}

spec fn is_at_least(standings: [Standing], end: End, standing: Standing) -> Bool {
  if end is :found(id) { id < standings.size and standings[id].rank >= standing.rank } else { true }
}

fn mark_listed(edit standings: List<Standing>, tree: Tree, package: Package) {
  claim never_lower(standings, old standings)
  claim every listing in package.listings {
    if tree.resolve(listing.path) returns route {
      is_at_least(standings, route.end, standing_given_by(package))
    }
  }

  for listing in package.listings {
    raise_all(edit standings, entries_behind(tree, listing.path), standing_given_by(package))
  }
}

fn raise_all(edit standings: List<Standing>, ids: [Id], standing: Standing) {
  claim never_lower(standings, old standings)
  claim every id in ids { id < standings.size and standings[id].rank >= standing.rank }

  for id in ids { raise(edit standings, id, standing) }
}

fn mark_uncertain(edit standings: List<Standing>, tree: Tree, names: Set<Text>) {
  claim never_lower(standings, old standings)

  for id, entry in tree.entries {
    if names.has(entry.name) { raise(edit standings, id, :uncertain) }
  }
}

fn pass_up_to_folders(edit standings: List<Standing>, tree: Tree) {
  require standings.size == tree.entries.size
  claim never_lower(standings, old standings)
  claim every id in 0..standings.size {
    standings[tree.entries[id].parent].rank >= standings[id].rank
  }

  for id in reverse 0..standings.size {
    raise(edit standings, tree.entries[id].parent, standings[id])
  }
}

fn raise(edit standings: List<Standing>, id: Id, standing: Standing) {
  if standings[id].rank < standing.rank { standings[id] = standing }
}

// Returns the entry that a listed path names, and the folders and links that it needs to get there.
pub fn entries_behind(tree: Tree, path: Str) -> List<Id> {
  claim if tree.resolve(path).end is :found(id) { result.has(id) }

  route = tree.resolve(path)
  var entries = route.passed
  match route.end {
    :found(id) | :not_folder(id) | :unread(id) => entries.push(id)
    :absent(..) | :too_many_links(_) => {}
  }

  // A listed folder may have become a link to another, which is then the same place.
  if route.end is :found(id) and tree.entries[id].shape is :link(_) {
    onward = tree.resolve("{path}/")
    if onward.end is :found(folder) { entries.append(onward.passed + [folder]) }
  }

  entries
}

// A folder that wasn't read may hide a link to any other. So a listed path that enters one could be
// a spelling of any entry that has the same last name.
fn names_in_doubt(tree: Tree, packages: [Package]) -> Set<Text> {
  var names = Set<Text>()
  for package in packages {
    for listing in package.listings {
      if tree.resolve(listing.path).end is :unread(_) { names.add(last_name(listing.path)) }
    }
  }

  names
}

fn last_name(path: Str) -> Text {
  path.split('/').filter(name => name != "" and name != ".").last() else ""
}
