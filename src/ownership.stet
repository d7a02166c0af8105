// Decides who answers for each entry of the tree.
import ./packages { Listing, Package }
import ./tree { End, Id, Tree, root, steps_of }

// An entry has the highest standing that any list gives it, or gives anything inside it.
pub table Standing | rank: Int {
  unowned          | 0  // No package lists it.
  leftover         | 1  // Only former packages do.
  uncertain        | 2  // A listed path that couldn't be followed may lead to it.
  owned            | 3  // An installed package lists it, or needs it to reach something that it lists.
}

fn standing_given_by(package: Package) -> Standing {
  if package.is_installed { :owned } else { :leftover }
}

pub spec fn needs(tree: Tree, package: Package, id: Int) -> Bool {
  any listing in package.listings {
    entries_behind(tree, listing) returns _ and any at in entries_behind(tree, listing) { at == id }
  }
}

// Whether a package of this sort needs the entry, or anything inside it, for a path that it lists.
pub spec fn is_needed_within(
  tree: Tree,
  packages: [Package],
  top: Int,
  is_installed: Bool,
) -> Bool {
  any id in 0..tree.entries.size {
    tree.is_within(id, top) and is_needed(tree, packages, id, is_installed)
  }
}

spec fn is_needed(tree: Tree, packages: [Package], id: Int, is_installed: Bool) -> Bool {
  any package in packages {
    package.is_installed == is_installed and needs(tree, package, id)
  }
}

pub spec fn is_owned(tree: Tree, packages: [Package], id: Int) -> Bool {
  id == root or is_needed_within(tree, packages, id, true)
}

// Whether any listed path goes into something that wasn't read.
pub spec fn has_hidden_path(tree: Tree, packages: [Package]) -> Bool {
  any package in packages {
    any listing in package.listings {
      tree.resolve(listing.path) returns _ and tree.resolve(listing.path).end is :unread(_)
    }
  }
}

// Returns the standing of each entry, by its id.
pub fn standings_of(tree: Tree, packages: [Package]) -> List<Standing> {
  claim result.size == tree.entries.size and result[root] == :owned

  // Wherever a listed path leads, that entry isn't unowned, and it's owned if the package is
  // installed.
  claim every package in packages {
    every listing in package.listings {
      if tree.resolve(listing.path) returns route {
        is_at_least(result, route.end, if package.is_installed { :owned } else { :leftover })
      }
    }
  }

  // A folder stands at least as high as anything in it.
  claim every id in 0..result.size { result[tree.entries[id].parent].rank >= result[id].rank }
  claim every top in 0..result.size {
    every id in 0..result.size {
      if tree.is_within(id, top) { result[top].rank >= result[id].rank }
    }
  }

  // Each standing is earned, so no entry passes for owned without an owner.
  claim every id, standing in result { (standing is :owned) == is_owned(tree, packages, id) }
  claim every id, standing in result {
    match standing {
      :unowned => not is_needed_within(tree, packages, id, false)
      :leftover => is_needed_within(tree, packages, id, false)
      :uncertain => has_hidden_path(tree, packages)
      :owned => true
    }
  }

  var standings = List.filled(tree.entries.size, Standing.unowned)
  standings[root] = :owned
  for at, package in packages {
    invariant standings.size == tree.entries.size and standings[root] == :owned
    invariant every id, standing in standings {
      match standing {
        :unowned => true
        :leftover => is_needed(tree, packages, id, false)
        :uncertain => false
        :owned => id == root or is_needed(tree, packages, id, true)
      }
    }

    invariant every done in packages[..at] {
      every id, standing in standings {
        if needs(tree, done, id) { standing.rank >= standing_given_by(done).rank }
      }
    }

    invariant every done in packages[..at] {
      every listing in done.listings {
        if tree.resolve(listing.path) returns route {
          is_at_least(standings, route.end, standing_given_by(done))
        }
      }
    }

    mark_listed(edit standings, tree, package)
  }

  mark_uncertain(edit standings, tree, names_in_doubt(tree, packages))
  pass_up_to_folders(edit standings, tree)
  standings
}

spec fn never_lower(after: [Standing], before: [Standing]) -> Bool {
  after.size == before.size and every id in 0..after.size { after[id].rank >= before[id].rank }
}

spec fn higher(a: Standing, b: Standing) -> Standing {
  if a.rank >= b.rank { a } else { b }
}

pub spec fn is_at_least(standings: [Standing], end: End, standing: Standing) -> Bool {
  if end is :found(id) { id < standings.size and standings[id].rank >= standing.rank } else { true }
}

fn mark_listed(edit standings: List<Standing>, tree: Tree, package: Package) {
  claim never_lower(standings, old standings)
  claim every listing in package.listings {
    if tree.resolve(listing.path) returns route {
      is_at_least(standings, route.end, standing_given_by(package))
    }
  }

  claim every id, standing in standings {
    if needs(tree, package, id) {
      standing == higher((old standings)[id], standing_given_by(package))
    } else {
      standing == (old standings)[id]
    }
  }

  for listing in package.listings {
    raise_all(edit standings, entries_behind(tree, listing), standing_given_by(package))
  }
}

fn raise_all(edit standings: List<Standing>, ids: [Id], standing: Standing) {
  claim never_lower(standings, old standings)
  claim every id in ids { id < standings.size and standings[id].rank >= standing.rank }
  claim every id, now in standings {
    now == (old standings)[id] or (now == standing and any at in ids { at == id })
  }

  for id in ids { raise(edit standings, id, standing) }
}

fn mark_uncertain(edit standings: List<Standing>, tree: Tree, names: Set<Text>) {
  claim never_lower(standings, old standings)
  claim every id, now in standings {
    now == (old standings)[id] or (now is :uncertain and names.has(tree.entries[id].name))
  }

  for id, entry in tree.entries {
    if names.has(entry.name) { raise(edit standings, id, :uncertain) }
  }
}

fn pass_up_to_folders(edit standings: List<Standing>, tree: Tree) {
  require standings.size == tree.entries.size
  claim never_lower(standings, old standings)
  claim every id in 0..standings.size {
    standings[tree.entries[id].parent].rank >= standings[id].rank
  }

  claim every top in 0..standings.size {
    every id in 0..standings.size {
      if tree.is_within(id, top) { standings[top].rank >= standings[id].rank }
    }
  }

  claim every top, now in standings {
    any id in 0..standings.size { tree.is_within(id, top) and now == (old standings)[id] }
  }

  spec var sources = range_list(0, standings.size)
  for id in reverse 0..standings.size {
    // Each standing has come up from an entry at or below the one that now has it.
    invariant sources.size == standings.size and every top, source in sources {
      0 <= source < standings.size
        and tree.is_within(source, top)
        and standings[top] == (old standings)[source]
    }

    parent = tree.entries[id].parent
    proof tree.is_within_parent(sources[id], id)
    spec sources = if standings[parent].rank < standings[id].rank {
      sources.with_item_at(parent, sources[id])
    } else {
      sources
    }

    raise(edit standings, parent, standings[id])
  }
}

fn raise(edit standings: List<Standing>, id: Id, standing: Standing) {
  if standings[id].rank < standing.rank { standings[id] = standing }
}

// Returns the entry that a listed path names, and the folders and links that it needs to get there.
pub fn entries_behind(tree: Tree, listing: Listing) -> List<Id> {
  claim if tree.resolve(listing.path).end is :found(id) { result.has(id) }

  // A path that may be absent, and is, needs nothing.
  claim if listing.origin.is_expected or tree.resolve(listing.path).end is :found(_) | :unread(_) {
    every id in tree.resolve(listing.path).passed { result.has(id) }
  } else {
    result.is_empty()
  }

  // A file is only needed by a path that ends at it.
  claim every id in result {
    tree.entries[id].shape is :folder | :link(_)
      or (tree.resolve(listing.path).end is :found(end) | :not_folder(end) | :unread(end)
        and end == id)
  }

  route = tree.resolve(listing.path)
  if not listing.origin.is_expected and route.end is not :found(_) | :unread(_) { return [] }

  var entries = route.passed
  match route.end {
    :found(id) | :not_folder(id) | :unread(id) => entries.push(id)
    :absent(..) | :too_many_links(_) => {}
  }

  // A listed folder may have become a link to another, which is then the same place.
  if route.end is :found(id) and tree.entries[id].shape is :link(_) {
    onward = tree.resolve("{listing.path}/")
    if onward.end is :found(folder) { entries.append(onward.passed + [folder]) }
  }

  entries
}

// A folder that wasn't read may hide a link to any other. So a listed path that enters one could be
// a spelling of any entry that has the same last name.
fn names_in_doubt(tree: Tree, packages: [Package]) -> Set<Text> {
  claim result.is_empty() or has_hidden_path(tree, packages)

  var names = Set<Text>()
  for package in packages {
    for listing in package.listings {
      if tree.resolve(listing.path).end is :unread(_) {
        names.add(steps_of(listing.path).last() else "")
      }
    }
  }

  names
}
