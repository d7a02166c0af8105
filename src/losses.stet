// Finds the files that an installed package has lost since the baseline. When another package takes
// a file over, dpkg drops its listing but keeps its checksum. An upgrade drops both.
import ./packages { Package }
import ./tree { End, Id, Tree }

// Where a path leads, or would if nothing were lacking. Two spellings of a path have one
// destination.
data Destination { end: End, rest: Text }

fn destination_of(tree: Tree, path: Str) -> Destination {
  route = tree.resolve(path)
  Destination { end: route.end, rest: route.rest }
}

// Whether an installed package's unlisted checksum leads to the baseline's entry, in either tree,
// and no installed package lists it now.
pub spec fn is_lost(then: Tree, tree: Tree, packages: [Package], was: Id) -> Bool {
  opaque

  has_unlisted_checksum(then, tree, packages, was)
    and not is_in_installed_list(tree, packages, destination_of(tree, then.path_of(was)))
}

spec fn has_unlisted_checksum(then: Tree, tree: Tree, packages: [Package], was: Id) -> Bool {
  opaque

  then.path_of(was) returns _
    and destination_of(tree, then.path_of(was)) returns _
    and (is_end_of_checksum(then, packages, :found(was))
      or is_destination_of_checksum(tree, packages, destination_of(tree, then.path_of(was))))
}

spec fn is_end_of_checksum(tree: Tree, packages: [Package], end: End) -> Bool {
  any package in packages {
    package.is_installed and any path in package.unlisted_checksums {
      tree.resolve(path) returns _ and tree.resolve(path).end == end
    }
  }
}

spec fn is_destination_of_checksum(
  tree: Tree,
  packages: [Package],
  destination: Destination,
) -> Bool {
  any package in packages {
    package.is_installed and any path in package.unlisted_checksums {
      destination_of(tree, path) returns _ and destination_of(tree, path) == destination
    }
  }
}

spec fn is_in_installed_list(tree: Tree, packages: [Package], destination: Destination) -> Bool {
  any package in packages {
    package.is_installed and any listing in package.listings {
      listing.origin.is_in_list
        and destination_of(tree, listing.path) returns _
        and destination_of(tree, listing.path) == destination
    }
  }
}

// Returns the files that are lost. They're entries of the baseline's tree, `then`.
pub fn among(files: [Id], then: Tree, tree: Tree, packages: [Package]) -> Set<Id> {
  claim every was: Id {
    result.has(was) == (files.has(was) and is_lost(then, tree, packages, was))
  }

  var found = with_unlisted_checksums(files, then, tree, packages)

  // This is the usual case, and spares resolving every listed path.
  if found.is_empty() { return Set() }

  listed = listed_destinations(tree, packages)
  found.retain((_, destination) => not listed.has(destination))
  Set.of(found.keys())
}

// Returns the files that an unlisted checksum leads to, with where their own paths lead now.
fn with_unlisted_checksums(
  files: [Id],
  then: Tree,
  tree: Tree,
  packages: [Package],
) -> Map<Id, Destination> {
  claim every was in files {
    result.has(was) or not has_unlisted_checksum(then, tree, packages, was)
  }

  claim every was, destination in result {
    files.has(was)
      and has_unlisted_checksum(then, tree, packages, was)
      and destination == destination_of(tree, then.path_of(was))
  }

  paths = unlisted_checksums_of(packages)
  if paths.is_empty() { return Map() }

  ends_then = Set.of(paths.map(path => then.resolve(path).end))
  destinations_now = Set.of(paths.map(path => destination_of(tree, path)))
  prove every end: End {
    ends_then.has(end) == is_end_of_checksum(then, packages, end)
  }

  prove every destination: Destination {
    destinations_now.has(destination) == is_destination_of_checksum(tree, packages, destination)
  }

  var found = Map<Id, Destination>()
  for was in files {
    destination = destination_of(tree, then.path_of(was))
    if ends_then.has(:found(was)) or destinations_now.has(destination) { found[was] = destination }
  }

  found
}

fn unlisted_checksums_of(packages: [Package]) -> List<Text> {
  claim every package in packages {
    not package.is_installed or every path in package.unlisted_checksums { result.has(path) }
  }

  claim every path in result {
    any package in packages {
      package.is_installed and package.unlisted_checksums.has(path)
    }
  }

  var paths = List<Text>()
  for package in packages {
    if package.is_installed { paths.extend(package.unlisted_checksums) }
  }

  paths
}

fn listed_destinations(tree: Tree, packages: [Package]) -> Set<Destination> {
  claim every destination: Destination {
    result.has(destination) == is_in_installed_list(tree, packages, destination)
  }

  var destinations = Set<Destination>()
  for package in packages {
    if not package.is_installed { continue }
    for listing in package.listings {
      if listing.origin.is_in_list { destinations.add(destination_of(tree, listing.path)) }
    }
  }

  destinations
}
