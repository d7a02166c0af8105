// Finds the files that an installed package has lost since the baseline. When another package takes
// a file over, dpkg drops its listing but keeps its checksum. An upgrade drops both.
import ./packages { Package }
import ./tree { End, Id, Tree }

// Where a path leads, or would if nothing were lacking. Two spellings of a path have one place.
data Place { end: End, rest: Text }

fn place_of(tree: Tree, path: Str) -> Place {
  route = tree.resolve(path)
  Place { end: route.end, rest: route.rest }
}

// Whether an installed package's unlisted checksum leads to the baseline's entry, in either tree,
// and no installed package lists it now.
pub spec fn is_lost(then: Tree, tree: Tree, packages: [Package], was: Id) -> Bool {
  opaque

  then.path_of(was) returns _
    and place_of(tree, then.path_of(was)) returns _
    and (is_end_of_checksum(then, packages, :found(was))
      or is_place_of_checksum(tree, packages, place_of(tree, then.path_of(was))))
    and not is_listed(tree, packages, place_of(tree, then.path_of(was)))
}

spec fn is_end_of_checksum(tree: Tree, packages: [Package], end: End) -> Bool {
  any package in packages {
    package.is_installed and any path in package.unlisted_checksums {
      tree.resolve(path) returns _ and tree.resolve(path).end == end
    }
  }
}

spec fn is_place_of_checksum(tree: Tree, packages: [Package], place: Place) -> Bool {
  any package in packages {
    package.is_installed and any path in package.unlisted_checksums {
      place_of(tree, path) returns _ and place_of(tree, path) == place
    }
  }
}

spec fn is_listed(tree: Tree, packages: [Package], place: Place) -> Bool {
  any package in packages {
    package.is_installed and any listing in package.listings {
      listing.origin.is_in_list
        and place_of(tree, listing.path) returns _
        and place_of(tree, listing.path) == place
    }
  }
}

// Returns the files that are lost. They're entries of the baseline's tree, `then`.
pub fn among(files: [Id], then: Tree, tree: Tree, packages: [Package]) -> Set<Id> {
  claim every was: Id {
    result.has(was) == (files.has(was) and is_lost(then, tree, packages, was))
  }

  paths = unlisted_checksums_of(packages)
  if paths.is_empty() { return Set() }

  ends_then = Set.of(paths.map(path => then.resolve(path).end))
  places_now = Set.of(paths.map(path => place_of(tree, path)))
  prove every end: End {
    ends_then.has(end) == is_end_of_checksum(then, packages, end)
  }

  prove every place: Place {
    places_now.has(place) == is_place_of_checksum(tree, packages, place)
  }

  var found = Map<Id, Place>()
  for at, was in files {
    invariant every id, place in found {
      then.path_of(id) returns _
        and place_of(tree, then.path_of(id)) returns _
        and place == place_of(tree, then.path_of(id))
        and files.has(id)
        and (ends_then.has(:found(id)) or places_now.has(place))
    }

    invariant every id in files[..at] { found.has(id) or not is_lost(then, tree, packages, id) }

    place = place_of(tree, then.path_of(was))
    if ends_then.has(:found(was)) or places_now.has(place) { found[was] = place }
  }

  // This is the usual case, and spares resolving every listed path.
  if found.is_empty() { return Set() }

  listed = listed_places(tree, packages)
  found.retain((_, place) => not listed.has(place))
  Set.of(found.keys())
}

fn unlisted_checksums_of(packages: [Package]) -> List<Text> {
  claim every path: Text {
    result.has(path) == any package in packages {
      package.is_installed and package.unlisted_checksums.has(path)
    }
  }

  var paths = List<Text>()
  for package in packages {
    if package.is_installed { paths.extend(package.unlisted_checksums) }
  }

  paths
}

fn listed_places(tree: Tree, packages: [Package]) -> Set<Place> {
  claim every place: Place { result.has(place) == is_listed(tree, packages, place) }

  var places = Set<Place>()
  for package in packages {
    if not package.is_installed { continue }
    for listing in package.listings {
      if listing.origin.is_in_list { places.add(place_of(tree, listing.path)) }
    }
  }

  places
}
