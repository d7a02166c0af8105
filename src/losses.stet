// Finds the files that an installed package has lost since the baseline. When another package takes
// a file over, dpkg drops its listing but keeps its checksum. An upgrade drops both.
import ./packages { Package }
import ./tree { End, Id, Tree }

// Where a path leads, or would if nothing were lacking. Two spellings of a path have one place.
data Place { end: End, rest: Text }

fn place_of(tree: Tree, path: Str) -> Place {
  route = tree.resolve(path)
  Place { end: route.end, rest: route.rest }
}

// Returns the files that a path in `checksummed` leads to, in either tree, and that no installed
// package lists now. The files are entries of the baseline's tree, `then`.
pub fn among(
  files: [Id],
  then: Tree,
  tree: Tree,
  packages: [Package],
  checksummed: [Text],
) -> Set<Id> {
  if checksummed.is_empty() { return Set() }

  ends_then = Set.of(checksummed.map(path => then.resolve(path).end))
  places_now = Set.of(checksummed.map(path => place_of(tree, path)))
  found = files.filter(was => {
    ends_then.has(:found(was)) or places_now.has(place_of(tree, then.path_of(was)))
  })

  // This is the usual case, and spares resolving every listed path.
  if found.is_empty() { return Set() }

  listed = listed_places(tree, packages)
  Set.of(found.filter(was => not listed.has(place_of(tree, then.path_of(was)))))
}

fn listed_places(tree: Tree, packages: [Package]) -> Set<Place> {
  var places = Set<Place>()
  for package in packages {
    if not package.is_installed { continue }
    for listing in package.listings {
      if listing.is_in_list() { places.add(place_of(tree, listing.path)) }
    }
  }

  places
}
