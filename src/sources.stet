// Reads package lists from the disk.
import io
import ./packages { Listing, Package }

// A source that's unreadable or damaged. The survey stops, since it would otherwise call that
// package's files unowned.
pub data BadSource { message: Text }

// Calls `parse`, and names the file if a line in it is bad.
pub fn parsed<T: Owned>(file: Str, parse: fn() -> T fails packages.BadLine) -> T {
  parse() catch e {
    fail BadSource { message: "{file}: line {e.number}: expected {e.expected}" }
  }
}

// Reads one list, or each NAME.list in a folder, with any NAME.md5sums that's beside it. A package
// is named after its list.
pub fn read_lists(path: Path, is_installed: Bool) -> List<Package> {
  // A source that the user names never counts for nothing.
  claim if succeeds { not result.is_empty() }

  if io.stat(path)?.kind is not some(:folder) {
    file = "{path}".cut_last('/').1 else "{path}"
    return [read_package(path, file.trim_suffix(".list"), is_installed)]
  }

  // Checksums with no list beside them are from a package whose list is missing.
  var has_sums = Map<Text, Bool>()
  for file in io.list_names(path) {
    if file.strip_suffix(".list") is some(stem) { _ = has_sums.get_or_insert(stem, false) }
    if file.strip_suffix(".md5sums") is some(stem) { has_sums[stem] = true }
  }

  if has_sums.is_empty() {
    fail BadSource { message: "{path}: this folder has no NAME.list directly in it" }
  }

  var found = List<Package>()
  for stem, has_them in has_sums {
    var package = read_package("{path}/{stem}.list", stem, is_installed)
    if has_them {
      package.listings.append(read_checksums("{path}/{stem}.md5sums"))
    }

    found.push(package)
  }

  found
}

// Each checksum is a listing of its own, so it needn't spell its path as the list does.
fn read_checksums(path: Path) -> List<Listing> {
  claim if succeeds {
    any io.read(from, _) returned contents {
      from == path
        and packages.parse_md5sums(contents) returns sums
        and every (listed, md5) in sums { result.has(Listing { path: listed, md5 }) }
    }
  }

  contents = io.read(path)
  sums = parsed("{path}", () => packages.parse_md5sums(contents))
  sums.map(((listed, md5)) => Listing { path: listed, md5 })
}

fn read_package(path: Path, stem: Str, is_installed: Bool) -> Package {
  claim if succeeds {
    result.is_installed == is_installed and any io.read(from, _) returned contents {
      from == path
        and packages.parse_list(contents) returns listings
        and result.listings == listings
    }
  }

  contents = io.read(path)
  modified = io.stat(path)?.modified.moment() else fail io.error(path, :missing)
  listings = parsed("{path}", () => packages.parse_list(contents))
  (name, _architecture) = stem.cut(':')
  Package { name, is_installed, listings, periods: [packages.period_of_list(:unpack, modified)] }
}
