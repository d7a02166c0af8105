// Reads package lists from the disk.
import io
import ./packages { Listing, Package }

// A source that's unreadable or damaged. The survey stops, since it would otherwise call that
// package's files unowned.
pub data BadSource { message: Text }

// Calls `parse`, and names the file if a line in it is bad.
pub fn parsed<T: Owned>(file: Str, parse: fn() -> T fails packages.BadLine) -> T {
  parse() catch e {
    fail BadSource { message: "{file}: line {e.number}: expected {e.expected}" }
  }
}

// Reads one list, or each NAME.list in a folder, with any NAME.md5sums that's beside it. A package
// is named after its list.
pub fn read_lists(path: Path, is_installed: Bool) -> List<Package> {
  if io.stat(path)?.kind is not some(:folder) {
    return [read_package(path, "{path}".cut_last('/').1 else "{path}", is_installed)]
  }

  var found = List<Package>()
  for file in io.list_names(path) {
    name = file.strip_suffix(".list") else continue
    var package = read_package("{path}/{file}", file, is_installed)
    if is_installed {
      package.listings.append(read_checksums(path, "{name}.md5sums"))
    }

    found.push(package)
  }

  found
}

// Each checksum is a listing of its own, so it needn't spell its path as the list does.
fn read_checksums(folder: Path, file: Str) -> List<Listing> {
  contents = io.read("{folder}/{file}") catch io.Error { reason: :missing, .. } { return [] }
  sums = parsed("{folder}/{file}", () => packages.parse_md5sums(contents))
  sums.map((path, md5) => Listing { path, md5 })
}

fn read_package(path: Path, file: Str, is_installed: Bool) -> Package {
  contents = io.read(path)
  modified = io.stat(path)?.modified.moment() else fail io.error(path, :missing)
  listings = parsed("{path}", () => packages.parse_list(contents))
  (name, _architecture) = file.trim_suffix(".list").cut(':')
  Package { name, is_installed, listings, periods: [packages.period_of_list(:unpack, modified)] }
}
