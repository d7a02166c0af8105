// Reads package lists from the disk.
import file_details
import io
import system
import ./packages { Listing, Package }
import ./refusal { Refusal }
import ./tree { max_links, steps_of }

// Calls `parse`, and names the file if a line in it is bad. That stops the survey, which would
// otherwise call the package's files unowned.
pub fn parsed<T: Owned>(file: Str, parse: fn() -> T fails packages.BadLine) -> T {
  parse() catch e {
    fail Refusal { message: "{file}: line {e.number}: expected {e.expected}" }
  }
}

// Reads one list, or each NAME.list in a folder, with any NAME.md5sums that's beside it. A package
// is named after its list.
pub fn read_lists(path: Path, is_installed: Bool) -> List<Package> {
  // A source that the user names never counts for nothing.
  claim if succeeds { not result.is_empty() }

  if io.stat(path)?.kind is not some(:folder) {
    file = "{path}".cut_last('/').1 else "{path}"
    return [read_package(path, file.trim_suffix(".list"), is_installed)]
  }

  // Checksums with no list beside them are from a package whose list is missing.
  var has_sums = Map<Text, Bool>()
  for file in io.list_names(path) {
    if file.strip_suffix(".list") is some(stem) { _ = has_sums.get_or_insert(stem, false) }
    if file.strip_suffix(".md5sums") is some(stem) { has_sums[stem] = true }
  }

  if has_sums.is_empty() {
    fail Refusal { message: "{path}: this folder has no NAME.list directly in it" }
  }

  var found = List<Package>()
  for stem, has_them in has_sums {
    var package = read_package(file_in(path, "{stem}.list"), stem, is_installed)
    if has_them {
      package.listings.append(read_checksums(file_in(path, "{stem}.md5sums")))
    }

    found.push(package)
  }

  found
}

// Each checksum is a listing of its own, so it needn't spell its path as the list does.
fn read_checksums(path: Path) -> List<Listing> {
  claim if succeeds {
    any io.read(from, _) returned contents {
      from == path
        and packages.parse_md5sums(contents) returns sums
        and every (listed, md5) in sums { result.has(Listing { path: listed, md5 }) }
    }
  }

  contents = io.read(path)
  sums = parsed("{path}", () => packages.parse_md5sums(contents))
  sums.map(((listed, md5)) => Listing { path: listed, md5 })
}

fn read_package(path: Path, stem: Str, is_installed: Bool) -> Package {
  claim if succeeds {
    result.is_installed == is_installed and any io.read(from, _) returned contents {
      from == path
        and packages.parse_list(contents) returns listings
        and result.listings == listings
    }
  }

  contents = io.read(path)
  modified = io.stat(path)?.modified.moment() else fail io.error(path, :missing)
  listings = parsed("{path}", () => packages.parse_list(contents))
  (name, _architecture) = stem.cut(':')
  Package { name, is_installed, listings, periods: [packages.period_of_list(:unpack, modified)] }
}

// The runtime follows no link out of a folder, but its refusal comes with advice that's meant for a
// programmer. So such a link is refused here first.
fn file_in(folder: Path, name: Str) -> Path {
  file: Path = "{folder}/{name}"
  is_out = leads_out(folder, name) catch e { fail io.error(file, e.reason) }
  if is_out {
    fail Refusal { message: "{file}: it's a link that leaves the folder" }
  }

  file
}

// Follows links by their text, and looks at nothing outside the folder. A link to nothing, or a
// loop, is left for the read to report.
fn leads_out(folder: Path, file: Str) -> Bool {
  var pending: List<Text> = [file], entered = List<Text>(), links = 0
  while pending.pop() is some(name) {
    if name == ".." {
      if entered.pop() is none { return true }
      continue
    }

    entered.push(name)
    path = folder.inside(entered.join("/")) else fail io.error(folder, :invalid)
    kind = io.stat_no_follow(path)?.kind
    if kind is some(:folder) { continue }
    if kind is not some(:link) or links == max_links { break }

    links += 1
    _ = entered.pop()
    var target = system.decode_file_name(file_details.link_target(path))
    if target.starts_with("/") {
      target = after_folder(folder, target) else return true
      entered.clear()
    }

    pending.append(steps_of(target).reversed().map(step => "{step}"))
  }

  false
}

// Returns the rest of an absolute path that begins with the folder's, as it really is or as given.
fn after_folder(folder: Path, target: Str) -> Text? {
  (path, real, given) = (tidy(target), tidy(io.real_path(folder)), tidy("{folder}"))
  if path.strip_prefix(real) is some(rest) { return rest }
  if "{folder}".starts_with("/") { return try path.strip_prefix(given) }

  // The working folder is off limits. So if the folder was given by way of a link, any start that
  // ends as it was given may be that link, and the runtime has to decide.
  is_linked = not real.ends_with(given) or io.stat_no_follow(folder)?.kind is some(:link)
  if is_linked { try path.cut_text(given).1 } else { none }
}

// Spells a//./b as /a/b/.
fn tidy(path: Str) -> Text { "/{steps_of(path).map(name => "{name}/").join("")}" }
