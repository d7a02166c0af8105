// Reads the dpkg database that's in the tree. Its paths are resolved in the tree like any others.
import io
import ./dpkg { Diversion, Record }
import ./dpkg_log { DpkgLog }
import ./findings
import ./inventory { Inventory }
import ./packages { Action, Listing, Package }
import ./refusal { Refusal }
import ./sources { parsed }
import ./tree { Id, Tree }

pub const home = "/var/lib/dpkg"
const info = "{home}/info"
const log = "/var/log/dpkg.log"

// Every list in info/ counts: one that isn't some record's is a former package's.
pub fn read(top: io.Folder, tree: Tree) -> Inventory {
  records = read_records(top, tree)
  file = "{home}/diversions"
  contents = read_whole_lines(top, tree, file) else []
  diversions = parsed(file, () => dpkg.parse_diversions(contents))

  var found = List<Package>(), recorded = Set<Text>()
  for record in records else [] {
    if record.state is :not_installed { continue }
    stem = stem_of(tree, record)
    found.push(read_package(top, tree, record, "{info}/{stem}", diversions))
    recorded.add("{stem}.list")
  }

  lists = names_in(tree, info).filter(name => name.ends_with(".list"))
  unrecorded = lists.filter(name => not recorded.has(name))
  for name in unrecorded { found.push(read_unrecorded(top, tree, name, diversions)) }

  has_dpkg = records is not none
  if has_dpkg {
    found.push(Package { name: "dpkg", is_installed: true, listings: own_files(tree) })
  }

  Inventory { packages: found, has_dpkg, warnings: warnings_about(unrecorded) }
}

// One warning speaks for all of the lists that no record accounts for.
fn warnings_about(unrecorded: [Text]) -> List<Text> {
  first = findings.printable(unrecorded.first() else return [])
  count = unrecorded.size.with_noun("list", "lists")
  [
    "dpkg has {count} that its status file doesn't account for, starting with {first}; "
      + "each counts as a former package's",
  ]
}

// Reads dpkg's log, after the one that it last replaced. A log that isn't there is empty.
pub fn read_log(top: io.Folder, tree: Tree) -> DpkgLog {
  DpkgLog.parse(["{log}.1", log].filter_map(file => read_file(top, tree, file)))
}

// If dpkg was interrupted, the numbered files in updates/ are newer than the status file.
fn read_records(top: io.Folder, tree: Tree) -> List<Record>? {
  if find(tree, "{home}/status") is none { return none }

  var records = read_status(top, tree, "{home}/status")
  for name in names_in(tree, "{home}/updates") {
    if not name.bytes.all(byte => byte.is_digit()) { continue }
    for update in read_status(top, tree, "{home}/updates/{name}") {
      records.retain(record => not update.replaces(record))
      records.push(update)
    }
  }

  records
}

fn read_status(top: io.Folder, tree: Tree, file: Str) -> List<Record> {
  contents = read_whole_lines(top, tree, file) else fail unreadable(file)
  parsed(file, () => dpkg.parse_status(contents))
}

// The architecture is only in the names of packages that can be installed for several.
fn stem_of(tree: Tree, record: Record) -> Text {
  long_stem = "{record.name}:{record.architecture}"
  if find(tree, "{info}/{long_stem}.list") is none { record.name } else { long_stem }
}

fn read_package(
  top: io.Folder,
  tree: Tree,
  record: Record,
  stem: Str,
  diversions: Map<Text, Diversion>,
) -> Package {
  list_contents = read_whole_lines(top, tree, "{stem}.list")
  if list_contents is none and record.state is :installed {
    fail Refusal { message: "{stem}.list: this installed package's list is missing" }
  }

  list = parsed("{stem}.list", () => packages.parse_list(list_contents else []))
  sum_contents = read_whole_lines(top, tree, "{stem}.md5sums") else []

  // As in dpkg, a path's last checksum is the one that counts.
  sums = Map.of_pairs(parsed("{stem}.md5sums", () => packages.parse_md5sums(sum_contents)))
  is_installed = record.state is not :config_files
  var package = Package {
    name: record.name,
    is_installed,
    listings: record.listings(list, sums, diversions),
    unlisted_checksums: record.unlisted_checksums(list, sums, diversions),
  }

  if find(tree, "{stem}.list") is some(id) {
    action: Action = if is_installed { :unpack } else { :remove }
    package.periods.push(packages.period_of_list(action, tree.entries[id].modified))
  }

  package
}

// The name and the time are taken as for --former, but it was dpkg that placed the files.
fn read_unrecorded(
  top: io.Folder,
  tree: Tree,
  list_name: Str,
  diversions: Map<Text, Diversion>,
) -> Package {
  file = "{info}/{list_name}"
  id = find(tree, file) else fail unreadable(file)
  contents = read_whole_lines(top, tree, file) else fail unreadable(file)
  list = parsed(file, () => packages.parse_list(contents))
  (name, _architecture) = list_name.trim_suffix(".list").cut(':')
  record = Record { name, architecture: "", state: :config_files, conffiles: Map() }
  Package {
    name,
    is_installed: false,
    listings: record.listings(list, Map(), diversions),
    periods: [packages.period_of_list(:unpack, tree.entries[id].modified)],
  }
}

// No list has the database's files, but they aren't left over.
fn own_files(tree: Tree) -> List<Listing> {
  var listings: List<Listing> = [Listing { path: home, origin: :optional }]
  folder = find(tree, home) else return listings
  for id in tree.entries_below([folder]) {
    listings.push(Listing { path: tree.path_of(id), origin: :optional })
  }

  listings
}

// Returns what dpkg rewrites whenever it runs: its folder, all that's in it, and its log.
pub fn working_entries(tree: Tree) -> Set<Id> {
  var entries = Set<Id>()
  if tree.resolve("{home}/").end is :found(folder) {
    entries.add(folder)
    entries.extend(tree.entries_below([folder]))
  }

  if tree.resolve(log).end is :found(id) { entries.add(id) }
  entries
}

// dpkg ends each line that it writes, so a file that stops inside one has been cut short.
fn read_whole_lines(top: io.Folder, tree: Tree, path: Str) -> List<u8>? {
  contents = try read_file(top, tree, path)
  if not contents.is_empty() and not contents.ends_with("\n") {
    fail Refusal { message: "{path}: it ends in the middle of a line" }
  }

  contents
}

// Returns none only if the file is known not to be there.
fn read_file(top: io.Folder, tree: Tree, path: Str) -> List<u8>? {
  top.open(tree.path_of(try find(tree, path))[1..]).read_all()
}

// Returns the names in order. A folder that isn't there has none.
fn names_in(tree: Tree, path: Str) -> List<Text> {
  folder = find(tree, "{path}/") else return []
  if tree.entries[folder].gap is not none { fail unreadable(path) }
  tree.entries[1..].filter(entry => entry.parent == folder).map(entry => entry.name).sorted()
}

fn find(tree: Tree, path: Str) -> Id? {
  match tree.resolve(path, follow: true).end {
    :found(id) => id
    :absent(..) | :not_folder(_) => none
    :too_many_links(_) | :unread(_) => fail unreadable(path)
  }
}

fn unreadable(path: Str) -> Refusal { Refusal { message: "{path}: it couldn't be read" } }
