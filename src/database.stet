// Reads the dpkg database that's in the tree. Its paths are resolved in the tree like any others.
import io
import ./dpkg { Diversion, Record }
import ./packages { Action, Listing, Package }
import ./sources { BadSource, parsed }
import ./tree { Id, Tree }

pub const home = "/var/lib/dpkg"

// Returns none if the tree has no database.
pub fn read_packages(top: io.Folder, tree: Tree) -> List<Package>? {
  records = try read_records(top, tree)
  file = "{home}/diversions"
  contents = read_whole_lines(top, tree, file) else []
  diversions = parsed(file, () => dpkg.parse_diversions(contents))

  var found = List<Package>()
  for record in records {
    if record.state is not :not_installed {
      found.push(read_package(top, tree, record, diversions))
    }
  }

  found.push(Package { name: "dpkg", is_installed: true, listings: own_files(tree) })
  found
}

// Returns dpkg's log, after the one that it last replaced. A log that isn't there is empty.
pub fn read_log(top: io.Folder, tree: Tree) -> List<u8> {
  earlier = read_file(top, tree, "/var/log/dpkg.log.1") else []
  concat([earlier, "\n", read_file(top, tree, "/var/log/dpkg.log") else []])
}

// If dpkg was interrupted, the numbered files in updates/ are newer than the status file.
fn read_records(top: io.Folder, tree: Tree) -> List<Record>? {
  if find(tree, "{home}/status") is none { return none }

  var records = read_status(top, tree, "{home}/status")
  updates = find(tree, "{home}/updates/") else return records
  if tree.entries[updates].gap is not none { fail unreadable("{home}/updates") }
  for entry in tree.entries {
    if entry.parent != updates or not entry.name.bytes.all(byte => byte.is_digit()) { continue }
    for update in read_status(top, tree, "{home}/updates/{entry.name}") {
      records.retain(record => not update.replaces(record))
      records.push(update)
    }
  }

  records
}

fn read_status(top: io.Folder, tree: Tree, file: Str) -> List<Record> {
  contents = read_whole_lines(top, tree, file) else fail unreadable(file)
  parsed(file, () => dpkg.parse_status(contents))
}

fn read_package(
  top: io.Folder,
  tree: Tree,
  record: Record,
  diversions: Map<Text, Diversion>,
) -> Package {
  // The architecture is only in the names of packages that can be installed for several.
  long_stem = "{home}/info/{record.name}:{record.architecture}"
  stem = if find(tree, "{long_stem}.list") is none {
    "{home}/info/{record.name}"
  } else {
    long_stem
  }

  list_contents = read_whole_lines(top, tree, "{stem}.list")
  if list_contents is none and record.state is :installed {
    fail BadSource { message: "{stem}.list: this installed package's list is missing" }
  }

  list = parsed("{stem}.list", () => packages.parse_list(list_contents else []))
  sum_contents = read_whole_lines(top, tree, "{stem}.md5sums") else []

  // As in dpkg, a path's last checksum is the one that counts.
  sums = Map.of_pairs(parsed("{stem}.md5sums", () => packages.parse_md5sums(sum_contents)))
  is_installed = record.state is not :config_files
  var package = Package {
    name: record.name,
    is_installed,
    listings: record.listings(list, sums, diversions),
  }

  if find(tree, "{stem}.list") is some(id) {
    action: Action = if is_installed { :unpack } else { :remove }
    package.periods.push(packages.period_of_list(action, tree.entries[id].modified))
  }

  package
}

// No list has the database's files, but they aren't left over.
fn own_files(tree: Tree) -> List<Listing> {
  var inside = Set<Id>(), listings: List<Listing> = [Listing { path: home, is_expected: false }]
  if find(tree, home) is some(folder) { inside.add(folder) }
  for id, entry in tree.entries {
    if inside.has(entry.parent) {
      inside.add(id)
      listings.push(Listing { path: tree.path_of(id), is_expected: false })
    }
  }

  listings
}

// dpkg ends each line that it writes, so a file that stops inside one has been cut short.
fn read_whole_lines(top: io.Folder, tree: Tree, path: Str) -> List<u8>? {
  contents = try read_file(top, tree, path)
  if not contents.is_empty() and not contents.ends_with("\n") {
    fail BadSource { message: "{path}: it ends in the middle of a line" }
  }

  contents
}

// Returns none only if the file is known not to be there.
fn read_file(top: io.Folder, tree: Tree, path: Str) -> List<u8>? {
  top.open(tree.path_of(try find(tree, path))[1..]).read_all()
}

fn find(tree: Tree, path: Str) -> Id? {
  match tree.resolve(path, follow: true).end {
    :found(id) => id
    :absent(..) | :not_folder(_) => none
    :too_many_links(_) | :unread(_) => fail unreadable(path)
  }
}

fn unreadable(path: Str) -> BadSource { BadSource { message: "{path}: it couldn't be read" } }
