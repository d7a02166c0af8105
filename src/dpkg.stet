// Parses the files of dpkg's database.
import ./packages { BadLine, Listing, lines_of }
import ./tree { Md5 }

// `config_files` is a package that was removed but not purged. In `half_installed`, dpkg was
// interrupted, perhaps before it had written a list.
pub type State = not_installed | config_files | half_installed | installed

// A package's paragraph in the status file. A configuration file that's new has no checksum yet.
pub data Record {
  name: Text,
  architecture: Text,
  state: State,
  conffiles: Map<Text, Md5?>,
  dropped: Set<Text> = Set(),   // the configuration files that an upgrade was told to remove
  is_multi_arch: Bool = false,  // It can be installed for several architectures at once.
}

// dpkg puts a diverted path's file at `to`, unless it comes from the package `by`.
pub data Diversion { to: Text, by: Text }

data Field { value: Text, line_number: Int, more_lines: List<Text> = [] }

pub fn parse_status(contents: [u8]) -> List<Record> {
  var records = List<Record>(), fields = Map<Text, Field>(), latest = ""
  for index, line in lines_of(contents) + [""] {
    number = index + 1
    if line.is_empty() {
      if not fields.is_empty() { records.push(record_of(fields)) }
      fields.clear()
    } else if line[0] is ' ' | '\t' {
      edit field = fields.get(latest) else fail BadLine { number, expected: "a field" }
      field.more_lines.push(line.trim())
    } else {
      (name, some(value)) = line.cut(':') else fail BadLine { number, expected: "a field" }
      latest = name.lower_ascii()
      fields[latest] = Field { value: value.trim(), line_number: number }
    }
  }

  records
}

fn record_of(fields: Map<Text, Field>) -> Record {
  number = fields.values()[0].line_number
  name = fields.get("package") else fail BadLine { number, expected: "a Package field" }
  status = fields.get("status") else fail BadLine { number, expected: "a Status field" }

  var conffiles = Map<Text, Md5?>(), dropped = Set<Text>()
  if fields.get("conffiles") is some(field) {
    for at, line in field.more_lines {
      (path, md5) = parse_conffile(line)
        else fail BadLine { number: field.line_number + at + 1, expected: "a path and a checksum" }

      conffiles[path] = md5
      if line.ends_with(dropped_flag) { dropped.add(path) }
    }
  }

  architecture = fields.get("architecture")?.value else ""
  is_multi_arch = fields.get("multi-arch") is some(field) and field.value.lower_ascii() == "same"
  Record {
    name: name.value,
    architecture,
    state: state_of(status),
    conffiles,
    dropped,
    is_multi_arch,
  }
}

const dropped_flag = " remove-on-upgrade"

fn parse_conffile(line: Str) -> (Text, Md5?)? {
  entry = line.trim_suffix(dropped_flag).trim_suffix(" obsolete")
  (path, some(hash)) = entry.cut_last(' ') else return none

  // These are dpkg's words for a file that it has no checksum for.
  if hash is "newconffile" | "nonexistent" | "-" { return (path, none) }
  (path, try packages.parse_md5(hash))
}

fn state_of(status: Field) -> State {
  match status.value.words().get(2) else "" {
    "not-installed" => :not_installed
    "config-files" => :config_files
    "half-installed" => :half_installed
    "unpacked" | "half-configured" | "triggers-awaited" | "triggers-pending" => :installed
    "installed" => :installed
    else => fail BadLine { number: status.line_number, expected: "a package's state" }
  }
}

// Whether this record from the journal takes an earlier one's place. An upgrade can change a
// package's architecture.
pub fn Record.replaces(self, earlier: Record) -> Bool {
  if @name != earlier.name { return false }
  if @architecture == earlier.architecture { return true }
  @state is not :not_installed and not (@is_multi_arch and earlier.is_multi_arch)
}

// Returns the diversions by the paths that they divert.
pub fn parse_diversions(contents: [u8]) -> Map<Text, Diversion> {
  var lines = lines_of(contents), diversions = Map<Text, Diversion>()
  if lines.last() == "" { _ = lines.pop() }
  for three in lines.chunks(3) {
    [from, to, by] = three
      else fail BadLine { number: lines.size + 1, expected: "the rest of a diversion" }

    diversions[from] = Diversion { to, by }
  }

  diversions
}

// Returns where the package's files should be, and what they should hold. Paths are matched by
// their spelling here, because that's how dpkg decided where to put them.
pub fn Record.listings(
  self,
  list: [Listing],
  md5sums: Map<Text, Md5>,
  diversions: Map<Text, Diversion>,
) -> List<Listing> {
  // No path is dropped, whether the list or the status file names it, and nor is its diversion.
  claim every listed in list { @has_both_places(result, listed.path, diversions) }
  claim every path, _ in @conffiles { @has_both_places(result, path, diversions) }

  // Each listed file is looked for where dpkg put it, with the checksum of its original path.
  claim every listed in list {
    any listing in result {
      listing.origin.is_expected
        and listing.path == @place_of(listed.path, diversions)
        and listing.md5
          == if @conffiles.get(listed.path) is some(md5) { md5 } else { md5sums.get(listed.path) }
    }
  }

  // Nothing else has to be there.
  claim every listing in result {
    not listing.origin.is_expected
      or any listed in list { listing.path == @place_of(listed.path, diversions) }
  }

  var listings = List<Listing>()
  for listed in list {
    // A checksum with no listing isn't compared: another package has taken that file over.
    var listing = Listing { path: listed.path, md5: md5sums.get(listed.path) }
    if @conffiles.get(listed.path) is some(md5) {
      listing = Listing { ..listing, md5, origin: :config_in_list }
    }

    if @diverted(listed.path, diversions) is some(to) {
      listings.push(Listing { path: listed.path, origin: :optional })
      listing.path = to
    }

    listings.push(listing)
  }

  // The status file can name configuration files that have left the list.
  for path, _ in @conffiles {
    listings.push(Listing { path, origin: :status_file })
    if @diverted(path, diversions) is some(to) {
      listings.push(Listing { path: to, origin: :status_file })
    }
  }

  listings
}

// Returns where dpkg put the files that have left the package's list, but still have its checksums.
pub fn Record.unlisted_checksums(
  self,
  list: [Listing],
  md5sums: Map<Text, Md5>,
  diversions: Map<Text, Diversion>,
) -> List<Text> {
  claim every place in result {
    (any path, _ in md5sums { place == @place_of(path, diversions) })
      or any path, md5 in @conffiles {
        md5 is not none and not @dropped.has(path) and place == @place_of(path, diversions)
      }
  }

  claim every path, _ in md5sums {
    list.any(listed => listed.path == path) or result.has(@place_of(path, diversions))
  }

  claim every path, md5 in @conffiles {
    md5 is none
      or @dropped.has(path)
      or list.any(listed => listed.path == path)
      or result.has(@place_of(path, diversions))
  }

  in_list = Set.of(list.map(listed => listed.path))
  conffiles =
    @conffiles.keys().filter(path => @conffiles[path] is not none and not @dropped.has(path))
  (md5sums.keys() + conffiles)
    .filter(path => not in_list.has(path))
    .map(path => @diverted(path, diversions) else path)
}

fn Record.diverted(self, path: Str, diversions: Map<Text, Diversion>) -> Text? {
  if diversions.get(path) is some(diversion) and diversion.by != @name {
    diversion.to
  } else {
    none
  }
}

spec fn Record.place_of(self, path: Text, diversions: Map<Text, Diversion>) -> Text {
  diversion = diversions.get(path) else return path
  if diversion.by == @name { path } else { diversion.to }
}

spec fn Record.has_both_places(
  self,
  listings: [Listing],
  path: Text,
  diversions: Map<Text, Diversion>,
) -> Bool {
  listings.any(listing => listing.path == path)
    and listings.any(listing => listing.path == @place_of(path, diversions))
}
