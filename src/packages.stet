// What the package lists say, whichever source they came from.
import codec
import system
import ./tree { Md5 }

// How a path came to be a package's. If it isn't expected, the package owns whatever is there, but
// needs nothing to be.
// - `config_in_list` is in the list, and dpkg's status file calls it a configuration file.
// - `optional` is a path that dpkg has diverted away, or one in the list that's made for dpkg's own
//   folder.
// - `status_file` is a configuration file as the status file names it, even once it has left the
//   list.
pub table Origin | is_in_list: Bool | is_expected: Bool {
  list           | true             | true
  config_in_list | true             | true
  optional       | true             | false
  status_file    | false            | false
}

// A path as a package spells it. One that ends in a slash is known to be a folder.
pub data Listing { path: Text, md5: Md5? = none, origin: Origin = :list }

pub table Action | is_install: Bool {
  unpack         | true
  configure      | true
  trigger        | false
  remove         | false
}

// A time when a package's scripts may have been running. It's in whole seconds, and has both ends.
pub data Period { action: Action, from: Moment, to: Moment }

pub data Package {
  name: Text,
  is_installed: Bool,
  listings: List<Listing> = [],
  periods: List<Period> = [],
  // The paths that have left its list, though dpkg still has its checksums for them.
  unlisted_checksums: List<Text> = [],
}

// A package manager writes a list as it unpacks the package, or as it removes it.
pub fn period_of_list(action: Action, modified: Moment) -> Period {
  Period { action, from: modified.round_down(1s), to: modified.round_down(1s) }
}

// A line of a list that makes no sense.
pub data BadLine { number: Int, expected: Literal }

// Only a line feed ends a line, since a file's name may hold anything else.
pub fn lines_of(contents: [u8]) -> List<Text> {
  claim result.size == contents.parts('\n').size
  claim every at, line in contents.parts('\n') { result[at] == system.escaped_name(line) }

  contents.split('\n').map(line => system.decode_file_name(line))
}

// Reads a list with one path on each line.
pub fn parse_list(contents: [u8]) -> List<Listing> {
  claim fails == lines_of(contents).any(line => line.has(0))

  // Each line that isn't empty becomes a listing, and nothing else does.
  claim if succeeds {
    every line in lines_of(contents) {
      line.is_empty() or any listing in result { is_from_root(listing.path, line) }
    }
  }

  claim if succeeds {
    every listing in result {
      listing.origin.is_expected and any line in lines_of(contents) {
        not line.is_empty() and is_from_root(listing.path, line)
      }
    }
  }

  var listings = List<Listing>()
  for index, path in lines_of(contents) {
    if path.has(0) { fail BadLine { number: index + 1, expected: "a path" } }
    if not path.is_empty() { listings.push(Listing { path: from_root(path) }) }
  }

  listings
}

pub fn parse_md5(hex: Str) -> Md5? {
  if hex.size == 32 { codec.from_hex(hex) } else { none }
}

// Reads what md5sum prints, and returns each line's path from the root, with its checksum.
pub fn parse_md5sums(contents: [u8]) -> List<(Text, Md5)> {
  // No line is passed over: each gives its path its own checksum, or the file is refused.
  claim if succeeds {
    every line in lines_of(contents) {
      line.is_empty()
        or (parse_md5_line(line) is some((path, md5)) and result.has((from_root(path), md5)))
    }
  }

  var sums = List<(Text, Md5)>()
  for index, line in lines_of(contents) {
    if line.is_empty() { continue }
    (path, md5) = parse_md5_line(line)
      else fail BadLine { number: index + 1, expected: "an MD5 checksum, two spaces and a path" }

    sums.push((from_root(path), md5))
  }

  sums
}

fn parse_md5_line(line: Str) -> (Text, Md5)? {
  (hex, some(rest)) = line.trim_prefix("\\").cut(' ') else return none
  path = try (rest.strip_prefix(" ") else rest.strip_prefix("*"))
  if path.is_empty() { return none }

  // md5sum begins a line with a backslash if it has escaped the path.
  (if line.starts_with("\\") { unescape(path) } else { path }, try parse_md5(hex))
}

fn unescape(path: Str) -> Text {
  path.split_text(`\\`).map(part => part.replace(`\n`, "\n").replace(`\r`, "\r")).join("\\")
}

// Spells a/b, ./a/b and /a/b the same way.
pub fn from_root(path: Str) -> Text {
  claim is_from_root(result, path)

  "/{path.trim_prefix("./").trim_prefix("/")}"
}

// Whether the path is absolute, and differs from the line only by a slash or a dot at its start.
spec fn is_from_root(path: [u8], line: [u8]) -> Bool {
  path.starts_with("/")
    and (line == path or ['/'] + line == path or line == ['.'] + path or line == ['.', '/'] + path)
}

test "checksums are read as md5sum writes them" {
  hex = "d41d8cd98f00b204e9800998ecf8427e"
  sums = parse_md5sums("{hex}  a b\n{hex} *./c\n{hex}  /d\\n\n\\{hex}  e\\\\n\\n\n")
  expect sums.map(sum => sum.0) == ["/a b", "/c", `/d\n`, "/e\\n\n"]
  expect parse_md5sums(each("{hex}", "{hex}  ", "{hex} a", "12  a")) fails BadLine { number: 1, .. }
}

test "a list keeps its names exactly, and skips empty lines" {
  expect parse_list("/a b \n\n./c\r\n/d").map(listing => listing.path) == ["/a b ", "/c\r", "/d"]
  expect parse_list("/a\n/b\0/c") fails BadLine { number: 2, .. }
}
