// What the package lists say, whichever source they came from.
import system

// A path as a package spells it. One that ends in a slash is known to be a folder.
pub data Listing { path: Text }

pub data Package { name: Text, is_installed: Bool, listings: List<Listing> = [] }

// A line of a list that makes no sense.
pub data BadLine { number: Int, expected: Literal }

// Only a line feed ends a line, since a file's name may hold anything else.
pub fn lines_of(contents: [u8]) -> List<Text> {
  contents.split('\n').map(line => system.decode_file_name(line))
}

// Reads a list with one path on each line.
pub fn parse_list(contents: [u8]) -> List<Listing> {
  var listings = List<Listing>()
  for index, path in lines_of(contents) {
    if path.has(0) { fail BadLine { number: index + 1, expected: "a path" } }
    if not path.is_empty() { listings.push(Listing { path }) }
  }

  listings
}

test "a list keeps its paths exactly, and skips empty lines" {
  expect parse_list("/a b \n\n./c\r\n/d").map(listing => listing.path) == ["/a b ", "./c\r", "/d"]
  expect parse_list("/a\n/b\0/c") fails BadLine { number: 2, .. }
}
