// A tree and its installed packages as they once were, and the bytes that they're kept as.
import bytes
import crc
import ./packages { Package }
import ./tree { Entry, Tree }

// Each of the tree's regular files has a checksum, or else a gap.
pub data Baseline { tree: Tree, packages: List<Package> }

// The bytes are this heading, the entries, the packages, and a CRC-32 of all three.
pub const heading = "leftovers baseline\n"
const crc_size = 4

pub fn encode(tree: Tree, packages: [Package]) -> List<u8> {
  var contents = copy heading.bytes
  bytes.encode_to(tree.entries, edit contents)
  bytes.encode_to(packages.filter(package => package.is_installed), edit contents)
  contents.put_le32(crc.crc32(0, contents))
  contents
}

// Returns none if the bytes are damaged or cut short.
pub fn decode(contents: [u8]) -> Baseline? {
  body = try contents.slice(0, contents.size - crc_size)
  if not body.starts_with(heading) or contents.le32(body.size) != crc.crc32(0, body) { return none }

  var at = heading.size
  entries = try bytes.try_decode_at<List<Entry>>(body, edit at)
  packages = try bytes.try_decode_at<List<Package>>(body, edit at)
  if at != body.size or not entries.all(entry => is_accounted_for(entry)) { return none }
  Baseline { tree: try Tree.of(entries), packages }
}

// Whether all that's compared of the entry is known, or it's marked as not fully read.
pub fn is_accounted_for(entry: Entry) -> Bool {
  entry.gap is not none or match entry.shape {
    :file => entry.md5 is not none
    :unknown => false
    :folder | :link(_) | :special => true
  }
}
