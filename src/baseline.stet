// A tree and its installed packages as they once were, and the bytes that they're kept as.
import bytes { Bytes }
import crc
import ./packages { Listing, Origin, Package, Period }
import ./tree { Entry, Md5, Tree }

// Each of the tree's regular files has a checksum, or else a gap.
pub data Baseline { tree: Tree, packages: List<Package> }

// The bytes are this heading, the entries, the packages, and a CRC-32 of all three.
pub const heading = "leftovers baseline\n"
const crc_size = 4

pub fn encode(tree: Tree, packages: [Package]) -> List<u8> {
  var contents = copy heading.bytes
  bytes.encode_to(tree.entries, edit contents)
  bytes.encode_to(packages.filter_map(package => as_saved(package)), edit contents)
  contents.put_le32(crc.crc32(0, contents))
  contents
}

// Returns none if the bytes are damaged or cut short.
pub fn decode(contents: [u8]) -> Baseline? {
  body = try contents.slice(0, contents.size - crc_size)
  if not body.starts_with(heading) or contents.le32(body.size) != crc.crc32(0, body) { return none }

  var at = heading.size
  entries = try bytes.try_decode_at<List<Entry>>(body, edit at)
  saved = try bytes.try_decode_at<List<SavedPackage>>(body, edit at)
  if at != body.size or not entries.all(entry => is_accounted_for(entry)) { return none }

  var packages = List<Package>()
  for package in take saved { packages.push(restored(package)) }
  Baseline { tree: try Tree.of(entries), packages }
}

// Whether all that's compared of the entry is known, or it's marked as not fully read.
pub fn is_accounted_for(entry: Entry) -> Bool {
  entry.gap is not none or match entry.shape {
    :file => entry.md5 is not none
    :unknown => false
    :folder | :link(_) | :special => true
  }
}

// A package as the bytes have it. Only today's unlisted checksums say that a file was lost, so
// those aren't kept.
data SavedPackage {
  name: Text,
  is_installed: Bool,
  listings: List<SavedListing> = [],
  periods: List<Period> = [],
}

data SavedListing {
  path: Text,
  md5: Md5? = none,
  is_config: Bool = false,
  is_expected: Bool = true,
}

SavedPackage is Bytes { is_saved = true }

// Returns none for a former package, which isn't saved.
fn as_saved(package: Package) -> SavedPackage? {
  if not package.is_installed { return none }

  listings = package.listings.map(listing => SavedListing {
    path: listing.path,
    md5: listing.md5,
    is_config: listing.origin is :config_in_list | :status_file,
    is_expected: listing.origin.is_expected,
  })

  SavedPackage { name: package.name, is_installed: true, listings, periods: package.periods }
}

fn restored(take saved: SavedPackage) -> Package {
  SavedPackage { name, is_installed, listings, periods } = take saved
  var package = Package { name, is_installed, periods }
  package.listings.reserve(listings.size)
  for SavedListing { path, md5, is_config, is_expected } in take listings {
    package.listings.push(Listing { path, md5, origin: origin_saved_as(is_config, is_expected) })
  }

  package
}

table origin_saved_as(is_config: Bool, is_expected: Bool) -> Origin {
  false | true  => :list
  true  | true  => :config_in_list
  false | false => :optional
  true  | false => :status_file
}
