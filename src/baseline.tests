import codec
import system
import ./packages { Listing }
import ./sketch { former, installed, tree_of }
import ./tree { Access, root }

// This has each sort of entry and of gap.
fn sample_tree() -> Tree {
  var tree = tree_of(["/a/?", "/b/link -> ../{system.decode_file_name([0xff])}\n"])
  access = Access { mode: 0o4755, user: 4_000_000_000, group: 50 }
  _ = tree.add(Entry { name: "f", parent: root, shape: :file, access, md5: List.filled(16, u8(7)) })
  _ = tree.add(Entry { name: "mount", parent: root, shape: :folder, gap: :mount_point })
  _ = tree.add(Entry { name: "moved", parent: root, shape: :folder, gap: :unfinished })
  _ = tree.add(Entry { name: "what", parent: root, shape: :unknown, gap: :failed(:other) })
  _ = tree.add(Entry { name: "pipe", parent: root, shape: :special })
  tree
}

// This has each sort of listing.
fn sample_package() -> Package {
  var package = installed("p", ["/b/"])
  package.listings.push(Listing {
    path: "/f",
    md5: List.filled(16, u8(8)),
    origin: :config_in_list,
  })

  package.listings.push(Listing { path: "/x", origin: :optional })
  package.listings.push(Listing { path: "/y", origin: :status_file })
  package.periods.push(packages.period_of_list(:unpack, Moment.from_seconds(1_000_000_000)))
  package
}

fn sample() -> List<u8> {
  encode(sample_tree(), [former("gone", ["/a"]), sample_package()])
}

test "the tree and the installed packages read back as they were" {
  baseline = decode(sample()) else panic("it was just encoded")
  expect baseline.tree.entries == sample_tree().entries
  expect baseline.tree.resolve("/b/link").end == sample_tree().resolve("/b/link").end
  expect baseline.packages == [sample_package()]
}

// This is the sample as an earlier version saved it. Users keep such files, so never edit it.
const saved_sample = """
  6c6566746f7665727320626173656c696e650aa90630165930df30e544d869cddb00e040c0b36ce0837c0c8a3e354100
  000000e04161c0b36c4664656e696564837c0c8a3e354100000000e04162c0b36ce0837c0c8a3e354100000002e0446c
  696e6bc1b20b482e2e2ff48fbbbf0ae0837c0c8a3e35410000000050070707070707070707070707070707074166c0a9
  fde0837c0c8a3e354119ed091b00286bee183200e0456d6f756e74c0b36c4b6d6f756e745f706f696e74837c0c8a3e35
  4100000000e0456d6f766564c0b36c4a756e66696e6973686564837c0c8a3e354100000000e04477686174c0cc04456f
  74686572837c0c8a3e354100000000e04470697065c0700ce0837c0c8a3e3541000000a1048e0edf30cfd650e5a10361
  0ab8159bea1e0080c6a47e8d031e0080c6a47e8d03c04d0f417001a4045930db3ec65fb1c9e00001432f622f50080808
  080808080808080808080808080101422f66e00000422f78e00100422f794ae9e543
  """

test "a baseline that an earlier version saved still reads back, and is still what's written" {
  contents = codec.from_hex(saved_sample.replace("\n", "")) else panic("it's hex")
  expect sample() == contents
  baseline = decode(contents) else panic("it's whole")
  expect baseline.tree.entries == sample_tree().entries and baseline.packages == [sample_package()]
}

test "a baseline is refused wherever it's cut, or if it's added to" {
  contents = sample()
  for size in 0..contents.size { expect decode(contents[..size]) is none }
  expect decode(contents + each([0], contents)) is none
}

test "a baseline is refused whichever of its bits is flipped" {
  var contents = sample()
  for at in 0..contents.size {
    for bit in 0..8 {
      contents[at] ^= u8(1) << bit
      expect decode(contents) is none
      contents[at] ^= u8(1) << bit
    }
  }
}

fn sealed(entries: List<Entry>) -> List<u8> {
  var contents = concat([heading, bytes.encode(entries), bytes.encode(List<SavedPackage>())])
  contents.put_le32(crc.crc32(0, contents))
  contents
}

test "a good CRC doesn't excuse entries that no scan could give" {
  top = Entry { name: "", parent: root, shape: :folder }
  expect decode(sealed([top])) is not none
  expect decode(
    sealed(
      each(
        [],
        [Entry { ..top, parent: 1 }],
        [Entry { ..top, shape: :special }],
        [top, Entry { name: "a", parent: 1, shape: :folder }],
        [top, Entry { name: "a", parent: root, shape: :file }],
        [top, Entry { name: "a", parent: root, shape: :unknown }],
      )
    )
  ) is none
}
