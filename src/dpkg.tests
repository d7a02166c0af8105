const hex = "900150983cd24fb0d6963f7d28e17f72"

const status = """
  Package: a
  Status: hold ok installed
  Conffiles:
   /etc/a b {hex}
   /etc/old {hex} obsolete
   /etc/gone newconffile remove-on-upgrade
  Description: first line
   Status: not a field

  package: b
  Architecture: i386
  Status: deinstall ok config-files
  """

test "a status file gives each package's state and configuration files" {
  [a, b] = parse_status(status) else panic("two records")
  md5 = packages.parse_md5(hex)
  expect a.state == :installed
  expect a.conffiles == Map.of_pairs([("/etc/a b", md5), ("/etc/old", md5), ("/etc/gone", none)])
  expect b == Record { name: "b", architecture: "i386", state: :config_files, conffiles: Map() }
}

test "a damaged database is refused" {
  expect parse_status("Package: a\nStatus: install ok inst") fails BadLine { number: 2, .. }
  expect parse_status("\nPackage: a\n") fails BadLine { number: 2, .. }
  expect parse_status(each(" a", "a")) fails BadLine { number: 1, .. }
  expect parse_diversions("/a\n/b\n") fails BadLine { number: 3, .. }
}

test "a configuration file's damaged checksum is refused, and isn't taken for none" {
  head = "Package: a\nStatus: install ok installed\nConffiles:\n /etc/a"
  damaged = each(hex[1..], "{hex}0", "{hex} obso")
  expect parse_status("{head} {damaged}\n") fails BadLine { number: 4, .. }
  expect parse_status("{head} {each("newconffile", "nonexistent", "-")}\n")[0].conffiles
    == Map.of_pairs([("/etc/a", none)])
}

test "a damaged status file never causes a panic" (position: u16, byte: u8) {
  var damaged = copy status.bytes
  damaged[Int(position) % damaged.size] = byte
  _ = parse_status(damaged) catch _ { return }
}

test "a diversion moves every package's file but the diverter's" {
  diversions = parse_diversions("/bin/x\n/bin/x.real\nwrapper\n")
  sums = Map.of_pairs(packages.parse_md5sums("{hex}  bin/x\n{hex}  bin/replaced\n"))
  list = [Listing { path: "/bin/x" }]
  md5 = packages.parse_md5(hex)
  record = Record { name: "x", architecture: "", state: :installed, conffiles: Map() }
  expect record.listings(list, sums, diversions)
    == [Listing { path: "/bin/x", origin: :optional }, Listing { path: "/bin/x.real", md5 }]
  expect Record { ..record, name: "wrapper" }.listings(list, sums, diversions)
    == [Listing { path: "/bin/x", md5 }]
}

test "a checksum outlasts its listing, unless an upgrade was told to remove the file" {
  head = "Package: a\nStatus: install ok installed\nConffiles:\n"
  conffiles = [
    "/etc/listed {hex}",
    "/etc/taken {hex} obsolete",
    "/etc/new newconffile",
    "/etc/dropped {hex} {each("", "obsolete ")}remove-on-upgrade",
  ]

  record = parse_status(head + conffiles.map(line => " {line}\n").join(""))[0]
  sums = Map.of_pairs(packages.parse_md5sums("{hex}  bin/listed\n{hex}  bin/taken\n"))
  list = packages.parse_list("/bin/listed\n/etc/listed\n")
  expect record.unlisted_checksums(list, sums, Map()).sorted() == ["/bin/taken", "/etc/taken"]
}
