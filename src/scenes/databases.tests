// Writes dpkg's databases and logs on the simulated machine, and the trees that many scenes share.
import server/scenarios { write_file }
import ./machine {
  add_link, add_to, expect_report, installed_at, make_folder, set_time, with_files,
}

// A package as dpkg's database has it. Each checksum is a path, and the contents that it's of.
pub data Recorded {
  name: Text,
  paths: List<Text>,
  md5sums: List<(Text, Text)> = [],
  conffiles: List<(Text, Text)> = [],
  status: Text = "install ok installed",
  architecture: Text? = none,
}

// These came from md5sum, and not from the program.
pub table md5_of(contents: Str) -> Str {
  ""           => "d41d8cd98f00b204e9800998ecf8427e"
  "abc"        => "900150983cd24fb0d6963f7d28e17f72"
  "as shipped" => "469d1f4fdb51ac97663996ac0c18b793"
  "cat"        => "d077f244def8a70e5ea758bd8352fcd8"
  "chisel"     => "323e689c59c69d1c0b59297efd4149df"
  "cp 1"       => "8e54de56b0c5557e4637ba752068b8d6"
  "given"      => "b9f4c1cc743af7b09673ba380390d2f1"
  "hammer 1"   => "475232960f853d7bbf568691efdcb6a0"
  "hammer 2"   => "3aab45d91689e9a414e681d80c4eef5a"
  "ls"         => "44ba5ca65651b4f36f1927576dd35436"
  "ls 1"       => "7c20df588c21c2a3ec9e71c69c54ca5a"
  "ls 2"       => "eb34b4944d1e8de1d913fcb089c864da"
  "shed"       => "5589981e31c4aa2e4034c2ac329ac25f"
  "wrapper"    => "7c27535f88bae9519ceb14a8983c57ff"
  else         => panic("add the checksum of {contents} to this table")
}

// Writes the status file, and each package's list and checksums.
pub fn write_database(top: Str, packages: [Recorded], home: Str = "var/lib/dpkg") {
  write_file("{top}/{home}/status", packages.map(package => package.paragraph()).join("\n"))
  for package in packages {
    suffix = if package.architecture is some(architecture) { ":{architecture}" } else { "" }
    stem = "{top}/{home}/info/{package.name}{suffix}"
    write_file("{stem}.list", package.paths.map(path => "{path}\n").join(""))
    set_time("{stem}.list", installed_at)
    sums = package.md5sums.map(((path, contents)) => "{md5_of(contents)}  {path}\n")
    if not sums.is_empty() { write_file("{stem}.md5sums", sums.join("")) }
  }
}

fn Recorded.paragraph(self) -> Text {
  var text = "Package: {@name}\nStatus: {@status}\n"
  if @architecture is some(architecture) { text.add("Architecture: {architecture}\n") }
  if not @conffiles.is_empty() { text.add("Conffiles:\n") }
  for (path, contents) in @conffiles { text.add(" {path} {md5_of(contents)}\n") }
  text
}

// Returns a log in which the packages are installed on successive days, from 2001-01-01.
pub fn log_of(packages: [Str]) -> Text {
  var log = ""
  for at, name in packages {
    log.add("2001-01-0{at + 1} 00:00:00 install {name}:all <none> 1\n")
    log.add("2001-01-0{at + 1} 00:00:01 status installed {name}:all 1\n")
  }

  log
}

pub fn log_install_and_purge(name: Str) {
  add_to(
    "t/var/log/dpkg.log",
    """
      2001-01-03 00:00:00 install {name}:all <none> 1
      2001-01-03 00:00:01 status installed {name}:all 1
      2001-01-04 00:00:00 purge {name}:all 1 <none>
      2001-01-04 00:00:01 status not-installed {name}:all <none>

      """,
  )
}

// The one installed package, base, lists everything in t but the given files.
pub fn with_base(files: [(Str, Str)], scene: fn()) {
  with_files(files, () => {
    write_database("t", [Recorded { name: "base", paths: ["/usr/bin/ls", "/var/log"] }])
    write_file("t/usr/bin/ls", "")
    make_folder("t/var/log")
    scene()
  })
}

// The database is in t/db, behind an absolute link that has to be resolved inside the tree. lib's
// configuration file has been edited, and old has been removed but not purged.
pub fn with_linked_database(scene: fn()) {
  lib = Recorded {
    name: "lib",
    paths: ["/.", "/etc", "/etc/lib.conf"],
    conffiles: [("/etc/lib.conf", "abc")],
    architecture: "amd64",
  }

  removed = Recorded {
    name: "old",
    paths: ["/etc", "/etc/old.conf"],
    status: "deinstall ok config-files",
  }

  with_files([("t/etc/lib.conf", "edited"), ("t/etc/old.conf", "")], () => {
    write_database("t", [lib, removed], home: "db")
    make_folder("t/var/lib")
    add_link("t/var/lib/dpkg", "/db")
    scene()
  })
}

// The tree t has base and tools, just as they were installed, and s is its baseline.
pub fn with_clean_baseline(scene: fn()) {
  base = Recorded {
    name: "base",
    paths: ["/usr/bin/ls", "/usr/bin/cat", "/etc/profile", "/var/log/dpkg.log"],
    md5sums: [("usr/bin/ls", "ls"), ("usr/bin/cat", "cat")],
  }

  tools = Recorded {
    name: "tools",
    paths: ["/usr/bin/hammer", "/usr/bin/chisel"],
    md5sums: [("usr/bin/hammer", "hammer 1"), ("usr/bin/chisel", "chisel")],
  }

  files = [
    ("t/usr/bin/ls", "ls"),
    ("t/usr/bin/cat", "cat"),
    ("t/usr/bin/hammer", "hammer 1"),
    ("t/usr/bin/chisel", "chisel"),
    ("t/etc/profile", "profile"),
  ]

  with_files(files, () => {
    write_database("t", [base, tools])
    write_file("t/var/log/dpkg.log", log_of(["base", "tools"]))
    expect_report("t --save s", 0, [])
    scene()
  })
}
