// Tests of what's read from the tree's dpkg database, and of a database that's damaged.
import server/scenarios { CommandResult, run_command, write_file }
import /src/model { Line }
import ./databases { Recorded, log_of, md5_of, with_base, with_linked_database, write_database }
import ./machine {
  add_link, close_off, add_to, expect_counted, expect_report, expect_trouble, installed_at,
  read_report, set_time, with_files,
}

test "the lists come from the tree's dpkg database" with scenarios {
  with_linked_database(() => {
    expect_report("t", 1, [
      "altered   /etc/lib.conf  (this configuration file was edited; listed by lib)",
      "leftover  /etc/old.conf",
      "            listed: old  (in its former file list; old.conf is named after the package)",
    ])
    expect_trouble("t --no-dpkg", "without a dpkg database, name the lists with --installed")
  })
}

test "dpkg's journal overrides its status file" with scenarios {
  with_linked_database(() => {
    write_file("t/db/updates/0000", "Package: old\nStatus: purge ok not-installed\n")
    write_file("t/db/updates/0001", "Package: old\nStatus: install ok unpacked\n")
    write_file("t/db/updates/tmp.i", "#padding")
    expect_report("t --no-checksums", 0, [])
  })
}

test "a package that the journal moves to another architecture is still one package"
    with scenarios {
  with_linked_database(() => {
    scenarios.remove_file("t/db/info/lib:amd64.list")
    write_file("t/db/info/lib.list", "/etc/lib.conf\n")
    write_file(
      "t/db/updates/0000",
      "Package: lib\nStatus: install ok unpacked\nArchitecture: all\n",
    )
    expect_report("t --ignore /etc/old.conf", 0, [])
  })
}

test "a diverted file is checked where dpkg put it, while the journal removes a package"
    with scenarios {
  packages = [
    Recorded {
      name: "base",
      paths: ["/usr/bin/cat", "/etc", "/var/log/dpkg.log"],
      md5sums: [("usr/bin/cat", "cat")],
    },
    Recorded { name: "wrapper", paths: ["/usr/bin/cat"], md5sums: [("usr/bin/cat", "wrapper")] },
    Recorded { name: "old", paths: ["/etc/old.conf", "/usr/bin/old"] },
  ]
  files = [
    ("t/var/lib/dpkg/updates/0000", "Package: old\nStatus: deinstall ok config-files\n"),
    ("t/var/lib/dpkg/diversions", "/usr/bin/cat\n/usr/bin/cat.real\nwrapper\n"),
    ("t/usr/bin/cat", "wrapper"),
    ("t/usr/bin/cat.real", "spoilt"),
    ("t/etc/old.conf", "x"),
  ]

  with_files(files, () => {
    write_database("t", packages)
    write_file("t/var/log/dpkg.log", log_of(["base", "wrapper", "old"]))
    add_to("t/var/log/dpkg.log", "2001-01-04 00:00:00 remove old:all 1 <none>\n")
    expect_counted("t", 1, "22 entries: 1 altered, 1 leftover", [
      "altered   /usr/bin/cat.real  (its contents differ; listed by base)",
      "leftover  /etc/old.conf",
      "            listed: old  (in its former file list; old.conf is named after the package)",
    ])
  })
}

test "a diverted configuration file is owned, even after it has left its list" with scenarios {
  with_linked_database(() => {
    write_file("t/db/info/lib:amd64.list", each("/etc\n", "/etc/lib.conf\n"))
    write_file("t/db/diversions", "/etc/lib.conf\n/etc/lib.conf.real\n:\n")
    write_file("t/etc/lib.conf.real", "abc")
    expect_report("t --ignore /etc/old.conf", 0, [])
  })
}

test "a configuration file that a package has dropped hides nothing in its way" with scenarios {
  with_linked_database(() => {
    write_file(
      "t/db/updates/0000",
      """
        Package: old
        Status: install ok installed
        Conffiles:
         /etc/old.conf newconffile
         /etc/stray/a.conf newconffile remove-on-upgrade

        """,
    )
    write_file("t/etc/stray", "")
    expect_report("t --no-checksums", 1, ["unowned   /etc/stray"])
  })
}

test "a package that's half installed owns its files, and may have no list" with scenarios {
  with_linked_database(() => {
    stanzas = ["old", "new"].map(name => "Package: {name}\nStatus: install ok half-installed\n")
    write_file("t/db/updates/0000", stanzas.join("\n"))
    expect_report("t --no-checksums", 0, [])
  })
}

fn warning_of(count: Str, first: Str) -> Text {
  "leftovers: dpkg has {count} that its status file doesn't account for, starting with {first}; "
    + "each counts as a former package's\n"
}

test "a list that dpkg has no record for is a former package's" with scenarios {
  files = [
    ("t/var/lib/dpkg/info/baker.list", "/usr/bin/ls\n/var/lib/flour\n/usr/bin/gone\n"),
    ("t/var/lib/flour", ""),
  ]

  with_base(files, () => {
    expect run_command("t") == CommandResult {
      exit_code: 1,
      stdout: "leftover  /var/lib/flour\n            listed: baker  (in its former file list)\n",
      stderr: warning_of("1 list", "baker.list") + "surveyed 13 entries: 1 leftover\n",
    }
  })
}

test "a list that dpkg has no record for earns a warning, but leaves a clean tree clean"
    with scenarios {
  with_base([("t/var/lib/dpkg/info/baker:amd64.list", "/usr/bin/ls\n/usr/bin/gone\n")], () => {
    expect run_command("t") == CommandResult {
      stderr: warning_of("1 list", "baker:amd64.list") + "surveyed 12 entries: nothing to report\n",
    }
  })
}

test "a list that dpkg has no record for has its name and time as for --former, and is diverted"
    with scenarios {
  files = [
    ("t/var/lib/dpkg/info/baker:amd64.list", "/usr/bin/ls\n"),
    ("t/var/lib/dpkg/diversions", "/usr/bin/ls\n/usr/moved\nbase\n"),
    ("t/usr/moved", ""),
    ("t/x", ""),
  ]

  with_base(files, () => {
    set_time("t/var/lib/dpkg/info/baker:amd64.list", installed_at + 3600)
    set_time("t/x", installed_at + 3630)
    expect_report("t", 1, [
      "leftover  /usr/moved",
      "            listed: baker  (in its former file list)",
      "unowned   /x",
      "            possible: baker  (written 30s after it was installed)",
    ])
  })
}

test "a list that dpkg has no record for stops the survey if it's damaged, unreadable or hidden"
    with scenarios {
  (info, list) = ("/var/lib/dpkg/info", "/var/lib/dpkg/info/baker.list")
  with_files([("t/var/lib/dpkg/status", ""), ("t{list}", "/a\0\n")], () => {
    expect_trouble("t", "{list}: line 1: expected a path")
    write_file("t{list}", "/a")
    expect_trouble("t", "{list}: it ends in the middle of a line")
    close_off("t{list}")
    expect_trouble("t", "t{list}: access is denied")
    scenarios.remove_file("t{list}")
    add_link("t{list}", "moved")
    expect_trouble("t", "{list}: it couldn't be read")
    close_off("t{info}")
    expect_trouble("t", "{info}: it couldn't be read")
  })
}

test "without a status file, dpkg's lists aren't enough for a survey" with scenarios {
  with_files([("t/var/lib/dpkg/info/baker.list", "/a\n")], () => {
    expect_trouble("t", "without a dpkg database, name the lists with --installed")
  })
}

type Architecture = amd64 | i386
type DpkgState = not_installed | config_files | half_installed | installed
data Paragraph { name: model.Name, architecture: Architecture, state: DpkgState }
data ListName { name: model.Name, architecture: Architecture? }

fn ListName.file(self) -> Text {
  if @architecture is some(architecture) { "{@name}:{architecture}.list" } else { "{@name}.list" }
}

// The status file, if there is one, and the lists are drawn apart, so they seldom agree. Each list
// names one file of its own, which has the list's name.
test "each list in dpkg's database counts, whatever the status file says" (
  paragraphs: List<Paragraph>?,
  names: List<ListName>,
) with scenarios {
  with_files([("t/x", ""), ("x.list", "/x\n")], () => {
    var lists = Set.of(names.map(name => name.file())), status = ""
    var recorded = Set<Text>(), owned = Set<Text>()
    for Paragraph { name, architecture, state } in paragraphs else [] {
      status.add("Package: {name}\nArchitecture: {architecture}\n")
      status.add("Status: install ok {state.name.replace("_", "-")}\n\n")
      long = ListName { name, architecture }.file()
      own = if names.any(it => it.file() == long) { long } else { "{name}.list" }
      if state is :installed { lists.add(own) }  // Without it, there's no survey.
      if state is not :not_installed { recorded.add(own) }
      if state is :installed | :half_installed { owned.add(own) }
    }

    if paragraphs is not none { write_file("t/var/lib/dpkg/status", status) }
    for list in lists {
      write_file("t/var/lib/dpkg/info/{list}", "/{list}\n")
      write_file("t/{list}", "")
    }

    result = run_command("t --installed x.list --ignore /var")
    former = lists.difference(owned).keys().sorted()
    expect read_report(result.stdout) == former.map(it => Line { kind: "leftover", path: "/{it}" })

    unrecorded = lists.difference(recorded).keys().sorted()
    expect result.stderr.cut_text("surveyed").0 == match unrecorded {
      [] => ""
      [first, ..] => warning_of(unrecorded.size.with_noun("list", "lists"), first)
    }
  })
}

test "an installed package's list that's missing or unreadable stops the survey" with scenarios {
  with_linked_database(() => {
    scenarios.remove_file("t/db/info/lib:amd64.list")
    expect_trouble("t", "/var/lib/dpkg/info/lib.list: this installed package's list is missing")
    close_off("t/db/info")
    expect_trouble("t", "/var/lib/dpkg/info/lib:amd64.list: it couldn't be read")
  })
}

test "a file of dpkg's that's cut short stops the survey" with scenarios {
  with_linked_database(() => {
    write_file("t/db/info/lib:amd64.list", "/etc/lib.conf\n/etc/old.conf\n")
    write_file("t/db/info/lib:amd64.md5sums", "{md5_of("abc")}  etc/old.co")
    expect_trouble("t", "/var/lib/dpkg/info/lib:amd64.md5sums: it ends in the middle of a line")
    write_file("t/db/info/lib:amd64.list", "/etc/lib.co")
    expect_trouble("t", "/var/lib/dpkg/info/lib:amd64.list: it ends in the middle of a line")
  })
}

test "a list that's cut inside its last path stops the survey, and is named" with scenarios {
  with_base([], () => {
    write_file("t/var/lib/dpkg/info/base.list", "/var/log/dpkg.log\n/usr/bin/l")
    expect_trouble("t", "/var/lib/dpkg/info/base.list: it ends in the middle of a line")
  })
}

test "whichever of dpkg's files is cut inside a line, there's no survey" with scenarios {
  files = [
    ("status", "Package: p\nStatus: hold ok installed\nA: b\n"),
    ("updates/0000", "Package: q\nStatus: hold ok unpacked\nA: b\n"),
    ("diversions", "/a\n/c\nqq\n"),
    ("info/p.list", "/a\n/b\n"),
    ("info/p.md5sums", "{md5_of("abc")}  abc\n"),
    ("info/q.list", "/a\n"),
    ("info/unrecorded.list", "/a\n"),
  ]

  with_files([], () => {
    for (name, contents) in files { write_file("t/var/lib/dpkg/{name}", contents) }
    expect run_command("t").exit_code == 1

    (name, contents) = files[each(0..files.size)]
    for size in 1..contents.size {
      if contents[size - 1] == '\n' { continue }
      write_file("t/var/lib/dpkg/{name}", contents[..size])
      expect run_command("t").exit_code == 2
    }
  })
}
