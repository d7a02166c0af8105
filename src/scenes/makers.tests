// Tests of the guesses at a maker: from names and neighbors, a list's time, and dpkg's log.
import server/scenarios { run_command, write_file }
import ./databases { Recorded, log_of, write_database, with_base }
import ./machine {
  expect_counted, expect_report, installed_at, save_baseline, set_time, with_files,
}

test "a stray's makers come from its name, a listed sibling and its folder" with scenarios {
  with_files([], () => {
    write_database("t", [
      Recorded { name: "base", paths: ["/etc/profile", "/run", "/var/log/dpkg.log"] },
      Recorded { name: "baker", paths: ["/usr/bin/oven", "/var/lib/bread/recipe"] },
    ])
    write_file("t/var/log/dpkg.log", log_of(["base", "baker"]))
    for path in ["etc/profile", "etc/profile.bak", "run/oven.pid", "usr/bin/oven"] {
      write_file("t/{path}", "")
    }

    for name in ["recipe", "crumbs", "50-baker.conf"] { write_file("t/var/lib/bread/{name}", "") }
    expect_counted("t", 1, "22 entries: 4 unowned", [
      "unowned   /etc/profile.bak",
      "            possible: base  (it lists /etc/profile)",
      "unowned   /run/oven.pid",
      "            possible: baker  (oven.pid is named after its program oven)",
      "unowned   /var/lib/bread/50-baker.conf",
      "            likely: baker  (50-baker.conf is named after the package; in its folder /var/lib/bread)",
      "unowned   /var/lib/bread/crumbs",
      "            possible: baker  (in its folder /var/lib/bread)",
    ])
  })
}

test "a list's time is taken as its package's installation" with scenarios {
  with_files([("t/x", ""), ("p.list", "")], () => {
    set_time("t/x", installed_at + 30)
    expect_report("t --installed p.list", 1, [
      "unowned   /x",
      "            possible: p  (written 30s after it was installed)",
    ])
    expect_report("t --installed p.list --window 29s", 1, ["unowned   /x"])
  })
}

test "a list's time still counts if the log only has the package's removal" with scenarios {
  files = [
    ("t/var/lib/dpkg/status", ""),
    ("t/var/log/dpkg.log", "2020-01-01 00:00:00 purge p:all 1 <none>\n"),
    ("t/x", ""),
    ("p.list", ""),
  ]

  with_files(files, () => {
    set_time("t/x", installed_at)
    expect_report("t --former p.list --ignore /var/log", 1, [
      "unowned   /x",
      "            possible: p  (written while it was being set up or removed)",
    ])
  })
}

test "the baseline keeps its packages' times" with scenarios {
  with_base([("p.list", "")], () => {
    set_time("p.list", installed_at + 3600)
    save_baseline("t --installed p.list")
    write_file("t/x", "")
    set_time("t/x", installed_at + 3630)
    expect_report("t --since s", 1, [
      "unowned   /x",
      "            possible: p  (written 30s after it was installed)",
    ])
  })
}

test "an upgrade after a quarter of an hour isn't taken for a time zone" with scenarios {
  (noon, lag) = (1_799_409_600, each(0, 6))
  log = "2027-01-08 12:00:00 install baker:all <none> 1\n"
    + "2027-01-08 12:15:0{lag} upgrade baker:all 1 2\n"
  with_base(
    [("t/var/log/dpkg.log", log), ("t/mystery", ""), ("baker.list", "/usr/bin/oven")],
    () => {
      set_time("baker.list", noon)
      set_time("t/mystery", noon + 15 * 60 + lag)
      expect_report("t --former baker.list --package baker", 1, [
        "unowned   /mystery",
        "            possible: baker  (written while it was being set up or removed)",
      ])
    },
  )
}

// Either line would give /x a maker, by its name or by its time.
test "wherever either log is cut, its last line counts for nothing" with scenarios {
  log = each("t/var/log/dpkg.log", "t/var/log/dpkg.log.1")
  whole = each("", "2001-09-09 00:00:00 install base:all <none> 1\n")
  last = each("2001-09-09 02:46:40 install xy 1", "2001-09-09 02:46:40 status unpacked base 1")
  with_base([(log, whole), ("t/x", "")], () => {
    set_time("t/x", installed_at + 3600)
    runs = ["t --ignore /var/log", "t --ignore /var/log --package x"]
    uncut = runs.map(arguments => run_command(arguments))
    for size in 1..=last.size {
      write_file(log, "{whole}{last[..size]}")
      expect runs.map(arguments => run_command(arguments)) == uncut
    }
  })
}
