// Tests of what --package keeps: faults, strays, what's happened since a baseline, and the entries
// of an expanded branch.
import server/scenarios { CommandResult, main_host, run_command, write_file }
import ./databases {
  Recorded, log_install_and_purge, log_of, with_base, with_clean_baseline, write_database,
}
import ./machine {
  add_link, add_to, close_off, expect_counted, expect_report, expect_trouble, expect_unknown,
  installed_at, remove, save_baseline, set_time, with_files,
}

// In the tree `after`, baker has been purged, and it and tools have been run since `before`.
fn with_mess_of_several_packages(scene: fn()) {
  staying: List<Recorded> = [
    Recorded {
      name: "base",
      paths: ["/usr/bin/ls", "/usr/bin/cat", "/usr/bin/shared", "/etc/profile", "/var/log", "/srv"],
    },
    Recorded {
      name: "tools",
      paths: ["/usr/bin/hammer", "/usr/bin/shared"],
      md5sums: [("usr/bin/hammer", "hammer 1")],
    },
    Recorded { name: "tool", paths: ["/usr/bin/wrench"] },
  ]
  baker = Recorded { name: "baker", paths: ["/usr/bin/oven", "/var/lib/bread"] }
  always: List<(Str, Str)> = [
    ("usr/bin/ls", "ls"),
    ("usr/bin/wrench", "wrench"),
    ("usr/bin/hammer", "hammer 2"),
    ("var/lib/bread/rolls/1", "123"),
    ("var/log/miller.log", "ground"),
    ("srv/notes", "n"),
  ]

  log = log_of(["base", "tools", "tool", "miller", "baker"])
  purge = "2001-01-06 00:00:00 purge baker:all 1 <none>\n"
    + "2001-01-06 00:00:01 status not-installed baker:all <none>\n"
  files: List<(Str, Str)> = [
    ("before/usr/bin/oven", "oven"),
    ("before/etc/profile", "profile"),
    ("before/etc/motd", "hello"),
    ("after/etc/profile", "edited"),
    ("after/var/log/oven.log", "hot"),
    ("after/var/log/tools.log", "used"),
  ]

  with_files(files, () => {
    for (path, contents) in always {
      for top in ["before", "after"] { write_file("{top}/{path}", contents) }
    }

    write_database("before", staying + [baker])
    write_database("after", staying)
    write_file("before/var/log/dpkg.log", log)
    write_file("after/var/log/dpkg.log", log + purge)
    scene()
  })
}

test "--package shows one package's findings, and none for a name that it begins with"
    with scenarios {
  with_mess_of_several_packages(() => {
    expect_counted(
      "after --package tools",
      1,
      "27 entries: 1 missing, 1 altered, 1 unowned, 6 left out",
      [
        "missing   /usr/bin/shared  (listed by base, tools)",
        "altered   /usr/bin/hammer  (its contents differ; listed by tools)",
        "unowned   /var/log/tools.log",
        "            likely: tools  (tools.log is named after the package)",
      ],
    )
    expect_counted("after --package tool", 0, "27 entries: 9 left out", [])
  })
}

test "--package shows two packages' findings in JSON, less what's ignored" with scenarios {
  with_mess_of_several_packages(() => {
    expect_counted(
      "after --package base --package miller --ignore /usr/bin/cat --ignore /srv --json",
      1,
      "27 entries: 1 missing, 1 unowned, 2 ignored, 5 left out",
      [
        `{"kind":"missing","path":"/usr/bin/shared","is_folder":false,`
          + `"detail":"listed by base, tools","packages":["base","tools"],"makers":[]}`,
        `{"kind":"unowned","path":"/var/log/miller.log","is_folder":false,"detail":"",`
          + `"packages":[],"makers":[{"package":"miller","confidence":"likely",`
          + `"reasons":["miller.log is named after the package"]}]}`,
      ],
    )
  })
}

test "a slip in --package's name stops the survey, and so does saving for one package"
    with scenarios {
  with_mess_of_several_packages(() => {
    expect_unknown("after --package tools", "bakr")
    expect_trouble(
      "before --save start.snap --package baker",
      "--save can't be given with --package",
    )
  })
}

test "--package can't be given with --save" with scenarios {
  with_base([], () => {
    expect_trouble(
      "t --save s --package base {each("", "--since old", "--no-checksums")}",
      "--save can't be given with --package",
    )
    expect scenarios.read_file_bytes("s") is none
  })
}

test "--package keeps a fault that's any of its names', with all of its packages" with scenarios {
  with_files([("t/stray", "")], () => {
    for name in ["p", "q", "r", "s"] {
      write_file("lists/{name}.list", "/shared\n/{name}")
      set_time("lists/{name}.list", installed_at)
    }

    expect run_command("t --installed lists --package s --package q --ignore /p") == CommandResult {
      exit_code: 1,
      stdout: "missing   /q  (listed by q)\nmissing   /s  (listed by s)\n"
        + "missing   /shared  (listed by p, q, r and 1 more)\n",
      stderr: "surveyed 2 entries: 3 missing, 1 ignored, 2 left out\n",
    }
  })
}

test "--package keeps what wasn't read, whoever it belongs to" with scenarios {
  with_base([("t/key/a", ""), ("t/a", ""), ("t/proc/1", ""), ("p.list", "/key/a\n/proc")], () => {
    main_host().edit_disk(disk => disk.mount("t/proc"))
    close_off("t/key")
    expect_report("t --installed p.list --package base", 3, [
      "uncertain /a  (it may be listed by way of a folder that wasn't read)",
      "unchecked /key/  (p lists /key/a)",
      "unread    /key/  (access is denied)",
      "skipped   /proc/  (another file system)",
    ])
  })
}

test "--package keeps a branch for its weakest maker, and prints them all" with scenarios {
  with_base([("t/opt/p/q.log", ""), ("p.list", "/opt/p"), ("q.list", "")], () => {
    expect_report("t --installed p.list --former q.list --package {each("p", "q")}", 1, [
      "unowned   /opt/p/q.log",
      "            likely: q  (q.log is named after the package)",
      "            possible: p  (in its folder /opt/p)",
    ])
    expect_report("t --installed p.list --former q.list --package base", 0, [])
  })
}

test "--package keeps a branch that its former list has, though three others are named first"
    with scenarios {
  with_clean_baseline(() => {
    for name in ["p1", "p2", "p3", "p4"] {
      add_to("t/var/lib/dpkg/status", "\nPackage: {name}\nStatus: deinstall ok config-files\n")
      write_file("t/var/lib/dpkg/info/{name}.list", "/etc\n/etc/vendor\n/etc/vendor/{name}.conf\n")
      write_file("t/etc/vendor/{name}.conf", "x")
    }

    makers: List<Str> = [
      "            listed: p1  (in its former file list)",
      "            listed: p2  (in its former file list)",
      "            listed: p3  (in its former file list)",
    ]
    branch: List<Str> = ["leftover  /etc/vendor/  (holds 4 entries, 4 bytes)"]
    expect_counted(
      "t --package p4 {each("", "--ignore p4.conf")}",
      1,
      "29 entries: 1 leftover",
      branch + makers,
    )

    folder: List<Str> = ["leftover  /etc/vendor/  (only the folder itself)"]
    file: List<Str> = [
      "leftover  /etc/vendor/p4.conf",
      "            listed: p4  (in its former file list; p4.conf is named after the package)",
    ]
    expect_counted(
      "t --package p4 --expand",
      1,
      "29 entries: 2 leftover, 3 left out",
      folder + makers + file,
    )
  })
}

test "--package keeps a branch for any entry in it that isn't ignored" with scenarios {
  with_clean_baseline(() => {
    log_install_and_purge("baker")
    write_file("t/opt/x/baker.log", "hot")
    write_file("t/srv/y/baker.pyc", "1")
    write_file("t/srv/y/notes", "22")
    arguments = "t --package baker --ignore *.pyc"
    expect_counted(arguments, 1, "27 entries: 1 unowned, 1 left out", [
      "unowned   /opt/  (holds 2 entries, 3 bytes)",
    ])
    expect_counted("{arguments} --expand", 1, "27 entries: 1 unowned, 1 ignored, 5 left out", [
      "unowned   /opt/x/baker.log",
      "            likely: baker  (baker.log is named after the package)",
    ])
  })
}

test "--package keeps a changed entry, whoever its makers are" with scenarios {
  with_base([("t/bash", ""), ("bash.list", "/bash"), ("dash.list", "/sh")], () => {
    arguments = "t --installed bash.list --installed dash.list"
    add_link("t/sh", "dash")
    save_baseline(arguments)
    remove("t/sh")
    add_link("t/sh", "bash")
    expect_report("{arguments} --since s --package {each("bash", "dash", "base")}", 1, [
      "changed   /sh  (target dash -> bash)",
      "            likely: bash  (a link here leads to its files)",
    ])
  })
}

test "what's changed or removed since a baseline is shown for any package, unless it's ignored"
    with scenarios {
  with_mess_of_several_packages(() => {
    expect_report("before --save start.snap", 0, [])
    since = "after --since start.snap"
    summary = "27 entries: 1 changed, 1 removed, 1 leftover, 1 unowned, 1 left out"
    expect_counted("{since} --package baker", 1, summary, [
      "changed   /etc/profile  (contents)",
      "removed   /etc/motd",
      "leftover  /var/lib/bread/  (holds 2 entries, 3 bytes)",
      "            listed: baker  (in its former file list)",
      "unowned   /var/log/oven.log",
      "            possible: baker  (oven.log is named after its program oven)",
    ])
    expect_counted(
      "{since} --package base --ignore /etc/motd",
      1,
      "27 entries: 1 changed, 1 ignored, 3 left out",
      ["changed   /etc/profile  (contents)"],
    )
  })
}

test "since a baseline, --package keeps all damage, and the strays that have no maker"
    with scenarios {
  with_clean_baseline(() => {
    log_install_and_purge("rogue")
    remove("t/usr/bin/cat")
    write_file("t/usr/bin/ls", "spoilt")
    write_file("t/etc/mystery", "?")
    write_file("t/var/log/tools.log", "used")
    summary = "21 entries: 1 missing, 1 altered, 1 changed, 1 unowned, 1 left out"
    expect_counted("t --since s --package rogue {each("", "--expand")}", 1, summary, [
      "missing   /usr/bin/cat  (listed by base)",
      "altered   /usr/bin/ls  (its contents differ; listed by base)",
      "changed   /usr/bin/ls  (contents)",
      "unowned   /etc/mystery",
    ])
    expect_counted("t --package rogue", 0, "21 entries: 4 left out", [])
  })
}

test "with --expand, --package keeps each entry for its own makers" with scenarios {
  with_base([("t/opt/p.log", ""), ("t/opt/other", ""), ("p.list", "")], () => {
    expect_report("t --former p.list --package p --expand", 1, [
      "unowned   /opt/p.log",
      "            likely: p  (p.log is named after the package)",
    ])
  })
}

test "an entry deep in a branch fails its maker, with --expand or without" with scenarios {
  with_base([("p.list", ""), ("t/opt/x/p.log", "")], () => {
    arguments = "t --former p.list --package p"
    expect_report(arguments, 1, ["unowned   /opt/  (holds 2 entries, 0 bytes)"])
    expect_report("{arguments} --expand", 1, [
      "unowned   /opt/x/p.log",
      "            likely: p  (p.log is named after the package)",
    ])
  })
}

test "--expand doesn't fail a package for an entry with no maker in another's new branch"
    with scenarios {
  with_base([("p.list", "")], () => {
    save_baseline()
    write_file("t/opt/base.log", "")
    arguments = "t --former p.list --package p --since s"
    expect_report("{arguments} {each("", "--expand")}", 0, [])

    write_file("t/stray", "")
    expect_report("{arguments} --expand", 1, [
      "unowned   /opt/  (only the folder itself)",
      "unowned   /stray",
    ])
  })
}

test "--expand doesn't clear a package of a branch that's put down to it" with scenarios {
  with_base([("p.list", "")], () => {
    save_baseline()
    for path in ["t/opt/p.log", "t/opt/other", "t/stray"] { write_file(path, "") }
    arguments =
      "t --former p.list --package p --ignore *.log {each("", "--since s --ignore stray")}"
    expect_report(arguments, 1, [
      "unowned   /opt/  (holds 2 entries, 0 bytes)",
      "            possible: p  (a name inside it fits the package)",
    ])
    expect_report("{arguments} --expand", 1, [
      "unowned   /opt/  (only the folder itself)",
      "unowned   /opt/other",
    ])
  })
}

test "a branch that's shown entry by entry for --package counts what's ignored and left out"
    with scenarios {
  with_base(
    [
      ("t/usr/bin/oven", "o"),
      ("t/opt/baker.log", "hot"),
      ("t/opt/other", "x"),
      ("t/srv/notes", "n"),
      ("baker.list", "/usr/bin/oven"),
    ],
    () => {
      arguments = "t --installed baker.list --package baker --ignore *.log --expand"
      expect_counted(arguments, 1, "17 entries: 2 unowned, 1 ignored, 2 left out", [
        "unowned   /opt/  (only the folder itself)",
        "unowned   /opt/other",
      ])
    },
  )
}
