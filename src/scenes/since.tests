// Tests of what --since calls new or changed, and of the baselines that it refuses.
import file_details
import server/scenarios { main_host, run_command, write_file }
import ./databases { Recorded, log_of, md5_of, with_base, with_linked_database, write_database }
import ./machine {
  add_link, close_off, expect_report, expect_trouble, installed_at, make_folder, remove,
  save_baseline, set_mode, set_time, with_files,
}

test "old strays and faults aren't reported since a baseline, and new ones are" with scenarios {
  with_files([("t/old/a", ""), ("t/b", "edited"), ("t/c", ""), ("lists/p.list", "/c\n/d")], () => {
    write_file("lists/p.md5sums", "{md5_of("abc")}  b\n")
    save_baseline("t --installed lists")
    expect_report("t --installed lists --since s", 0, [])

    scenarios.remove_file("t/c")
    for path in ["t/old/new", "t/old/branch/a"] { write_file(path, "") }
    write_file("lists/p.md5sums", "{md5_of("abc")}  b\n{md5_of("abc")}  d\n")
    make_folder("t/d")
    set_time("lists/p.list", installed_at)
    expect_report("t --installed lists --since s", 1, [
      "missing   /c  (listed by p)",
      "altered   /d/  (it should be a regular file; listed by p)",
      "unowned   /old/branch/  (holds 1 entry, 0 bytes)",
      "unowned   /old/new",
    ])
  })
}

test "a folder that has lost its owner is reported, with the old strays in it" with scenarios {
  with_base([("t/opt/p/made/1", "123"), ("t/opt/other", ""), ("q.list", "/opt/p")], () => {
    write_file("opt.list", "/opt")
    set_time("opt.list", installed_at)
    save_baseline("t --installed opt.list --installed q.list")
    expect_report("t --installed opt.list --since s", 1, [
      "leftover  /opt/p/  (holds 2 entries, 3 bytes)",
      "            listed: q  (in its former file list)",
    ])
  })
}

test "what either run didn't read is reported once, and nothing in it is new" with scenarios {
  with_base([("t/then/a", ""), ("t/both/a", ""), ("t/proc/1", ""), ("t/file", "")], () => {
    main_host().edit_disk(disk => disk.mount("t/proc"))
    for path in ["t/then", "t/both", "t/file"] { close_off(path) }
    save_baseline()
    main_host().edit_disk(disk => { disk.ignores_modes = true })
    expect_report("t --since s --cross-mounts --ignore /then", 3, [
      "unread    /both/  (access is denied, when the baseline was saved)",
      "unread    /file  (access is denied, when the baseline was saved)",
      "unread    /then/  (access is denied, when the baseline was saved)",
      "skipped   /proc/  (another file system, when the baseline was saved)",
    ])

    main_host().edit_disk(disk => { disk.ignores_modes = false })
    expect_report("t --since s --ignore /proc", 3, [
      "unread    /both/  (access is denied)",
      "unread    /file  (access is denied)",
      "unread    /then/  (access is denied)",
    ])
  })
}

test "a new file isn't opened, so its mode doesn't split a branch" with scenarios {
  with_base([], () => {
    save_baseline()
    write_file("t/new/key", "1")
    close_off("t/new/key")
    expect_report("t --since s", 1, ["unowned   /new/  (holds 1 entry, 1 bytes)"])
  })
}

test "an entry that differs is changed, whoever owns it, and may be altered too" with scenarios {
  with_base([("t/old", "a")], () => {
    write_file("t/var/lib/dpkg/info/base.md5sums", "{md5_of("abc")}  usr/bin/ls\n")
    write_file("t/usr/bin/ls", "abc")
    save_baseline()
    write_file("t/usr/bin/ls", "abd")
    write_file("t/old", "b")
    set_mode("t/usr/bin/ls", 0o4755)
    set_mode("t", 0o777)
    expect_report("t --since s", 1, [
      "altered   /usr/bin/ls  (its contents differ; listed by base)",
      "changed   /  (mode 0755 -> 0777)",
      "changed   /old  (contents)",
      "changed   /usr/bin/ls  (contents; mode 0644 -> 4755)",
    ])
  })
}

test "contents are only excused by a checksum that's new for that very file" with scenarios {
  with_files([("lists/p.list", "/usr/bin/a\n/usr/bin/b\n/usr/bin/c")], () => {
    for name in ["a", "b", "c"] { write_file("t/usr/bin/{name}", "old") }
    add_link("t/bin", "usr/bin")
    write_file("lists/p.md5sums", "{md5_of("abc")}  bin/a\n")
    save_baseline("t --installed lists")

    for name in ["a", "b", "c"] { write_file("t/usr/bin/{name}", "abc") }
    write_file("lists/p.md5sums", "{md5_of("abc")}  usr/bin/a\n{md5_of("abc")}  bin/b\n")
    write_file("gone/q.md5sums", "{md5_of("abc")}  usr/bin/c\n")
    write_file("gone/q.list", "")
    for path in ["lists/p.list", "gone/q.list"] { set_time(path, installed_at) }
    expect_report("t --installed lists --former gone --since s", 1, [
      "changed   /usr/bin/a  (contents)",
      "changed   /usr/bin/c  (contents)",
    ])
  })
}

test "a change gets makers from its status-change time and a new target, and nothing else"
    with scenarios {
  with_base([("t/bash", ""), ("t/bash.conf", ""), ("bash.list", "/bash"), ("p.list", "")], () => {
    add_link("t/sh", "dash")
    save_baseline("t --installed bash.list")

    remove("t/sh")
    add_link("t/sh", "bash")
    write_file("t/bash.conf", "edited")
    set_time("t/bash.conf", installed_at)
    expect_report("t --installed bash.list --since s", 1, [
      "changed   /bash.conf  (contents)",
      "changed   /sh  (target dash -> bash)",
      "            likely: bash  (a link here leads to its files)",
    ])

    changed_at = main_host().run_function(() => {
      file_details.metadata("t/bash.conf", false)?.changed.seconds else panic("it's there")
    })

    set_time("p.list", changed_at - 30)
    expect_report("t --installed bash.list --former p.list --since s --ignore sh", 1, [
      "changed   /bash.conf  (contents)",
      "            possible: p  (written 30s after it was installed)",
    ])
  })
}

test "dpkg's folder and its log are only changed if its database isn't read" with scenarios {
  with_linked_database(() => {
    for path in ["t/db/lock", "t/var/log/dpkg.log"] { write_file(path, "") }
    write_file("all.list", "/var/lib/dpkg/lock")
    set_time("all.list", installed_at)
    save_baseline("t --no-dpkg --installed all.list")
    for path in ["t/db/lock", "t/var/log/dpkg.log"] { write_file(path, "\n") }
    set_mode("t/db", 0o700)
    expect_report("t --since s --ignore /etc", 0, [])
    expect_report("t --since s --no-dpkg --installed all.list", 1, [
      "changed   /db/  (mode 0755 -> 0700)",
      "changed   /db/lock  (contents)",
      "changed   /var/log/dpkg.log  (contents)",
    ])
  })
}

// Writes a tree that has the package base, which shipped this ls, and one other package.
fn write_system(top: Str, other: Recorded, ls: Str, files: [(Str, Str)]) {
  base = Recorded {
    name: "base",
    paths: [
      "/usr/bin/ls", "/usr/bin/cat", "/usr/bin/cp", "/usr/bin/mv", "/etc/profile", "/var/log",
    ],
    md5sums: [("usr/bin/ls", ls), ("usr/bin/cp", "cp 1"), ("etc/profile", "as shipped")],
  }

  write_database(top, [base, other])
  write_file("{top}/usr/bin/ls", ls)
  for (path, contents) in files { write_file("{top}/{path}", contents) }
}

// Saves start.snap from the tree `before`. The trees `after` and `purged` are what it later became:
// one by being used, and the other by a purge of baker and an upgrade of base.
fn with_later_copies_of_a_baseline(scene: fn()) {
  baker = Recorded { name: "baker", paths: ["/usr/bin/oven", "/var/lib/bread"] }
  tools = Recorded { name: "tools", paths: ["/usr/bin/saw"] }
  always: List<(Str, Str)> = [("var/lib/bread/rolls/1", "123"), ("var/cache/app/a.pyc", "a")]
  until_purged: List<(Str, Str)> = [("usr/bin/oven", "oven"), ("etc/profile", "edited")]
  once_purged: List<(Str, Str)> = [("usr/bin/saw", "saw"), ("etc/profile", "as shipped")]
  until_used: List<(Str, Str)> = [
    ("usr/bin/cp", "cp 1"),
    ("usr/bin/mv", "mv 1"),
    ("etc/shells", "/bin/dash\n"),
    ("etc/motd", "hello\n"),
    ("srv/site/index", "i"),
    ("srv/site/img/logo", "l"),
  ]
  once_used: List<(Str, Str)> = [
    ("usr/bin/cp", "cp 2"),
    ("etc/shells", "/bin/bash\n"),
    ("etc/motd/10-news", "hello\n"),
    ("var/cache/app/b.pyc", "b"),
    ("var/cache/new/x", "xx"),
  ]

  with_files([("notes.txt", "/usr/bin/ls\n")], () => {
    write_system("before", baker, "ls 1", always + until_purged + until_used)
    write_system("after", baker, "ls 1", always + until_purged + once_used)
    write_system("purged", tools, "ls 2", always + once_purged + until_used)

    log = log_of(["base", "baker"])
    write_file("before/var/log/dpkg.log", log)
    write_file("after/var/log/dpkg.log", "{log}2001-01-03 00:00:00 startup packages configure\n")
    write_file("purged/var/log/dpkg.log", log_of(["base", "baker", "tools"]))

    expect_report("before --save start.snap --ignore /srv", 0, [])
    scene()
  })
}

test "a system is clean against its own baseline" with scenarios {
  with_later_copies_of_a_baseline(() => expect_report("before --since start.snap", 0, []))
}

test "a tree that's kept elsewhere is compared, and what's changed or removed is counted"
    with scenarios {
  with_later_copies_of_a_baseline(() => {
    expect_report("after --since start.snap", 1, [
      "missing   /usr/bin/mv  (listed by base)",
      "altered   /usr/bin/cp  (its contents differ; listed by base)",
      "changed   /etc/motd/  (file -> folder)",
      "changed   /etc/shells  (contents)",
      "changed   /usr/bin/cp  (contents)",
      "removed   /srv/",
      "unowned   /etc/motd/10-news",
      "unowned   /var/cache/app/b.pyc",
      "unowned   /var/cache/new/  (holds 1 entry, 2 bytes)",
    ])
    expect run_command("after --since start.snap").stderr
      .ends_with(": 1 missing, 1 altered, 3 changed, 1 removed, 3 unowned\n")
  })
}

test "a changed entry can be ignored, and a removed folder isn't expanded" with scenarios {
  with_later_copies_of_a_baseline(() => {
    expect_report(
      "after --since start.snap --expand --ignore *.pyc --ignore /etc --ignore /usr",
      1,
      [
        "removed   /srv/",
        "unowned   /var/cache/new/  (only the folder itself)",
        "unowned   /var/cache/new/x",
      ],
    )
  })
}

test "a purge leaves leftovers, an upgrade changes nothing, and a restored file is changed"
    with scenarios {
  with_later_copies_of_a_baseline(() => {
    expect_report("purged --since start.snap", 1, [
      "changed   /etc/profile  (contents)",
      "leftover  /var/lib/bread/  (holds 2 entries, 3 bytes)",
      "            listed: baker  (in its former file list)",
    ])
  })
}

test "changed and removed findings have no packages in JSON" with scenarios {
  with_later_copies_of_a_baseline(() => {
    expect_report("after --since start.snap --json --ignore /var --ignore /usr --ignore motd", 1, [
      `{"kind":"changed","path":"/etc/shells","is_folder":false,"detail":"contents",`
        + `"packages":[],"makers":[]}`,
      `{"kind":"removed","path":"/srv","is_folder":true,"detail":"","packages":[],"makers":[]}`,
    ])
  })
}

test "a baseline that can't be used is refused in one line" with scenarios {
  with_base([("t/var/lib/dpkg/info/unrecorded.list", ""), ("empty", "")], () => {
    save_baseline()
    expect_trouble("t --since none", "none: no such file or folder")
    expect_trouble("t --since t", "t: it's a folder")
    expect_trouble("t --since empty", "empty: it isn't a baseline")
    expect_trouble("t --since s --no-checksums", "--since can't be given with --no-checksums")
    expect_trouble("t --since s --save new", "--save can't be given with --since")

    contents = scenarios.read_file_bytes("s") else panic("it was just saved")
    write_file("s", contents[..contents.size - 1])
    expect_trouble("t --since s", "s: this baseline is damaged or cut short")
    close_off("s")
    expect_trouble("t --since s", "s: access is denied")
  })
}

test "a refusal of --save or --since names the baseline" with scenarios {
  with_later_copies_of_a_baseline(() => {
    inside = "after/../before/var/inside.snap"
    expect_trouble("before --save {inside}", "{inside}: a baseline can't be saved inside the tree")
    expect_trouble("after --since notes.txt", "notes.txt: it isn't a baseline")
  })
}
