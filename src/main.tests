// Tests of a whole run: its report, and how it ends. scenes/ has the rest, in a file for each
// subject.
import file_details
import json
import server/scenarios { CommandResult, main_host, run_command, write_file }
import ./model { Flags, Line, Listed, Names3, Thing, World, spell }
import ./scenes/databases {
  Recorded, log_install_and_purge, log_of, md5_of, with_base, with_clean_baseline,
  with_linked_database, write_database,
}
import ./scenes/machine {
  add_link, close_off, expect_counted, expect_report, expect_trouble, installed_at, make_folder,
  read_report, remove, save_baseline, set_mode, set_time, with_files,
}

test "a tree with merged folders is clean" with scenarios {
  with_files([("t/usr/bin/ls", ""), ("lists/core.list", "/.\n/bin\n/bin/ls\n")], () => {
    add_link("t/bin", "/usr/bin")
    expect run_command("t --installed lists")
      == CommandResult { stderr: "surveyed 5 entries: nothing to report\n" }
  })
}

test "leftover and unowned files are told apart" with scenarios {
  files = [("t/a", ""), ("t/b", ""), ("t/c\n", ""), ("now.list", "/a"), ("gone/old.list", "/b")]
  with_files(files, () => {
    expect_report("t --installed now.list --former gone", 1, [
      "leftover  /b",
      "            listed: old  (in its former file list)",
      `unowned   /c\x0a`,
    ])
  })
}

test "an unread folder makes the survey incomplete, but a skipped mount doesn't" with scenarios {
  with_files([("t/proc/1", ""), ("t/root/x", ""), ("base.list", "/proc\n/root")], () => {
    main_host().edit_disk(disk => disk.mount("t/proc"))
    close_off("t/root")
    expect_report("t --installed base.list", 3, [
      "unread    /root/  (access is denied)",
      "skipped   /proc/  (another file system)",
    ])
  })
}

test "a survey doesn't start without its tree and its lists" with scenarios {
  with_files([("t/a", ""), ("a.list", "/a"), ("bad.list", "/a\0")], () => {
    expect_trouble("none --installed a.list", "none: no such file or folder")
    expect_trouble("t --installed a.list --former none", "none: no such file or folder")
    expect_trouble("t --installed bad.list", "bad.list: line 1: expected a path")
    expect_trouble("t", "without a dpkg database, name the lists with --installed")
  })
}

test "a branch is one finding, unless it's expanded" with scenarios {
  with_files([("t/var/a/b", "12"), ("t/var/a/c", "345"), ("base.list", "/var")], () => {
    expect_report("t --installed base.list", 1, ["unowned   /var/a/  (holds 2 entries, 5 bytes)"])
    expect_report("t --installed base.list --expand", 1, [
      "unowned   /var/a/  (only the folder itself)",
      "unowned   /var/a/b",
      "unowned   /var/a/c",
    ])
  })
}

const max_disk_calls = 200

test "whichever disk call fails, nothing is wrongly accused or passed" with scenarios {
  with_linked_database(() => {
    write_file("t/db/info/old.list", "/etc\n")
    write_file("t/db/diversions", "/etc/old.conf\n/etc/old.real\n:\n")
    write_file("t/db/updates/0000", "Package: new\nStatus: install ok unpacked\n")
    write_file("t/db/info/new.list", "/etc/old.conf\n")
    write_file("t/etc/old.real", "abc")
    write_file("t/db/info/unrecorded.list", "/gone\n")
    write_file("t/opt/a", "abc")
    write_file("lists/p.list", "")
    write_file("lists/p.md5sums", "{md5_of("abc")}  opt/a\n")

    // The one fault is the edited file, so a survey either finds just that, or says that it failed.
    call = each(0..max_disk_calls)
    main_host().edit_disk(disk => { disk.failing_calls = [call] })
    result = run_command("t --installed lists")
    found = read_report(result.stdout).map(line => "{line.kind} {line.path}")
    match result.exit_code {
      2 => expect found.is_empty()
      3 => expect found.any(line => line.starts_with("unread "))
        and not found.any(line => line.starts_with("missing ") or line.starts_with("unowned "))
      else => expect result.exit_code == 1 and found == ["altered /etc/lib.conf"]
    }

    // The last run shows that every call has had its turn.
    if call == max_disk_calls - 1 {
      main_host().edit_disk(disk => expect not disk.failing_calls.is_empty())
    }
  })
}

test "a former package's files on a skipped mount don't pass as gone" with scenarios {
  with_files([("t/boot/a", ""), ("now.list", "/boot"), ("old.list", "/boot/a")], () => {
    main_host().edit_disk(disk => disk.mount("t/boot"))
    expect_report("t --installed now.list --former old.list", 3, [
      "unchecked /boot/  (old lists /boot/a)",
      "skipped   /boot/  (another file system)",
    ])
  })
}

test "each finding can be a line of JSON" with scenarios {
  with_files([("t/p.log\n", ""), ("p.list", "/a")], () => {
    expect_report("t --installed p.list --json", 1, [
      `{"kind":"missing","path":"/a","is_folder":false,"detail":"listed by p",`
        + `"packages":["p"],"makers":[]}`,
      `{"kind":"unowned","path":"/p.log\\x0a","is_folder":false,"detail":"","packages":[],`
        + `"makers":[{"package":"p","confidence":"likely",`
        + `"reasons":["p.log\\x0a is named after the package"]}]}`,
    ])
  })
}

test "a folder that's altered or unchecked is said to be a folder" with scenarios {
  with_files([("t/b/c", ""), ("lists/p.list", "/b/c")], () => {
    write_file("lists/p.md5sums", "{md5_of("abc")}  a\n")
    make_folder("t/a")
    close_off("t/b")
    lines = run_command("t --installed lists --json").stdout.lines().map(line => "{line}")
    expect lines.map(line => line.cut_text(`,"detail"`).0) == [
      `{"kind":"altered","path":"/a","is_folder":true`,
      `{"kind":"unchecked","path":"/b","is_folder":true`,
      `{"kind":"unread","path":"/b","is_folder":true`,
    ]
  })
}

test "--save reports only what wasn't read, and saves even then" with scenarios {
  with_base(
    [("t/stray", ""), ("t/proc/1", ""), ("t/key/a", ""), ("p.list", "/gone\n/key/a")],
    () => {
      expect run_command("t --installed p.list --save s")
        == CommandResult { stderr: "surveyed 16 entries: nothing to report\n" }

      main_host().edit_disk(disk => disk.mount("t/proc"))
      expect_report("t --save s", 0, ["skipped   /proc/  (another file system)"])

      for path in ["t/stray", "t/key"] { close_off(path) }
      expect_report("t --installed p.list --save new --ignore /proc --ignore /stray", 3, [
        "unchecked /key/  (p lists /key/a)",
        "unread    /key/  (access is denied)",
        "unread    /stray  (access is denied)",
      ])
      expect scenarios.read_file_bytes("new") is not none
    },
  )
}

test "--ignore doesn't affect what's saved" with scenarios {
  with_base([("t/stray", "abc")], () => {
    expect_report("t --save all", 0, [])
    expect_report("t --save some --ignore /stray --ignore /usr", 0, [])
    expect scenarios.read_file_bytes("some") == scenarios.read_file_bytes("all")
  })
}

test "a baseline isn't saved inside the tree, however it's spelled" with scenarios {
  with_base([("t/proc/sub/1", ""), ("other/file", "")], () => {
    main_host().edit_disk(disk => disk.mount("t/proc"))
    add_link("in", "t/usr")
    add_link("to-old", "t/usr/bin/ls")
    add_link("to-new", "t/usr/new")
    add_link("to-link", "to-new")
    add_link("to-mount", "t/proc/sub/new")
    add_link("t/out", "../other/file")
    file = each(
      "t",
      "t/s",
      "/here/t/usr/bin/ls",
      "other/../t/s",
      "in/s",
      "in/../s",
      "t/proc/sub/s",
      "to-old",
      "to-new",
      "to-link",
      "to-mount",
      "t/out",
    )

    expect_trouble("t --save {file}", "{file}: a baseline can't be saved inside the tree")
  })
}

test "a baseline can be saved beside the tree, or through a link" with scenarios {
  with_base([], () => {
    add_link("link", "t2")
    expect_report("t --save {each("t2", "t/../t2", "link")}", 0, [])
    expect scenarios.read_file_bytes("t2") is not none
  })
}

test "a baseline that can't be written is refused in one line, with no warning or report"
    with scenarios {
  with_base([("t/var/lib/dpkg/info/unrecorded.list", ""), ("t/key", ""), ("old/s", "")], () => {
    close_off("t/key")
    expect_trouble("t --save none/s", "none/s: no such file or folder")
    expect_trouble("t --save old", "old: it's a folder")
    expect_trouble("t --save s --no-checksums", "--save can't be given with --no-checksums")
    expect scenarios.read_file_bytes("s") is none
  })
}

// The tree is empty, since an entry that fails to be read rightly gives a different baseline.
test "a baseline is replaced whole or not at all" with scenarios {
  with_files([("p.list", "/a"), ("s", "the old baseline")], () => {
    make_folder("t")
    scenarios.check_all_or_nothing("t --installed p.list --save s")
  })
}

test "old strays and faults aren't reported since a baseline, and new ones are" with scenarios {
  with_files([("t/old/a", ""), ("t/b", "edited"), ("t/c", ""), ("lists/p.list", "/c\n/d")], () => {
    write_file("lists/p.md5sums", "{md5_of("abc")}  b\n")
    save_baseline("t --installed lists")
    expect_report("t --installed lists --since s", 0, [])

    scenarios.remove_file("t/c")
    for path in ["t/old/new", "t/old/branch/a"] { write_file(path, "") }
    write_file("lists/p.md5sums", "{md5_of("abc")}  b\n{md5_of("abc")}  d\n")
    make_folder("t/d")
    set_time("lists/p.list", installed_at)
    expect_report("t --installed lists --since s", 1, [
      "missing   /c  (listed by p)",
      "altered   /d/  (it should be a regular file; listed by p)",
      "unowned   /old/branch/  (holds 1 entry, 0 bytes)",
      "unowned   /old/new",
    ])
  })
}

test "a folder that has lost its owner is reported, with the old strays in it" with scenarios {
  with_base([("t/opt/p/made/1", "123"), ("t/opt/other", ""), ("q.list", "/opt/p")], () => {
    write_file("opt.list", "/opt")
    set_time("opt.list", installed_at)
    save_baseline("t --installed opt.list --installed q.list")
    expect_report("t --installed opt.list --since s", 1, [
      "leftover  /opt/p/  (holds 2 entries, 3 bytes)",
      "            listed: q  (in its former file list)",
    ])
  })
}

test "what either run didn't read is reported once, and nothing in it is new" with scenarios {
  with_base([("t/then/a", ""), ("t/both/a", ""), ("t/proc/1", ""), ("t/file", "")], () => {
    main_host().edit_disk(disk => disk.mount("t/proc"))
    for path in ["t/then", "t/both", "t/file"] { close_off(path) }
    save_baseline()
    main_host().edit_disk(disk => { disk.ignores_modes = true })
    expect_report("t --since s --cross-mounts --ignore /then", 3, [
      "unread    /both/  (access is denied, when the baseline was saved)",
      "unread    /file  (access is denied, when the baseline was saved)",
      "unread    /then/  (access is denied, when the baseline was saved)",
      "skipped   /proc/  (another file system, when the baseline was saved)",
    ])

    main_host().edit_disk(disk => { disk.ignores_modes = false })
    expect_report("t --since s --ignore /proc", 3, [
      "unread    /both/  (access is denied)",
      "unread    /file  (access is denied)",
      "unread    /then/  (access is denied)",
    ])
  })
}

test "a new file isn't opened, so its mode doesn't split a branch" with scenarios {
  with_base([], () => {
    save_baseline()
    write_file("t/new/key", "1")
    close_off("t/new/key")
    expect_report("t --since s", 1, ["unowned   /new/  (holds 1 entry, 1 bytes)"])
  })
}

test "an entry that differs is changed, whoever owns it, and may be altered too" with scenarios {
  with_base([("t/old", "a")], () => {
    write_file("t/var/lib/dpkg/info/base.md5sums", "{md5_of("abc")}  usr/bin/ls\n")
    write_file("t/usr/bin/ls", "abc")
    save_baseline()
    write_file("t/usr/bin/ls", "abd")
    write_file("t/old", "b")
    set_mode("t/usr/bin/ls", 0o4755)
    set_mode("t", 0o777)
    expect_report("t --since s", 1, [
      "altered   /usr/bin/ls  (its contents differ; listed by base)",
      "changed   /  (mode 0755 -> 0777)",
      "changed   /old  (contents)",
      "changed   /usr/bin/ls  (contents; mode 0644 -> 4755)",
    ])
  })
}

test "contents are only excused by a checksum that's new for that very file" with scenarios {
  with_files([("lists/p.list", "/usr/bin/a\n/usr/bin/b\n/usr/bin/c")], () => {
    for name in ["a", "b", "c"] { write_file("t/usr/bin/{name}", "old") }
    add_link("t/bin", "usr/bin")
    write_file("lists/p.md5sums", "{md5_of("abc")}  bin/a\n")
    save_baseline("t --installed lists")

    for name in ["a", "b", "c"] { write_file("t/usr/bin/{name}", "abc") }
    write_file("lists/p.md5sums", "{md5_of("abc")}  usr/bin/a\n{md5_of("abc")}  bin/b\n")
    write_file("gone/q.md5sums", "{md5_of("abc")}  usr/bin/c\n")
    write_file("gone/q.list", "")
    for path in ["lists/p.list", "gone/q.list"] { set_time(path, installed_at) }
    expect_report("t --installed lists --former gone --since s", 1, [
      "changed   /usr/bin/a  (contents)",
      "changed   /usr/bin/c  (contents)",
    ])
  })
}

test "a change gets makers from its status-change time and a new target, and nothing else"
    with scenarios {
  with_base([("t/bash", ""), ("t/bash.conf", ""), ("bash.list", "/bash"), ("p.list", "")], () => {
    add_link("t/sh", "dash")
    save_baseline("t --installed bash.list")

    remove("t/sh")
    add_link("t/sh", "bash")
    write_file("t/bash.conf", "edited")
    set_time("t/bash.conf", installed_at)
    expect_report("t --installed bash.list --since s", 1, [
      "changed   /bash.conf  (contents)",
      "changed   /sh  (target dash -> bash)",
      "            likely: bash  (a link here leads to its files)",
    ])

    changed_at = main_host().run_function(() => {
      file_details.metadata("t/bash.conf", false)?.changed.seconds else panic("it's there")
    })

    set_time("p.list", changed_at - 30)
    expect_report("t --installed bash.list --former p.list --since s --ignore sh", 1, [
      "changed   /bash.conf  (contents)",
      "            possible: p  (written 30s after it was installed)",
    ])
  })
}

test "dpkg's folder and its log are only changed if its database isn't read" with scenarios {
  with_linked_database(() => {
    for path in ["t/db/lock", "t/var/log/dpkg.log"] { write_file(path, "") }
    write_file("all.list", "/var/lib/dpkg/lock")
    set_time("all.list", installed_at)
    save_baseline("t --no-dpkg --installed all.list")
    for path in ["t/db/lock", "t/var/log/dpkg.log"] { write_file(path, "\n") }
    set_mode("t/db", 0o700)
    expect_report("t --since s --ignore /etc", 0, [])
    expect_report("t --since s --no-dpkg --installed all.list", 1, [
      "changed   /db/  (mode 0755 -> 0700)",
      "changed   /db/lock  (contents)",
      "changed   /var/log/dpkg.log  (contents)",
    ])
  })
}

test "what no installed package owned is removed, even from a folder that one did" with scenarios {
  with_base([("t/opt/p/listed", ""), ("t/opt/p/made/a", ""), ("t/motd/news", "")], () => {
    write_file("p.list", "/opt/p/listed")
    set_time("p.list", installed_at)
    save_baseline("t --installed p.list")
    for path in ["t/opt", "t/motd"] { remove(path) }
    add_link("t/motd", "usr")
    expect_report("t --since s {each("", "--expand")}", 1, [
      "changed   /motd  (folder -> link)",
      "removed   /motd/news",
      "removed   /opt/p/made/",
    ])
  })
}

test "nothing is removed from a place that isn't read now" with scenarios {
  with_base([("t/key/a", ""), ("t/proc/1", ""), ("t/names/a/b", ""), ("t/names/c", "")], () => {
    save_baseline()
    remove("t/names/c")
    set_mode("t/names", 0o444)
    close_off("t/key")
    set_mode("t/proc", 0o555)
    main_host().edit_disk(disk => disk.mount("t/proc"))
    expect_report("t --since s", 3, [
      "changed   /key/  (mode 0755 -> 0000)",
      "changed   /names/  (mode 0755 -> 0444)",
      "removed   /names/c",
      "unread    /key/  (access is denied)",
      "unread    /names/a  (access is denied)",
      "skipped   /proc/  (another file system)",
    ])
  })
}

test "dpkg's files and its log are never removed" with scenarios {
  logs = [("t/var/log/dpkg.log", ""), ("t/var/log/dpkg.log.1", "")]
  with_base(logs + [("t/var/lib/dpkg/lock", ""), ("all.list", "/var/log")], () => {
    save_baseline(each("t", "t --no-dpkg --installed all.list"))
    for path in ["log/dpkg.log", "log/dpkg.log.1", "lib/dpkg/lock"] { remove("t/var/{path}") }
    expect_report("t --since s", 1, ["removed   /var/log/dpkg.log.1"])
  })
}

test "a baseline that can't be used is refused in one line" with scenarios {
  with_base([("t/var/lib/dpkg/info/unrecorded.list", ""), ("empty", "")], () => {
    save_baseline()
    expect_trouble("t --since none", "none: no such file or folder")
    expect_trouble("t --since t", "t: it's a folder")
    expect_trouble("t --since empty", "empty: it isn't a baseline")
    expect_trouble("t --since s --no-checksums", "--since can't be given with --no-checksums")
    expect_trouble("t --since s --save new", "--save can't be given with --since")

    contents = scenarios.read_file_bytes("s") else panic("it was just saved")
    write_file("s", contents[..contents.size - 1])
    expect_trouble("t --since s", "s: this baseline is damaged or cut short")
    close_off("s")
    expect_trouble("t --since s", "s: access is denied")
  })
}

// Writes a tree that has the package base, which shipped this ls, and one other package.
fn write_system(top: Str, other: Recorded, ls: Str, files: [(Str, Str)]) {
  base = Recorded {
    name: "base",
    paths: [
      "/usr/bin/ls", "/usr/bin/cat", "/usr/bin/cp", "/usr/bin/mv", "/etc/profile", "/var/log",
    ],
    md5sums: [("usr/bin/ls", ls), ("usr/bin/cp", "cp 1"), ("etc/profile", "as shipped")],
  }

  write_database(top, [base, other])
  write_file("{top}/usr/bin/ls", ls)
  for (path, contents) in files { write_file("{top}/{path}", contents) }
}

// Saves start.snap from the tree `before`. The trees `after` and `purged` are what it later became:
// one by being used, and the other by a purge of baker and an upgrade of base.
fn with_later_copies_of_a_baseline(scene: fn()) {
  baker = Recorded { name: "baker", paths: ["/usr/bin/oven", "/var/lib/bread"] }
  tools = Recorded { name: "tools", paths: ["/usr/bin/saw"] }
  always: List<(Str, Str)> = [("var/lib/bread/rolls/1", "123"), ("var/cache/app/a.pyc", "a")]
  until_purged: List<(Str, Str)> = [("usr/bin/oven", "oven"), ("etc/profile", "edited")]
  once_purged: List<(Str, Str)> = [("usr/bin/saw", "saw"), ("etc/profile", "as shipped")]
  until_used: List<(Str, Str)> = [
    ("usr/bin/cp", "cp 1"),
    ("usr/bin/mv", "mv 1"),
    ("etc/shells", "/bin/dash\n"),
    ("etc/motd", "hello\n"),
    ("srv/site/index", "i"),
    ("srv/site/img/logo", "l"),
  ]
  once_used: List<(Str, Str)> = [
    ("usr/bin/cp", "cp 2"),
    ("etc/shells", "/bin/bash\n"),
    ("etc/motd/10-news", "hello\n"),
    ("var/cache/app/b.pyc", "b"),
    ("var/cache/new/x", "xx"),
  ]

  with_files([("notes.txt", "/usr/bin/ls\n")], () => {
    write_system("before", baker, "ls 1", always + until_purged + until_used)
    write_system("after", baker, "ls 1", always + until_purged + once_used)
    write_system("purged", tools, "ls 2", always + once_purged + until_used)

    log = log_of(["base", "baker"])
    write_file("before/var/log/dpkg.log", log)
    write_file("after/var/log/dpkg.log", "{log}2001-01-03 00:00:00 startup packages configure\n")
    write_file("purged/var/log/dpkg.log", log_of(["base", "baker", "tools"]))

    expect_report("before --save start.snap --ignore /srv", 0, [])
    scene()
  })
}

test "a system is clean against its own baseline" with scenarios {
  with_later_copies_of_a_baseline(() => expect_report("before --since start.snap", 0, []))
}

test "a tree that's kept elsewhere is compared, and what's changed or removed is counted"
    with scenarios {
  with_later_copies_of_a_baseline(() => {
    expect_report("after --since start.snap", 1, [
      "missing   /usr/bin/mv  (listed by base)",
      "altered   /usr/bin/cp  (its contents differ; listed by base)",
      "changed   /etc/motd/  (file -> folder)",
      "changed   /etc/shells  (contents)",
      "changed   /usr/bin/cp  (contents)",
      "removed   /srv/",
      "unowned   /etc/motd/10-news",
      "unowned   /var/cache/app/b.pyc",
      "unowned   /var/cache/new/  (holds 1 entry, 2 bytes)",
    ])
    expect run_command("after --since start.snap").stderr
      .ends_with(": 1 missing, 1 altered, 3 changed, 1 removed, 3 unowned\n")
  })
}

test "a changed entry can be ignored, and a removed folder isn't expanded" with scenarios {
  with_later_copies_of_a_baseline(() => {
    expect_report(
      "after --since start.snap --expand --ignore *.pyc --ignore /etc --ignore /usr",
      1,
      [
        "removed   /srv/",
        "unowned   /var/cache/new/  (only the folder itself)",
        "unowned   /var/cache/new/x",
      ],
    )
  })
}

test "a purge leaves leftovers, an upgrade changes nothing, and a restored file is changed"
    with scenarios {
  with_later_copies_of_a_baseline(() => {
    expect_report("purged --since start.snap", 1, [
      "changed   /etc/profile  (contents)",
      "leftover  /var/lib/bread/  (holds 2 entries, 3 bytes)",
      "            listed: baker  (in its former file list)",
    ])
  })
}

test "changed and removed findings have no packages in JSON" with scenarios {
  with_later_copies_of_a_baseline(() => {
    expect_report("after --since start.snap --json --ignore /var --ignore /usr --ignore motd", 1, [
      `{"kind":"changed","path":"/etc/shells","is_folder":false,"detail":"contents",`
        + `"packages":[],"makers":[]}`,
      `{"kind":"removed","path":"/srv","is_folder":true,"detail":"","packages":[],"makers":[]}`,
    ])
  })
}

test "a refusal of --save or --since names the baseline" with scenarios {
  with_later_copies_of_a_baseline(() => {
    inside = "after/../before/var/inside.snap"
    expect_trouble("before --save {inside}", "{inside}: a baseline can't be saved inside the tree")
    expect_trouble("after --since notes.txt", "notes.txt: it isn't a baseline")
  })
}

// This is what dpkg leaves once baker has taken over base's cat, and has been purged.
fn lose_cat() {
  log_install_and_purge("baker")
  write_file("t/var/lib/dpkg/info/base.list", "/usr/bin/ls\n/etc/profile\n/var/log/dpkg.log\n")
  remove("t/usr/bin/cat")
}

test "a file that was taken over and purged is removed, and one that an upgrade drops isn't"
    with scenarios {
  with_clean_baseline(() => {
    lose_cat()
    write_file("t/var/lib/dpkg/info/tools.list", "/usr/bin/hammer\n")
    write_file("t/var/lib/dpkg/info/tools.md5sums", "{md5_of("hammer 2")}  usr/bin/hammer\n")
    write_file("t/usr/bin/hammer", "hammer 2")
    remove("t/usr/bin/chisel")
    arguments = "t --since s {each("", "--package tools")}"
    expect_counted(arguments, 1, "18 entries: 1 removed", ["removed   /usr/bin/cat"])
    expect_report("t", 0, [])
  })
}

test "a file is only lost by a checksum of an installed package's, and if none lists it"
    with scenarios {
  with_clean_baseline(() => {
    lose_cat()
    write_file("now.list", "/usr/../usr/bin//cat")
    expect_report("t --since s --former now.list", 1, ["removed   /usr/bin/cat"])
    expect_report("t --since s --installed now.list", 1, [
      "missing   /usr/bin/cat  (now lists /usr/../usr/bin//cat)",
    ])

    write_file("t/var/lib/dpkg/updates/0000", "Package: base\nStatus: deinstall ok config-files\n")
    expect_report("t --since s --ignore ls --ignore /etc --ignore /var/log", 0, [])
  })
}

test "a diverted file is lost from where dpkg put it, and not by being diverted" with scenarios {
  with_clean_baseline(() => {
    write_file("t/var/lib/dpkg/diversions", "/usr/bin/cat\n/usr/bin/cat.real\n:\n")
    write_file("t/usr/bin/cat.real", "cat")
    remove("t/usr/bin/cat")
    expect_report("t --since s", 0, [])

    write_file("t/usr/bin/cat", "a wrapper")
    save_baseline()
    lose_cat()
    remove("t/usr/bin/cat.real")
    expect_report("t --since s", 1, ["removed   /usr/bin/cat.real"])
  })
}

fn put_on_disk(world: World, top: Str) {
  for path, thing in world {
    match thing {
      :file(contents, _) => write_file("{top}{path}", if contents is :abc { "abc" } else { "" })
      :folder | :closed_folder(_) => make_folder("{top}{path}")
      :link(is_absolute, parts) => add_link("{top}{path}", model.target_of(is_absolute, parts))
    }
  }

  // A folder is closed after all that's in it.
  for _, path in reverse world.keys() {
    if world[path] is :closed_folder(:denied) | :file(_, true) { close_off("{top}{path}") }
    if world[path] is :closed_folder(:mount) {
      main_host().edit_disk(disk => disk.mount("{top}{path}"))
    }
  }
}

fn write_lists(lists: [Listed], top: Str) {
  for folder in ["now", "gone"] { write_file("{top}-{folder}/empty.list", "") }
  for number, listed in lists {
    stem = "{top}-{if listed.is_installed { "now" } else { "gone" }}/p{number}"
    if listed.md5_of is some(contents) {
      md5 = md5_of(if contents is :abc { "abc" } else { "" })
      write_file("{stem}.md5sums", "{md5}  {spell(listed.parts)}\n")
      write_file("{stem}.list", "")
    } else {
      write_file("{stem}.list", "/{spell(listed.parts)}\n")
    }
  }
}

// The two trees are `then` and t. They only have a dpkg database if there are checksums for it.
fn put_history_on_disk(history: model.History) {
  md5sums: List<(Text, Text)> = history.checksums.map(parts => (spell(parts), "abc"))
  for (top, state) in [("then", history.then()), ("t", history.now())] {
    put_on_disk(state.world, top)
    write_lists(state.lists, top)
    if not md5sums.is_empty() {
      write_database(top, [Recorded { name: "base", paths: [], md5sums }])
    }
  }
}

fn arguments_for(flags: Flags, top: Str) -> Text {
  var arguments = "{top} --installed {top}-now --former {top}-gone"
  if flags.expand { arguments.add(" --expand") }
  if flags.no_checksums { arguments.add(" --no-checksums") }
  if flags.cross_mounts { arguments.add(" --cross-mounts") }
  for pattern in flags.ignore { arguments.add(" --ignore {pattern.text()}") }
  arguments
}

test "the report and the exit code of a plain survey match the model" (
  things: List<(Names3, Thing)>,
  lists: List<Listed>,
  flags: Flags,
) with scenarios {
  with_files([], () => {
    world = model.world_of(things)
    put_on_disk(world, "t")
    write_lists(lists, "t")
    result = run_command(arguments_for(flags, "t"))
    expected = model.modeled(world, lists, flags)
    expect read_report(result.stdout).sorted() == expected
    expect result.exit_code == model.exit_code_for(expected)
  })
}

test "the report and the exit code of --since match the model" (
  history: model.History,
  drawn: Flags,
) with scenarios {
  with_files([], () => {
    put_history_on_disk(history)
    save_baseline(arguments_for(Flags { cross_mounts: history.crossed_mounts }, "then"))
    flags = Flags { ..drawn, no_checksums: false }  // It's refused with --since.
    result = run_command("{arguments_for(flags, "t")} --since s")
    expected = model.modeled_since(history, flags)
    expect read_report(result.stdout).sorted() == expected
    expect result.exit_code == model.exit_code_for(expected)
  })
}

type Wanted = a | b | p0 | p1
type SomeWanted = List<Wanted> where 1 <= it.size <= 2

fn decoded(line: Str) -> model.Printed { json.decode<model.Printed>(line) }

fn expect_narrowed_as_modeled(
  history: model.History,
  drawn: Flags,
  wanted: [Wanted],
  is_since: Bool,
  is_crowded: Bool,
) {
  with_files([], () => {
    put_history_on_disk(history)

    // Each name is then known, and some are the entries' names.
    for name in Wanted.all { write_file("known/{name}.list", "") }

    // Three other packages, whose names come first, may have listed all the same paths.
    if is_crowded {
      paths = (history.then().lists + history.now().lists).map(listed => spell(listed.parts))
      for name in 1..=3 { write_file("known/{name}.list", paths.join("\n")) }
    }

    save_baseline(arguments_for(Flags { cross_mounts: history.crossed_mounts }, "then"))
    var arguments = arguments_for(Flags { ..drawn, expand: false, no_checksums: false }, "t")
    arguments.add(" --former known --json{if is_since { " --since s" } else { "" }}")
    unexpanded = run_command(arguments).stdout.lines().map(line => "{line}")
    expanded = run_command("{arguments} --expand").stdout.lines().map(line => "{line}")
    names = wanted.map(name => "{name}")
    (branches, entries) = model.narrowed(
      unexpanded.map(line => decoded(line)),
      expanded.map(line => decoded(line)),
      model.asked_of(history, drawn, names, is_since),
    )

    if drawn.expand { arguments.add(" --expand") }
    (lines, kept) = if drawn.expand { (expanded, entries) } else { (unexpanded, branches) }
    result = run_command("{arguments} --package {names.join(" --package ")}")
    expect result.stdout.lines().map(line => "{line}")
      == lines.filter(line => kept.has(decoded(line)))
    expect result.exit_code
      == model.exit_code_for(kept.map(it => Line { kind: it.kind, path: it.path }))
    left_out = lines.size - kept.size
    expect result.stderr.ends_with(" {left_out} left out\n") == (left_out > 0)
  })
}

test "--package keeps the lines that the model does, word for word" (
  history: model.History,
  flags: Flags,
  wanted: SomeWanted,
  is_since: Bool,
  is_crowded: Bool,
) with scenarios {
  expect_narrowed_as_modeled(history, flags, wanted, is_since, is_crowded)
}

// Generated histories seldom bury a package's file in a branch, so these always do. It's either
// named after the package b, or it's in the former list of p0.
test "--package keeps the lines that the model does of a file that's deep in a branch" (
  drawn: model.History,
  flags: Flags,
  is_since: Bool,
) with scenarios {
  is_listed = each(false, true)
  var history = copy drawn
  history.later.things.insert(0, ([:c, :c, :b], :file(:abc, false)))
  if is_listed {
    history.later.lists.insert(0, Listed { parts: [:name(:c), :name(:c)], is_installed: false })
  }

  expect_narrowed_as_modeled(history, flags, [if is_listed { :p0 } else { :b }], is_since, true)
}
