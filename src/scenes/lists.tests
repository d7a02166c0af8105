// Tests of the lists and checksums that --installed and --former name.
import server/scenarios { write_file }
import ./databases { md5_of, with_base }
import ./machine {
  add_link, close_off, expect_counted, expect_report, expect_trouble, make_folder, with_files,
}

test "a folder with no list directly in it stops the survey" with scenarios {
  with_base([("saved/info/baker.list", "/var/lib/flour\n"), ("t/var/lib/flour", "")], () => {
    option = each("--former", "--installed")
    expect_trouble("t {option} saved", "saved: this folder has no NAME.list directly in it")
    make_folder("empty")
    expect_trouble("t {option} empty", "empty: this folder has no NAME.list directly in it")

    // An empty list is still a list.
    write_file("empty/p.list", "")
    expect_report("t {option} empty", 1, ["unowned   /var/lib/flour"])
  })
}

test "files are compared with their checksums, under any spelling" with scenarios {
  names = ["same", "edited", "linked", "closed"]
  with_files([("lists/p.list", "/usr/bin/edited")], () => {
    write_file("lists/p.md5sums", names.map(name => "{md5_of("abc")}  bin/{name}\n").join(""))
    for name in ["same", "closed"] { write_file("t/usr/bin/{name}", "abc") }
    write_file("t/usr/bin/edited", "abd")
    add_link("t/bin", "usr/bin")
    add_link("t/usr/bin/linked", "same")
    close_off("t/usr/bin/closed")

    linked = "altered   /usr/bin/linked  (it should be a regular file; p lists /bin/linked)"
    expect_report("t --installed lists", 3, [
      "altered   /usr/bin/edited  (its contents differ; p lists /bin/edited)",
      linked,
      "unread    /usr/bin/closed  (access is denied)",
    ])
    expect_report("t --installed lists --no-checksums", 1, [linked])
  })
}

test "a file with two checksums is compared with both" with scenarios {
  lines = ["{md5_of("abc")}  a\n", "{md5_of("")}  ./a\n"]
  with_files([("t/a", each("", "abc")), ("lists/p.list", "")], () => {
    write_file("lists/p.md5sums", lines.join(""))
    expect_report("t --installed lists", 1, ["altered   /a  (its contents differ; listed by p)"])
  })
}

test "a former package's checksums list paths, and aren't compared" with scenarios {
  with_files([("t/etc/b", "edited"), ("now.list", "/etc"), ("gone/q.list", "")], () => {
    write_file("gone/q.md5sums", "{md5_of("abc")}  etc/b\n{md5_of("abc")}  etc/removed\n")
    expect_report("t --installed now.list --former gone", 1, [
      "leftover  /etc/b",
      "            listed: q  (in its former file list)",
    ])
  })
}

test "checksums that can't be used stop the survey" with scenarios {
  with_files([("t/a", "abc"), ("now.list", ""), ("lists/q.md5sums", "{md5_of("abc")}  a")], () => {
    arguments = "t --installed now.list {each("--installed", "--former")} lists"
    expect_trouble(arguments, "lists/q.list: no such file or folder")

    write_file("lists/q.list", "")
    write_file("lists/q.md5sums", "a")
    expect_trouble(
      arguments,
      "lists/q.md5sums: line 1: expected an MD5 checksum, two spaces and a path",
    )

    scenarios.remove_file("lists/q.md5sums")
    add_link("lists/q.md5sums", "moved")
    expect_trouble(arguments, "lists/q.md5sums: no such file or folder")
  })
}

test "a link that leaves its folder of lists is refused in one line" with scenarios {
  with_files([("t/a", ""), ("lists/p.list", "/a"), ("lists/q.list", ""), ("other/q", "")], () => {
    file = each("lists/q.list", "lists/q.md5sums")
    scenarios.remove_file(file)
    add_link(file, "../other/q")
    expect_trouble(
      "t --installed lists/p.list {each("--installed", "--former")} lists",
      "{file}: it's a link that leaves the folder",
    )
  })
}

test "a link that stays in its folder of lists is followed" with scenarios {
  with_files([("t/a", ""), ("lists/v1/p", "/a")], () => {
    add_link("lists/latest", "v1/../v1")
    add_link("lists/p.list", "latest/p")
    expect_report("t --installed lists", 0, [])
  })
}

test "the faults of several lists are gathered, however their paths begin" with scenarios {
  files = [
    ("t/usr/bin/ls", "ls 2"),
    ("t/opt", "a file"),
    ("t/etc/profile", "profile"),
    (
      "lists/base.list",
      "/usr/bin/ls\n./etc/profile\nusr/share/doc/base/a\n/usr/share/doc/base/b\n",
    ),
    ("lists/tools:amd64.list", "/opt/tools/saw\n/usr/share/doc/tools/a"),
  ]

  with_files(files, () => {
    write_file("lists/base.md5sums", "{md5_of("ls 1")}  usr/bin/ls\n")
    expect_counted("t --installed lists", 1, "7 entries: 1 missing, 2 altered", [
      "missing   /usr/share  (3 paths listed by base, tools)",
      "altered   /opt  (it should be a folder; tools lists /opt/tools/saw)",
      "altered   /usr/bin/ls  (its contents differ; listed by base)",
    ])
    expect_counted(
      "t --installed lists --no-checksums --json",
      1,
      "7 entries: 1 missing, 1 altered",
      [
        `{"kind":"missing","path":"/usr/share","is_folder":false,`
          + `"detail":"3 paths listed by base, tools","packages":["base","tools"],"makers":[]}`,
        `{"kind":"altered","path":"/opt","is_folder":false,`
          + `"detail":"it should be a folder; tools lists /opt/tools/saw",`
          + `"packages":["tools"],"makers":[]}`,
      ],
    )
  })
}
