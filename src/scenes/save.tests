// Tests of what --save records and reports, and of where it will write.
import server/scenarios { CommandResult, main_host, run_command }
import ./databases { with_base }
import ./machine { add_link, close_off, expect_report, expect_trouble, make_folder, with_files }

test "--save reports only what wasn't read, and saves even then" with scenarios {
  with_base(
    [("t/stray", ""), ("t/proc/1", ""), ("t/key/a", ""), ("p.list", "/gone\n/key/a")],
    () => {
      expect run_command("t --installed p.list --save s")
        == CommandResult { stderr: "surveyed 16 entries: nothing to report\n" }

      main_host().edit_disk(disk => disk.mount("t/proc"))
      expect_report("t --save s", 0, ["skipped   /proc/  (another file system)"])

      for path in ["t/stray", "t/key"] { close_off(path) }
      expect_report("t --installed p.list --save new --ignore /proc --ignore /stray", 3, [
        "unchecked /key/  (p lists /key/a)",
        "unread    /key/  (access is denied)",
        "unread    /stray  (access is denied)",
      ])
      expect scenarios.read_file_bytes("new") is not none
    },
  )
}

test "--ignore doesn't affect what's saved" with scenarios {
  with_base([("t/stray", "abc")], () => {
    expect_report("t --save all", 0, [])
    expect_report("t --save some --ignore /stray --ignore /usr", 0, [])
    expect scenarios.read_file_bytes("some") == scenarios.read_file_bytes("all")
  })
}

test "a baseline isn't saved inside the tree, however it's spelled" with scenarios {
  with_base([("t/proc/sub/1", ""), ("other/file", "")], () => {
    main_host().edit_disk(disk => disk.mount("t/proc"))
    add_link("in", "t/usr")
    add_link("to-old", "t/usr/bin/ls")
    add_link("to-new", "t/usr/new")
    add_link("to-link", "to-new")
    add_link("to-mount", "t/proc/sub/new")
    add_link("t/out", "../other/file")
    file = each(
      "t",
      "t/s",
      "/here/t/usr/bin/ls",
      "other/../t/s",
      "in/s",
      "in/../s",
      "t/proc/sub/s",
      "to-old",
      "to-new",
      "to-link",
      "to-mount",
      "t/out",
    )

    expect_trouble("t --save {file}", "{file}: a baseline can't be saved inside the tree")
  })
}

test "a baseline can be saved beside the tree, or through a link" with scenarios {
  with_base([], () => {
    add_link("link", "t2")
    expect_report("t --save {each("t2", "t/../t2", "link")}", 0, [])
    expect scenarios.read_file_bytes("t2") is not none
  })
}

test "a baseline that can't be written is refused in one line, with no warning or report"
    with scenarios {
  with_base([("t/var/lib/dpkg/info/unrecorded.list", ""), ("t/key", ""), ("old/s", "")], () => {
    close_off("t/key")
    expect_trouble("t --save none/s", "none/s: no such file or folder")
    expect_trouble("t --save old", "old: it's a folder")
    expect_trouble("t --save s --no-checksums", "--save can't be given with --no-checksums")
    expect scenarios.read_file_bytes("s") is none
  })
}

// The tree is empty, since an entry that fails to be read rightly gives a different baseline.
test "a baseline is replaced whole or not at all" with scenarios {
  with_files([("p.list", "/a"), ("s", "the old baseline")], () => {
    make_folder("t")
    scenarios.check_all_or_nothing("t --installed p.list --save s")
  })
}
