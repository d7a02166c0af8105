// Tests of what --ignore drops, and of what it can't.
import server/scenarios { CommandResult, main_host, run_command }
import ./databases { with_base }
import ./machine { close_off, expect_report, expect_trouble, make_folder, with_files }

test "ignored findings are counted, and don't affect the exit code" with scenarios {
  with_files([("t/var/log/x", ""), ("p.list", "/var/log\n/doc/p")], () => {
    expect run_command("t --installed p.list --ignore /var/log --ignore doc")
      == CommandResult { stderr: "surveyed 4 entries: 2 ignored\n" }
  })
}

test "a pattern that begins with ./ matches from the tree's root" with scenarios {
  with_base([("t/var/cache/a", ""), ("t/opt/var/cache/b", "1")], () => {
    expect_report("t --ignore ./var/cache", 1, ["unowned   /opt/  (holds 3 entries, 1 bytes)"])
    expect_trouble("t --ignore {each("/", "./", ".")}", "--ignore: the pattern names nothing")
  })
}

const bytecode: List<(Str, Str)> = [
  ("t/opt/x/__pycache__/a.pyc", "1"),
  ("t/opt/x/sub/__pycache__/b.pyc", "22"),
]

test "a stray folder is ignored if all that it holds is" with scenarios {
  with_base(bytecode, () => {
    expect run_command("t --ignore *.pyc")
      == CommandResult { stderr: "surveyed 18 entries: 1 ignored\n" }
    expect run_command("t --ignore *.pyc --expand")
      == CommandResult { stderr: "surveyed 18 entries: 7 ignored\n" }
  })
}

test "one entry that isn't ignored keeps its branch in the report, whole" with scenarios {
  with_base(bytecode + [("t/opt/x/notes", "333")], () => {
    expect_report("t --ignore *.pyc", 1, ["unowned   /opt/  (holds 7 entries, 6 bytes)"])
    expect_report("t --ignore *.pyc --expand", 1, [
      "unowned   /opt/  (only the folder itself)",
      "unowned   /opt/x/  (only the folder itself)",
      "unowned   /opt/x/notes",
    ])
  })
}

test "an empty folder, or a mount that a pattern matches, keeps its branch from being ignored"
    with scenarios {
  with_base([("t/opt/a.pyc", "")], () => {
    make_folder("t/opt/b")
    expect_report("t --ignore *.pyc", 1, ["unowned   /opt/  (holds 2 entries, 0 bytes)"])
    expect_report("t --ignore *.pyc --ignore b", 0, [])
    main_host().edit_disk(disk => disk.mount("t/opt/b"))
    expect_report("t --ignore *.pyc --ignore b", 1, ["unowned   /opt/  (only the folder itself)"])
  })
}

test "what couldn't be read can't be ignored" with scenarios {
  with_files([("t/etc/key/a", ""), ("t/etc/x", ""), ("p.list", "/etc/key/a")], () => {
    close_off("t/etc/key")
    expect_report("t --installed p.list --ignore /etc/x --ignore {each("/etc/key", "*")}", 3, [
      "unchecked /etc/key/  (p lists /etc/key/a)",
      "unread    /etc/key/  (access is denied)",
    ])
  })
}

test "a skipped mount can be ignored, but not the listed files in it" with scenarios {
  with_files([("t/boot/a", ""), ("t/proc/1", ""), ("p.list", "/boot/a")], () => {
    for path in ["t/boot", "t/proc"] { main_host().edit_disk(disk => disk.mount(path)) }
    expect_report("t --installed p.list --ignore /boot --ignore /proc", 3, [
      "unchecked /boot/  (p lists /boot/a)",
    ])
  })
}
