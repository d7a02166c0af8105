// Tests of a whole run: its report, and how it ends. scenes/ has the rest, in a file for each
// subject.
import server/scenarios { CommandResult, main_host, run_command, write_file }
import ./scenes/databases { md5_of, with_linked_database }
import ./scenes/machine {
  add_link, close_off, expect_report, expect_trouble, make_folder, read_report, with_files,
}

test "a tree with merged folders is clean" with scenarios {
  with_files([("t/usr/bin/ls", ""), ("lists/core.list", "/.\n/bin\n/bin/ls\n")], () => {
    add_link("t/bin", "/usr/bin")
    expect run_command("t --installed lists")
      == CommandResult { stderr: "surveyed 5 entries: nothing to report\n" }
  })
}

test "leftover and unowned files are told apart" with scenarios {
  files = [("t/a", ""), ("t/b", ""), ("t/c\n", ""), ("now.list", "/a"), ("gone/old.list", "/b")]
  with_files(files, () => {
    expect_report("t --installed now.list --former gone", 1, [
      "leftover  /b",
      "            listed: old  (in its former file list)",
      `unowned   /c\x0a`,
    ])
  })
}

test "an unread folder makes the survey incomplete, but a skipped mount doesn't" with scenarios {
  with_files([("t/proc/1", ""), ("t/root/x", ""), ("base.list", "/proc\n/root")], () => {
    main_host().edit_disk(disk => disk.mount("t/proc"))
    close_off("t/root")
    expect_report("t --installed base.list", 3, [
      "unread    /root/  (access is denied)",
      "skipped   /proc/  (another file system)",
    ])
  })
}

test "a survey doesn't start without its tree and its lists" with scenarios {
  with_files([("t/a", ""), ("a.list", "/a"), ("bad.list", "/a\0")], () => {
    expect_trouble("none --installed a.list", "none: no such file or folder")
    expect_trouble("t --installed a.list --former none", "none: no such file or folder")
    expect_trouble("t --installed bad.list", "bad.list: line 1: expected a path")
    expect_trouble("t", "without a dpkg database, name the lists with --installed")
  })
}

test "a branch is one finding, unless it's expanded" with scenarios {
  with_files([("t/var/a/b", "12"), ("t/var/a/c", "345"), ("base.list", "/var")], () => {
    expect_report("t --installed base.list", 1, ["unowned   /var/a/  (holds 2 entries, 5 bytes)"])
    expect_report("t --installed base.list --expand", 1, [
      "unowned   /var/a/  (only the folder itself)",
      "unowned   /var/a/b",
      "unowned   /var/a/c",
    ])
  })
}

const max_disk_calls = 200

test "whichever disk call fails, nothing is wrongly accused or passed" with scenarios {
  with_linked_database(() => {
    write_file("t/db/info/old.list", "/etc\n")
    write_file("t/db/diversions", "/etc/old.conf\n/etc/old.real\n:\n")
    write_file("t/db/updates/0000", "Package: new\nStatus: install ok unpacked\n")
    write_file("t/db/info/new.list", "/etc/old.conf\n")
    write_file("t/etc/old.real", "abc")
    write_file("t/db/info/unrecorded.list", "/gone\n")
    write_file("t/opt/a", "abc")
    write_file("lists/p.list", "")
    write_file("lists/p.md5sums", "{md5_of("abc")}  opt/a\n")

    // The one fault is the edited file, so a survey either finds just that, or says that it failed.
    call = each(0..max_disk_calls)
    main_host().edit_disk(disk => { disk.failing_calls = [call] })
    result = run_command("t --installed lists")
    found = read_report(result.stdout).map(line => "{line.kind} {line.path}")
    match result.exit_code {
      2 => expect found.is_empty()
      3 => expect found.any(line => line.starts_with("unread "))
        and not found.any(line => line.starts_with("missing ") or line.starts_with("unowned "))
      else => expect result.exit_code == 1 and found == ["altered /etc/lib.conf"]
    }

    // The last run shows that every call has had its turn.
    if call == max_disk_calls - 1 {
      main_host().edit_disk(disk => expect not disk.failing_calls.is_empty())
    }
  })
}

test "a former package's files on a skipped mount don't pass as gone" with scenarios {
  with_files([("t/boot/a", ""), ("now.list", "/boot"), ("old.list", "/boot/a")], () => {
    main_host().edit_disk(disk => disk.mount("t/boot"))
    expect_report("t --installed now.list --former old.list", 3, [
      "unchecked /boot/  (old lists /boot/a)",
      "skipped   /boot/  (another file system)",
    ])
  })
}

test "each finding can be a line of JSON" with scenarios {
  with_files([("t/p.log\n", ""), ("p.list", "/a")], () => {
    expect_report("t --installed p.list --json", 1, [
      `{"kind":"missing","path":"/a","is_folder":false,"detail":"listed by p",`
        + `"packages":["p"],"makers":[]}`,
      `{"kind":"unowned","path":"/p.log\\x0a","is_folder":false,"detail":"","packages":[],`
        + `"makers":[{"package":"p","confidence":"likely",`
        + `"reasons":["p.log\\x0a is named after the package"]}]}`,
    ])
  })
}

test "a folder that's altered or unchecked is said to be a folder" with scenarios {
  with_files([("t/b/c", ""), ("lists/p.list", "/b/c")], () => {
    write_file("lists/p.md5sums", "{md5_of("abc")}  a\n")
    make_folder("t/a")
    close_off("t/b")
    lines = run_command("t --installed lists --json").stdout.lines().map(line => "{line}")
    expect lines.map(line => line.cut_text(`,"detail"`).0) == [
      `{"kind":"altered","path":"/a","is_folder":true`,
      `{"kind":"unchecked","path":"/b","is_folder":true`,
      `{"kind":"unread","path":"/b","is_folder":true`,
    ]
  })
}
