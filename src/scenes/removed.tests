// Tests of what --since calls removed.
import server/scenarios { main_host, write_file }
import ./databases {
  Recorded, write_database, log_install_and_purge, md5_of, with_base, with_clean_baseline,
}
import ./machine {
  add_link, with_files, close_off, expect_counted, expect_report, installed_at, remove,
  save_baseline, set_mode, set_time,
}

test "what no installed package owned is removed, even from a folder that one did" with scenarios {
  with_base([("t/opt/p/listed", ""), ("t/opt/p/made/a", ""), ("t/motd/news", "")], () => {
    write_file("p.list", "/opt/p/listed")
    set_time("p.list", installed_at)
    save_baseline("t --installed p.list")
    for path in ["t/opt", "t/motd"] { remove(path) }
    add_link("t/motd", "usr")
    expect_report("t --since s {each("", "--expand")}", 1, [
      "changed   /motd  (folder -> link)",
      "removed   /motd/news",
      "removed   /opt/p/made/",
    ])
  })
}

test "nothing is removed from a place that isn't read now" with scenarios {
  with_base([("t/key/a", ""), ("t/proc/1", ""), ("t/names/a/b", ""), ("t/names/c", "")], () => {
    save_baseline()
    remove("t/names/c")
    set_mode("t/names", 0o444)
    close_off("t/key")
    set_mode("t/proc", 0o555)
    main_host().edit_disk(disk => disk.mount("t/proc"))
    expect_report("t --since s", 3, [
      "changed   /key/  (mode 0755 -> 0000)",
      "changed   /names/  (mode 0755 -> 0444)",
      "removed   /names/c",
      "unread    /key/  (access is denied)",
      "unread    /names/a  (access is denied)",
      "skipped   /proc/  (another file system)",
    ])
  })
}

test "dpkg's files and its log are never removed" with scenarios {
  logs = [("t/var/log/dpkg.log", ""), ("t/var/log/dpkg.log.1", "")]
  with_base(logs + [("t/var/lib/dpkg/lock", ""), ("all.list", "/var/log")], () => {
    save_baseline(each("t", "t --no-dpkg --installed all.list"))
    for path in ["log/dpkg.log", "log/dpkg.log.1", "lib/dpkg/lock"] { remove("t/var/{path}") }
    expect_report("t --since s", 1, ["removed   /var/log/dpkg.log.1"])
  })
}

// This is what dpkg leaves once baker has taken over base's cat, and has been purged.
fn lose_cat() {
  log_install_and_purge("baker")
  write_file("t/var/lib/dpkg/info/base.list", "/usr/bin/ls\n/etc/profile\n/var/log/dpkg.log\n")
  remove("t/usr/bin/cat")
}

test "a file that was taken over and purged is removed, and one that an upgrade drops isn't"
    with scenarios {
  with_clean_baseline(() => {
    lose_cat()
    write_file("t/var/lib/dpkg/info/tools.list", "/usr/bin/hammer\n")
    write_file("t/var/lib/dpkg/info/tools.md5sums", "{md5_of("hammer 2")}  usr/bin/hammer\n")
    write_file("t/usr/bin/hammer", "hammer 2")
    remove("t/usr/bin/chisel")
    arguments = "t --since s {each("", "--package tools")}"
    expect_counted(arguments, 1, "18 entries: 1 removed", ["removed   /usr/bin/cat"])
    expect_report("t", 0, [])
  })
}

test "a file is only lost by a checksum of an installed package's, and if none lists it"
    with scenarios {
  with_clean_baseline(() => {
    lose_cat()
    write_file("now.list", "/usr/../usr/bin//cat")
    expect_report("t --since s --former now.list", 1, ["removed   /usr/bin/cat"])
    expect_report("t --since s --installed now.list", 1, [
      "missing   /usr/bin/cat  (now lists /usr/../usr/bin//cat)",
    ])

    write_file("t/var/lib/dpkg/updates/0000", "Package: base\nStatus: deinstall ok config-files\n")
    expect_report("t --since s --ignore ls --ignore /etc --ignore /var/log", 0, [])
  })
}

test "a configuration file is lost by its checksum, unless it's marked remove-on-upgrade"
    with scenarios {
  with_files(
    [("t/etc/profile", "p"), ("t/etc/given.conf", "given"), ("t/etc/shed.conf", "shed")],
    () => {
      write_database("t", [
        Recorded {
          name: "base",
          paths: ["/etc/profile", "/etc/given.conf", "/etc/shed.conf"],
          conffiles: [("/etc/given.conf", "given"), ("/etc/shed.conf", "shed")],
        },
      ])
      expect_counted("t --save s", 0, "11 entries: nothing to report", [])

      for name in ["given", "shed"] { remove("t/etc/{name}.conf") }
      write_file("t/var/lib/dpkg/info/base.list", "/etc/profile\n")
      write_file(
        "t/var/lib/dpkg/status",
        """
          Package: base
          Status: install ok installed
          Conffiles:
           /etc/given.conf {md5_of("given")} obsolete
           /etc/shed.conf {md5_of("shed")} remove-on-upgrade

          """,
      )
      expect_counted("t --since s", 1, "9 entries: 1 removed", ["removed   /etc/given.conf"])
    },
  )
}

test "a diverted file is lost from where dpkg put it, and not by being diverted" with scenarios {
  with_clean_baseline(() => {
    write_file("t/var/lib/dpkg/diversions", "/usr/bin/cat\n/usr/bin/cat.real\n:\n")
    write_file("t/usr/bin/cat.real", "cat")
    remove("t/usr/bin/cat")
    expect_report("t --since s", 0, [])

    write_file("t/usr/bin/cat", "a wrapper")
    save_baseline()
    lose_cat()
    remove("t/usr/bin/cat.real")
    expect_report("t --since s", 1, ["removed   /usr/bin/cat.real"])
  })
}
