// Tests of the names that --package accepts.
import server/scenarios { write_file }
import ./databases { with_base, with_clean_baseline }
import ./machine { add_to, close_off, expect_report, expect_unknown, save_baseline }

test "--package refuses a name that's only close to a package's, in one line" with scenarios {
  with_base([("t/var/lib/dpkg/info/baker:amd64.list", "/usr/bin/oven\n")], () => {
    expect_report("t --package base --package baker --package dpkg", 0, [])
    name = each("bak", "bakers", "Baker", "baker:amd64", "bak*", "base,baker", "oven")
    expect_unknown(each("t", "t --package base"), name)
  })
}

test "--package knows a name from any list, or from a baseline, but not from an empty record"
    with scenarios {
  with_base([("p.list", "")], () => {
    write_file("t/var/lib/dpkg/updates/0000", "Package: p\nStatus: install ok not-installed\n")
    expect_unknown("t", "p")
    save_baseline("t --installed p.list")
    source = each("--installed p.list", "--former p.list", "--since s")
    expect_report("t {source} --package p", 0, [])
  })
}

test "--package knows a name from dpkg's log, if that's read" with scenarios {
  line = each("purge p:all 1 <none>", "status not-installed p:all <none>", "disappear p 1 <none>")
  log = each("t/var/log/dpkg.log", "t/var/log/dpkg.log.1")
  with_base([(log, "2001-01-01 00:00:00 {line}\n"), ("q.list", "")], () => {
    expect_report("t --package p", 0, [])
    expect_unknown("t --no-dpkg --installed q.list", "p")
    close_off(log)
    expect_unknown("t", "p")
  })
}

test "a name that the log was cut in isn't a package's" with scenarios {
  with_clean_baseline(() => {
    add_to("t/var/log/dpkg.log", "2001-01-03 00:00:00 install baker:all <none> 1\n")
    add_to("t/var/log/dpkg.log", "2001-01-04 00:00:01 status installed bak")
    expect_unknown("t", "bak")
    expect_report("t --package baker", 0, [])
  })
}
