const log = """
  1970-01-01 02:00:00 startup archives unpack
  1970-01-01 02:00:01 install a:all <none> 1
  1970-01-01 02:00:03 status unpacked a:all 1
  1970-01-01 02:00:04 configure a:all 1 <none>
  1970-01-01 02:00:09 status installed a:all 1
  1970-01-01 02:00:10 status triggers-pending b:all 1
  a damaged line
  1970-01-01 02:10:00 startup packages purge
  1970-01-01 02:10:00 status installed a:all 1
  1970-01-01 02:10:01 purge gone:amd64 1 <none>
  """

fn applied(list_seconds: Int) -> List<Text> {
  periods = [packages.period_of_list(:unpack, Moment.from_seconds(list_seconds))]
  var known: List<Package> = [Package { name: "a", is_installed: true, periods }]
  apply(log, edit known)
  known.flat_map(package => package.periods.map(period => {
    "{package.name} {period.action} {period.from.seconds()} {period.to.seconds()}"
  }))
}

test "the log's zone is worked out from a list's time" {
  expect applied(each(2, 3)) == ["a unpack 1 3", "a configure 4 9", "gone remove 601 601"]
}

test "the log is taken as UTC if no list's time fits it" {
  expect applied(each(100, 1_000_000_803))
    == ["a unpack 7201 7203", "a configure 7204 7209", "gone remove 7801 7801"]
}
