const log = """
  1970-01-01 02:00:00 startup archives unpack
  1970-01-01 02:00:01 install a:all <none> 1
  1970-01-01 02:00:03 status unpacked a:all 1
  1970-01-01 02:00:04 configure a:all 1 <none>
  1970-01-01 02:00:09 status installed a:all 1
  1970-01-01 02:00:10 status triggers-pending b:all 1
  a damaged line
  1970-01-01 02:10:00 startup packages purge
  1970-01-01 02:10:00 status installed a:all 1
  1970-01-01 02:10:01 purge gone:amd64 1 <none>

  """

fn parsed(text: Str) -> DpkgLog { DpkgLog.parse([copy text.bytes]) }

fn applied(list_seconds: Int) -> List<Text> {
  periods = [packages.period_of_list(:unpack, Moment.from_seconds(list_seconds))]
  var known: List<Package> = [Package { name: "a", is_installed: true, periods }]
  parsed(log).apply(edit known)
  known.flat_map(package => package.periods.map(period => {
    "{package.name} {period.action} {period.from.seconds()} {period.to.seconds()}"
  }))
}

test "the log's zone is worked out from a list's time" {
  expect applied(each(2, 3)) == ["a unpack 1 3", "a configure 4 9", "gone remove 601 601"]
}

test "the log names the packages of its actions and states, and no other word" {
  more = "1970-01-01 03:00:00 disappear c 1 <none>\n1970-01-01 03:00:00 conffile /etc/d keep\n"
  expect parsed("{log}{more}").names.keys() == ["a", "b", "gone", "c"]
}

test "a line with a damaged time gives a name, but doesn't begin or end an event" {
  damaged = parsed(log.replace("02:10:00 startup", "25:10:00 startup").replace("02:10:01", "noon"))
  expect damaged.names.has("gone")
  expect damaged.events.map(event => event.period.to.seconds()) == [7203, 7800]
}

test "an event goes on from one of the log's files into the next" {
  at = log.find_bytes("1970-01-01 02:00:03") else panic("it's there")
  expect DpkgLog.parse([copy log.bytes[..at], copy log.bytes[at..]]) == parsed(log)
}

test "the log is taken as UTC if no list's time fits it" {
  expect applied(each(100, 1_000_000_803))
    == ["a unpack 7201 7203", "a configure 7204 7209", "gone remove 7801 7801"]
}

fn log_in(zone: Duration, lines: [(Moment, Str)]) -> Text {
  lines
    .map(((when, what)) => "{time.format(when + zone)[..19].replace("T", " ")} {what}\n")
    .join("")
}

// base is unpacked at 1s and a at 10s, and a is removed later, but not purged. Returns when the
// log is taken to say that base was unpacked.
fn unpacking_time(zone: Duration, removed_after: Duration) -> Moment {
  at = Moment.from_seconds(10)
  lines = [
    (Moment.from_seconds(1), "install base"),
    (at, "install a"),
    (at + removed_after, "remove a"),
  ]
  base = packages.period_of_list(:unpack, Moment.from_seconds(1))
  removed = packages.period_of_list(:remove, at + removed_after)
  var known: List<Package> = [
    Package { name: "base", is_installed: true, periods: [base] },
    Package { name: "a", is_installed: false, periods: [removed] },
  ]

  parsed(log_in(zone, lines)).apply(edit known)
  known[0].periods[0].from
}

test "a package that's removed after a quarter of an hour isn't taken for a zone" {
  expect unpacking_time(zone: 0s, removed_after: 15m) == Moment.from_seconds(1)
}

test "the zone is found whenever a package was removed" {
  zone = Duration.from_seconds(each(-8 * 3600, 0, 5 * 3600 + 1800))
  for seconds in 0..=3600 by 5 {
    expect unpacking_time(zone, Duration.from_seconds(seconds)) == Moment.from_seconds(1)
  }
}

// The times are near whole quarter hours, where one unpacking can be mistaken for another.
type Quarters = Int where 0 <= it <= 8
type Seconds = Int where 0 <= it <= 12
data Unpacking { quarters: Quarters, seconds: Seconds, is_list_kept: Bool }

fn Unpacking.time(self) -> Moment { Moment.from_seconds(@quarters * 15 * 60 + @seconds) }

// Any of a's versions may have left a list. base's is older, and settles the zone if a's don't.
test "the zone is found however often a package was upgraded" (unpackings: List<Unpacking>) {
  (zone, start) = (Duration.from_seconds(each(-8 * 3600, 0, 5 * 3600 + 1800)), Moment.epoch() - 1h)
  var lines: List<(Moment, Str)> = [(start, "install base")]
  lines.append(unpackings.map(it => (it.time(), "upgrade a")).sorted_by(line => line.0))

  var known: List<Package> = [with_list("base", start)]
  known.append(unpackings.filter(it => it.is_list_kept).map(it => with_list("a", it.time())))
  parsed(log_in(zone, lines)).apply(edit known)
  expect known[0].periods[0].from == start
}

fn with_list(name: Str, written: Moment) -> Package {
  Package { name, is_installed: false, periods: [packages.period_of_list(:unpack, written)] }
}

// Returns what's added to the log's times, if a is unpacked at these and has these lists.
fn shift_for(logged: [Int], written: [Int]) -> Duration {
  log_text = log_in(2h, logged.map(seconds => (Moment.from_seconds(seconds), "upgrade a"[..])))
  parsed(log_text)
    .shift_to_utc(written.map(seconds => with_list("a", Moment.from_seconds(seconds))))
}

test "a list that fits the log only says nothing of its zone if it fits in more than one" {
  expect shift_for([0, 900], [each(0, 900)]) == 0s
  expect shift_for([0, each(3, 906, 24 * 3600)], [0]) == -2h
  expect shift_for([100, 900, 1800], [1800, 100]) == -2h
}
