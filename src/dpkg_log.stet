// Reads dpkg's log. It tells when each package's scripts ran, which the lists' times don't, and it
// remembers packages that have been purged. It's only a source of hints, so a line that makes no
// sense is passed over.
import time
import ./packages { Action, Package, Period }

// A time when a package's scripts may have been running, by the log's own clock.
data Event { package: Text, period: Period }

pub type DpkgLog {
  pub readonly names: Set<Text>,  // each package that a line is about, even if it has no event
  events: List<Event>,
}

type Statement =
  | startup
  | action(package: Str, Action)
  | status(package: Str, state: Str)
  | disappearance(package: Str)

data Line { date: Str, clock: Str, statement: Statement }

// Takes the contents of the log's files, oldest first. An event begins with an action, and lasts
// until that package's last status before the next action, or before dpkg is started again.
pub fn DpkgLog.parse(files: [List<u8>]) -> DpkgLog {
  var names = Set<Text>(), events = List<Event>(), is_open = false
  for contents in files {
    for text in whole_lines(contents) {
      line = parse_line(text) else continue
      if line.package() is some(package) and not names.has(package) { names.add(package) }
      match line.statement {
        :action(package, action) => if line.time() is some(at) {
          events.push(Event { package, period: Period { action, from: at, to: at } })
          is_open = true
        }
        :status(package, state) => if is_open and state != "triggers-pending" {
          edit latest = events[events.size - 1]
          if package == latest.package and line.time() is some(at) {
            latest.period.to = max(latest.period.to, at)
          }
        }
        :startup => if line.time() is not none { is_open = false }
        :disappearance(_) => {}
      }
    }
  }

  DpkgLog { names, events }
}

// What follows the last line feed may stop inside a name, so it counts for nothing.
fn whole_lines(contents: [u8]) -> List<Text> {
  var lines = packages.lines_of(contents)
  _ = lines.pop()
  lines
}

fn parse_line(text: Str) -> Line? {
  words = text.words().list()
  [date, clock, verb, subject, ..] = words else return none
  statement: Statement = match verb {
    "startup" => :startup
    "status" => :status(without_architecture(try words.get(4)), subject)
    "disappear" => :disappearance(without_architecture(subject))
    else => :action(without_architecture(subject), try action_of(verb))
  }

  Line { date, clock, statement }
}

fn without_architecture(package: Str) -> Str { package.cut(':').0 }

fn Line.package(self) -> Str? {
  match @statement {
    :action(package, _) | :status(package, _) | :disappearance(package) => package
    :startup => none
  }
}

fn Line.time(self) -> Moment? { time.parse("{@date}T{@clock}Z") }

table action_of(verb: Str) -> Action? {
  "install" or "upgrade" => :unpack
  "configure"            => :configure
  "trigproc"             => :trigger
  "remove" or "purge"    => :remove
  else                   => none
}

// Returns what to add to the log's times to get UTC. The log is in local time, and doesn't name its
// zone. But dpkg writes a list just before it logs the end of an unpacking, so the latest unpacking
// that fits its package's list shows the zone. If none does, the log is taken as UTC.
fn DpkgLog.shift_to_utc(self, known: [Package]) -> Duration {
  unpackings = @events.filter(event => event.period.action is :unpack)
  list_times = unambiguous_list_times(unpackings, known)
  for _, unpacking in reverse unpackings {
    written = list_times.get(unpacking.package) else continue
    if shift_between(unpacking.period.to, written) is some(shift) { return shift }
  }

  0s
}

// Returns when each package's list was written, by its name. Several lists can have one name, and
// then the first that isn't ambiguous counts.
fn unambiguous_list_times(unpackings: [Event], known: [Package]) -> Map<Text, Moment> {
  var ends = Map<Text, List<Moment>>()
  for unpacking in unpackings {
    ends.get_or_insert(unpacking.package, []).push(unpacking.period.to)
  }

  var list_times = Map<Text, Moment>()
  for package in known {
    // A removed package's list has the time of its removal, which is no use here.
    written = package.periods.first_where(period => period.action is :unpack)?.to else continue
    its_ends = ends.get(package.name) else continue
    if not is_ambiguous(written, its_ends) { _ = list_times.get_or_insert(package.name, written) }
  }

  list_times
}

// If a list fits its package's unpackings in several zones, nothing tells which of them wrote it.
fn is_ambiguous(written: Moment, ends: [Moment]) -> Bool {
  shifts = ends.filter_map(end => shift_between(end, written))
  shifts.any(shift => shift != shifts[0])
}

// Returns none unless the two are the same time in two zones, give or take a little.
fn shift_between(logged: Moment, written: Moment) -> Duration? {
  seconds = (written - logged).seconds()
  rounded = (seconds + zone_step / 2).floor_div(zone_step) * zone_step
  if rounded.abs() > max_zone or (seconds - rounded).abs() > max_lag { return none }
  Duration.from_seconds(rounded)
}

// These are in seconds.
const zone_step = 15 * 60
const max_zone = 14 * 60 * 60
const max_lag = 5

// Gives each logged package the log's periods. One that isn't known is added as a former package
// with no list.
pub fn DpkgLog.apply(self, edit known: List<Package>) {
  // The log never changes what's listed, or by whom.
  claim known.size >= (old known).size
  claim every at, package in known {
    if at < (old known).size {
      package == Package { ..(old known)[at], periods: package.periods }
    } else {
      package.listings.is_empty()
    }
  }

  // A time is only replaced by the log's time for the same action.
  claim every at, package in old known {
    every period in package.periods { known[at].periods.any(kept => kept.action == period.action) }
  }

  shift = @shift_to_utc(known)
  var periods = Map<Text, List<Period>>()
  for Event { package, period } in @events {
    in_utc = Period { ..period, from: period.from + shift, to: period.to + shift }
    periods.get_or_insert(package, []).push(in_utc)
  }

  names = Set.of(known.map(package => package.name))
  for name, _ in periods {
    if not names.has(name) { known.push(Package { name, is_installed: false }) }
  }

  for edit package in known {
    if periods.get(package.name) is some(logged) {
      package.periods = merged(package.periods, logged)
    }
  }
}

// The log may have been rotated since a list was written, and then the list's time still counts.
fn merged(from_list: [Period], logged: [Period]) -> List<Period> {
  claim every period in from_list { result.any(kept => kept.action == period.action) }

  from_list.filter(period => not logged.any(other => other.action == period.action)) + logged
}
