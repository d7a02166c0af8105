// Reads dpkg's log. It tells when each package's scripts ran, which the lists' times don't, and it
// remembers packages that have been purged.
import time
import ./packages { Action, Package, Period }

// The log is only a source of hints, so a line that makes no sense is passed over.
fn parse(log: [u8]) -> List<(Text, Period)> {
  var events = List<(Text, Period)>(), is_open = false
  for line in packages.lines_of(log) {
    words = line.words().list()
    [date, clock, verb, subject, ..] = words else continue
    at = time.parse("{date}T{clock}Z") else continue
    if action_of(verb) is some(action) {
      events.push((subject.cut(':').0, Period { action, from: at, to: at }))
      is_open = true
    } else if verb == "startup" {
      is_open = false
    } else if is_open and verb == "status" and words.get(4) is some(package) {
      edit latest = events[events.size - 1]
      if package.cut(':').0 == latest.0 and subject != "triggers-pending" {
        latest.1.to = max(latest.1.to, at)
      }
    }
  }

  events
}

// Returns each package that a line is about, even if the log has no period for it.
pub fn names_in(log: [u8]) -> List<Text> {
  packages.lines_of(log).filter_map(line => {
    subject = match line.words().list() {
      [_, _, "status", _, package, ..] => package
      [_, _, verb, package, ..] if verb == "disappear" or action_of(verb) is not none => package
      else => return none
    }

    "{subject.cut(':').0}"
  })
}

table action_of(verb: Str) -> Action? {
  "install" or "upgrade" => :unpack
  "configure"            => :configure
  "trigproc"             => :trigger
  "remove" or "purge"    => :remove
  else                   => none
}

// The log is in local time, and doesn't name its zone. But dpkg writes a list just before it logs
// the end of an unpacking, so the latest such pair shows what to add to get UTC.
fn correction(events: [(Text, Period)], known: [Package]) -> Duration {
  unpackings = events.filter(event => event.1.action is :unpack)
  var ends = Map<Text, List<Moment>>()
  for (name, logged) in unpackings { ends.get_or_insert(name, []).push(logged.to) }

  var list_times = Map<Text, Moment>()
  for package in known {
    // A removed package's list has the time of its removal, which is no use here.
    written = package.periods.first_where(period => period.action is :unpack)?.to else continue

    // If a list fits in several zones, nothing tells which of the unpackings wrote it.
    fits = (ends.get(package.name) else continue).filter_map(end => shift_between(end, written))
    if fits.all(shift => shift == fits[0]) { _ = list_times.get_or_insert(package.name, written) }
  }

  for _, (name, logged) in reverse unpackings {
    written = list_times.get(name) else continue
    if shift_between(logged.to, written) is some(shift) { return shift }
  }

  0s
}

// Returns none unless the two are the same time in two zones, give or take a little.
fn shift_between(logged: Moment, written: Moment) -> Duration? {
  seconds = (written - logged).seconds()
  rounded = (seconds + zone_step / 2).floor_div(zone_step) * zone_step
  if rounded.abs() > max_zone or (seconds - rounded).abs() > max_lag { return none }
  Duration.from_seconds(rounded)
}

// These are in seconds.
const zone_step = 15 * 60
const max_zone = 14 * 60 * 60
const max_lag = 5

// Gives each logged package the log's periods. One that isn't known is added as a former package
// with no list.
pub fn apply(log: [u8], edit known: List<Package>) {
  // The log never changes what's listed, or by whom.
  claim known.size >= (old known).size
  claim every at, package in known {
    if at < (old known).size {
      package == Package { ..(old known)[at], periods: package.periods }
    } else {
      package.listings.is_empty()
    }
  }

  // A time is only replaced by the log's time for the same action.
  claim every at, package in old known {
    every period in package.periods { known[at].periods.any(kept => kept.action == period.action) }
  }

  events = parse(log)
  shift = correction(events, known)
  var periods = Map<Text, List<Period>>()
  for (name, logged) in events {
    period = Period { ..logged, from: logged.from + shift, to: logged.to + shift }
    periods.get_or_insert(name, []).push(period)
  }

  names = Set.of(known.map(package => package.name))
  for name, _ in periods {
    if not names.has(name) { known.push(Package { name, is_installed: false }) }
  }

  for edit package in known {
    if periods.get(package.name) is some(logged) {
      package.periods = merged(package.periods, logged)
    }
  }
}

// The log may have been rotated since a list was written, and then the list's time still counts.
fn merged(from_list: [Period], logged: [Period]) -> List<Period> {
  claim every period in from_list { result.any(kept => kept.action == period.action) }

  from_list.filter(period => not logged.any(other => other.action == period.action)) + logged
}
