// Finds the packages that were being installed or removed when a branch was written.
import ./clues { Clue, max_sharers }
import ./packages { Package, Period }

data Span { package: Text, period: Period }

pub type Timeline {
  spans: List<Span>,     // by their starts
  reach: List<Moment>,   // the latest end among the spans up to each one
  installs: List<Span>,  // by their ends
  window: Duration,
}

// A branch that's written within `window` after an installation may come from running it.
pub fn Timeline.new(packages: [Package], window: Duration) -> Timeline {
  var spans = packages.flat_map(package => {
    package.periods.map(period => Span { package: package.name, period })
  })

  spans.sort_by(span => span.period.from)
  var reach = List<Moment>()
  for span in spans {
    reach.push(max(span.period.to, reach.last() else span.period.to))
  }

  installs = spans.filter(span => span.period.action.is_install).sorted_by(span => span.period.to)
  Timeline { spans, reach, installs, window }
}

// Goes by the oldest time that says anything. Later ones may be from use, and still older ones from
// files that were copied with their times.
pub fn Timeline.clues(self, times: [Moment]) -> List<Clue> {
  for time in times.sorted() {
    second = time.round_down(1s)
    if (@during(second) else @soon_after(second)) is some(clue) { return [clue] }
  }

  []
}

fn Timeline.during(self, time: Moment) -> Clue? {
  var names = List<Text>()
  for at in reverse 0..@spans.partition_point(span => span.period.from <= time) {
    if @reach[at] < time or names.size > max_sharers { break }
    if @spans[at].period.to >= time { names.push_unique(@spans[at].package) }
  }

  if names.is_empty() { return none }
  Clue { sign: :during, packages: names, reason: "written while it was being set up or removed" }
}

fn Timeline.soon_after(self, time: Moment) -> Clue? {
  earlier = @installs[..@installs.partition_point(span => span.period.to < time)]
  end = (try earlier.last()).period.to
  if time - end > @window { return none }

  var names = List<Text>()
  for _, span in reverse earlier {
    if span.period.to < end or names.size > max_sharers { break }
    names.push_unique(span.package)
  }

  Clue { sign: :soon_after, packages: names, reason: "written {time - end} after it was installed" }
}
