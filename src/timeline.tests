import ./packages { Action }

fn busy(name: Str, action: Action, from: Int, to: Int) -> Package {
  period = Period { action, from: Moment.from_seconds(from), to: Moment.from_seconds(to) }
  Package { name, is_installed: true, periods: [period] }
}

fn guesses(packages: [Package], seconds: [Int]) -> List<Text> {
  found = Timeline.new(packages, 60s).clues(seconds.map(at => Moment.from_ms(at * 1000 + 999)))
  found.map(clue => "{clue.sign} {clue.packages.sorted().join(" ")}")
}

test "a time belongs to every period that holds it" {
  packages = [busy("b", :unpack, 120, 120), busy("a", :configure, 100, 130)]
  expect guesses(packages, [each(100, 121, 130)]) == ["during a"]
  expect guesses(packages, [120]) == ["during a b"]
}

test "a time outside every period belongs to the last installation, within the window" {
  packages = [busy("a", :configure, 100, 100), busy("b", each(:trigger, :remove), 110, 110)]
  expect guesses(packages, [each(101, 160)]) == ["soon_after a"]
  expect guesses(packages, [each(99, 161, -1, 99_999_999_999)]).is_empty()
}

test "a branch goes by its oldest time that says anything" {
  packages = [busy("a", :unpack, 100, 100), busy("b", :unpack, 200, 200)]
  expect guesses(packages, [200, 5, 100]) == ["during a"]
  expect guesses([], [100]).is_empty()
}

test "a time that many packages share suggests nobody" {
  packages = ["a", "b", "c", "d", "e"].map(name => busy(name, :unpack, 100, 100))
  expect clues.rank(Timeline.new(packages, 60s).clues([Moment.from_seconds(each(100, 101))])) == []
}
