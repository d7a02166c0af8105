// Compares the survey with the slow model, in small generated worlds.
import ./ignoring { Ignored }
import ./model {
  Flags, Listed, Names3, Parts, Thing, World, is_below, is_folder, line_of, modeled, visible_part,
  walk, world_of,
}
import ./narrowing
import ./sketch { former }
import ./worlds { package_of, scanned }

fn surveyed_with(world: World, packages: [Package], expands: Bool = false) -> List<Finding> {
  survey(scanned(world), packages, Settings { expands, window: 0s })
}

fn surveyed(world: World, lists: [Listed], expands: Bool = false) -> List<Finding> {
  surveyed_with(world, lists.map(listed => package_of(listed)), expands)
}

// scenes/modeled.tests compares the whole program with the model, but can't try as many worlds.
test "the findings of a plain survey match the model" (
  things: List<(Names3, Thing)>,
  lists: List<Listed>,
) {
  (world, expand) = (world_of(things), each(false, true))
  found = surveyed(world, lists, expand)
  expect found.map(finding => line_of(finding.kind.name, finding.path, finding.detail)).sorted()
    == modeled(world, lists, Flags { expand, no_checksums: true })
}

fn reported(world: World, lists: [Listed], patterns: [Text], expands: Bool) -> List<Finding> {
  tree = scanned(world)
  var found = surveyed(world, lists, expands)
  Ignored.new(tree, patterns).drop_from(tree, edit found)
  found
}

test "what's left after --ignore matches the model" (
  things: List<(Names3, Thing)>,
  lists: List<Listed>,
  ignore: model.Patterns,
) {
  (world, expand) = (world_of(things), each(false, true))
  found = reported(world, lists, ignore.map(pattern => pattern.text()), expand)
  expect found.map(finding => line_of(finding.kind.name, finding.path, finding.detail)).sorted()
    == modeled(world, lists, Flags { expand, no_checksums: true, ignore })
}

test "the outcome never depends on --expand, whatever is ignored" (
  things: List<(Names3, Thing)>,
  lists: List<Listed>,
  ignore: model.Patterns,
) {
  wild = each("c", "[ab]", "/*", "/*/*", "/*/*/*", "/a/**", "*/b", `{a,b/c}`, "/**/c")
  (world, patterns) = (world_of(things), ignore.map(pattern => pattern.text()) + [wild])
  expect findings.outcome_of(reported(world, lists, patterns, expands: false))
    == findings.outcome_of(reported(world, lists, patterns, expands: true))
}

// The packages have the entries' names, so a branch and its entries often have different makers.
test "the outcome never depends on --expand when the report is narrowed to a package" (
  things: List<(Names3, Thing)>,
  lists: List<(model.Name, Listed)>,
  ignore: model.Patterns,
) {
  tree = scanned(world_of(things))
  packages = model.Name.all.map(name => former(name.name, []))
    + lists.map(((name, listed)) => Package { ..package_of(listed), name: name.name })
  ignored = Ignored.new(tree, ignore.map(pattern => pattern.text()))
  var whole = survey(tree, packages, Settings { expands: false, window: 0s })
  var expanded = survey(tree, packages, Settings { expands: true, window: 0s })
  ignored.drop_from(tree, edit whole)
  ignored.drop_from(tree, edit expanded)

  names: List<Text> = [each(model.Name.all).name]
  scope = narrowing.Scope.new(names, each(false, true), tree, packages, expanded)
  narrowing.narrow_expanded(scope, tree, whole, edit expanded)
  narrowing.narrow(scope, edit whole)
  expect findings.outcome_of(expanded) == findings.outcome_of(whole)
}

test "a path that needn't be there, and isn't, changes no finding" (
  things: List<(Names3, Thing)>,
  lists: List<Listed>,
  optional: Listed,
) {
  world = world_of(things)
  fault = walk(visible_part(world, Flags {}), optional.parts).fault else return
  if fault.kind == "unchecked" { return }

  var extra = package_of(optional)
  extra.listings[0].origin = each(:optional, :status_file)
  packages = lists.map(listed => package_of(listed))
  expect surveyed_with(world, packages + [extra]).map(finding => without_guesses(finding))
    == surveyed_with(world, packages).map(finding => without_guesses(finding))
}

fn without_guesses(finding: Finding) -> Finding { Finding { ..finding, makers: [] } }

// This looks at the whole world, where the survey couldn't.
test "no finding wrongs a listed file, whatever the closed folders hide" (
  things: List<(Names3, Thing)>,
  lists: List<Listed>,
) {
  expect_no_harm(world_of(things), lists)
}

// Generated worlds seldom list a file through a hidden link, so this one always has such a link.
test "no finding wrongs a file that's listed through a hidden link" (
  things: List<(Names3, Thing)>,
  is_installed: Bool,
  was_listed_before: Bool,
  barrier: model.Barrier,
) {
  target: Parts = [:name(:b)]
  hidden: List<(Names3, Thing)> = [([:a], :closed_folder(barrier)), ([:a, :a], :link(true, target))]
  var lists: List<Listed> = [Listed { parts: [:name(:a), :name(:a), :name(:c)], is_installed }]
  if was_listed_before {
    lists.push(Listed { parts: [:name(:b), :name(:c)], is_installed: false })
  }

  expect_no_harm(world_of(hidden + things + [([:b, :c], :file(:abc, false))]), lists)
}

fn expect_no_harm(world: World, lists: [Listed]) {
  found = surveyed(world, lists)
  for finding in found {
    expect finding.kind is not :missing or not world.has(finding.path)
  }

  for listed in lists {
    walked = walk(world, listed.parts)
    if walked.fault is not none or is_folder(world, walked.at) { continue }
    for finding in found {
      is_branch = finding.detail.starts_with("holds") and is_below(walked.at, finding.path)
      if finding.path != walked.at and not is_branch { continue }
      expect finding.kind is not :unowned
      expect finding.kind is not :leftover or not listed.is_installed
    }
  }
}
