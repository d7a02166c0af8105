// Compares the survey with the slow model, in small generated worlds.
import ./model {
  Listed, Names3, Parts, Thing, World, is_below, is_folder, modeled, spell, visible_part, walk,
  world_of,
}
import ./sketch { former, installed, tree_of }

fn as_tree(world: World) -> Tree {
  lines = world.map((path, thing) => match thing {
    :file => "{path}"
    :folder => "{path}/"
    :closed_folder => "{path}/?"
    :link(is_absolute, parts) => "{path} -> {if is_absolute { "/" } else { "" }}{spell(parts)}"
  })

  tree_of(lines.map(line => line[..]))
}

fn surveyed(world: World, lists: [Listed]) -> List<Finding> {
  packages = lists.map(listed => {
    path = "/{spell(listed.parts)}"
    if listed.is_installed { installed("now", [path]) } else { former("gone", [path]) }
  })

  survey(as_tree(visible_part(world)), packages, Settings { expands: false, window: 0s })
}

test "the findings match the model" (things: List<(Names3, Thing)>, lists: List<Listed>) {
  world = world_of(things)
  expect surveyed(world, lists).map(finding => "{finding.kind} {finding.path}").sorted()
    == modeled(visible_part(world), lists)
}

// This looks at the whole world, where the survey couldn't.
test "no finding wrongs a listed file, whatever the closed folders hide" (
  things: List<(Names3, Thing)>,
  lists: List<Listed>,
) {
  expect_no_harm(world_of(things), lists)
}

// Generated worlds seldom list a file through a hidden link, so this one always has such a link.
test "no finding wrongs a file that's listed through a hidden link" (
  things: List<(Names3, Thing)>,
  is_installed: Bool,
  was_listed_before: Bool,
) {
  target: Parts = [:name(:b)]
  hidden: List<(Names3, Thing)> = [([:a], :closed_folder), ([:a, :a], :link(true, target))]
  var lists: List<Listed> = [Listed { parts: [:name(:a), :name(:a), :name(:c)], is_installed }]
  if was_listed_before {
    lists.push(Listed { parts: [:name(:b), :name(:c)], is_installed: false })
  }

  expect_no_harm(world_of(hidden + things + [([:b, :c], :file)]), lists)
}

fn expect_no_harm(world: World, lists: [Listed]) {
  found = surveyed(world, lists)
  for finding in found {
    expect finding.kind is not :missing or not world.has(finding.path)
  }

  for listed in lists {
    walked = walk(world, listed.parts)
    if walked.fault is not none or is_folder(world, walked.at) { continue }
    for finding in found {
      is_branch = finding.detail.starts_with("holds") and is_below(walked.at, finding.path)
      if finding.path != walked.at and not is_branch { continue }
      expect finding.kind is not :unowned
      expect finding.kind is not :leftover or not listed.is_installed
    }
  }
}
