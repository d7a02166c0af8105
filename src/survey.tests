// Compares the survey with a slow model that works on paths, in small generated worlds.
import ./sketch { former, installed, tree_of }

// With so few names, links and listings often meet.
type Name = a | b | c
type Part = name(Name) | up
type Names3 = List<Name> where 1 <= it.size <= 3
type Parts = List<Part> where 1 <= it.size <= 3
type Thing = file | folder | closed_folder | link(is_absolute: Bool, Parts)
data Listed { parts: Parts, is_installed: Bool }

// All that's on the disk, including what closed folders hide. The root's path is "".
type World = Map<Text, Thing>

fn spell(parts: [Part]) -> Text {
  parts.map(part => if part is :name(name) { "{name}" } else { ".." }).join("/")
}

fn parent_of(path: Str) -> Text { path.cut_last('/').0 }
fn is_below(path: Str, top: Str) -> Bool { path.starts_with("{top}/") }
fn is_folder(world: World, path: Str) -> Bool { world.get(path) is some(:folder | :closed_folder) }

fn world_of(things: [(Names3, Thing)]) -> World {
  var world: World = Map.of_pairs([("", Thing.folder)])
  for (names, thing) in things {
    var path = ""
    for at, name in names {
      if not is_folder(world, path) { break }
      path.add("/{name}")
      if not world.has(path) {
        world[path] = if at == names.size - 1 { thing } else { :folder }
      }
    }
  }

  world
}

fn visible_part(world: World) -> World {
  var visible = copy world
  visible.retain((path, _) => {
    not world.any((top, thing) => thing is :closed_folder and is_below(path, top))
  })

  visible
}

fn as_tree(world: World) -> Tree {
  lines = world.map((path, thing) => match thing {
    :file => "{path}"
    :folder => "{path}/"
    :closed_folder => "{path}/?"
    :link(is_absolute, parts) => "{path} -> {if is_absolute { "/" } else { "" }}{spell(parts)}"
  })

  tree_of(lines.map(line => line[..]))
}

// `fault` is the finding that a path earns if it goes no further than `at`.
data Walk { at: Text = "", touched: List<Text> = [], links: List<Text> = [], fault: Text? = none }

fn Walk.go(edit self, world: World, parts: [Part], follows_last: Bool) {
  for index, part in parts {
    if @fault is not none { return }
    if not is_folder(world, @at) {
      @fault = "altered {@at}"
      return
    }

    next = if part is :name(name) { "{@at}/{name}" } else { parent_of(@at) }
    thing = world.get(next) else {
      @fault = if world[@at] is :closed_folder { "unchecked {@at}" } else { "missing {next}" }
      return
    }

    @touched.push(next)
    if thing is :link(is_absolute, target) and (follows_last or index < parts.size - 1) {
      @links.push(next)
      if @links.size > 40 {
        @fault = "altered {@links[0]}"
        return
      }

      if is_absolute { @at = "" }
      @go(world, target, true)
    } else {
      @at = next
    }
  }
}

fn walk(world: World, parts: [Part], follows_last: Bool = false) -> Walk {
  var walked = Walk {}
  walked.go(world, parts, follows_last)
  walked
}

fn needs(world: World, listed: Listed, path: Str) -> Bool {
  onward = walk(world, listed.parts, follows_last: true)
  ends_at_folder = onward.fault is none and is_folder(world, onward.at)
  walk(world, listed.parts).touched.has(path) or (ends_at_folder and onward.touched.has(path))
}

fn word_for(world: World, lists: [Listed], path: Str) -> Text {
  if path == "" or lists.any(it => it.is_installed and needs(world, it, path)) { return "owned" }

  hidden = lists.filter(it => (walk(world, it.parts).fault else "").starts_with("unchecked"))
  is_in_doubt = world.any((other, _) => {
    (other == path or is_below(other, path))
      and hidden.any(it => other.ends_with("/{spell(it.parts.last_items(1))}"))
  })

  if is_in_doubt { return "uncertain" }
  if lists.any(it => needs(world, it, path)) { "leftover" } else { "unowned" }
}

fn modeled(world: World, lists: [Listed]) -> List<Text> {
  var lines = Set<Text>()
  for listed in lists {
    if listed.is_installed and walk(world, listed.parts).fault is some(fault) { lines.add(fault) }
  }

  words = Map.of(world.keys(), path => (path, word_for(world, lists, path)))
  collapsible = world.keys().filter(top => world.all((path, thing) => {
    not (path == top or is_below(path, top))
      or (thing is not :closed_folder and words[path] is "unowned" | "leftover")
  }))

  for path, thing in world {
    if thing is :closed_folder { lines.add("unread {path}") }
    if words[path] != "owned" and not collapsible.has(parent_of(path)) {
      lines.add("{words[path]} {path}")
    }
  }

  lines.keys().sorted()
}

fn surveyed(world: World, lists: [Listed]) -> List<Finding> {
  packages = lists.map(listed => {
    path = "/{spell(listed.parts)}"
    if listed.is_installed { installed("now", [path]) } else { former("gone", [path]) }
  })

  survey(as_tree(visible_part(world)), packages, Settings { expands: false, window: 0s })
}

test "the findings match the model" (things: List<(Names3, Thing)>, lists: List<Listed>) {
  world = world_of(things)
  expect surveyed(world, lists).map(finding => "{finding.kind} {finding.path}").sorted()
    == modeled(visible_part(world), lists)
}

// This looks at the whole world, where the survey couldn't.
test "no finding wrongs a listed file, whatever the closed folders hide" (
  things: List<(Names3, Thing)>,
  lists: List<Listed>,
) {
  expect_no_harm(world_of(things), lists)
}

// Generated worlds seldom list a file through a hidden link, so this one always has such a link.
test "no finding wrongs a file that's listed through a hidden link" (
  things: List<(Names3, Thing)>,
  is_installed: Bool,
  was_listed_before: Bool,
) {
  target: Parts = [:name(:b)]
  hidden: List<(Names3, Thing)> = [([:a], :closed_folder), ([:a, :a], :link(true, target))]
  var lists: List<Listed> = [Listed { parts: [:name(:a), :name(:a), :name(:c)], is_installed }]
  if was_listed_before {
    lists.push(Listed { parts: [:name(:b), :name(:c)], is_installed: false })
  }

  expect_no_harm(world_of(hidden + things + [([:b, :c], :file)]), lists)
}

fn expect_no_harm(world: World, lists: [Listed]) {
  found = surveyed(world, lists)
  for finding in found {
    expect finding.kind is not :missing or not world.has(finding.path)
  }

  for listed in lists {
    walked = walk(world, listed.parts)
    if walked.fault is not none or is_folder(world, walked.at) { continue }
    for finding in found {
      is_branch = finding.detail.starts_with("holds") and is_below(walked.at, finding.path)
      if finding.path != walked.at and not is_branch { continue }
      expect finding.kind is not :unowned
      expect finding.kind is not :leftover or not listed.is_installed
    }
  }
}
