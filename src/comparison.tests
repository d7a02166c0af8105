// Compares --since with the slow model. scenes/modeled.tests does too, but can't try as many
// worlds.
import ./ignoring { Ignored }
import ./model { Contents, Flags, History, Listed, System, World, line_of, spell }
import ./worlds { checksum_of, package_of, scanned }

fn measure(edit tree: Tree, world: World, files: [Id]) {
  for id in files {
    :file(contents, is_locked) = world[tree.path_of(id).trim_suffix("/")] else continue
    if is_locked {
      tree.set_gap(id, :failed(:denied))
    } else {
      tree.set_md5(id, checksum_of(contents))
    }
  }
}

fn saved(system: System, cross_mounts: Bool) -> Baseline {
  var tree = scanned(system.world, Flags { cross_mounts })
  measure(edit tree, system.world, tree.regular_files())
  contents = baseline.encode(tree, system.lists.map(listed => package_of(listed)))
  baseline.decode(contents) else panic("it was just encoded")
}

fn compared(history: History, flags: Flags) -> List<Finding> {
  (then, now) = (saved(history.then(), history.crossed_mounts), history.now())
  var tree = scanned(now.world, flags)
  var files = files_to_measure(tree, then), packages = now.lists.map(listed => package_of(listed))
  for listed in now.lists {
    if not listed.is_installed or listed.md5_of is none { continue }
    if tree.resolve(spell(listed.parts)).end is :found(id) { files.push(id) }
  }

  measure(edit tree, now.world, files)
  packages.append(then.packages.map(package => Package { ..package, is_installed: false }))
  unlisted_checksums = history.checksums.map(parts => "/{spell(parts)}")
  packages.push(Package { name: "base", is_installed: true, unlisted_checksums })
  settings = Settings { expands: flags.expand, window: 0s }
  var found = compare(tree, Inventory { packages }, then, settings)
  Ignored.new(tree, flags.ignore.map(pattern => pattern.text())).drop_from(tree, edit found)
  found
}

fn expect_as_modeled(history: History, flags: Flags) {
  found = compared(history, flags)
  expect found.map(finding => line_of(finding.kind.name, finding.path, finding.detail)).sorted()
    == model.modeled_since(history, flags)
}

test "the findings of --since match the model" (
  history: History,
  cross_mounts: Bool,
  ignore: model.Patterns,
) {
  expect_as_modeled(history, Flags {
    expand: each(false, true),
    cross_mounts,
    ignore: each([], ignore),
  })
}

// Generated histories seldom rewrite a file that has a checksum, so this one always rewrites /a.
test "the findings of --since match the model for a rewritten file" (
  drawn: History,
  sum_then: Contents?,
  sum_now: Contents?,
) {
  var history = copy drawn
  history.earlier.things.insert(0, ([:a], :file(:empty, false)))
  history.later.things.insert(0, ([:a], :file(:abc, false)))
  history.earlier.lists.push(Listed { parts: [:name(:a)], is_installed: true, md5_of: sum_then })
  history.later.lists.push(Listed { parts: [:name(:a)], is_installed: true, md5_of: sum_now })
  expect_as_modeled(history, Flags {})
}

// Generated histories seldom lose a file that was owned, so this one always has the owned file /a/b
// at first. Its checksum, and any listing that it has now, may go through a link in either tree.
test "the findings of --since match the model for a file that loses its listing" (
  drawn: History,
  is_installed_now: Bool,
) {
  var history = copy drawn
  history.earlier.things.insert(0, ([:a, :b], :file(:abc, false)))
  history.earlier.lists.push(Listed { parts: [:name(:a), :name(:b)], is_installed: true })
  match each(0..4) {
    0 => {}
    1 => history.earlier.things.insert(0, ([:c], :link(false, [:name(:a)])))
    2 => history.later.things.insert(0, ([:c], :link(true, [:name(:a)])))
    else => history.later.things.insert(0, ([:a], :link(false, [:name(:c)])))
  }

  if each(false, true) {
    history.later.things.push(([each(model.Name.a, :c)], :folder))
  }

  history.checksums.push([:name(each(:a, :c)), :name(:b)])
  history.later.lists.push(Listed {
    parts: [:name(each(:a, :c)), :name(:b)],
    is_installed: is_installed_now,
  })

  expect_as_modeled(history, Flags {})
}

test "the outcome of --since never depends on --expand" (history: History, ignore: model.Patterns) {
  expect findings.outcome_of(compared(history, Flags { ignore }))
    == findings.outcome_of(compared(history, Flags { ignore, expand: true }))
}

test "a tree that hasn't changed has no finding, but for what wasn't read" (drawn: History) {
  history = History { ..drawn, later: drawn.earlier, crossed_mounts: true }
  found = compared(history, Flags { cross_mounts: true })
  expect found.all(finding => finding.kind is :uncertain | :unchecked | :unread)
  expect found.is_empty()
    or history.now().world.any((_, thing) => thing is :closed_folder(:denied) | :file(_, true))
}

// This looks at the whole worlds, where the runs couldn't.
test "with no lists, no difference passes in silence, and none is made up" (drawn: History) {
  var history = copy drawn
  history.always.lists.clear()
  history.earlier.lists.clear()
  history.later.lists.clear()
  (then, now, found) = (history.then().world, history.now().world, compared(history, Flags {}))
  for path in then.keys() + now.keys() {
    expect then.get(path) == now.get(path)
      or [then, now].any(world => world.get(path) is some(:closed_folder(:mount)))
      or found.any(finding => finding.path == path or model.is_below(path, finding.path))
  }

  for finding in found {
    expect finding.kind is not :changed or then[finding.path] != now[finding.path]
    expect finding.kind is not :removed or not now.has(finding.path)
    expect finding.kind is not :unowned or not then.has(finding.path)
  }
}
