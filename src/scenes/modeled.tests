// Compares the whole program with the slow model, in generated worlds.
import json
import server/scenarios { main_host, run_command, write_file }
import /src/model { Flags, Line, Listed, Names3, Thing, World, spell }
import ./databases { Recorded, md5_of, write_database }
import ./machine { add_link, close_off, make_folder, read_report, save_baseline, with_files }

fn put_on_disk(world: World, top: Str) {
  for path, thing in world {
    match thing {
      :file(contents, _) => write_file("{top}{path}", if contents is :abc { "abc" } else { "" })
      :folder | :closed_folder(_) => make_folder("{top}{path}")
      :link(is_absolute, parts) => add_link("{top}{path}", model.target_of(is_absolute, parts))
    }
  }

  // A folder is closed after all that's in it.
  for _, path in reverse world.keys() {
    if world[path] is :closed_folder(:denied) | :file(_, true) { close_off("{top}{path}") }
    if world[path] is :closed_folder(:mount) {
      main_host().edit_disk(disk => disk.mount("{top}{path}"))
    }
  }
}

fn write_lists(lists: [Listed], top: Str) {
  for folder in ["now", "gone"] { write_file("{top}-{folder}/empty.list", "") }
  for number, listed in lists {
    stem = "{top}-{if listed.is_installed { "now" } else { "gone" }}/p{number}"
    if listed.md5_of is some(contents) {
      md5 = md5_of(if contents is :abc { "abc" } else { "" })
      write_file("{stem}.md5sums", "{md5}  {spell(listed.parts)}\n")
      write_file("{stem}.list", "")
    } else {
      write_file("{stem}.list", "/{spell(listed.parts)}\n")
    }
  }
}

// The two trees are `then` and t. They only have a dpkg database if there are checksums for it.
fn put_history_on_disk(history: model.History) {
  md5sums: List<(Text, Text)> = history.checksums.map(parts => (spell(parts), "abc"))
  for (top, state) in [("then", history.then()), ("t", history.now())] {
    put_on_disk(state.world, top)
    write_lists(state.lists, top)
    if not md5sums.is_empty() {
      write_database(top, [Recorded { name: "base", paths: [], md5sums }])
    }
  }
}

fn arguments_for(flags: Flags, top: Str) -> Text {
  var arguments = "{top} --installed {top}-now --former {top}-gone"
  if flags.expand { arguments.add(" --expand") }
  if flags.no_checksums { arguments.add(" --no-checksums") }
  if flags.cross_mounts { arguments.add(" --cross-mounts") }
  for pattern in flags.ignore { arguments.add(" --ignore {pattern.text()}") }
  arguments
}

test "the report and the exit code of a plain survey match the model" (
  things: List<(Names3, Thing)>,
  lists: List<Listed>,
  flags: Flags,
) with scenarios {
  with_files([], () => {
    world = model.world_of(things)
    put_on_disk(world, "t")
    write_lists(lists, "t")
    result = run_command(arguments_for(flags, "t"))
    expected = model.modeled(world, lists, flags)
    expect read_report(result.stdout).sorted() == expected
    expect result.exit_code == model.exit_code_for(expected)
  })
}

test "the report and the exit code of --since match the model" (
  history: model.History,
  drawn: Flags,
) with scenarios {
  with_files([], () => {
    put_history_on_disk(history)
    save_baseline(arguments_for(Flags { cross_mounts: history.crossed_mounts }, "then"))
    flags = Flags { ..drawn, no_checksums: false }  // It's refused with --since.
    result = run_command("{arguments_for(flags, "t")} --since s")
    expected = model.modeled_since(history, flags)
    expect read_report(result.stdout).sorted() == expected
    expect result.exit_code == model.exit_code_for(expected)
  })
}

type Wanted = a | b | p0 | p1
type SomeWanted = List<Wanted> where 1 <= it.size <= 2

fn decoded(line: Str) -> model.Printed { json.decode<model.Printed>(line) }

fn expect_narrowed_as_modeled(
  history: model.History,
  drawn: Flags,
  wanted: [Wanted],
  is_since: Bool,
  is_crowded: Bool,
) {
  with_files([], () => {
    put_history_on_disk(history)

    // Each name is then known, and some are the entries' names.
    for name in Wanted.all { write_file("known/{name}.list", "") }

    // Three other packages, whose names come first, may have listed all the same paths.
    if is_crowded {
      paths = (history.then().lists + history.now().lists).map(listed => spell(listed.parts))
      for name in 1..=3 { write_file("known/{name}.list", paths.join("\n")) }
    }

    save_baseline(arguments_for(Flags { cross_mounts: history.crossed_mounts }, "then"))
    var arguments = arguments_for(Flags { ..drawn, expand: false, no_checksums: false }, "t")
    arguments.add(" --former known --json{if is_since { " --since s" } else { "" }}")
    unexpanded = run_command(arguments).stdout.lines().map(line => "{line}")
    expanded = run_command("{arguments} --expand").stdout.lines().map(line => "{line}")
    names = wanted.map(name => "{name}")
    (branches, entries) = model.narrowed(
      unexpanded.map(line => decoded(line)),
      expanded.map(line => decoded(line)),
      model.asked_of(history, drawn, names, is_since),
    )

    if drawn.expand { arguments.add(" --expand") }
    (lines, kept) = if drawn.expand { (expanded, entries) } else { (unexpanded, branches) }
    result = run_command("{arguments} --package {names.join(" --package ")}")
    expect result.stdout.lines().map(line => "{line}")
      == lines.filter(line => kept.has(decoded(line)))
    expect result.exit_code
      == model.exit_code_for(kept.map(it => Line { kind: it.kind, path: it.path }))
    left_out = lines.size - kept.size
    expect result.stderr.ends_with(" {left_out} left out\n") == (left_out > 0)
  })
}

test "--package keeps the lines that the model does, word for word" (
  history: model.History,
  flags: Flags,
  wanted: SomeWanted,
  is_since: Bool,
  is_crowded: Bool,
) with scenarios {
  expect_narrowed_as_modeled(history, flags, wanted, is_since, is_crowded)
}

// Generated histories seldom bury a package's file in a branch, so these always do. It's either
// named after the package b, or it's in the former list of p0.
test "--package keeps the lines that the model does of a file that's deep in a branch" (
  drawn: model.History,
  flags: Flags,
  is_since: Bool,
) with scenarios {
  is_in_former_list = each(false, true)
  var history = copy drawn
  history.later.things.insert(0, ([:c, :c, :b], :file(:abc, false)))
  if is_in_former_list {
    history.later.lists.insert(0, Listed { parts: [:name(:c), :name(:c)], is_installed: false })
  }

  expect_narrowed_as_modeled(
    history,
    flags,
    [if is_in_former_list { :p0 } else { :b }],
    is_since,
    true,
  )
}
