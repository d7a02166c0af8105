// Tests of a whole run: its report, and how it ends. scenes/ has the rest, in a file for each
// subject.
import json
import server/scenarios { CommandResult, main_host, run_command, write_file }
import ./model { Flags, Line, Listed, Names3, Thing, World, spell }
import ./scenes/databases { Recorded, md5_of, with_linked_database, write_database }
import ./scenes/machine {
  add_link, close_off, expect_report, expect_trouble, make_folder, read_report, save_baseline,
  with_files,
}

test "a tree with merged folders is clean" with scenarios {
  with_files([("t/usr/bin/ls", ""), ("lists/core.list", "/.\n/bin\n/bin/ls\n")], () => {
    add_link("t/bin", "/usr/bin")
    expect run_command("t --installed lists")
      == CommandResult { stderr: "surveyed 5 entries: nothing to report\n" }
  })
}

test "leftover and unowned files are told apart" with scenarios {
  files = [("t/a", ""), ("t/b", ""), ("t/c\n", ""), ("now.list", "/a"), ("gone/old.list", "/b")]
  with_files(files, () => {
    expect_report("t --installed now.list --former gone", 1, [
      "leftover  /b",
      "            listed: old  (in its former file list)",
      `unowned   /c\x0a`,
    ])
  })
}

test "an unread folder makes the survey incomplete, but a skipped mount doesn't" with scenarios {
  with_files([("t/proc/1", ""), ("t/root/x", ""), ("base.list", "/proc\n/root")], () => {
    main_host().edit_disk(disk => disk.mount("t/proc"))
    close_off("t/root")
    expect_report("t --installed base.list", 3, [
      "unread    /root/  (access is denied)",
      "skipped   /proc/  (another file system)",
    ])
  })
}

test "a survey doesn't start without its tree and its lists" with scenarios {
  with_files([("t/a", ""), ("a.list", "/a"), ("bad.list", "/a\0")], () => {
    expect_trouble("none --installed a.list", "none: no such file or folder")
    expect_trouble("t --installed a.list --former none", "none: no such file or folder")
    expect_trouble("t --installed bad.list", "bad.list: line 1: expected a path")
    expect_trouble("t", "without a dpkg database, name the lists with --installed")
  })
}

test "a branch is one finding, unless it's expanded" with scenarios {
  with_files([("t/var/a/b", "12"), ("t/var/a/c", "345"), ("base.list", "/var")], () => {
    expect_report("t --installed base.list", 1, ["unowned   /var/a/  (holds 2 entries, 5 bytes)"])
    expect_report("t --installed base.list --expand", 1, [
      "unowned   /var/a/  (only the folder itself)",
      "unowned   /var/a/b",
      "unowned   /var/a/c",
    ])
  })
}

const max_disk_calls = 200

test "whichever disk call fails, nothing is wrongly accused or passed" with scenarios {
  with_linked_database(() => {
    write_file("t/db/info/old.list", "/etc\n")
    write_file("t/db/diversions", "/etc/old.conf\n/etc/old.real\n:\n")
    write_file("t/db/updates/0000", "Package: new\nStatus: install ok unpacked\n")
    write_file("t/db/info/new.list", "/etc/old.conf\n")
    write_file("t/etc/old.real", "abc")
    write_file("t/db/info/unrecorded.list", "/gone\n")
    write_file("t/opt/a", "abc")
    write_file("lists/p.list", "")
    write_file("lists/p.md5sums", "{md5_of("abc")}  opt/a\n")

    // The one fault is the edited file, so a survey either finds just that, or says that it failed.
    call = each(0..max_disk_calls)
    main_host().edit_disk(disk => { disk.failing_calls = [call] })
    result = run_command("t --installed lists")
    found = read_report(result.stdout).map(line => "{line.kind} {line.path}")
    match result.exit_code {
      2 => expect found.is_empty()
      3 => expect found.any(line => line.starts_with("unread "))
        and not found.any(line => line.starts_with("missing ") or line.starts_with("unowned "))
      else => expect result.exit_code == 1 and found == ["altered /etc/lib.conf"]
    }

    // The last run shows that every call has had its turn.
    if call == max_disk_calls - 1 {
      main_host().edit_disk(disk => expect not disk.failing_calls.is_empty())
    }
  })
}

test "a former package's files on a skipped mount don't pass as gone" with scenarios {
  with_files([("t/boot/a", ""), ("now.list", "/boot"), ("old.list", "/boot/a")], () => {
    main_host().edit_disk(disk => disk.mount("t/boot"))
    expect_report("t --installed now.list --former old.list", 3, [
      "unchecked /boot/  (old lists /boot/a)",
      "skipped   /boot/  (another file system)",
    ])
  })
}

test "each finding can be a line of JSON" with scenarios {
  with_files([("t/p.log\n", ""), ("p.list", "/a")], () => {
    expect_report("t --installed p.list --json", 1, [
      `{"kind":"missing","path":"/a","is_folder":false,"detail":"listed by p",`
        + `"packages":["p"],"makers":[]}`,
      `{"kind":"unowned","path":"/p.log\\x0a","is_folder":false,"detail":"","packages":[],`
        + `"makers":[{"package":"p","confidence":"likely",`
        + `"reasons":["p.log\\x0a is named after the package"]}]}`,
    ])
  })
}

test "a folder that's altered or unchecked is said to be a folder" with scenarios {
  with_files([("t/b/c", ""), ("lists/p.list", "/b/c")], () => {
    write_file("lists/p.md5sums", "{md5_of("abc")}  a\n")
    make_folder("t/a")
    close_off("t/b")
    lines = run_command("t --installed lists --json").stdout.lines().map(line => "{line}")
    expect lines.map(line => line.cut_text(`,"detail"`).0) == [
      `{"kind":"altered","path":"/a","is_folder":true`,
      `{"kind":"unchecked","path":"/b","is_folder":true`,
      `{"kind":"unread","path":"/b","is_folder":true`,
    ]
  })
}

fn put_on_disk(world: World, top: Str) {
  for path, thing in world {
    match thing {
      :file(contents, _) => write_file("{top}{path}", if contents is :abc { "abc" } else { "" })
      :folder | :closed_folder(_) => make_folder("{top}{path}")
      :link(is_absolute, parts) => add_link("{top}{path}", model.target_of(is_absolute, parts))
    }
  }

  // A folder is closed after all that's in it.
  for _, path in reverse world.keys() {
    if world[path] is :closed_folder(:denied) | :file(_, true) { close_off("{top}{path}") }
    if world[path] is :closed_folder(:mount) {
      main_host().edit_disk(disk => disk.mount("{top}{path}"))
    }
  }
}

fn write_lists(lists: [Listed], top: Str) {
  for folder in ["now", "gone"] { write_file("{top}-{folder}/empty.list", "") }
  for number, listed in lists {
    stem = "{top}-{if listed.is_installed { "now" } else { "gone" }}/p{number}"
    if listed.md5_of is some(contents) {
      md5 = md5_of(if contents is :abc { "abc" } else { "" })
      write_file("{stem}.md5sums", "{md5}  {spell(listed.parts)}\n")
      write_file("{stem}.list", "")
    } else {
      write_file("{stem}.list", "/{spell(listed.parts)}\n")
    }
  }
}

// The two trees are `then` and t. They only have a dpkg database if there are checksums for it.
fn put_history_on_disk(history: model.History) {
  md5sums: List<(Text, Text)> = history.checksums.map(parts => (spell(parts), "abc"))
  for (top, state) in [("then", history.then()), ("t", history.now())] {
    put_on_disk(state.world, top)
    write_lists(state.lists, top)
    if not md5sums.is_empty() {
      write_database(top, [Recorded { name: "base", paths: [], md5sums }])
    }
  }
}

fn arguments_for(flags: Flags, top: Str) -> Text {
  var arguments = "{top} --installed {top}-now --former {top}-gone"
  if flags.expand { arguments.add(" --expand") }
  if flags.no_checksums { arguments.add(" --no-checksums") }
  if flags.cross_mounts { arguments.add(" --cross-mounts") }
  for pattern in flags.ignore { arguments.add(" --ignore {pattern.text()}") }
  arguments
}

test "the report and the exit code of a plain survey match the model" (
  things: List<(Names3, Thing)>,
  lists: List<Listed>,
  flags: Flags,
) with scenarios {
  with_files([], () => {
    world = model.world_of(things)
    put_on_disk(world, "t")
    write_lists(lists, "t")
    result = run_command(arguments_for(flags, "t"))
    expected = model.modeled(world, lists, flags)
    expect read_report(result.stdout).sorted() == expected
    expect result.exit_code == model.exit_code_for(expected)
  })
}

test "the report and the exit code of --since match the model" (
  history: model.History,
  drawn: Flags,
) with scenarios {
  with_files([], () => {
    put_history_on_disk(history)
    save_baseline(arguments_for(Flags { cross_mounts: history.crossed_mounts }, "then"))
    flags = Flags { ..drawn, no_checksums: false }  // It's refused with --since.
    result = run_command("{arguments_for(flags, "t")} --since s")
    expected = model.modeled_since(history, flags)
    expect read_report(result.stdout).sorted() == expected
    expect result.exit_code == model.exit_code_for(expected)
  })
}

type Wanted = a | b | p0 | p1
type SomeWanted = List<Wanted> where 1 <= it.size <= 2

fn decoded(line: Str) -> model.Printed { json.decode<model.Printed>(line) }

fn expect_narrowed_as_modeled(
  history: model.History,
  drawn: Flags,
  wanted: [Wanted],
  is_since: Bool,
  is_crowded: Bool,
) {
  with_files([], () => {
    put_history_on_disk(history)

    // Each name is then known, and some are the entries' names.
    for name in Wanted.all { write_file("known/{name}.list", "") }

    // Three other packages, whose names come first, may have listed all the same paths.
    if is_crowded {
      paths = (history.then().lists + history.now().lists).map(listed => spell(listed.parts))
      for name in 1..=3 { write_file("known/{name}.list", paths.join("\n")) }
    }

    save_baseline(arguments_for(Flags { cross_mounts: history.crossed_mounts }, "then"))
    var arguments = arguments_for(Flags { ..drawn, expand: false, no_checksums: false }, "t")
    arguments.add(" --former known --json{if is_since { " --since s" } else { "" }}")
    unexpanded = run_command(arguments).stdout.lines().map(line => "{line}")
    expanded = run_command("{arguments} --expand").stdout.lines().map(line => "{line}")
    names = wanted.map(name => "{name}")
    (branches, entries) = model.narrowed(
      unexpanded.map(line => decoded(line)),
      expanded.map(line => decoded(line)),
      model.asked_of(history, drawn, names, is_since),
    )

    if drawn.expand { arguments.add(" --expand") }
    (lines, kept) = if drawn.expand { (expanded, entries) } else { (unexpanded, branches) }
    result = run_command("{arguments} --package {names.join(" --package ")}")
    expect result.stdout.lines().map(line => "{line}")
      == lines.filter(line => kept.has(decoded(line)))
    expect result.exit_code
      == model.exit_code_for(kept.map(it => Line { kind: it.kind, path: it.path }))
    left_out = lines.size - kept.size
    expect result.stderr.ends_with(" {left_out} left out\n") == (left_out > 0)
  })
}

test "--package keeps the lines that the model does, word for word" (
  history: model.History,
  flags: Flags,
  wanted: SomeWanted,
  is_since: Bool,
  is_crowded: Bool,
) with scenarios {
  expect_narrowed_as_modeled(history, flags, wanted, is_since, is_crowded)
}

// Generated histories seldom bury a package's file in a branch, so these always do. It's either
// named after the package b, or it's in the former list of p0.
test "--package keeps the lines that the model does of a file that's deep in a branch" (
  drawn: model.History,
  flags: Flags,
  is_since: Bool,
) with scenarios {
  is_listed = each(false, true)
  var history = copy drawn
  history.later.things.insert(0, ([:c, :c, :b], :file(:abc, false)))
  if is_listed {
    history.later.lists.insert(0, Listed { parts: [:name(:c), :name(:c)], is_installed: false })
  }

  expect_narrowed_as_modeled(history, flags, [if is_listed { :p0 } else { :b }], is_since, true)
}
