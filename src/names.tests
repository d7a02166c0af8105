import ./sketch { former, installed, tree_of }

// The first path is the branch's top, and the others are in it.
fn guesses(paths: [Str]) -> List<Text> {
  tree = tree_of(paths)
  members =
    paths.map(path => if tree.resolve(path).end is :found(id) { id } else { panic("{path}") })
  names = Names.new([
    installed("foo", []),
    former("foo-server", ["/usr/sbin/food"]),
    installed("pg-common", ["/usr/bin/", "/usr/bin/man"]),
  ])

  names.clues(tree, members[0], members).map(clue => "{clue.sign} {clue.packages.join(" ")}")
}

test "a name matches at its start, and up to the end of a word" {
  expect guesses([each("/a/foo", "/a/Foo.log.1", "/a/.foo_history", "/a/50-foo.conf")])
    == ["package_name foo"]
  expect guesses(["/a/foo-server.log"]) == ["package_name foo-server"]
  expect guesses([each("/a/football", "/a/a.foo", "/a/...", "/a/é")]).is_empty()
}

test "a branch can be named after a package's program, or a family of packages" {
  expect guesses(["/run/food.pid"]) == ["program_name foo-server"]
  expect guesses(["/var/lib/pg/"]) == ["family_name pg-common"]
}

test "names above and inside a branch are weaker clues" {
  expect guesses(["/var/lib/foo/a/b"]) == ["nearby_name foo"]
  expect guesses(["/root/.cache/", "/root/.cache/foo"]) == ["nearby_name foo"]
}

test "a common folder isn't named after anything" {
  expect guesses(["/usr/share/man/x"]).is_empty()
}

test "a name that fits a large family doesn't carry all of its packages" {
  names = Names.new(List.filled_by(2000, number => installed("go-{number}", [])))
  clue = names.clue_in(tree_of(["/go-x"]), 1) else panic("the name is the family's")
  expect clue.packages.size == clues.max_sharers + 1
  expect clues.rank([clue]).is_empty()
}
