import ./sketch { former, installed, tree_of }

fn guesses(path: Str, lines: [Str], packages: [Package]) -> List<Text> {
  tree = tree_of(lines)
  :found(top) = tree.resolve(path).end else panic("the path is in the tree")
  standing = ownership.standings_of(tree, packages)[top]
  found = Neighbors.new(tree, packages).clues(tree, top, [top], standing is :leftover)
  found.flat_map(clue => clue.packages.map(package => "{clue.sign} {package}"))
}

test "a leftover points to the packages that listed it" {
  packages = [former("b", ["/opt/x/gone"]), former("a", ["/opt/x"]), former("b", ["/opt/x"])]
  expect guesses("/opt/x", ["/opt/x/"], packages) == ["listed a", "listed b"]
}

test "a link points to its target's package, even through others and after a removal" {
  lines = ["/bin -> usr/bin", "/usr/bin/editor -> /etc/editor", "/etc/editor -> /bin/nano"]
  expect guesses("/bin/editor", lines, [former("n", ["/usr/bin/nano"])]) == ["link n"]
  expect guesses("/bin/editor", lines + ["/usr/bin/nano"], [installed("n", ["/bin/nano"])])
    == ["link n"]
}

test "a link is followed to the first listed place, and not round a loop" {
  packages = [installed("gcc", ["/gcc"]), installed("gcc-12", ["/gcc-12"])]
  expect guesses("/cc", ["/cc -> gcc", "/gcc -> gcc-12", "/gcc-12"], packages) == ["link gcc"]
  expect guesses("/cc", ["/cc -> cc"], packages).is_empty()
}

test "a listed link points out its target" {
  expect guesses("/etc/made", ["/etc/made", "/l -> etc/made"], [installed("p", ["/l"])])
    == ["link p"]
}

test "a copy is matched with its original, even one that's gone" {
  expect guesses("/etc/x.conf.bak", ["/etc/x.conf.bak"], [former("p", ["/etc/x.conf"])])
    == ["sibling p"]
}

test "the nearest listed folder counts, unless all software shares it" {
  packages = [installed("base", ["/var/tmp", "/var/lib/a"]), installed("p", ["/var/lib/a/b"])]
  expect guesses("/var/lib/a/b/c/d", ["/var/lib/a/b/c/d"], packages) == ["folder p"]
  expect guesses("/var/tmp/x", ["/var/tmp/x"], packages).is_empty()
}

test "a link to a place that many packages list doesn't carry them all" {
  packages = List.filled_by(20, number => installed("p{number}", ["/go/src"]))
  expect guesses("/link", ["/link -> /go/src", each("/go/", "/go/src/")], packages).size
    == clues.max_sharers + 1
}
