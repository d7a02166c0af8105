import ./sketch { former, installed, tree_of }

fn report(tree: Tree, packages: [Package]) -> List<Text> {
  findings.as_text(find(tree, packages)).lines().map(line => "{line}")
}

test "a missing file is named by its real place" {
  tree = tree_of(["/usr/bin/ls", "/bin -> usr/bin"])
  expect report(tree, [installed("a", ["/bin/ls", "/bin/cp", "/usr/bin/mv"])])
    == ["missing   /usr/bin/cp  (a lists /bin/cp)", "missing   /usr/bin/mv  (listed by a)"]
}

test "a missing folder is one finding" {
  packages = ["e", "d", "c", "b", "a"].map(name => installed(name, ["/doc", "/doc/{name}"]))
  expect report(tree_of([]), packages) == ["missing   /doc  (6 paths listed by a, b, c and 2 more)"]
}

test "a dangling link is there, but what's listed through it isn't" {
  tree = tree_of(["/lib -> gone"])
  expect report(tree, [installed("a", ["/lib"])]).is_empty()
  expect report(tree, [installed("a", ["/lib/x"])]) == ["missing   /gone  (a lists /lib/x)"]
}

test "a file or a loop in place of a folder is altered" {
  expect report(tree_of(["/a", "/b -> b"]), [installed("p", ["/a/x", "/a/y", "/b/x"])]) == [
    "altered   /a  (it should be a folder; 2 paths listed by p)",
    "altered   /b  (its links loop; p lists /b/x)",
  ]
}

test "a file in an unread folder isn't called missing" {
  expect report(tree_of(["/a/?"]), [installed("p", ["/a/x"])]) == ["unchecked /a/  (p lists /a/x)"]
}

test "a former package's files are meant to be gone" {
  expect report(tree_of([]), [former("p", ["/a"])]).is_empty()
}
