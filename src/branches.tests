import ./ownership
import ./packages { Package }
import ./sketch { former, installed, tree_of }

// Gives each branch as its members, with a star if it's whole.
fn grouped(lines: [Str], packages: [Package], expands: Bool = false) -> List<Text> {
  tree = tree_of(lines)
  judged = ownership.standings_of(tree, packages).map(standing => verdicts.verdict_for(standing))
  group(tree, judged, expands).map((_, branch) => {
    paths = branch.members.map(id => tree.path_of(id)).join(" ")
    if branch.is_whole { "*{paths}" } else { paths }
  })
}

test "a branch starts just below the last owned folder" {
  expect grouped(["/var/a/b/c", "/var/a/d", "/var/e"], [installed("base", ["/var"])])
    == ["*/var/a /var/a/b /var/a/b/c /var/a/d", "*/var/e"]
}

test "a file that's owned through a link keeps its folder from collapsing" {
  expect grouped(
    ["/link -> /opt/a", "/opt/a/owned", "/opt/a/b/c"],
    [installed("a", ["/link/owned"])],
  ) == ["*/opt/a/b /opt/a/b/c"]
}

test "a former package's files don't keep their folder from collapsing" {
  expect grouped(["/a/listed", "/a/made"], [former("a", ["/a/listed"])])
    == ["*/a /a/listed /a/made"]
}

test "an unread folder splits the branches above it, and not those beside it" {
  expect grouped(["/a/b/?", "/a/c/d"], []) == ["/a", "/a/b", "*/a/c /a/c/d"]
}

test "expanding gives each entry a branch of its own" {
  expect grouped(["/a/b"], [], expands: true) == ["/a", "/a/b"]
}
