import ./sketch { tree_of }
import ./tree { Shape }

fn match_of(path: Str, other: Tree) -> Text {
  tree = tree_of([path])
  match matches_in(other, tree)[tree.entries.size - 1] {
    :same(id) => other.path_of(id)
    :absent => "absent"
    :hidden => "hidden"
  }
}

test "entries are matched by their paths, whatever their order and their types" {
  other = tree_of(["/z", each("/a/b", "/a/b/", "/a/b -> c")])
  expect match_of("/a/b", other) == "/a/b"
  expect match_of(each("/b", "/a/z", "/c/a/b", "/z/a"), other) == "absent"
}

test "no link is followed to match an entry" {
  expect match_of("/bin/ls", tree_of(["/usr/bin/ls", "/bin -> usr/bin"])) == "absent"
}

test "a folder that wasn't fully read hides what it doesn't show" {
  other = tree_of(["/a/seen/", "/a/?"])
  expect match_of(each("/a/b", "/a/b/c"), other) == "hidden"
  expect match_of("/a/seen", other) == "/a/seen"
  expect match_of("/a/seen/b", other) == "absent"
}

test "an entry of unknown type may hide others, but a file can't" {
  (shape, expected) = each((Shape.unknown, "hidden"), (:file, "absent"))
  var other = Tree.new()
  _ = other.add(Entry { name: "a", parent: root, shape, gap: :failed(:denied) })
  expect match_of("/a/b", other) == expected
}
