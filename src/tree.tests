import ./sketch { tree_of }

fn Tree.describe(self, path: Str, follow: Bool = false) -> Text {
  match @resolve(path, follow).end {
    :found(id) => @path_of(id)
    :absent(folder, name) => "no {name} in {@path_of(folder)}"
    :not_folder(id) => "{@path_of(id)} isn't a folder"
    :too_many_links(id) => "loop at {@path_of(id)}"
    :unread(id) => "{@path_of(id)} is unread"
  }
}

test "different spellings of a place agree" {
  tree = tree_of(["/usr/bin/ls", "/bin -> usr/bin", "/sbin -> /bin/", "/usr/bin/X11 -> ."])
  path = each("/usr/bin/ls", "/bin/ls", "/sbin/ls", "./bin//X11/X11/ls", "usr/./bin/../bin/ls")
  expect tree.describe(path) == "/usr/bin/ls"
}

test "no link leads out of the tree" {
  tree = tree_of(["/etc/passwd", "/a/absolute -> /etc", "/a/up -> ../../../etc", "/a/out -> /proc"])
  expect tree.describe(each("/a/absolute/passwd", "/a/up/passwd", "/../etc/passwd"))
    == "/etc/passwd"
  expect tree.describe("/a/out/self") == "no proc in /"
}

test "two dots after a link go up from its target" {
  expect tree_of(["/usr/lib/", "/usr/x", "/x", "/lib -> usr/lib"]).describe("/lib/../x") == "/usr/x"
}

test "a link in the last name is only followed on request" {
  tree = tree_of(["/run/", "/var/run -> /run"])
  expect tree.describe("/var/run") == "/var/run"
  expect tree.describe("/var/run/") == "/run"
  expect tree.describe("/var/run", follow: true) == "/run"
}

test "a path that goes no further says why" {
  tree = tree_of(["/file", "/a -> b", "/b -> a", "/secret/?", "/secret/seen"])
  expect tree.describe(each("/file/x", "/file/", "/file/..")) == "/file isn't a folder"
  expect tree.describe("/a/x") == "loop at /a"
  expect tree.describe("/secret/x") == "/secret is unread"
  expect tree.describe("/secret/seen") == "/secret/seen"
}

test "40 links are followed, and 41 aren't" {
  tree = tree_of(["/file", "/here -> ."])
  expect tree.describe("{"/here".repeat(40)}/file") == "/file"
  expect tree.describe("{"/here".repeat(41)}/file") == "loop at /here"
}

test "what's below some folders is found once, and never through a link" {
  tree = tree_of(["/a/b/c", "/a/link -> /d", "/d/e", "/f/g"])
  folders = ["/f", "/a/b", "/a"].filter_map(path => if tree.resolve(path).end is :found(id) {
    id
  } else {
    none
  })

  expect tree.entries_below(folders).map(id => tree.path_of(id))
    == ["/a/b", "/a/b/c", "/a/link", "/f/g"]
}

test "a path's steps leave out empty names and single dots" {
  expect steps_of("/a//./../.b/") == ["a", "..", ".b"]
}
