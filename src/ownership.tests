import ./sketch { former, installed, tree_of }

// Lists the entries that no installed package owns.
fn not_owned(lines: [Str], packages: [Package]) -> List<Text> {
  tree = tree_of(lines)
  var found = List<Text>()
  for id, standing in standings_of(tree, packages) {
    if standing != :owned { found.push("{standing} {tree.path_of(id)}") }
  }

  found
}

test "a file is owned under either side of a merged folder" {
  lines = ["/usr/bin/ls", "/usr/bin/cp", "/usr/bin/x", each("/bin -> usr/bin", "/bin -> /usr/bin")]
  expect not_owned(lines, [installed("a", ["/bin/ls", "/usr/bin/cp"])]) == ["unowned /usr/bin/x"]
}

test "every link and folder on the way to a listed file is owned" {
  lines = ["/a -> /b", "/b -> c/../d", "/c/", "/d/file"]
  expect not_owned(lines, [installed("a", ["/a/file"])]).is_empty()
}

test "a listed link owns a folder that it leads to, but not its contents or a file" {
  lines = ["/var/run -> /run", "/run/pid", "/link -> file", "/file"]
  expect not_owned(lines, [installed("a", ["/var/run", "/link"])])
    == ["unowned /run/pid", "unowned /file"]
}

test "what only former packages list is leftover" {
  packages = [former("old", ["/etc", "/etc/old/conf", "/etc/both"]), installed("a", ["/etc/both"])]
  expect not_owned(["/etc/old/conf", "/etc/old/new", "/etc/both"], packages)
    == ["leftover /etc/old", "leftover /etc/old/conf", "unowned /etc/old/new"]
}

test "a file that a hidden link may lead to isn't called unowned" {
  expect not_owned(["/secret/?", "/data/db", "/data/log"], [installed("a", ["/secret/link/db"])])
    == ["uncertain /data", "uncertain /data/db", "unowned /data/log"]
}

test "a file that a hidden link may lead to isn't called leftover, as it may be owned" {
  packages = [installed("new", ["/secret/link/db"]), former("old", ["/db"])]
  expect not_owned(["/secret/?", "/db"], packages) == ["uncertain /db"]
}
