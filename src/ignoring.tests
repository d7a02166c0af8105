import ./sketch { tree_of }

fn ignores(pattern: Str, path: Str) -> Bool {
  tree = tree_of(["/run/", "/var/run -> /run", "/a[1]/", "/odd -> a[1]", "/var/top -> .."])
  Ignored.new(tree, [pattern]).has(path)
}

test "a pattern covers what it names, and everything below that" {
  expect ignores(each("/var/log", "/var/log/", "/var/l*"), each("/var/log", "/var/log/.a/b"))
  expect not ignores("/var/log", each("/var", "/var/logs", "/x/var/log"))
}

test "a single name after a slash only matches at the top" {
  pattern = each("/run", "//run", "./run", ".//run", "././run/", "/r*", `/{run,tmp}`, "/var/run")
  expect ignores(pattern, each("/run", "/run/a"))
  expect not ignores(pattern, each("/opt/run", "/opt/run/a"))
}

test "a relative pattern matches at any depth" {
  expect ignores("*.pyc", each("/a.pyc", "/usr/.lib/a.pyc"))
  expect not ignores("*.pyc", "/a.py")
}

test "a pattern can be spelled through a link" {
  expect ignores(each("/var/run", "/var/run/*.pid", "/var/run/a.pid"), "/run/a.pid")
  expect ignores("/odd/x", "/a[1]/x")
  expect ignores("/a[", "/a[")  // As in a shell, an unclosed bracket is an ordinary character.
}

test "a pattern doesn't go through a link that it names with braces or a wildcard, or after one" {
  expect not ignores(each(`/var/{run,tmp}/a.pid`, "/var/r*/a.pid", "/v*/run/a.pid"), "/run/a.pid")
}

test "a link to the root is ignored by itself, and can be gone through" {
  expect ignores("/var/top", "/var/top") and not ignores("/var/top", "/a")
  expect ignores("/var/top/a", "/a")
}

test "a bad pattern is refused" {
  expect ignores(each("", "/", ".", "./", ".//", `/a{1..3}`), "/a") fails BadPattern { .. }
}
