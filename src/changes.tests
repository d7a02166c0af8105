import ./tree { root }

fn entry(shape: Shape, mode: u16 = 0o755, group: u32 = 0, md5: Md5? = none) -> Entry {
  Entry { name: "a", parent: root, shape, access: Access { mode, group }, md5 }
}

fn detail(then: Entry, now: Entry, is_upgraded: Bool = false) -> Text {
  differences(then, now, is_upgraded).map(difference => describe(difference)).join("; ")
}

test "each difference is given, in order" {
  expect detail(entry(:file, md5: [1]), entry(:file, 0o4755, 50, [2]))
    == "contents; mode 0755 -> 4755; owner 0:0 -> 0:50"
  expect detail(entry(:link("dash")), entry(:link("bash"), group: 1))
    == "target dash -> bash; owner 0:0 -> 0:1"
  expect detail(entry(:special), entry(:special, 0o7)) == "mode 0755 -> 0007"
}

test "a change of type is given alone" {
  expect detail(entry(:file), entry(:folder, 0o700, 50)) == "file -> folder"
  expect detail(entry(:link("a")), entry(:special, 0o700)) == "link -> special"
}

test "an upgrade excuses only the contents" {
  expect detail(entry(:file, md5: [1]), entry(:file, 0o4755, md5: [2]), is_upgraded: true)
    == "mode 0755 -> 4755"
}

test "times and sizes never count as a change" {
  later = Moment.from_seconds(1)
  expect detail(entry(:folder), Entry {
    ..entry(:folder),
    size: 1,
    modified: later,
    status_changed: later,
  }) == ""
}

test "what wasn't read, then or now, is no evidence of a change" {
  (seen, unseen) = each(
    (entry(:file, md5: [1]), Entry { ..entry(:file), gap: :failed(:denied) }),
    (entry(:file, md5: [1]), Entry { ..entry(:unknown, 0), gap: :failed(:denied) }),
    (entry(:folder), Entry { ..entry(:folder, 0o555, 50), gap: :mount_point }),
  )

  expect detail(seen, unseen) == "" and detail(unseen, seen) == ""
}
