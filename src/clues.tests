fn clue(sign: Sign, packages: [Text]) -> Clue { Clue { sign, packages, reason: sign.name } }

fn ranked(clues: [Clue]) -> List<Text> {
  rank(clues).map(maker => "{maker.confidence} {maker.package}: {maker.reasons.join(" ")}")
}

test "weak clues add up, and the strongest reason comes first" {
  expect ranked([clue(:family_name, ["a"]), clue(:folder, ["a"]), clue(:sibling, ["b"])])
    == ["likely a: folder family_name", "possible b: sibling"]
}

test "a shared clue is weaker, and a tie goes by name" {
  expect ranked([clue(:link, ["b", "a"])]) == ["possible a: link", "possible b: link"]
}

test "a clue that fits many packages, or none, suggests nobody" {
  expect ranked([clue(:link, ["a", "b", "c", "d"]), clue(:folder, [])]).is_empty()
}

test "a listing outweighs the guesses" {
  expect ranked([clue(:package_name, ["a"]), clue(:link, ["a"]), clue(:listed, ["b"])])
    == ["listed b: listed"]
}
