fn entries(pairs: [(Str, Int)]) -> Entries {
  Map.of(pairs, ((name, number)) => (copy name.bytes, InodeNumber(number)))
}

test "the entry that gives way is marked with its volume" {
  first = entries([("loan.pdf", 11), ("shared", 12), ("a", 13)])
  second = entries([("loan.pdf", 21), ("shared", 12), ("b", 23)])
  expect combine(first, second, _ => :first).entries == entries([
    ("loan.pdf", 11),
    ("loan.from-second.pdf", 21),
    ("shared", 12),
    ("a", 13),
    ("b", 23),
  ])
  expect combine(first, second, _ => :second).entries == entries([
    ("loan.pdf", 21),
    ("loan.from-first.pdf", 11),
    ("shared", 12),
    ("a", 13),
    ("b", 23),
  ])
}

test "a new name is one that neither folder has" {
  first = entries([("a", 11), ("a.from-second", 12)])
  second = entries([("a", 21), ("a.from-second-2", 22)])
  expect combine(first, second, _ => :first).new_in_second.values() == ["a.from-second-3".bytes]
}

expect marked(".profile", ".x") == ".profile.x".bytes
expect marked("a.tar.gz", ".x") == "a.tar.x.gz".bytes

test "a long name is shortened between characters, and keeps its extension if it can" {
  expect marked("é".repeat(125) + ".pdf", ".x") == ("é".repeat(124) + ".x.pdf").bytes
  expect marked("a." + "b".repeat(253), ".x") == ("a." + "b".repeat(251) + ".x").bytes
}

test "long names that are cut to the same stem stay distinct" {
  names = List.filled_by(300, i => "{i}".pad_start(255, 'x'))
  first = entries(names.map(name => (name[..], 11)))
  second = entries(names.map(name => (name[..], 12)))
  combined = combine(first, second, _ => :second).entries
  expect combined.size == 600 and combined.all((name, _) => name.size <= 255)
}
