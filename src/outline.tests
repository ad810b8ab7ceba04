test "a title is trimmed, and a control character becomes a space" {
  expect title_of("  buy\tmilk\x1b\n") == "buy milk"
  expect title_of(" \t") is none
}

test "any text makes a title or is blank" (typed: Text) { _ = title_of(typed) }
