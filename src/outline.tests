import ./samples { add, mirror }

test "a title is trimmed, and a control character becomes a space" {
  expect title_of("  buy\tmilk\x1b\n") == "buy milk"
  expect title_of("a\u{202e}b\u{2028}c\u{a0}") == "a b c"
  expect title_of(" \t") is none
}

test "any text makes a title or is blank" (typed: Text) { _ = title_of(typed) }

test "an item can't go inside itself, even through a mirror" {
  var outline = Outline.new()
  house = add(edit outline, root, "House")
  garden = add(edit outline, root, "Garden")
  shed = add(edit outline, garden, "Shed")
  mirror(edit outline, house, garden)
  expect mirror(edit outline, each(house, garden, shed), house) fails InsideItself {}
}

test "removing one appearance leaves the others" {
  var outline = Outline.new()
  house = add(edit outline, root, "House")
  sweep = add(edit outline, house, "Sweep")
  mirror(edit outline, root, sweep)
  expect outline.remove(Place { parent: house, index: 0 }) == Link { item: sweep }
  expect outline.branch(house) == Set.of([house])
  expect outline.branch(root) == Set.of([root, house, sweep])
}
