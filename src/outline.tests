import ./samples { add, id_of, mirror, projects }

test "a title is trimmed, and a control character becomes a space" {
  expect title_of("  buy\tmilk\x1b\n") == "buy milk"
  expect title_of("a\u{202e}b\u{2028}c\u{a0}") == "a b c"
  expect title_of(" \t") is none
}

test "any text makes a title or is blank" (typed: Text) { _ = title_of(typed) }

test "an item can't go inside itself, even through a mirror" {
  var outline = Outline.new()
  house = add(edit outline, root, "House")
  garden = add(edit outline, root, "Garden")
  shed = add(edit outline, garden, "Shed")
  mirror(edit outline, house, garden)
  expect mirror(edit outline, each(house, garden, shed), house) fails InsideItself {}
}

test "removing one appearance leaves the others" {
  var outline = Outline.new()
  house = add(edit outline, root, "House")
  sweep = add(edit outline, house, "Sweep")
  mirror(edit outline, root, sweep)
  expect outline.remove(Place { parent: house, index: 0 }) == Link { item: sweep }
  expect outline.branch(house) == Set.of([house])
  expect outline.branch(root) == Set.of([root, house, sweep])
}

test "a merge gives the kept item the duplicate's places and children, with their folds" {
  var outline = projects()
  (house, garden) = (id_of(outline, "House"), id_of(outline, "Garden"))
  (errands, mow) = (id_of(outline, "Errands"), id_of(outline, "Mow"))
  (brushes, bags) = (id_of(outline, "Brushes"), id_of(outline, "Bags"))
  fuel = add(edit outline, mow, "Fuel")
  outline.set_folded(Place { parent: garden, index: 0 }, true)
  outline.set_folded(Place { parent: errands, index: 1 }, true)
  outline.set_done(errands, true)

  outline.merge(mow, errands)
  expect outline.items.at(house).children[1] == Link { item: mow }
  expect outline.items.at(garden).children
    == [Link { item: mow, is_folded: true }, Link { item: bags }, Link { item: mow }]
  expect outline.items.at(mow) == Item {
    title: "Mow",
    children: [Link { item: fuel }, Link { item: brushes }, Link { item: bags, is_folded: true }],
  }

  expect not outline.branch(root).has(errands)
}

test "an item can't be merged with itself, or with one that's inside or around it" {
  var outline = projects()
  (outer, inner) = (id_of(outline, "Garden"), id_of(outline, each("Garden", "Errands", "Brushes")))
  (kept, duplicate) = each((outer, inner), (inner, outer))
  expect outline.merge(kept, duplicate) fails InsideItself {}
  expect outline.items == projects().items
}
