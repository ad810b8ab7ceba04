test "a title is trimmed, and a control character becomes a space" {
  expect title_of("  buy\tmilk\x1b\n") == "buy milk"
  expect title_of(" \t") is none
}

test "any text makes a title or is blank" (typed: Text) { _ = title_of(typed) }

// Puts a new item last under a parent.
fn Outline.add(edit self, parent: Id, take title: Title) -> Id {
  id = @create(title)
  @mirror(parent, id)
  id
}

fn Outline.mirror(edit self, parent: Id, item: Id) {
  @insert(Place { parent, index: @items[parent].children.size }, Link { item })
}

test "an item can't go inside itself, even through a mirror" {
  var outline = Outline.new()
  house = outline.add(root, "House")
  garden = outline.add(root, "Garden")
  shed = outline.add(garden, "Shed")
  outline.mirror(house, garden)
  expect outline.mirror(each(house, garden, shed), house) fails InsideItself {}
}

test "removing one appearance leaves the others" {
  var outline = Outline.new()
  house = outline.add(root, "House")
  sweep = outline.add(house, "Sweep")
  outline.mirror(root, sweep)
  expect outline.remove(Place { parent: house, index: 0 }) == Link { item: sweep }
  expect outline.branch(house) == Set.of([house])
  expect outline.branch(root) == Set.of([root, house, sweep])
}
