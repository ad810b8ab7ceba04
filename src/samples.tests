// Outlines for the tests to share.
import ./outline { Id, Link, Outline, Place, Title, root }

// Puts a new item last under a parent.
pub fn add(edit outline: Outline, parent: Id, take title: Title) -> Id {
  id = outline.create(title)
  mirror(edit outline, parent, id)
  id
}

pub fn mirror(edit outline: Outline, parent: Id, item: Id) {
  outline.insert(Place { parent, index: outline.items.at(parent).children.size }, Link { item })
}

// Returns the id of the item with this title.
pub fn id_of(outline: Outline, title: Str) -> Id {
  outline.branch(root).keys().first_where(id => outline.items.at(id).title == title)
    else panic("there's no {title}")
}

// Each of these is a task at the top level.
pub fn side_by_side(titles: [Text]) -> Outline {
  var outline = Outline.new()
  for title in titles { _ = add(edit outline, root, Title(title)) }
  outline
}

// Each of these holds the next.
pub fn nested(titles: [Text]) -> Outline {
  var outline = Outline.new(), parent = root
  for title in titles { parent = add(edit outline, parent, Title(title)) }
  outline
}

// House
//   Paint
//   Errands
//     Brushes
//     Bags
// Garden
//   Errands, again
//   Bags, again
//   Mow
pub fn projects() -> Outline {
  var outline = Outline.new()
  house = add(edit outline, root, "House")
  _ = add(edit outline, house, "Paint")
  errands = add(edit outline, house, "Errands")
  _ = add(edit outline, errands, "Brushes")
  bags = add(edit outline, errands, "Bags")
  garden = add(edit outline, root, "Garden")
  mirror(edit outline, garden, errands)
  mirror(edit outline, garden, bags)
  _ = add(edit outline, garden, "Mow")
  outline
}

// House has Paint and Brushes, and Garden has Mow.
pub fn house_and_garden() -> Outline {
  var outline = Outline.new()
  house = add(edit outline, root, "House")
  _ = add(edit outline, house, "Paint")
  _ = add(edit outline, house, "Brushes")
  garden = add(edit outline, root, "Garden")
  _ = add(edit outline, garden, "Mow")
  outline
}

// Each level holds the next one twice, so the one task appears 2^levels times.
pub fn hall_of_mirrors(levels: Size) -> Outline {
  var outline = Outline.new(), parent = root
  for level in 1..=levels {
    child = add(edit outline, parent, "Level {level}")
    mirror(edit outline, parent, child)
    parent = child
  }

  outline
}

pub type Few = Int where 0 <= it <= 5

// Joins six items by those of these (parent, child, is folded) links that make no cycle.
pub fn tangle(links: [(Few, Few, Bool)]) -> Outline {
  var outline = Outline.new()
  for number in 1..=6 { _ = outline.create("Item {number}") }
  mirror(edit outline, root, 1)
  for (parent, child, is_folded) in links.first_items(14) {
    outline.insert(Place { parent, index: 0 }, Link { item: child + 1, is_folded }) catch _ {}
  }

  outline
}

// House (Paint the hall, Hardware store (Brushes, Bin bags))
// Garden (Mow the lawn, Hardware store, Buy paint)
// Car (Wash, Brushes)
//
// Every branch is folded, and only Bin bags is ticked.
pub fn three_projects() -> Outline {
  var outline = Outline.new()
  house = add(edit outline, root, "House")
  _ = add(edit outline, house, "Paint the hall")
  store = add(edit outline, house, "Hardware store")
  brushes = add(edit outline, store, "Brushes")
  bags = add(edit outline, store, "Bin bags")
  garden = add(edit outline, root, "Garden")
  _ = add(edit outline, garden, "Mow the lawn")
  mirror(edit outline, garden, store)
  _ = add(edit outline, garden, "Buy paint")
  car = add(edit outline, root, "Car")
  _ = add(edit outline, car, "Wash")
  mirror(edit outline, car, brushes)
  outline.set_done(bags, true)
  for (parent, index) in [(root, 0), (root, 1), (root, 2), (house, 1), (garden, 1)] {
    outline.set_folded(Place { parent, index }, true)
  }

  outline
}

// House (Paint the hall, Buy paint, Hardware store (Brushes, Bin bags))
// Garden (Mow the lawn, Get paint, DIY shop (Twine, Brushes))
// Car (Wash, Get paint)
//
// Only DIY shop is folded, and only Bin bags is ticked.
pub fn typed_twice() -> Outline {
  var outline = Outline.new()
  house = add(edit outline, root, "House")
  _ = add(edit outline, house, "Paint the hall")
  _ = add(edit outline, house, "Buy paint")
  store = add(edit outline, house, "Hardware store")
  brushes = add(edit outline, store, "Brushes")
  bags = add(edit outline, store, "Bin bags")
  garden = add(edit outline, root, "Garden")
  _ = add(edit outline, garden, "Mow the lawn")
  paint = add(edit outline, garden, "Get paint")
  shop = add(edit outline, garden, "DIY shop")
  _ = add(edit outline, shop, "Twine")
  mirror(edit outline, shop, brushes)
  car = add(edit outline, root, "Car")
  _ = add(edit outline, car, "Wash")
  mirror(edit outline, car, paint)
  outline.set_done(bags, true)
  outline.set_folded(Place { parent: garden, index: 2 }, true)
  outline
}
