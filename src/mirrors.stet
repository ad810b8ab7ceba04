// Finding the places where an item appears. Links from removed branches are still in the outline,
// but don't count.
import ./outline { Id, Outline, Place, root }

// Returns how many places each item has, by its Id.
pub fn place_counts(outline: Outline) -> List<Int> {
  var counts = List.filled(outline.items.size, 0)
  for parent in outline.branch(root) {
    for link in outline.items.at(parent).children { counts[link.item] += 1 }
  }

  counts
}

pub fn places_of(outline: Outline, item: Id) -> List<Place> {
  var places = List<Place>()
  for parent in outline.branch(root) {
    for index, link in outline.items.at(parent).children {
      if link.item == item { places.push(Place { parent, index }) }
    }
  }

  places
}

// Returns each place in a branch once, in the order of their first rows, as if nothing were folded.
pub fn places_under(outline: Outline, top: Id) -> List<Place> {
  proved require top < outline.items.size

  claim never panics
  claim every place: Place {
    result.has(place) == (outline.has_place(place) and outline.contains(top, place.parent))
  }

  var places = List<Place>(), is_entered = List.filled(outline.items.size, false)
  is_entered[top] = true

  // The next place to take in each branch that's been entered, with the innermost at the end.
  var waiting: List<Place> = [Place { parent: top, index: 0 }]
  while waiting.pop() is some(place) {
    link = outline.items.at(place.parent).children.get(place.index) else continue
    places.push(place)
    waiting.push(Place { ..place, index: place.index + 1 })
    if not is_entered[link.item] {
      is_entered[link.item] = true
      waiting.push(Place { parent: link.item, index: 0 })
    }
  }

  places
}
