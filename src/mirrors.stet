// Finding the places where an item appears. Links from removed branches are still in the outline,
// but don't count.
import ./outline { Id, Outline, Place, root }

// Returns how many places each item has, by its Id.
pub fn place_counts(outline: Outline) -> List<Int> {
  var counts = List.filled(outline.items.size, 0)
  for parent in outline.branch(root) {
    for link in outline.items.at(parent).children { counts[link.item] += 1 }
  }

  counts
}

pub fn places_of(outline: Outline, item: Id) -> List<Place> {
  var places = List<Place>()
  for parent in outline.branch(root) {
    for index, link in outline.items.at(parent).children {
      if link.item == item { places.push(Place { parent, index }) }
    }
  }

  places
}
