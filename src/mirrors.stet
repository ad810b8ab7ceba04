// Finding the places where an item appears. Links from removed branches are still in the outline,
// but don't count.
import ./outline { Id, Outline, Place, closed_set_has_contents, contains_child, root }

// Returns each item's places, by its Id.
pub fn places_by_item(outline: Outline) -> List<List<Place>> {
  var places = List.filled(outline.items.size, List<Place>())
  for parent in outline.branch(root) {
    for index, link in outline.items.at(parent).children {
      places[link.item].push(Place { parent, index })
    }
  }

  places
}

pub spec fn has_other_place(outline: Outline, here: Place) -> Bool {
  outline.has_place(here) and any other: Place {
    other != here and outline.shows(other) and outline.item_in(other) == outline.item_in(here)
  }
}

// Returns an item's next place in the whole outline, and from the last goes round to the first.
pub fn next_place(outline: Outline, here: Place) -> Place? {
  proved require outline.shows(here)

  claim never panics
  claim (result is not none) == has_other_place(outline, here)
  claim if result is some(next) {
    next != here and outline.shows(next) and outline.item_in(next) == outline.item_in(here)
  }

  places = places_under(outline, root)
  at = places.find(here) else panic("every place that has a row is listed")
  from_here = places[at..] + places[..at]
  prove every place: Place {
    if outline.shows(place) { from_here.has(place) }
  } by {
    prove if outline.shows(place) {
      places.has(Place { parent: place.parent, index: place.index })
    }
  }

  from_here.first_where(place => place != here and outline.item_in(place) == outline.item_in(here))
}

// Returns each place in a branch once, in the order of their first rows, as if nothing were folded.
pub fn places_under(outline: Outline, top: Id) -> List<Place> {
  proved require top < outline.items.size

  claim never panics
  claim every place in result {
    outline.has_place(place) and outline.contains(top, place.parent)
  }

  claim every parent, item in outline.items.all() {
    every index in 0..item.children.size {
      if outline.contains(top, parent) { result.has(Place { parent, index }) }
    }
  }

  claim every id in 0..outline.items.size {
    if id != top and outline.contains(top, id) { is_in_one_of(outline, result, id) }
  }

  var places = List<Place>(), entered = Set<Id>()
  entered.add(top)

  // The next place to take in each branch that's been entered, with the innermost at the end.
  var waiting: List<Place> = [Place { parent: top, index: 0 }]
  while waiting.pop() is some(place) {
    invariant entered.has(top) and every next in waiting { entered.has(next.parent) }
    invariant every id in entered { id < outline.items.size and outline.contains(top, id) }
    invariant every id in entered { id == top or is_in_one_of(outline, places, id) }
    invariant every taken in places {
      outline.has_place(taken)
        and entered.has(taken.parent)
        and entered.has(outline.links()[taken.parent][taken.index].item)
    }

    invariant every parent in entered {
      every index in 0..outline.items.all()[parent].children.size {
        places.has(Place { parent, index })
          or any next in waiting { next.parent == parent and next.index <= index }
      }
    }

    link = outline.items.at(place.parent).children.get(place.index) else continue
    proof contains_child(outline, top, place.parent, place.index)
    places.push(place)
    waiting.push(Place { ..place, index: place.index + 1 })
    if entered.add(link.item) { waiting.push(Place { parent: link.item, index: 0 }) }
  }

  prove every id in 0..outline.items.size {
    if outline.contains(top, id) { entered.has(id) }
  } by {
    closed_set_has_contents(outline, entered, top, id)
  }

  places
}

pub spec fn is_in_one_of(outline: Outline, places: [Place], id: Int) -> Bool {
  any place in places {
    outline.has_place(place) and outline.links()[place.parent][place.index].item == id
  }
}
