// The row that stands for an item, or for one of its places: its first in the zoomed branch, as if
// nothing were folded, or else its first in the whole outline.
//
// Routes can be as long as the outline is large, so this keeps one place for each item, and works
// out a route when it's asked.
import ./mirrors
import ./outline {
  Id, Outline, Place, contains_chain, contains_child, no_item_is_inside_itself, root,
}
import ./rows { Route, item_at, item_of }

pub type FirstRows {
  pub readonly outline: Outline,
  // The route to the zoomed branch.
  pub readonly zoomed: Route,
  // The place of each item's row. Those in the zoomed branch come first, and then the rest, each in
  // the order of their rows.
  pub readonly places: Map<Id, Place>,
}
  claim rows.is_route(@outline, @zoomed)
  claim every id, place in @places { @outline.shows(place) and @outline.item_in(place) == id }
  claim every id, _ in @places { id != root and @outline.contains(root, id) }
  claim every id in 1..@outline.items.size {
    if @outline.contains(root, id) { @places.has(id) }
  }

pub fn FirstRows.new(outline: Outline, zoomed: [Size]) -> FirstRows {
  proved require rows.is_route(outline, zoomed)

  claim never panics
  claim identical(result.outline, outline) and result.zoomed == zoomed

  var in_order = mirrors.places_under(outline, item_at(outline, zoomed))
  if not zoomed.is_empty() { in_order.append(mirrors.places_under(outline, root)) }
  prove every place in in_order { outline.shows(place) } by {
    rows.route_stays_inside(outline, zoomed, 0)
    contains_chain(outline, root, item_of(outline, zoomed), place.parent)
  }

  var places = Map<Id, Place>()
  for at, place in in_order {
    invariant every id in 0..outline.items.size {
      if mirrors.is_in_one_of(outline, in_order[..at], id) { places.has(id) }
    }

    proof contains_child(outline, root, place.parent, place.index)
    proof no_item_is_inside_itself(outline, place.parent)
    _ = places.get_or_insert(outline.item_in(place), place)
  }

  FirstRows { outline, zoomed: copy zoomed, places }
}

// Returns the route to a place's row.
pub fn FirstRows.route_to(self, place: Place) -> Route {
  proved require @outline.shows(place)

  claim never panics
  claim rows.is_route(@outline, result) and result.last() == place.index
  claim item_of(@outline, result[..result.size - 1]) == place.parent

  // Everything in the zoomed branch has its row there, so the climb from one of those ends at the
  // zoomed item, and any other ends at the root.
  zoomed_item = item_at(@outline, @zoomed)
  var climbed: List<Place> = [place], top = place.parent
  while top != zoomed_item and top != root {
    invariant climbed.first() == place and climbed[climbed.size - 1].parent == top
    invariant every step in climbed { @outline.shows(step) }
    invariant every at in 1..climbed.size {
      @outline.item_in(climbed[at]) == climbed[at - 1].parent
    }

    climbed.push(@places[top])
    top = @places[top].parent
  }

  var route = if top == zoomed_item { copy @zoomed } else { Route() }
  for at, step in reverse climbed {
    invariant if at > 0 {
      item_of(@outline, route) == climbed[at - 1].parent
    } else {
      route.last() == place.index and item_of(@outline, route[..route.size - 1]) == place.parent
    }

    route.push(step.index)
  }

  route
}
