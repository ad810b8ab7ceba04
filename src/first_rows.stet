// The row that stands for an item, or for one of its places: its first in the zoomed branch, as if
// nothing were folded, or else its first in the whole outline.
//
// Routes can be as long as the outline is large, so this keeps one place for each item, and works
// out a route when it's asked.
import ./mirrors
import ./outline { Id, Outline, Place, root }
import ./rows { Route, item_at, item_of }

pub type FirstRows {
  pub readonly outline: Outline,
  // The route to the zoomed branch.
  pub readonly zoomed: Route,
  // The place of each item's row. Those in the zoomed branch come first, and then the rest, each in
  // the order of their rows.
  pub readonly places: Map<Id, Place>,
}
  claim rows.is_route(@outline, @zoomed)
  claim every id, place in @places { @outline.shows(place) and @outline.item_in(place) == id }
  claim every id: Id {
    @places.has(id) == (id != root and @outline.contains(root, id))
  }

pub fn FirstRows.new(outline: Outline, zoomed: [Size]) -> FirstRows {
  proved require rows.is_route(outline, zoomed)

  claim never panics
  claim identical(result.outline, outline) and result.zoomed == zoomed

  var in_order = mirrors.places_under(outline, item_at(outline, zoomed))
  if not zoomed.is_empty() { in_order.append(mirrors.places_under(outline, root)) }
  var places = Map<Id, Place>()
  for place in in_order { _ = places.get_or_insert(outline.item_in(place), place) }
  FirstRows { outline, zoomed: copy zoomed, places }
}

// Returns the route to a place's row.
pub fn FirstRows.route_to(self, place: Place) -> Route {
  proved require @outline.shows(place)

  claim never panics
  claim rows.is_route(@outline, result) and result.last() == place.index
  claim item_of(@outline, result[..result.size - 1]) == place.parent

  // Everything in the zoomed branch has its row there, so the climb from one of those ends at the
  // zoomed item, and any other ends at the root.
  zoomed_item = item_at(@outline, @zoomed)
  var climbed: List<Place> = [place], top = place.parent
  while top != zoomed_item and top != root {
    climbed.push(@places[top])
    top = @places[top].parent
  }

  var route = if top == zoomed_item { copy @zoomed } else { Route() }
  for _, step in reverse climbed { route.push(step.index) }
  route
}
