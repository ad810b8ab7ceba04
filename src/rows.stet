// The order of the rows on the screen. Mirrors of mirrors can make far more rows than there are
// items, so nothing here lists them all. It steps from one row to its neighbor.
//
// `zoom` is the length of the route to the branch that fills the screen, and is 0 for the whole
// outline.
import ./outline { Id, Link, Outline, Place, root }

// Names a row by the child to take at each level, from the root down. Of two rows, the one that's
// higher on the screen has the lesser route.
pub type Route = List<Size>

pub fn item_at(outline: Outline, route: [Size]) -> Id {
  var id = root
  for index in route { id = outline.items.at(id).children[index].item }
  id
}

pub fn parent_of(route: [Size]) -> [Size] { route[..route.size - 1] }

// Which of its parent's children a row is.
pub fn index_of(route: [Size]) -> Size { route[route.size - 1] }

pub fn place_at(outline: Outline, route: [Size]) -> Place {
  Place { parent: item_at(outline, parent_of(route)), index: index_of(route) }
}

pub fn link_at(outline: Outline, route: [Size]) -> Link {
  place = place_at(outline, route)
  outline.items.at(place.parent).children[place.index]
}

pub fn child_count(outline: Outline, route: [Size]) -> Size {
  outline.items.at(item_at(outline, route)).children.size
}

fn shown_child_count(outline: Outline, zoom: Size, route: [Size]) -> Size {
  if route.size > zoom and link_at(outline, route).is_folded { return 0 }
  child_count(outline, route)
}

pub fn next(outline: Outline, zoom: Size, route: [Size]) -> Route? {
  if shown_child_count(outline, zoom, route) > 0 { return route + [0] }

  // The next row is the next sibling at the deepest level that has one.
  var id = root, level: Size? = none
  for depth, index in route {
    siblings = outline.items.at(id).children
    if depth >= zoom and index + 1 < siblings.size { level = depth }
    id = siblings[index].item
  }

  depth = try level
  route[..depth] + [route[depth] + 1]
}

pub fn previous(outline: Outline, zoom: Size, route: [Size]) -> Route? {
  if route.size == zoom { return none }
  index = index_of(route)
  if index > 0 {
    return last_within(outline, zoom, parent_of(route) + [index - 1])
  }

  if route.size == zoom + 1 { none } else { copy parent_of(route) }
}

// Returns the lowest row that's shown of this one and what's under it.
pub fn last_within(outline: Outline, zoom: Size, take route: Route) -> Route {
  if shown_child_count(outline, zoom, route) == 0 { return route }
  var id = item_at(outline, route)
  while outline.items.at(id).children.last() is some(link) {
    route.push(outline.items.at(id).children.size - 1)
    if link.is_folded { break }
    id = link.item
  }

  route
}

// Returns the rows that fill a screen and include the cursor's. They start at `top` if they can,
// which needn't be a row any longer.
pub fn window(
  outline: Outline,
  zoom: Size,
  cursor: [Size],
  top: [Size],
  height: Size,
) -> List<Route> {
  if cursor.size == zoom or height == 0 { return [] }
  var shown = Deque<Route>()
  shown.push_back(copy cursor)
  while shown.size < height and previous(outline, zoom, shown[0]) is some(row) and row[..] >= top {
    shown.push_front(row)
  }

  while shown.size < height and next(outline, zoom, shown[shown.size - 1]) is some(row) {
    shown.push_back(row)
  }

  // The outline ended before the screen did.
  while shown.size < height and previous(outline, zoom, shown[0]) is some(row) {
    shown.push_front(row)
  }

  shown.map(row => copy row)
}
