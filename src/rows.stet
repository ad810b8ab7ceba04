// The order of the rows on the screen. Mirrors of mirrors can make far more rows than there are
// items, so nothing here lists them all. It steps from one row to its neighbor.
//
// `zoom` is the length of the route to the branch that fills the screen, and is 0 for the whole
// outline.
part proofs/rows

import ./outline {
  Id, Link, Outline, Place, contains_child, merged_id, no_item_is_inside_itself, root,
}

// Names a row by the child to take at each level, from the root down. Of two rows, the one that's
// higher on the screen has the lesser route.
pub type Route = List<Size>

// The item that a route leads to. It means nothing unless `is_route` holds.
pub spec fn item_of(outline: Outline, route: [Size]) -> Id {
  claim result < outline.items.size

  index = route.last() else return root
  siblings = outline.items.all()[item_of(outline, route[..route.size - 1])].children
  if index < siblings.size { siblings[index].item } else { root }
}

pub spec fn children_of(outline: Outline, route: [Size]) -> [Link] {
  outline.items.all()[item_of(outline, route)].children
}

// Whether each step takes a child that's there.
pub spec fn is_route(outline: Outline, route: [Size]) -> Bool {
  every depth, index in route { index < children_of(outline, route[..depth]).size }
}

// Whether a route names the zoomed branch, or a row in it that no fold hides.
pub spec fn is_shown(outline: Outline, zoom: Int, route: [Size]) -> Bool {
  0 <= zoom <= route.size and is_route(outline, route) and every depth in zoom..route.size - 1 {
    not children_of(outline, route[..depth])[route[depth]].is_folded
  }
}

// Whether the cursor may rest here. It's on a row that's shown, unless the zoomed branch has none.
pub spec fn is_cursor(outline: Outline, zoom: Int, route: [Size]) -> Bool {
  is_shown(outline, zoom, route) and (route.size > zoom or children_of(outline, route).size == 0)
}

pub fn item_at(outline: Outline, route: [Size]) -> Id {
  proved require is_route(outline, route)

  claim never panics
  claim result == item_of(outline, route)

  var id = root
  for depth, index in route {
    invariant id == item_of(outline, route[..depth])

    id = outline.items.at(id).children[index].item
  }

  id
}

// Returns the item at each step of a route.
pub fn items_along(outline: Outline, route: [Size]) -> List<Id> {
  var id = root, ids = List<Id>()
  for index in route {
    id = outline.items.at(id).children[index].item
    ids.push(id)
  }

  ids
}

pub fn parent_of(route: [Size]) -> [Size] { route[..route.size - 1] }

// Which of its parent's children a row is.
pub fn index_of(route: [Size]) -> Size { route[route.size - 1] }

pub fn place_at(outline: Outline, route: [Size]) -> Place {
  proved require is_route(outline, route)

  Place { parent: item_at(outline, parent_of(route)), index: index_of(route) }
}

pub fn link_at(outline: Outline, route: [Size]) -> Link {
  proved require is_route(outline, route)

  place = place_at(outline, route)
  outline.items.at(place.parent).children[place.index]
}

pub fn child_count(outline: Outline, route: [Size]) -> Size {
  proved require is_route(outline, route)

  outline.items.at(item_at(outline, route)).children.size
}

// The route to the same row once the link at `gone` has been taken out. Only a step to one of that
// link's later siblings changes.
pub spec fn route_without(outline: Outline, route: [Size], gone: Place) -> [Size] {
  range_list(0, route.size).map(depth => {
    is_later = item_of(outline, route[..depth]) == gone.parent and route[depth] > gone.index
    if is_later { Size(route[depth] - 1) } else { route[depth] }
  })
}

pub fn close_gap(outline: Outline, route: [Size], gone: Place) -> Route {
  proved require is_route(outline, route)

  claim never panics
  claim result == route_without(outline, route, gone)

  var id = root, shifted = Route()
  for depth, index in route {
    invariant id == item_of(outline, route[..depth])

    shifted.push(if id == gone.parent and index > gone.index { index - 1 } else { index })
    id = outline.items.at(id).children[index].item
  }

  shifted
}

fn shown_child_count(outline: Outline, zoom: Size, route: [Size]) -> Size {
  proved require is_route(outline, route)

  if route.size > zoom and link_at(outline, route).is_folded { return 0 }
  child_count(outline, route)
}

pub fn next(outline: Outline, zoom: Size, route: [Size]) -> Route? {
  proved require is_shown(outline, zoom, route)

  claim if result is some(row) {
    is_shown(outline, zoom, row) and row.size > zoom and row[..zoom] == route[..zoom]
  }

  if shown_child_count(outline, zoom, route) > 0 { return route + [0] }

  // The next row is the next sibling at the deepest level that has one.
  var id = root, level: Size? = none
  for depth, index in route {
    invariant id == item_of(outline, route[..depth])
    invariant if level is some(at) {
      zoom <= at < depth and route[at] + 1 < children_of(outline, route[..at]).size
    }

    siblings = outline.items.at(id).children
    if depth >= zoom and index + 1 < siblings.size { level = depth }
    id = siblings[index].item
  }

  depth = try level
  route[..depth] + [route[depth] + 1]
}

pub fn previous(outline: Outline, zoom: Size, route: [Size]) -> Route? {
  proved require is_shown(outline, zoom, route)

  claim if result is some(row) {
    is_shown(outline, zoom, row) and row.size > zoom and row[..zoom] == route[..zoom]
  }

  if route.size == zoom { return none }
  index = index_of(route)
  if index > 0 {
    return last_within(outline, zoom, parent_of(route) + [index - 1])
  }

  if route.size == zoom + 1 { none } else { copy parent_of(route) }
}

// Returns the lowest row that's shown of this one and what's under it.
pub fn last_within(outline: Outline, zoom: Size, take route: Route) -> Route {
  proved require is_shown(outline, zoom, route)

  claim is_cursor(outline, zoom, result) and (old route).is_prefix_of(result)

  if shown_child_count(outline, zoom, route) == 0 { return route }
  var id = item_at(outline, route)
  while outline.items.at(id).children.last() is some(link) {
    invariant (old route).is_prefix_of(route) and id == item_of(outline, route)
    invariant is_shown(outline, zoom, route)
    invariant route.size == zoom
      or not children_of(outline, route[..route.size - 1])[route[route.size - 1]].is_folded

    route.push(outline.items.at(id).children.size - 1)
    if link.is_folded { break }
    id = link.item
  }

  route
}

// Returns the rows that fill a screen and include the cursor's. They start at `top` if they can,
// which needn't be a row any longer.
pub fn window(
  outline: Outline,
  zoom: Size,
  cursor: [Size],
  top: [Size],
  height: Size,
) -> List<Route> {
  proved require is_shown(outline, zoom, cursor)

  claim every row in result { is_shown(outline, zoom, row) and row.size > zoom }
  claim cursor.size == zoom or height == 0 or result.any(row => row == cursor)
  claim result.size <= height

  if cursor.size == zoom or height == 0 { return [] }
  var shown = Deque<Route>()
  shown.push_back(copy cursor)
  while shown.size < height and previous(outline, zoom, shown[0]) is some(row) and row[..] >= top {
    shown.push_front(row)
  }

  while shown.size < height and next(outline, zoom, shown[shown.size - 1]) is some(row) {
    shown.push_back(row)
  }

  // The outline ended before the screen did.
  while shown.size < height and previous(outline, zoom, shown[0]) is some(row) {
    shown.push_front(row)
  }

  shown.map(row => copy row)
}
