// The lemmas behind the claims about routes.
part of rows

// The branch at the start of a route contains the item at its end.
pub proof fn route_stays_inside(outline: Outline, route: [Size], depth: Int) {
  require is_route(outline, route) and 0 <= depth <= route.size
  decreases route.size

  claim outline.contains(item_of(outline, route[..depth]), item_of(outline, route))

  if depth < route.size {
    parent = route[..route.size - 1]
    route_stays_inside(outline, parent, depth)
    contains_child(
      outline,
      item_of(outline, route[..depth]),
      item_of(outline, parent),
      route[route.size - 1],
    )
  }
}

// No item is twice on one route, so changing the children of items in a row's branch leaves the way
// to that row as it was, whatever mirrors they have.
pub proof fn route_survives(before: Outline, after: Outline, route: [Size]) {
  require is_route(before, route) and before.items.size <= after.items.size
  require every id in 0..before.items.size {
    before.contains(item_of(before, route), id)
      or after.items.all()[id].children == before.items.all()[id].children
  }

  decreases route.size

  claim is_route(after, route) and item_of(after, route) == item_of(before, route)
  claim every depth in 0..route.size {
    item_of(after, route[..depth]) == item_of(before, route[..depth])
      and children_of(after, route[..depth]) == children_of(before, route[..depth])
  }

  if route.size > 0 {
    parent = route[..route.size - 1]
    no_item_is_inside_itself(before, item_of(before, parent))
    route_survives(before, after, parent)
  }
}

pub proof fn route_has_no_repeats(outline: Outline, route: [Size]) {
  require is_route(outline, route)

  claim every depth in 0..route.size {
    item_of(outline, route[..depth]) != item_of(outline, route)
      and item_of(outline, route[..depth + 1])
        == children_of(outline, route[..depth])[route[depth]].item
  } by {
    route_stays_inside(outline, route, depth + 1)
    no_item_is_inside_itself(outline, item_of(outline, route[..depth]))
  }
}

// Taking out a link that a route doesn't use leaves a route through the same links.
pub proof fn route_survives_removal(before: Outline, after: Outline, route: [Size], gone: Place) {
  require is_route(before, route) and before.has_place(gone)
  require after.items.size == before.items.size and every id, item in before.items.all() {
    after.items.all()[id].children
      == if id == gone.parent { item.children.without(gone.index) } else { item.children[..] }
  }

  require every depth, index in route {
    item_of(before, route[..depth]) != gone.parent or index != gone.index
  }

  decreases route.size

  spec shifted = route_without(before, route, gone)
  claim is_route(after, shifted) and item_of(after, shifted) == item_of(before, route)
  claim every depth in 0..route.size {
    item_of(after, shifted[..depth]) == item_of(before, route[..depth])
      and children_of(after, shifted[..depth])[shifted[depth]]
        == children_of(before, route[..depth])[route[depth]]
  }

  if route.size > 0 {
    parent = route[..route.size - 1]
    route_survives_removal(before, after, parent, gone)
    prove route_without(before, parent, gone) == shifted[..route.size - 1]
  }
}

// A merge leaves the way to any row that isn't under one of the two items.
pub proof fn route_survives_merge(
  before: Outline,
  after: Outline,
  kept: Id,
  duplicate: Id,
  route: [Size],
) {
  require is_route(before, route) and after.is_merge_of(before, kept, duplicate)
  require every depth in 0..route.size {
    item_of(before, route[..depth]) != kept and item_of(before, route[..depth]) != duplicate
  }

  require duplicate != root

  decreases route.size

  claim is_route(after, route)
    and item_of(after, route) == merged_id(item_of(before, route), kept, duplicate)
  claim every depth in 0..route.size {
    item_of(after, route[..depth]) == item_of(before, route[..depth])
      and children_of(after, route[..depth])[route[depth]].is_folded
        == children_of(before, route[..depth])[route[depth]].is_folded
  }

  if route.size > 0 {
    route_survives_merge(before, after, kept, duplicate, route[..route.size - 1])
  }
}

// Folds don't change where a route leads.
pub proof fn route_ignores_folds(before: Outline, after: Outline, route: [Size]) {
  require is_route(before, route) and after.has_contents_of(before)
  decreases route.size

  claim is_route(after, route) and item_of(after, route) == item_of(before, route)
  claim every depth in 0..route.size {
    item_of(after, route[..depth]) == item_of(before, route[..depth])
  }

  if route.size > 0 { route_ignores_folds(before, after, route[..route.size - 1]) }
}
