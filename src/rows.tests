import ./samples { Few, hall_of_mirrors, projects, tangle }

// The slow, plain way to list the rows under a route.
fn all_rows(outline: Outline, id: Id, route: [Size]) -> List<Route> {
  var found = List<Route>()
  for index, link in outline.items.at(id).children {
    found.push(route + [index])
    if not link.is_folded { found.append(all_rows(outline, link.item, route + [index])) }
  }

  found
}

test "stepping agrees with a list of all the rows" (
  links: List<(Few, Few, Bool)>,
  is_zoomed: Bool,
) {
  outline = tangle(links)
  top: Route = if is_zoomed { [0] } else { [] }
  all = all_rows(outline, item_at(outline, top), top)
  for at, row in all {
    expect next(outline, top.size, row) == all.get(at + 1)
    expect previous(outline, top.size, row) == all.get(at - 1)
    expect window(outline, top.size, row, [], all.size + 1) == all
  }

  expect last_within(outline, top.size, top) == (all.last() else top)
}

test "the window scrolls only as far as it has to" {
  outline = projects()
  all = all_rows(outline, root, [])
  expect window(outline, 0, all[4], all[2], 4) == all[2..6]
  expect window(outline, 0, all[6], all[2], 4) == all[3..7]
  expect window(outline, 0, all[1], all[2], 4) == all[1..5]
  expect window(outline, 0, all[10], all[10], 4) == all[7..]
}

test "the last of 2^100 rows is found at once" {
  outline = hall_of_mirrors(100)
  last = last_within(outline, 0, [])
  expect last == List.filled(100, Size(1))
  expect window(outline, 0, last, [], 20).size == 20
}
