import ./model { Model, Sheet }
import ./samples { Few, hall_of_mirrors, id_of, projects, tangle }

fn FirstRows.route_to_title(self, title: Str) -> Route {
  @route_to(@places[id_of(@outline, title)])
}

test "an item's row is its first in the zoomed branch, or else in the whole outline" {
  expect FirstRows.new(projects(), []).route_to_title("Bags") == [0, 1, 1]

  in_garden = FirstRows.new(projects(), [1])
  expect in_garden.route_to_title("Bags") == [1, 0, 1]
  expect in_garden.route_to_title("Paint") == [0, 0]

  // The zoomed item has no row in its own branch.
  expect FirstRows.new(projects(), [1, 0]).route_to_title("Errands") == [0, 1]
}

test "the rows and their order agree with a list of all the rows, at every zoom" (
  links: List<(Few, Few, Bool)>,
) {
  outline = tangle(links)
  whole = Model.new(outline).sheet
  for zoom in whole.all_rows_under([]) + [[]] {
    first = FirstRows.new(outline, zoom.map(index => Size(index)))
    routes = first.places.map((_, place) => first.route_to(place).map(index => Int(index)))
    expect routes == Sheet { ..whole, zoom }.item_rows()
  }
}

test "the first of 2^1000 rows is found at once" {
  expect FirstRows.new(hall_of_mirrors(1000), [1]).route_to_title("Level 1000")
    == [Size(1)] + List.filled(999, Size(0))
}
